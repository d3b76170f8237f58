// The ways in which a splice goes wrong, and what each would do to the tones.
import ./chart { Bundle }
import ./run { Run }
import ./wire { Outcome, Wire, ring_of, tip_of, wires_of }

// A split's `faulty_mates` are in some other fault, so it says nothing of them.
pub type Pattern =
  | reversed(pair: Int)
  | swapped(one: Int, other: Int)
  | split(one: Wire, other: Wire, faulty_mates: List<Wire>)
  | misplaced(pair: Int, onto: Int, is_reversed: Bool)
  | stray(sent: Wire, onto: Wire)
  | crossed(senders: List<Wire>, onto: Wire)
  | open(sent: Wire)
  | dead(first: Int, last: Int)
  | shifted(run: Run, displaced: Displaced)
  | bundles_swapped(one: Bundle, other: Bundle)
  | bundle_misplaced(bundle: Bundle, onto: Bundle)

// What became of the wires that a run pushed out of their place.
pub type Displaced = unknown | wrapped | silent

pub data Prediction { sent: Wire, outcome: Outcome }

pub spec fn Prediction.touches(self, pair: Int) -> Bool {
  @sent.pair == pair or (@outcome is :heard(onto) and onto.pair == pair)
}

fn lands(sent: Wire, onto: Wire) -> Prediction { Prediction { sent, outcome: :heard(onto) } }
fn dies(sent: Wire) -> Prediction { Prediction { sent, outcome: :silent } }

// The pairs from `first` to `last` arrive in order, beginning at the pair `onto`.
fn moved(first: Int, last: Int, onto: Int) -> List<Prediction> {
  wires_of(first, last).map(sent => lands(sent, Wire { ..sent, pair: sent.pair - first + onto }))
}

fn turned_over(pair: Int, onto: Int) -> List<Prediction> {
  [lands(tip_of(pair), ring_of(onto)), lands(ring_of(pair), tip_of(onto))]
}

fn bundle_moved(bundle: Bundle, onto: Bundle) -> List<Prediction> {
  moved(bundle.first, bundle.last_joined_to(onto), onto.first)
}

fn run_moved(run: Run, displaced: Displaced) -> List<Prediction> {
  var predictions = run.wires().map(sent => lands(sent, run.shift.target(sent)))
  for i, sent in run.displaced() {
    match displaced {
      :unknown => {}
      :wrapped => predictions.push(lands(sent, run.vacated()[i]))
      :silent => predictions.push(dies(sent))
    }
  }

  predictions
}

// A wide pattern takes in enough pairs that it may have smaller faults inside it.
pub fn Pattern.is_wide(self) -> Bool {
  self is :shifted(_, _) | :bundles_swapped(_, _) | :bundle_misplaced(_, _)
}

pub fn Pattern.predictions(self) -> List<Prediction> {
  match self {
    :reversed(pair) => turned_over(pair, pair)
    :swapped(one, other) => moved(one, one, other) + moved(other, other, one)
    :split(one, other, faulty_mates) => {
      mates = [one.mate(), other.mate()].filter(mate => not faulty_mates.has(mate))
      [lands(one, other), lands(other, one)] + mates.map(mate => lands(mate, mate))
    }
    :misplaced(pair, onto, true) => turned_over(pair, onto)
    :misplaced(pair, onto, false) => moved(pair, pair, onto)
    :stray(sent, onto) => [lands(sent, onto)]
    :crossed(senders, onto) => senders.map(sent => lands(sent, onto))
    :open(sent) => [dies(sent)]
    :dead(first, last) => wires_of(first, last).map(dies)
    :shifted(run, displaced) => run_moved(run, displaced)
    :bundles_swapped(one, other) => bundle_moved(one, other) + bundle_moved(other, one)
    :bundle_misplaced(bundle, onto) => bundle_moved(bundle, onto)
  }
}
