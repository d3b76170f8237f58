// The ways in which a splice goes wrong, and what each would do to the tones.
import ./chart { Chart }
import ./wire { Outcome, Wire, ring_of, tip_of, wire_in, wires_of }

pub type Pattern =
  | reversed(pair: Int)
  | swapped(one: Int, other: Int)
  | split(one: Wire, other: Wire)
  | misplaced(pair: Int, onto: Int, is_reversed: Bool)
  | stray(sent: Wire, onto: Wire)
  | crossed(senders: List<Wire>, onto: Wire)
  | open(sent: Wire)
  | dead(first: Int, last: Int)

pub data Prediction { sent: Wire, outcome: Outcome }

fn lands(sent: Wire, onto: Wire) -> Prediction { Prediction { sent, outcome: :heard(onto) } }
fn dies(sent: Wire) -> Prediction { Prediction { sent, outcome: :silent } }

// The pairs from `first` to `last` arrive in order, beginning at the pair `onto`.
fn moved(first: Int, last: Int, onto: Int) -> List<Prediction> {
  wires_of(first, last).map(sent => lands(sent, Wire { ..sent, pair: sent.pair - first + onto }))
}

fn turned_over(pair: Int, onto: Int) -> List<Prediction> {
  [lands(tip_of(pair), ring_of(onto)), lands(ring_of(pair), tip_of(onto))]
}

pub fn Pattern.predictions(self) -> List<Prediction> {
  match self {
    :reversed(pair) => turned_over(pair, pair)
    :swapped(one, other) => moved(one, one, other) + moved(other, other, one)
    :split(one, other) => [
      lands(one, other),
      lands(other, one),
      lands(one.mate(), one.mate()),
      lands(other.mate(), other.mate()),
    ]
    :misplaced(pair, onto, true) => turned_over(pair, onto)
    :misplaced(pair, onto, false) => moved(pair, pair, onto)
    :stray(sent, onto) => [lands(sent, onto)]
    :crossed(senders, onto) => senders.map(sent => lands(sent, onto))
    :open(sent) => [dies(sent)]
    :dead(first, last) => wires_of(first, last).map(dies)
  }
}
