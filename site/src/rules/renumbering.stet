// Carries the tap log over to another chart.
//
// The technicians saw colors and not numbers, so the log is renumbered to follow its colors.
// Otherwise, putting the chart in another order would pass wires that nobody has tested.
import ./chart { Chart, Marking, colors_convert_back, number_converts_back }
import ./survey { Entry, has_passed, last_outcome }
import ./wire { Outcome, Wire }

// A change of chart would have left this pair outside the cable.
pub type Stranded = logged(pair: Int) | in_service(pair: Int)

pub data Renumbering { from: Chart, to: Chart }

pub fn Renumbering.log(self, log: [Entry]) -> List<Entry> {
  claim if succeeds { @is_same_log(log, result) }

  log.map(entry => @entry(entry))
}

fn Renumbering.entry(self, entry: Entry) -> Entry {
  claim if succeeds { @is_same_entry(entry, result) }

  match entry {
    :tone(sent, :heard(arrival)) => :tone(@wire(sent), :heard(@wire(arrival)))
    :tone(sent, :silent) => :tone(@wire(sent), :silent)
    :respliced(pairs) => :respliced(pairs.map(pair => @pair(pair)).sorted())
  }
}

fn Renumbering.wire(self, wire: Wire) -> Wire { Wire { ..wire, pair: @pair(wire.pair) } }

fn Renumbering.pair(self, pair: Int) -> Int {
  claim if succeeds {
    @is_same_pair(pair, result)
  } else {
    every other: Int { not @is_same_pair(pair, other) }
  }

  marking = @from.marking_of(pair)

  // A cable of one bundle has no binder to go by.
  binder = if @from.has_binders() { marking.binder } else { @to.marking_of(1).binder }
  @to.number_of(Marking { ..marking, binder }) else fail Stranded.logged(pair)
}

// The two numbers stand for the same colors under the same binder. If the cable was one bundle,
// that's the first bundle now.
pub spec fn Renumbering.is_same_pair(self, was: Int, now: Int) -> Bool {
  opaque
  @from.has_pair(was)
    and @to.has_pair(now)
    and @to.marking_of(now).pair == @from.marking_of(was).pair
    and if @from.has_binders() {
      @to.marking_of(now).binder == @from.marking_of(was).binder
    } else {
      now <= @to.bundle_size()
    }
}

pub spec fn Renumbering.is_same_wire(self, was: Wire, now: Wire) -> Bool {
  was.side == now.side and @is_same_pair(was.pair, now.pair)
}

spec fn Renumbering.is_same_outcome(self, was: Outcome?, now: Outcome?) -> Bool {
  match (was, now) {
    (some(:heard(one)), some(:heard(other))) => @is_same_wire(one, other)
    (some(:silent), some(:silent)) | (none, none) => true
    else => false
  }
}

spec fn Renumbering.is_same_entry(self, was: Entry, now: Entry) -> Bool {
  match (was, now) {
    (:tone(one, outcome), :tone(other, renumbered)) =>
      @is_same_wire(one, other) and @is_same_outcome(outcome, renumbered)
    (:respliced(ones), :respliced(others)) => (every one in ones {
      any other in others { @is_same_pair(one, other) }
    })
      and every other in others {
        any one in ones { @is_same_pair(one, other) }
      }
    else => false
  }
}

// No entry is added, dropped or moved, and each is about the same wires as before.
pub spec fn Renumbering.is_same_log(self, was: [Entry], now: [Entry]) -> Bool {
  was.size == now.size and every i in 0..was.size { @is_same_entry(was[i], now[i]) }
}

// No two pairs get one number, and no pair gets two.
pub proof fn is_one_to_one(
  change: Renumbering,
  was: Int,
  now: Int,
  other_was: Int,
  other_now: Int,
) {
  claim if change.is_same_pair(was, now) and change.is_same_pair(other_was, other_now) {
    (was == other_was) == (now == other_now)
  }

  if change.is_same_pair(was, now) and change.is_same_pair(other_was, other_now) {
    number_converts_back(change.from, was)
    number_converts_back(change.from, other_was)
    number_converts_back(change.to, now)
    number_converts_back(change.to, other_now)
  }
}
