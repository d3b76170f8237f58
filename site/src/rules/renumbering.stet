// Carries the tap log over to another chart.
//
// The technicians saw colors and not numbers, so the log is renumbered to follow its colors.
// Otherwise, putting the chart in another order would pass wires that nobody has tested.
import ./chart { Chart, Code, Marking, no_two_pairs_sound_alike, sound_alike }
import ./survey { Entry, has_passed, stands_written_off, last_outcome, last_reason }
import ./wire { Outcome, Wire, ring_of, tip_of }

// The other chart has no pair with this one's colors.
pub data Stranded { pair: Int }

// A cable of one bundle has no binder to go by, so if `from` is one, its pairs go under `binder`.
pub data Renumbering { from: Chart, to: Chart, binder: Code }

pub fn Renumbering.log(self, log: [Entry]) -> List<Entry> {
  claim if succeeds { @is_same_log(log, result) and @keeps_results(log, result) }
  claim if succeeds { @keeps_write_offs(log, result) }
  claim if fails {
    any entry in log { @strands(entry) }
  }

  renumbered = log.map(entry => @entry(entry))
  proof same_log_keeps_results(self, log, renumbered)
  proof same_log_keeps_write_offs(self, log, renumbered)
  renumbered
}

fn Renumbering.entry(self, entry: Entry) -> Entry {
  claim if succeeds { @is_same_entry(entry, result) } else { @strands(entry) }

  match entry {
    :tone(sent, :heard(arrival)) => :tone(@wire(sent), :heard(@wire(arrival)))
    :tone(sent, :silent) => :tone(@wire(sent), :silent)
    :respliced(pairs) => :respliced(@pairs(pairs))
    :written_off(pairs, reason) => :written_off(@pairs(pairs), reason)
    :restored(pair) => :restored(@pair(pair))
  }
}

fn Renumbering.pairs(self, pairs: [Int]) -> List<Int> {
  claim if succeeds {
    @are_same_pairs(pairs, result)
  } else {
    any pair in pairs { @leaves_out(pair) }
  }

  pairs.map(pair => @pair(pair)).sorted()
}

fn Renumbering.wire(self, wire: Wire) -> Wire { Wire { ..wire, pair: @pair(wire.pair) } }

fn Renumbering.pair(self, pair: Int) -> Int {
  claim if succeeds { @is_same_pair(pair, result) } else { @leaves_out(pair) }

  marking = @from.marking_of(pair)
  binder = if @from.has_binders() { marking.binder } else { @binder }
  @to.number_named(Marking { ..marking, binder }) else fail Stranded { pair }
}

// Whether both numbers of a move stand for the same wires in both charts.
pub fn Renumbering.keeps_move(self, from: Int, to: Int) -> Bool {
  claim result == @is_same_move(from, to)

  @keeps_number(to) and @keeps_number(from)
}

pub spec fn Renumbering.is_same_move(self, from: Int, to: Int) -> Bool {
  opaque
  @is_same_pair(from, from) and @is_same_pair(to, to)
}

fn Renumbering.keeps_number(self, pair: Int) -> Bool {
  claim result == @is_same_pair(pair, pair)

  now = @pair(pair) catch _ { return false }
  proof is_one_to_one(self, pair, now, pair, pair)
  now == pair
}

// The two numbers stand for the same colors under the same binder, however they're drawn.
pub spec fn Renumbering.is_same_pair(self, was: Int, now: Int) -> Bool {
  opaque
  @from.has_pair(was)
    and @to.has_pair(now)
    and sound_alike(@to.marking_of(now).pair, @from.marking_of(was).pair)
    and if @from.has_binders() {
      sound_alike(@to.marking_of(now).binder, @from.marking_of(was).binder)
    } else {
      sound_alike(@to.marking_of(now).binder, @binder)
    }
}

pub spec fn Renumbering.is_same_wire(self, was: Wire, now: Wire) -> Bool {
  was.side == now.side and @is_same_pair(was.pair, now.pair)
}

spec fn Renumbering.is_same_outcome(self, was: Outcome?, now: Outcome?) -> Bool {
  match (was, now) {
    (some(:heard(one)), some(:heard(other))) => @is_same_wire(one, other)
    (some(:silent), some(:silent)) | (none, none) => true
    else => false
  }
}

spec fn Renumbering.is_same_entry(self, was: Entry, now: Entry) -> Bool {
  match (was, now) {
    (:tone(one, outcome), :tone(other, renumbered)) =>
      @is_same_wire(one, other) and @is_same_outcome(outcome, renumbered)
    (:respliced(ones), :respliced(others)) => @are_same_pairs(ones, others)
    (:written_off(ones, reason), :written_off(others, kept)) =>
      @are_same_pairs(ones, others) and reason == kept
    (:restored(one), :restored(other)) => @is_same_pair(one, other)
    else => false
  }
}

spec fn Renumbering.are_same_pairs(self, ones: [Int], others: [Int]) -> Bool {
  (every one in ones {
    any other in others { @is_same_pair(one, other) }
  })
    and every other in others {
      any one in ones { @is_same_pair(one, other) }
    }
}

// No entry is added, dropped or moved, and each is about the same wires as before.
pub spec fn Renumbering.is_same_log(self, was: [Entry], now: [Entry]) -> Bool {
  was.size == now.size and every i in 0..was.size { @is_same_entry(was[i], now[i]) }
}

spec fn Renumbering.leaves_out(self, pair: Int) -> Bool {
  every now: Int { not @is_same_pair(pair, now) }
}

pub spec fn Renumbering.strands(self, entry: Entry) -> Bool {
  match entry {
    :tone(sent, :heard(arrival)) => @leaves_out(sent.pair) or @leaves_out(arrival.pair)
    :tone(sent, :silent) => @leaves_out(sent.pair)
    :respliced(pairs) | :written_off(pairs, _) => any pair in pairs { @leaves_out(pair) }
    :restored(pair) => @leaves_out(pair)
  }
}

// No two pairs get one number, and no pair gets two.
pub proof fn is_one_to_one(
  change: Renumbering,
  was: Int,
  now: Int,
  other_was: Int,
  other_now: Int,
) {
  claim if change.is_same_pair(was, now) and change.is_same_pair(other_was, other_now) {
    (was == other_was) == (now == other_now)
  }

  if change.is_same_pair(was, now) and change.is_same_pair(other_was, other_now) {
    if was != other_was { no_two_pairs_sound_alike(change.from, was, other_was) }
    if now != other_now { no_two_pairs_sound_alike(change.to, now, other_now) }
  }
}

// The harm to rule out is that a wire counts as tested, or a pair as good, on another's tones.
pub spec fn Renumbering.keeps_results(self, before: [Entry], after: [Entry]) -> Bool {
  (every now: Wire {
    (last_outcome(after, now) is not none) == (any was: Wire {
      @is_same_wire(was, now) and last_outcome(before, was) is not none
    })
  })
    and every now: Int {
      has_passed(after, now)
        == (any was: Int { @is_same_pair(was, now) and has_passed(before, was) })
    }
}

pub proof fn same_log_keeps_results(change: Renumbering, before: [Entry], after: [Entry]) {
  require change.is_same_log(before, after)
  claim change.keeps_results(before, after)

  prove every was: Wire {
    every now: Wire {
      if change.is_same_wire(was, now) {
        change.is_same_outcome(last_outcome(before, was), last_outcome(after, now))
      }
    }
  } by {
    outcome_is_kept(change, before, after, was, now)
  }

  prove every now: Wire {
    if last_outcome(after, now) is not none {
      any was: Wire { change.is_same_wire(was, now) }
    }
  } by {
    tested_wire_has_a_match(change, before, after, now)
  }

  prove every was: Int {
    every now: Int {
      if change.is_same_pair(was, now) { has_passed(before, was) == has_passed(after, now) }
    }
  } by {
    if change.is_same_pair(was, now) { pass_is_kept(change, before, after, was, now) }
  }
}

proof fn outcome_is_kept(
  change: Renumbering,
  before: [Entry],
  after: [Entry],
  was: Wire,
  now: Wire,
) {
  require change.is_same_log(before, after)
  claim if change.is_same_wire(was, now) {
    change.is_same_outcome(last_outcome(before, was), last_outcome(after, now))
  }

  if not before.is_empty() {
    outcome_is_kept(change, before[..before.size - 1], after[..after.size - 1], was, now)
    match_is_unique(change, was.pair, now.pair)
  }
}

proof fn match_is_unique(change: Renumbering, was: Int, now: Int) {
  claim every one: Int {
    every other: Int {
      if change.is_same_pair(was, now) and change.is_same_pair(one, other) {
        (was == one) == (now == other)
      }
    }
  }

  prove every one: Int {
    every other: Int {
      if change.is_same_pair(was, now) and change.is_same_pair(one, other) {
        (was == one) == (now == other)
      }
    }
  } by {
    is_one_to_one(change, was, now, one, other)
  }
}

proof fn tested_wire_has_a_match(change: Renumbering, before: [Entry], after: [Entry], wire: Wire) {
  require change.is_same_log(before, after)
  claim if last_outcome(before, wire) is not none {
    any now: Wire { change.is_same_wire(wire, now) }
  }

  claim if last_outcome(after, wire) is not none {
    any was: Wire { change.is_same_wire(was, wire) }
  }
}

proof fn pass_is_kept(change: Renumbering, before: [Entry], after: [Entry], was: Int, now: Int) {
  require change.is_same_log(before, after) and change.is_same_pair(was, now)
  claim has_passed(before, was) == has_passed(after, now)

  match_is_unique(change, was, now)
  outcome_is_kept(change, before, after, tip_of(was), tip_of(now))
  outcome_is_kept(change, before, after, ring_of(was), ring_of(now))

  prove every wire: Wire {
    (if last_outcome(before, wire) is not none {
      any other: Wire { change.is_same_wire(wire, other) }
    })
      and (if last_outcome(after, wire) is not none {
        any one: Wire { change.is_same_wire(one, wire) }
      })
  } by {
    tested_wire_has_a_match(change, before, after, wire)
  }
}

// The harm to rule out is that a grounded pair becomes a spare, by leaving its write-off behind.
pub spec fn Renumbering.keeps_write_offs(self, before: [Entry], after: [Entry]) -> Bool {
  (every was: Int {
    every now: Int {
      if @is_same_pair(was, now) { last_reason(before, was) == last_reason(after, now) }
    }
  })
    and every now: Int {
      if stands_written_off(after, now) {
        any was: Int { @is_same_pair(was, now) }
      }
    }
}

proof fn same_log_keeps_write_offs(change: Renumbering, before: [Entry], after: [Entry]) {
  require change.is_same_log(before, after)
  claim change.keeps_write_offs(before, after)

  prove every was: Int {
    every now: Int {
      if change.is_same_pair(was, now) { last_reason(before, was) == last_reason(after, now) }
    }
  } by {
    reason_is_kept(change, before, after, was, now)
  }

  prove every now: Int {
    if stands_written_off(after, now) {
      any was: Int { change.is_same_pair(was, now) }
    }
  } by {
    reason_is_kept(change, before, after, 0, now)
  }
}

proof fn reason_is_kept(change: Renumbering, before: [Entry], after: [Entry], was: Int, now: Int) {
  require change.is_same_log(before, after)
  claim if change.is_same_pair(was, now) { last_reason(before, was) == last_reason(after, now) }
  claim if stands_written_off(after, now) {
    any one: Int { change.is_same_pair(one, now) }
  }

  if not before.is_empty() {
    reason_is_kept(change, before[..before.size - 1], after[..after.size - 1], was, now)
    match_is_unique(change, was, now)
  }
}
