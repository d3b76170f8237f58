// What the tap log says about each wire. Only the log feeds this, so no guess can get into it.
import json { Json }
import ./wire { Outcome, Wire, ring_of, tip_of }

// One line of the tap log. Pairs that have been respliced have to be tested afresh. Those that are
// written off keep their tones.
pub type Entry =
  | tone(sent: Wire, outcome: Outcome)
  | respliced(pairs: List<Int>)
  | written_off(pairs: List<Int>, reason: Text)
  | restored(pair: Int)

pub Entry is Json

pub spec fn Entry.names(self, pair: Int) -> Bool {
  match self {
    :tone(sent, :heard(arrival)) => sent.pair == pair or arrival.pair == pair
    :tone(sent, :silent) => sent.pair == pair
    :respliced(pairs) | :written_off(pairs, _) => pairs.has(pair)
    :restored(restored) => restored == pair
  }
}

pub fn Entry.pairs(self) -> List<Int> {
  claim every pair: Int { result.has(pair) == @names(pair) }

  match self {
    :tone(sent, :heard(arrival)) => [sent.pair, arrival.pair]
    :tone(sent, :silent) => [sent.pair]
    :respliced(pairs) | :written_off(pairs, _) => pairs
    :restored(pair) => [pair]
  }
}

pub table Status | label: Str {
  good           | "good"
  faulty         | "faulty"
  half           | "half tested"
  untested       | "untested"
  written_off    | "written off"
}

// `outcomes` has the latest outcome of each tested wire. `intruded` has the wires on which another
// wire's tone was heard. `reasons` says why each written-off pair was written off.
pub type Survey { outcomes: Map<Wire, Outcome>, intruded: Set<Wire>, reasons: Map<Int, Text> }
  claim every wire: Wire {
    @intruded.has(wire)
      == (any sent, outcome in @outcomes { sent != wire and outcome == :heard(wire) })
  }

// The outcome of the last tone on a wire, unless its pair has been respliced since.
pub spec fn last_outcome(log: [Entry], wire: Wire) -> Outcome? {
  match try log.last() {
    :tone(sent, outcome) if sent == wire => outcome
    :respliced(pairs) if pairs.has(wire.pair) => none
    else => last_outcome(log[..log.size - 1], wire)
  }
}

// The reason for which a pair was last written off, unless it's been restored since.
pub spec fn last_reason(log: [Entry], pair: Int) -> Text? {
  match try log.last() {
    :written_off(pairs, reason) if pairs.has(pair) => reason
    :restored(restored) if restored == pair => none
    else => last_reason(log[..log.size - 1], pair)
  }
}

pub spec fn stands_written_off(log: [Entry], pair: Int) -> Bool {
  last_reason(log, pair) is not none
}

fn reasons_in(log: [Entry]) -> Map<Int, Text> {
  claim every pair: Int { result.get(pair) == last_reason(log, pair) }

  var reasons = Map<Int, Text>()
  for entry in log {
    match entry {
      :written_off(pairs, reason) => for pair in pairs { reasons[pair] = reason }
      :restored(pair) => _ = reasons.swap_remove(pair)
      :tone(_, _) | :respliced(_) => {}
    }
  }

  reasons
}

pub fn Survey.of(log: [Entry]) -> Survey {
  claim every wire: Wire { result.outcome(wire) == last_outcome(log, wire) }
  claim every pair: Int { result.reason(pair) == last_reason(log, pair) }

  var outcomes = Map<Wire, Outcome>()
  for entry in log {
    match entry {
      :tone(sent, outcome) => outcomes[sent] = outcome
      :respliced(pairs) => outcomes.retain((wire, _) => not pairs.has(wire.pair))
      :written_off(_, _) | :restored(_) => {}
    }
  }

  var intruded = Set<Wire>()
  for sent, outcome in outcomes {
    if outcome is :heard(arrival) and arrival != sent { intruded.add(arrival) }
  }

  Survey { outcomes, intruded, reasons: reasons_in(log) }
}

pub fn Survey.outcome(self, wire: Wire) -> Outcome? { @outcomes.get(wire) }
pub fn Survey.is_tested(self, wire: Wire) -> Bool { @outcomes.has(wire) }
pub fn Survey.tested_count(self) -> Int { @outcomes.size }
pub fn Survey.is_in_place(self, wire: Wire) -> Bool { @outcome(wire) == :heard(wire) }
pub fn Survey.is_astray(self, wire: Wire) -> Bool { @is_tested(wire) and not @is_in_place(wire) }

// Returns none if the wire is silent or untested.
pub fn Survey.arrival(self, wire: Wire) -> Wire? {
  if @outcome(wire) is some(:heard(arrival)) { arrival } else { none }
}

// Whether any tone has been heard on this wire at the listening end.
pub fn Survey.is_reached(self, wire: Wire) -> Bool { @is_in_place(wire) or @intruded.has(wire) }

pub fn Survey.reason(self, pair: Int) -> Text? { @reasons.get(pair) }
pub fn Survey.is_written_off(self, pair: Int) -> Bool { @reasons.has(pair) }

pub fn Survey.status(self, pair: Int) -> Status {
  if @is_written_off(pair) { :written_off } else { @status_by_tones(pair) }
}

// The status that the pair has, or would have if it were restored.
pub fn Survey.status_by_tones(self, pair: Int) -> Status {
  (tip, ring) = (tip_of(pair), ring_of(pair))
  if @is_astray(tip) or @is_astray(ring) { return :faulty }
  if @intruded.has(tip) or @intruded.has(ring) { return :faulty }
  if @is_tested(tip) and @is_tested(ring) { return :good }
  if @is_tested(tip) or @is_tested(ring) { :half } else { :untested }
}

// Both wires last arrived in their own places, and no other pair's tone last arrived on either.
pub spec fn has_passed(log: [Entry], pair: Int) -> Bool {
  last_outcome(log, Wire { pair, side: :tip }) == :heard(Wire { pair, side: :tip })
    and last_outcome(log, Wire { pair, side: :ring }) == :heard(Wire { pair, side: :ring })
    and every sent: Wire {
      if last_outcome(log, sent) is some(:heard(arrival)) and arrival.pair == pair {
        sent.pair == pair
      }
    }
}

pub proof fn good_means_passed(log: [Entry], pair: Int) {
  claim (Survey.of(log).status_by_tones(pair) == :good) == has_passed(log, pair)
  claim (Survey.of(log).status(pair) == :good)
    == (has_passed(log, pair) and not stands_written_off(log, pair))
}

// The wire's last tone was silent, or arrived on some other wire.
pub spec fn went_wrong(log: [Entry], wire: Wire) -> Bool {
  last_outcome(log, wire) is some(outcome) and outcome != :heard(wire)
}

// A tone that went wrong was sent on this pair, or arrived on it.
pub spec fn has_failed(log: [Entry], pair: Int) -> Bool {
  any sent: Wire {
    went_wrong(log, sent)
      and (sent.pair == pair
        or (last_outcome(log, sent) is some(:heard(arrival)) and arrival.pair == pair))
  }
}

pub proof fn faulty_means_failed(log: [Entry], pair: Int) {
  claim (Survey.of(log).status_by_tones(pair) == :faulty) == has_failed(log, pair)
  claim (Survey.of(log).status(pair) == :faulty)
    == (has_failed(log, pair) and not stands_written_off(log, pair))
}

pub proof fn written_off_is_shown(log: [Entry], pair: Int) {
  claim (Survey.of(log).status(pair) == :written_off) == stands_written_off(log, pair)
}

// The harm to rule out is that giving up on one pair, or taking it back, passes or fails another.
pub proof fn write_offs_leave_the_rest_alone(
  before: [Entry],
  after: [Entry],
  entry: Entry,
  pair: Int,
) {
  require entry is :written_off(_, _) | :restored(_) and after == before + [entry]

  claim every wire: Wire {
    Survey.of(after).outcome(wire) == Survey.of(before).outcome(wire)
  }

  claim Survey.of(after).status_by_tones(pair) == Survey.of(before).status_by_tones(pair)
  claim if not entry.names(pair) {
    Survey.of(after).status(pair) == Survey.of(before).status(pair)
  }

  prove every wire: Wire { last_outcome(after, wire) == last_outcome(before, wire) }
}

// The harm to rule out is that a new joint is passed on the tones that went through the old one.
pub proof fn respliced_pairs_must_pass_again(log: [Entry], at: Int, pair: Int) {
  require log.get(at) is some(:respliced(pairs)) and pairs.has(pair)

  spec (tip, ring) = (Wire { pair, side: :tip }, Wire { pair, side: :ring })
  claim if Survey.of(log).status(pair) == :good {
    is_logged_after(log, at, :tone(tip, :heard(tip)))
      and is_logged_after(log, at, :tone(ring, :heard(ring)))
  }

  only_later_tones_count(log, at, tip)
  only_later_tones_count(log, at, ring)
}

spec fn is_logged_after(log: [Entry], at: Int, entry: Entry) -> Bool {
  any later in at + 1..log.size { log[later] == entry }
}

proof fn only_later_tones_count(log: [Entry], at: Int, wire: Wire) {
  require log.get(at) is some(:respliced(pairs)) and pairs.has(wire.pair)
  claim if last_outcome(log, wire) is some(outcome) {
    is_logged_after(log, at, :tone(wire, outcome))
  }

  if at < log.size - 1 { only_later_tones_count(log[..log.size - 1], at, wire) }
}

// The claims on findings and on advice are written with these two questions.
pub proof fn wires_follow_the_log(log: [Entry], wire: Wire) {
  claim Survey.of(log).is_astray(wire) == went_wrong(log, wire)
  claim Survey.of(log).is_tested(wire) == (last_outcome(log, wire) is not none)
}

pub proof fn only_a_tone_tests_a_wire(log: [Entry], wire: Wire) {
  claim if last_outcome(log, wire) is some(outcome) { log.has(:tone(wire, outcome)) }
  claim if Survey.of(log).is_tested(wire) {
    any entry in log { entry is :tone(sent, _) and sent == wire }
  }

  if not log.is_empty() { only_a_tone_tests_a_wire(log[..log.size - 1], wire) }
}
