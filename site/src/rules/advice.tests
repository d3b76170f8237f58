import ./shorthand { findings_of, job_of, job_without, log_of }
import ./wire { Outcome, ring_of }

fn next(job: Job, stay_in: Bundle? = none) -> (Wire, Reason)? {
  advice = try advise(job, Survey.of(job.log), findings_of(job), stay_in: stay_in)
  (advice.wire, advice.reason)
}

test "a pair is finished, each bundle is tried, and then the rest go in order" {
  expect next(job_of(50, "")) == (tip_of(1), :new_bundle)
  expect next(job_of(50, "9r")) == (tip_of(9), :finish_pair)
  expect next(job_of(50, "1")) == (tip_of(26), :new_bundle)
  expect next(job_of(50, "1 26")) == (tip_of(2), :next_in_order)
  expect next(job_of(50, "1-50")) is none
}

test "the advice can keep to one bundle until it's done" {
  second = Chart.standard(50).bundle_of(26)
  expect next(job_of(50, "26"), stay_in: second) == (tip_of(27), :next_in_order)
  expect next(job_of(50, "26-50"), stay_in: second) == (tip_of(1), :new_bundle)
}

test "lines in service come first, and then respliced pairs" {
  var job = job_of(50, "9>x")
  expect job.record(:respliced([9]))
  expect next(job) == (tip_of(9), :respliced)
  expect job.add_line(40, "Mill")
  expect next(job) == (tip_of(40), :in_service("Mill"))
}

test "a suspected swap is tested from its other pair" {
  expect next(job_of(25, "3>9")) == (tip_of(9), :confirm(:swapped(3, 9)))
}

test "a pair on its neighbor that isn't a swap may be the start of a run" {
  expect next(job_of(25, "9>8 8>x")) == (tip_of(10), :trace(:misplaced(9, 8, false)))
  expect next(job_of(25, "25>24 24>x")) == (tip_of(1), :next_in_order)
}

test "the end of a run is found by halving" {
  expect next(job_of(25, "1-7 8-9>9-10")) == (tip_of(18), :find_run_end)
  expect next(job_of(25, "1-7 8-9>9-10 18")) == (tip_of(14), :find_run_end)
  expect next(job_of(25, "1-7 8-9>9-10 18 14>15")) == (tip_of(16), :find_run_end)
}

test "following the advice, a run is never confirmed at less than its whole length" {
  wiring = Survey.of(log_of("1-7 8-19>9-20 {each("20>8", "20>x")} 21-25"))
  var job = job_of(25, ""), confirmed = Set<(Int, Int)>()
  while next(job) is some((sent, _)) {
    job.record_tone(sent, wiring.outcome(sent) else panic("every wire is wired"))
    for finding in findings_of(job) {
      if finding.pattern is :shifted(run, _) and finding.is_confirmed() {
        confirmed.add((run.first.pair, run.last.pair))
      }
    }
  }

  expect confirmed.keys() == [(8, 19)]
}

test "swapped bundles are sampled, and their other wires are left for last" {
  expect next(job_of(75, "26>51")) is some((Wire { pair: 42, .. }, :spot_check(_)))
  sampled = "26>51 42>67 59>34 75>50"
  expect next(job_of(75, sampled)) == (tip_of(1), :new_bundle)
  expect next(job_of(75, "{sampled} 1-25")) == (tip_of(27), :only_suspected)
}

test "each tone of a cross is sent once more, and no more than that" {
  expect next(job_of(25, "1 2t>1t")) == (tip_of(2), :recheck(tip_of(1)))
  expect next(job_of(25, "1 2t>1t 2t>1t")) == (tip_of(1), :recheck(tip_of(1)))
  expect next(job_of(25, "1 2t>1t 2t>1t 1t")) == (ring_of(2), :next_in_order)
}

test "a tone from before a resplice doesn't stand in for that recheck" {
  var job = job_of(25, "1t 1r>x")
  for entry in [Entry.respliced([1])] + log_of("1 2t>1t 2t>1t") { expect job.record(entry) }
  expect next(job) == (tip_of(1), :recheck(tip_of(1)))
}

type Slot = Int where 0 <= it < 60

// Follows the advice on 30 pairs until it stops, and returns the wires that it called out.
fn follow_advice(edit job: Job, miswired: Map<Slot, Slot?>) -> List<Wire> {
  var called = List<Wire>()
  while next(job) is some((sent, _)) {
    outcome: Outcome = match miswired.get(sent.slot()) {
      none => :heard(sent)
      some(none) => :silent
      some(some(slot)) => :heard(wire_in(slot))
    }

    called.push(sent)
    expect job.record(:tone(sent, outcome)) and called.size <= 120
  }

  called
}

test "following the advice tests every wire and then stops, however the cable is wired" (
  miswired: Map<Slot, Slot?>,
) {
  var job = job_of(30, "")
  _ = follow_advice(edit job, miswired)
  expect Survey.of(job.log).tested_count() == 60
}

test "after each resplice, a wire is called out twice if it's in a cross, and otherwise once" (
  miswired: Map<Slot, Slot?>,
) {
  var job = job_of(30, "")
  wires = wires_of(1, 30)
  for _ in 0..2 {
    called = follow_advice(edit job, miswired)
    survey = Survey.of(job.log)
    for sent in wires {
      is_crossed = survey.arrival(sent) is some(onto)
        and wires.any(other => other != sent and survey.arrival(other) == onto)
      expect called.count(wire => wire == sent) == if is_crossed { 2 } else { 1 }
    }

    expect job.record(:respliced(List.filled_by(30, i => i + 1)))
  }
}

test "a written-off pair isn't called out, as a mate, a lead, a line or a recheck" {
  expect next(job_without(25, "9r", [9])) == (tip_of(1), :next_in_order)
  expect next(job_without(25, "3>9", [9])) == (tip_of(1), :next_in_order)
  expect next(job_without(25, "1 2t>1t", [2])) == (tip_of(1), :recheck(tip_of(1)))

  var job = job_without(2, "1", [2])
  expect job.add_line(2, "Mill") and next(job) is none
}

test "a sample that would fall on a written-off pair is taken from another" {
  expect next(job_without(50, "1", [26, 27])) == (tip_of(28), :new_bundle)
  expect next(job_without(25, "1-7 8-9>9-10", [17, 18])) == (tip_of(19), :find_run_end)
  expect next(job_without(13, "1-7 8>9 12>13 13>x", [10]))
    is some((Wire { pair: 9, .. }, :spot_check(_)))
  expect next(job_without(75, "26>51", [42, 59, 75])) is some((_, :spot_check(_)))
}

test "a write-off or a restore doesn't break off the pair that's being tested" {
  var job = job_without(25, "9t", [20])
  expect next(job) == (ring_of(9), :finish_pair)
  job.restore(20)
  expect next(job) == (ring_of(9), :finish_pair)
}

test "a tone that arrived on a marked pair goes first, unless both pairs are written off" {
  var job = job_without(25, "3 9t 9r>3t", each([3], [9], []))
  expect job.record(:respliced([3])) and next(job) == (ring_of(9), :due_again(tip_of(3)))

  job = job_without(25, "3 9t 9r>3t", [3, 9])
  expect job.record(:respliced([3])) and next(job) == (tip_of(1), :next_in_order)
}

test "a wire that's due again waits while the advice keeps to another bundle" {
  var job = job_of(50, "3 9t 9r>3t")
  expect job.record(:respliced([3]))
  expect next(job, stay_in: job.chart.bundle_of(26)) == (tip_of(26), :new_bundle)
}

type Pair = Int where 1 <= it <= 30

test "following the advice tests just the pairs that aren't written off" (
  miswired: Map<Slot, Slot?>,
  written_off: Set<Pair>,
) {
  var job = job_without(30, "", written_off.keys().map(pair => Int(pair)))
  called = follow_advice(edit job, miswired)
  for pair in 1..=30 {
    expect wires_of(pair, pair).all(wire => called.has(wire) != written_off.has(pair))
  }
}

// A plain account of one wire: where it last arrived, and whether that pair's been marked since.
data Heard { onto: Wire?, is_old: Bool = false }

type Small = Int where 1 <= it <= 4

type Work =
  | mark(Small, Small)
  | write_off(Small)
  | restore(Small)
  | tone(wire: u8, onto: u8)
  | follow

fn small_wire(number: u8) -> Wire { wire_in(number % 8) }

test "the callouts end just when no tone is left from before a mark on the pair that it reached" (
  first: List<(u8, u8)>,
  work: List<Work>,
  wiring: Map<Slot, Slot?>,
) {
  var job = job_of(4, "1-4")
  var heard = Map.of(wires_of(1, 4), wire => (wire, Heard { onto: wire })), off = Set<Int>()
  steps = first.map(((wire, onto)) => Work.tone(wire, onto)) + work + List.filled(17, Work.follow)
  for step in steps {
    owed = wires_of(1, 4).filter(wire => match heard.get(wire) {
      none => not off.has(wire.pair)
      some(Heard { onto: some(onto), is_old: true }) =>
        not (off.has(wire.pair) and off.has(onto.pair))
      some(_) => false
    })

    match step {
      :mark(one, other) => {
        expect job.record(:respliced([one, other]))
        heard.retain((wire, _) => wire.pair != one and wire.pair != other)
        for _, edit tone in heard {
          if tone.onto is some(onto) and (onto.pair == one or onto.pair == other) {
            tone.is_old = true
          }
        }
      }
      :write_off(pair) => if off.add(pair) { job.write_off([pair], "Wet") }
      :restore(pair) => if off.swap_remove(pair) { job.restore(pair) }
      :tone(wire, onto) => {
        expect job.record(:tone(small_wire(wire), :heard(small_wire(onto))))
        heard[small_wire(wire)] = Heard { onto: small_wire(onto) }
      }
      :follow => {
        (sent, reason) = next(job) else {
          expect owed == []
          continue
        }

        expect owed.has(sent) or (reason is :recheck(_) and not off.has(sent.pair))
        onto = (wiring.get(sent.slot()) else some(sent.slot())).map(slot => wire_in(slot % 8))
        expect job.record(:tone(sent, if onto is some(wire) { :heard(wire) } else { :silent }))
        heard[sent] = Heard { onto }
      }
    }
  }

  expect next(job) is none
}
