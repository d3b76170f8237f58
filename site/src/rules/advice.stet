// Chooses the wire that's most worth testing next.
import ./chart { Bundle, Chart }
import ./finding { Finding }
import ./job { Job }
import ./due_again { due_again, is_due_again }
import ./pattern { Pattern }
import ./run { Shift }
import ./survey { Entry, Survey }
import ./wire { Wire, tip_of, wire_in, wires_of }

// Why a wire is called out. The order of these cases decides nothing.
pub type Reason =
  | due_again(onto: Wire)
  | recheck(onto: Wire)
  | finish_pair
  | confirm(pattern: Pattern)
  | trace(pattern: Pattern)
  | find_run_end
  | spot_check(pattern: Pattern)
  | in_service(subscriber: Text)
  | respliced
  | new_bundle
  | next_in_order
  | only_suspected

pub data Advice { wire: Wire, reason: Reason }

// Wires that are due again go first, then the proposals, and then whatever is left untested. The
// advice keeps to the bundle `stay_in` for as long as that has something to test.
pub fn advise(job: Job, survey: Survey, findings: [Finding], stay_in: Bundle? = none) -> Advice? {
  claim if result is some(advice) {
    job.chart.has_pair(advice.wire.pair)
      and (is_due_again(advice.wire, job.log, survey)
        or (not survey.is_written_off(advice.wire.pair)
          and (advice.reason is :recheck(_) or not survey.is_tested(advice.wire))))
  }

  claim if result is none {
    every wire: Wire {
      if job.chart.has_pair(wire.pair) {
        survey.is_tested(wire) or survey.is_written_off(wire.pair)
      }
    }
  }

  // The harm to rule out is that the testing ends on a fault that has since been mended.
  claim if result is none {
    every wire: Wire {
      if job.chart.has_pair(wire.pair) { not is_due_again(wire, job.log, survey) }
    }
  }

  due = due_again(job.chart, job.log, survey).map(wire => Advice {
    wire,
    reason: :due_again(survey.arrival(wire) else panic("a wire that's due again was heard")),
  })

  untested =
    in_play(wires_of(1, job.chart.pair_count), survey).filter(wire => not survey.is_tested(wire))
  useful = proposals(job, survey, findings).filter(advice => is_useful(advice, job.chart, survey))
  choices = due + useful + for_each(untested, :only_suspected)
  nearby =
    choices.find_where(advice => stay_in is some(bundle) and bundle.has_pair(advice.wire.pair))
  choices.get(nearby else 0)
}

fn is_useful(advice: Advice, chart: Chart, survey: Survey) -> Bool {
  chart.has_pair(advice.wire.pair)
    and not survey.is_written_off(advice.wire.pair)
    and (advice.reason is :recheck(_) or not survey.is_tested(advice.wire))
}

// Leaves out the wires that are written off, so that a sample of the rest can be called out.
fn in_play(wires: [Wire], survey: Survey) -> List<Wire> {
  wires.filter(wire => not survey.is_written_off(wire.pair))
}

fn for_each(wires: [Wire], reason: Reason) -> List<Advice> {
  wires.map(wire => Advice { wire, reason })
}

// The most urgent come first. Follow-ups go in the order of their findings, whatever their reasons.
fn proposals(job: Job, survey: Survey, findings: [Finding]) -> List<Advice> {
  var proposed = findings.flat_map(finding => rechecks(finding, job))
  if job.last_toned() is some(sent) { proposed += for_each([sent.mate()], :finish_pair) }
  proposed += findings.flat_map(finding => follow_ups(finding, job.chart, survey))
  proposed + routine_tests(job, survey, findings)
}

// Two tones on one wire are often a slip of the finger, so each is sent a second time.
fn rechecks(finding: Finding, job: Job) -> List<Advice> {
  :crossed(senders, onto) = finding.pattern else return []
  heard_once = senders.filter(sent => times_heard(sent, onto, job.log) < 2)
  for_each(heard_once.sorted_by(sent => sent == onto), :recheck(onto))
}

// Tones from before the pair's last resplice were sent through another joint, and don't count.
fn times_heard(sent: Wire, onto: Wire, log: [Entry]) -> Int {
  resplice = log.find_last_where(entry => entry is :respliced(pairs) and pairs.has(sent.pair))
  log[(resplice else 0)..].count(entry => entry == :tone(sent, :heard(onto)))
}

fn follow_ups(finding: Finding, chart: Chart, survey: Survey) -> List<Advice> {
  pattern = finding.pattern
  match pattern {
    :shifted(run, _) => {
      middle = middle_tip(in_play(wires_of(run.first.pair, run.last.pair), survey))
      ends = halfway_out(run.last, 1, chart, survey) + halfway_out(run.first, -1, chart, survey)
      for_each(ends, :find_run_end) + for_each(middle, :spot_check(pattern))
    }
    :bundles_swapped(_, _) | :bundle_misplaced(_, _) =>
      for_each(samples(pattern, survey), :spot_check(pattern))
    :misplaced(pair, onto, _) => for_each(leads(tip_of(pair), tip_of(onto)), :trace(pattern))
    :stray(sent, onto) => for_each(leads(sent, onto), :trace(pattern))
    else => for_each(finding.unchecked.map(guess => guess.sent), :confirm(pattern))
  }
}

// Returns the wire whose place was taken, and the one that would come next if this is part of a
// run.
fn leads(sent: Wire, onto: Wire) -> List<Wire> {
  shift = Shift.between(sent, onto) else return [onto]
  [onto, wire_in(sent.slot() - shift.slots)]
}

fn middle_tip(wires: [Wire]) -> List<Wire> {
  if wires.is_empty() { [] } else { [tip_of(wires[(wires.size - 1) / 2].pair)] }
}

// Returns the tips of four pairs, from one end of a pattern to the other.
fn samples(pattern: Pattern, survey: Survey) -> List<Wire> {
  wires = in_play(pattern.predictions().map(guess => guess.sent), survey)
  if wires.is_empty() { return [] }
  List.filled_by(4, third => tip_of(wires[(wires.size - 1) * third / 3].pair))
}

// Halves the untested stretch of a bundle that lies beyond one end of a run.
fn halfway_out(end: Wire, direction: Int, chart: Chart, survey: Survey) -> List<Wire> {
  bundle = chart.bundle_of(end.pair)
  var beyond = List<Wire>(), next = wire_in(end.slot() + direction)
  while bundle.has_pair(next.pair) and not survey.is_tested(next) {
    if not survey.is_written_off(next.pair) { beyond.push(next) }
    next = wire_in(next.slot() + direction)
  }

  middle = beyond.get(beyond.size / 2) else return []
  wires_of(middle.pair, middle.pair)
}

// The rest of a suspected pattern is left for last, since it'll have to be tested again anyway once
// it's been respliced.
fn routine_tests(job: Job, survey: Survey, findings: [Finding]) -> List<Advice> {
  var proposed = List<Advice>()
  for pair, subscriber in job.lines {
    proposed += for_each(wires_of(pair, pair), :in_service(subscriber))
  }

  proposed.sort_by(advice => advice.wire.pair)

  for entry in reverse job.log {
    if entry is :respliced(pairs) {
      proposed += for_each(pairs.flat_map(pair => wires_of(pair, pair)), :respliced)
    }
  }

  for bundle in job.chart.bundles() {
    wires = wires_of(bundle.first, bundle.last)
    is_new = not wires.any(wire => survey.is_tested(wire))
    if is_new and job.chart.has_binders() and in_play(wires, survey).first() is some(first) {
      proposed += for_each([first], :new_bundle)
    }
  }

  proposed += for_each(wires_of(1, job.chart.pair_count), :next_in_order)
  suspected = Set.of(findings.flat_map(finding => finding.unchecked.map(guess => guess.sent)))
  proposed.filter(advice => not suspected.has(advice.wire))
}
