// Finds the patterns that best explain the tones that went astray.
import ./chart { Chart }
import ./finding { Finding, has_known_ends }
import ./pattern { Displaced, Pattern, Prediction }
import ./run { Run, Shift, runs_from }
import ./survey { Survey }
import ./wire { Wire, wires_of }

// The widest explanations are tried first, so that a swapped bundle isn't taken for 25 swaps.
type Scale = bundle | run | pair

// A wire that's in its proper place counts this many times against a wide pattern.
const in_place_weight = 4

// The harm to rule out is that a splicer is sent to cut into a pair that works.
spec fn leaves_good_pairs_alone(finding: Finding, survey: Survey) -> Bool {
  every pair: Int {
    if finding.touches(pair) { survey.status_by_tones(pair) != :good }
  }
}

// Some wire went wrong just as the pattern says. No tone contradicts a narrow pattern, and fewer
// contradict a wide one than bear it out.
spec fn is_supported(finding: Finding, survey: Survey) -> Bool {
  (any seen in finding.seen { survey.is_astray(seen.sent) })
    and finding.contrary.size < finding.seen.size
    and (finding.pattern.is_wide() or finding.contrary.is_empty())
}

// The harm to rule out is that a splicer trusts the list, and mends only part of a run.
spec fn is_whole_if_confirmed(finding: Finding, chart: Chart, survey: Survey) -> Bool {
  if finding.is_confirmed() { has_known_ends(finding.pattern, chart, survey) }
}

pub spec fn is_sound(finding: Finding, chart: Chart, survey: Survey) -> Bool {
  finding.is_true_to(survey)
    and is_supported(finding, survey)
    and leaves_good_pairs_alone(finding, survey)
    and is_whole_if_confirmed(finding, chart, survey)
}

spec fn is_worth_mending(finding: Finding, survey: Survey) -> Bool {
  any pair: Int { finding.touches(pair) and not survey.is_written_off(pair) }
}

spec fn is_given_up(wire: Wire, survey: Survey) -> Bool {
  survey.is_written_off(wire.pair)
    and if survey.outcome(wire) is some(:heard(onto)) { survey.is_written_off(onto.pair) }
}

pub spec fn explains_every_fault(findings: [Finding], chart: Chart, survey: Survey) -> Bool {
  every wire: Wire {
    if chart.has_pair(wire.pair) and survey.is_astray(wire) {
      is_given_up(wire, survey) or any finding in findings { finding.explains(wire) }
    }
  }
}

pub fn diagnose(chart: Chart, survey: Survey) -> List<Finding> {
  claim every finding in result { is_sound(finding, chart, survey) }
  claim every finding in result { is_worth_mending(finding, survey) }
  claim explains_every_fault(result, chart, survey)

  astray = wires_of(1, chart.pair_count).filter(wire => survey.is_astray(wire))
  var findings = without_write_offs(find_patterns(astray, chart, survey), chart, survey)

  // A wire that's in no pattern is reported by itself, so a weak search can't hide a fault.
  for at, wire in astray {
    invariant every done in astray[..at] {
      if needs_repair(done, survey) {
        any finding in findings { finding.explains(done) }
      }
    }

    if needs_repair(wire, survey) and not findings.any(finding => finding.explains(wire)) {
      findings.push(lone_fault(wire, chart, survey))
    }
  }

  findings.sort_by(finding => finding.pairs())
  findings
}

// A fault needs no repair if the wire, and any that its tone arrived on, are written off.
fn needs_repair(wire: Wire, survey: Survey) -> Bool {
  survey.is_astray(wire)
    and not (survey.is_written_off(wire.pair)
      and survey.is_written_off(survey.arrival(wire)?.pair else wire.pair))
}

// The search goes by the tones alone, so that writing off one pair can't reshape another's repair.
fn without_write_offs(findings: [Finding], chart: Chart, survey: Survey) -> List<Finding> {
  proved require every finding in findings { is_sound(finding, chart, survey) }
  claim every finding in result {
    is_sound(finding, chart, survey) and is_worth_mending(finding, survey)
  }

  var kept = List<Finding>()
  for finding in findings {
    invariant every done in kept { is_sound(done, chart, survey) }

    if finding.pattern is :dead(first, last) {
      kept += fitting(stretches_left(first, last, survey), chart, survey)
    } else {
      kept.push(finding)
    }
  }

  kept.filter(finding => finding.pairs().any(pair => not survey.is_written_off(pair)))
}

// Breaks a stretch of silent pairs at those that are written off.
fn stretches_left(first: Int, last: Int, survey: Survey) -> List<Pattern> {
  var stretches = List<Pattern>(), start = first
  for pair in first..=last + 1 {
    if pair <= last and not survey.is_written_off(pair) { continue }
    if start < pair { stretches.push(:dead(start, pair - 1)) }
    start = pair + 1
  }

  stretches
}

fn lone_fault(wire: Wire, chart: Chart, survey: Survey) -> Finding {
  require needs_repair(wire, survey)
  claim result.explains(wire) and is_sound(result, chart, survey)
  claim is_worth_mending(result, survey)

  some(:heard(onto)) = survey.outcome(wire) else return Finding.of(:open(wire), chart, survey)
  Finding.of(:stray(wire, onto), chart, survey)
}

fn find_patterns(astray: [Wire], chart: Chart, survey: Survey) -> List<Finding> {
  claim every finding in result { is_sound(finding, chart, survey) }

  var findings = fitting(crosses(chart, survey), chart, survey), unexplained = Set.of(astray)
  for seen in findings.flat_map(cross => cross.seen) { unexplained.swap_remove(seen.sent) }

  // Each wire of a bundle proposes the same patterns, and they're slow to weigh.
  var ruled_out = Set<Pattern>()
  for scale in Scale.all {
    for wire in astray {
      if not unexplained.has(wire) { continue }
      for rivals in candidates(scale, wire, chart, survey) {
        proposed = rivals.filter(pattern => not ruled_out.has(pattern))
        best = best_fit(proposed, unexplained, chart, survey) else {
          for pattern in proposed { ruled_out.add(pattern) }
          continue
        }

        for seen in best.seen { unexplained.swap_remove(seen.sent) }
        findings.push(best)
        break
      }
    }
  }

  findings
}

// The winner explains the most wires, and then has the fewest objections, and then comes first.
fn best_fit(patterns: [Pattern], unexplained: Set<Wire>, chart: Chart, survey: Survey) -> Finding? {
  fitting(patterns, chart, survey).min_by(
    finding => (
      -finding.seen.count(seen => unexplained.has(seen.sent)),
      objections(finding, survey),
    )
  )
}

// Every pattern that the search proposes has to get past this check.
fn fitting(patterns: [Pattern], chart: Chart, survey: Survey) -> List<Finding> {
  claim every finding in result { is_sound(finding, chart, survey) }

  patterns
    .map(pattern => Finding.of(pattern, chart, survey))
    .filter(finding => fits(finding, survey))
}

fn fits(finding: Finding, survey: Survey) -> Bool {
  too_many = if finding.pattern.is_wide() { finding.seen.size } else { 1 }
  objections(finding, survey) < too_many
    and finding.seen.any(seen => survey.is_astray(seen.sent))
    and finding.pairs().all(pair => survey.status_by_tones(pair) != :good)
}

// Weighs the predictions that a tone has disproved, or whose place another tone has taken.
fn objections(finding: Finding, survey: Survey) -> Int {
  claim if finding.is_true_to(survey) { result >= finding.contrary.size }

  (finding.contrary + finding.unchecked).sum(guess => weight_against(guess, survey))
}

fn weight_against(guess: Prediction, survey: Survey) -> Int {
  if survey.is_in_place(guess.sent) { return in_place_weight }
  match guess.outcome {
    :heard(onto) if survey.is_in_place(onto) => in_place_weight
    :heard(onto) if survey.is_reached(onto) => 1
    else => if survey.is_tested(guess.sent) { 1 } else { 0 }
  }
}

// Returns the patterns that could explain a wire, in groups of rivals with the likeliest first. A
// group is weighed only if nothing in an earlier one fits.
fn candidates(scale: Scale, sent: Wire, chart: Chart, survey: Survey) -> List<List<Pattern>> {
  match (scale, survey.arrival(sent)) {
    (:bundle, some(onto)) => [bundle_patterns(sent, onto, chart)]
    (:run, some(onto)) => run_patterns(sent, onto, chart, survey)
    (:pair, some(onto)) => [pair_patterns(sent, onto, survey)]
    (:pair, none) => [dead_runs(sent.pair, survey)]
    (_, none) => []
  }
}

fn bundle_patterns(sent: Wire, onto: Wire, chart: Chart) -> List<Pattern> {
  (from, to) = (chart.bundle_of(sent.pair), chart.bundle_of(onto.pair))
  has_same_colors = sent.side == onto.side and sent.pair - from.first == onto.pair - to.first
  if not has_same_colors or min(from.size(), to.size()) == 1 { return [] }

  (low, high) = if from.number < to.number { (from, to) } else { (to, from) }
  [:bundles_swapped(low, high), :bundle_misplaced(from, to)]
}

// Each run is a group of its own, and the longest goes first. A shorter one may explain more wires,
// by taking the silence after it for the wires that it displaced. But it would leave the rest of
// the shift to be listed as other faults, and a splicer would mend only part of the run.
fn run_patterns(sent: Wire, onto: Wire, chart: Chart, survey: Survey) -> List<List<Pattern>> {
  shift = Shift.between(sent, onto) else return []
  runs_from(sent, shift, chart, survey)
    .reversed()
    .map(run => Displaced.all.map(displaced => Pattern.shifted(run, displaced)))
}

fn crosses(chart: Chart, survey: Survey) -> List<Pattern> {
  var senders_to = Map<Wire, List<Wire>>(), found = List<Pattern>()
  for sent in wires_of(1, chart.pair_count) {
    if survey.outcome(sent) is some(:heard(onto)) { senders_to.get_or_insert(onto, []).push(sent) }
  }

  for onto, senders in senders_to {
    if senders.size > 1 { found.push(:crossed(senders, onto)) }
  }

  found
}

fn pair_patterns(sent: Wire, onto: Wire, survey: Survey) -> List<Pattern> {
  if sent.pair == onto.pair { return [:reversed(sent.pair)] }

  (low, high) = if sent.pair < onto.pair { (sent, onto) } else { (onto, sent) }
  [
    :swapped(low.pair, high.pair),
    :split(low, high, faulty_mates(low, high, survey)),
    :misplaced(sent.pair, onto.pair, sent.side != onto.side),
  ]
}

// Two wires that were each heard on the other are a split even if their mates have faults of their
// own, so long as the mates show that it isn't a swap: one was heard, and neither went along.
fn faulty_mates(one: Wire, other: Wire, survey: Survey) -> List<Wire> {
  mates = [one.mate(), other.mate()]
  is_exchange = survey.arrival(one) == other and survey.arrival(other) == one
  is_no_swap = mates.any(mate => survey.arrival(mate) is not none)
    and survey.arrival(mates[0]) != mates[1]
    and survey.arrival(mates[1]) != mates[0]
  if not (is_exchange and is_no_swap) { return [] }

  mates.filter(
    mate => not survey.is_in_place(mate) and (survey.is_tested(mate) or survey.is_reached(mate))
  )
}

fn dead_runs(first: Int, survey: Survey) -> List<Pattern> {
  var next = first
  while wires_of(next, next).all(wire => survey.outcome(wire) == :silent) { next += 1 }
  if next > first { [:dead(first, next - 1)] } else { [] }
}
