// The repair list, which is the same on the screen, on paper and in a text file.
import ./diagnosis { diagnose, explains_every_fault, is_sound }
import ./finding { Finding }
import ./job { Job, Move }
import ./order { is_rising }
import ./spares { Transfer, good_spares, moves_made, pairs_with, transfers }
import ./survey {
  Survey, only_a_tone_tests_a_wire, has_failed, has_passed, stands_written_off, last_outcome,
  last_reason,
}
import ./wire { Wire, ring_of, tip_of }
import ./wording { pair_list }

pub const meaning_of_good =
  "Good means that both wires arrived in place. It doesn't rule out a short or a ground."

// `affects` names the lines in service that run through the fault.
pub data Repair { finding: Finding, title: Text, remedy: Text, affects: List<Text> }

pub data Outage { transfer: Transfer, text: Text }

// The pairs that were written off for one reason.
pub data WriteOff { key reason: Text, pairs: List<Int> }

pub fn WriteOff.text(self) -> Text {
  noun = if @pairs.size == 1 { "Pair" } else { "Pairs" }
  "{noun} {wording.ranges(@pairs)}: {@reason}"
}

// `unfinished` has every pair with an untested wire, even if it's already known to be faulty,
// unless it's written off.
pub data Report {
  heading: Text,
  summary: Text,
  repairs: List<Repair>,
  outages: List<Outage>,
  moves: List<Text>,
  write_offs: List<WriteOff>,
  spares: List<Int>,
  unfinished: List<Int>,
}

spec fn is_unfinished(job: Job, pair: Int) -> Bool {
  job.chart.has_pair(pair)
    and not stands_written_off(job.log, pair)
    and (last_outcome(job.log, tip_of(pair)) is none
      or last_outcome(job.log, ring_of(pair)) is none)
}

// Each pair that's written off is listed under its own reason, and no other pair is listed.
spec fn lists_write_offs(rows: [WriteOff], job: Job) -> Bool {
  (every row in rows {
    every pair in row.pairs { last_reason(job.log, pair) == row.reason }
  })
    and every pair: Int {
      if job.chart.has_pair(pair) and stands_written_off(job.log, pair) {
        any row in rows { row.pairs.has(pair) }
      }
    }
}

// The repairs that put the most people back in service come first.
pub fn Report.of(job: Job, findings: [Finding]) -> Report {
  claim is_permutation(result.repairs.map(item => item.finding), findings)
  claim every item in result.repairs {
    item.remedy == wording.remedy(item.finding.pattern, job.chart)
  }

  claim result.outages == transfers(job).map(transfer => outage(transfer, job))
  claim result.moves == moves_made(job).map(move => move_row(move, job))
  claim lists_write_offs(result.write_offs, job)
  claim result.spares == good_spares(job)
  claim every pair: Int { result.unfinished.has(pair) == is_unfinished(job, pair) }
  claim is_rising(result.unfinished)

  survey = Survey.of(job.log)
  Report {
    heading: if job.name.is_blank() { "Repair list" } else { "Repair list: {job.name}" },
    summary: summary(job, survey),
    repairs: findings.map(finding => repair(finding, job)).sorted_by(it => -it.affects.size),
    outages: transfers(job).map(transfer => outage(transfer, job)),
    moves: moves_made(job).map(move => move_row(move, job)),
    write_offs: write_offs(job, survey),
    spares: good_spares(job),
    unfinished: unfinished_pairs(job, survey),
  }
}

// The rows are in order of their lowest pairs.
fn write_offs(job: Job, survey: Survey) -> List<WriteOff> {
  proved require every pair: Int { survey.reason(pair) == last_reason(job.log, pair) }
  claim lists_write_offs(result, job)

  var pairs_by_reason = Map<Text, List<Int>>()
  for pair in 1..=job.chart.pair_count {
    invariant every reason, pairs in pairs_by_reason {
      every done in pairs { survey.reason(done) == reason }
    }

    invariant every done in 1..pair {
      if survey.reason(done) is some(reason) {
        pairs_by_reason.get(reason) is some(pairs) and pairs.has(done)
      }
    }

    if survey.reason(pair) is some(reason) { pairs_by_reason.get_or_insert(reason, []).push(pair) }
  }

  pairs_by_reason.map((reason, pairs) => WriteOff { reason, pairs })
}

fn unfinished_pairs(job: Job, survey: Survey) -> List<Int> {
  claim every pair: Int {
    result.has(pair)
      == (job.chart.has_pair(pair)
        and not survey.is_written_off(pair)
        and not (survey.is_tested(tip_of(pair)) and survey.is_tested(ring_of(pair))))
  }

  claim is_rising(result)

  var pairs = List<Int>()
  for pair in 1..=job.chart.pair_count {
    if survey.is_written_off(pair) { continue }
    if not (survey.is_tested(tip_of(pair)) and survey.is_tested(ring_of(pair))) { pairs.push(pair) }
  }

  pairs
}

pub fn summary(job: Job, survey: Survey) -> Text {
  (good, pairs) = (pairs_with(:good, job, survey).size, job.chart.pair_count)
  "{good} of {pairs.with_noun("pair", "pairs")} good, with {survey.tested_count()} of {pairs * 2} wires tested."
}

fn repair(finding: Finding, job: Job) -> Repair {
  Repair {
    finding,
    title: wording.title(finding.pattern),
    remedy: wording.remedy(finding.pattern, job.chart),
    affects: finding.pairs().filter_map(pair => some("{try job.lines.get(pair)} (pair {pair})")),
  }
}

fn outage(transfer: Transfer, job: Job) -> Outage {
  line = "{job.subscriber_on(transfer.pair)}, on pair {transfer.pair}"
  text = match transfer.spare {
    some(spare) => "{line}, could move to spare pair {spare}."
    none => "{line}, has no good spare to move to."
  }

  Outage { transfer, text }
}

fn move_row(move: Move, job: Job) -> Text {
  wording.line_move(job.subscriber_on(move.to), move, job.chart)
}

pub fn Report.text(self) -> Text {
  var lines: List<Text> = [@heading, @summary, "", "REPAIRS"]
  if @repairs.is_empty() { lines.push("None found.") }
  for i, item in @repairs {
    certainty = if item.finding.is_confirmed() { "confirmed" } else { "suspected" }
    lines.push("{i + 1}. {item.title} ({certainty})")
    lines.push("   {item.remedy}")
    lines.push("   {wording.evidence(item.finding)}")
    if not item.affects.is_empty() { lines.push("   Affects {item.affects.join(", ")}.") }
  }

  if not @outages.is_empty() { lines += ["", "LINES OUT"] + @outages.map(out => out.text) }
  if not @moves.is_empty() { lines += ["", "LINES MOVED"] + @moves }
  if not @write_offs.is_empty() {
    lines += ["", "WRITTEN OFF"] + @write_offs.map(row => row.text())
  }

  lines += ["", "GOOD SPARES: {listed(@spares)}", meaning_of_good]
  lines += ["NOT FULLY TESTED: {listed(@unfinished)}", ""]
  lines.join("\n")
}

fn listed(pairs: [Int]) -> Text {
  if pairs.is_empty() { "none" } else { pair_list(pairs) }
}

// The harm to rule out is that the splice is closed on a pair that hasn't passed, and that the list
// never mentioned.
pub proof fn list_accounts_for_every_pair(job: Job, pair: Int) {
  require job.chart.has_pair(pair)

  claim if Survey.of(job.log) returns survey {
    if diagnose(job.chart, survey) returns findings {
      if Report.of(job, findings) returns report { report.accounts_for(pair, job) }
    }
  }

  if Survey.of(job.log) returns survey {
    if diagnose(job.chart, survey) returns findings {
      findings_touch_the_failed_pairs(job, survey, findings, pair)
      if Report.of(job, findings) returns report {
        repairs_touch_the_same_pairs(report.repairs, findings, pair)
      }
    }
  }
}

spec fn Report.accounts_for(self, pair: Int, job: Job) -> Bool {
  is_in_a_repair = any item in @repairs { item.finding.touches(pair) }
  if stands_written_off(job.log, pair) {
    (any row in @write_offs { row.pairs.has(pair) })
      and not @spares.has(pair)
      and not @unfinished.has(pair)
      and not (has_passed(job.log, pair) and is_in_a_repair)
  } else if has_passed(job.log, pair) {
    not is_in_a_repair and not @unfinished.has(pair)
  } else if has_failed(job.log, pair) {
    is_in_a_repair
  } else {
    @unfinished.has(pair)
  }
}

proof fn repairs_touch_the_same_pairs(repairs: [Repair], findings: [Finding], pair: Int) {
  require is_permutation(repairs.map(item => item.finding), findings)
  claim (any item in repairs { item.finding.touches(pair) })
    == (any finding in findings { finding.touches(pair) })
}

proof fn findings_touch_the_failed_pairs(job: Job, survey: Survey, findings: [Finding], pair: Int) {
  require every wire: Wire { survey.outcome(wire) == last_outcome(job.log, wire) }
  require every finding in findings { is_sound(finding, job.chart, survey) }
  require explains_every_fault(findings, job.chart, survey)

  spec is_touched = any finding in findings { finding.touches(pair) }
  claim if has_failed(job.log, pair) and not survey.is_written_off(pair) { is_touched }
  claim if has_passed(job.log, pair) { not is_touched }

  prove every wire: Wire {
    if survey.is_tested(wire) { job.chart.has_pair(wire.pair) }
  } by {
    only_a_tone_tests_a_wire(job.log, wire)
  }
}
