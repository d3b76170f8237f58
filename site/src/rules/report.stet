// The repair list, which is the same on the screen, on paper and in a text file.
import ./finding { Finding }
import ./job { Job }
import ./spares { good_spares, pairs_with, transfers }
import ./survey { Survey }
import ./wire { wires_of }
import ./wording { pair_list }

// `affects` names the lines in service that run through the fault.
pub data Repair { finding: Finding, title: Text, remedy: Text, affects: List<Text> }

// `unfinished` has every pair with an untested wire, even if it's already known to be faulty.
pub data Report {
  heading: Text,
  summary: Text,
  repairs: List<Repair>,
  outages: List<Text>,
  spares: List<Int>,
  unfinished: List<Int>,
}

// The repairs that put the most people back in service come first.
pub fn Report.of(job: Job, findings: [Finding]) -> Report {
  claim result.spares == good_spares(job)

  survey = Survey.of(job.log)
  untested = wires_of(1, job.chart.pair_count).filter(wire => not survey.is_tested(wire))
  Report {
    heading: if job.name.is_blank() { "Repair list" } else { "Repair list: {job.name}" },
    summary: summary(job, survey),
    repairs: findings.map(finding => repair(finding, job)).sorted_by(it => -it.affects.size),
    outages: outages(job),
    spares: good_spares(job),
    unfinished: Set.of(untested.map(wire => wire.pair)).keys(),
  }
}

pub fn summary(job: Job, survey: Survey) -> Text {
  (good, pairs) = (pairs_with(:good, job, survey).size, job.chart.pair_count)
  "{good} of {pairs.with_noun("pair", "pairs")} good, with {survey.tested_count()} of {pairs * 2} wires tested."
}

fn repair(finding: Finding, job: Job) -> Repair {
  Repair {
    finding,
    title: wording.title(finding.pattern),
    remedy: wording.remedy(finding.pattern, job.chart),
    affects: finding.pairs().filter_map(pair => some("{try job.lines.get(pair)} (pair {pair})")),
  }
}

fn outages(job: Job) -> List<Text> {
  transfers(job).map(transfer => {
    line = "{job.lines.get(transfer.pair) else panic("only lines are transferred")}, on pair {transfer.pair}"
    match transfer.spare {
      some(spare) => "{line}, could move to spare pair {spare}."
      none => "{line}, has no good spare to move to."
    }
  })
}

pub fn Report.text(self) -> Text {
  var lines: List<Text> = [@heading, @summary, "", "REPAIRS"]
  if @repairs.is_empty() { lines.push("None found.") }
  for i, item in @repairs {
    certainty = if item.finding.is_confirmed() { "confirmed" } else { "suspected" }
    lines.push("{i + 1}. {item.title} ({certainty})")
    lines.push("   {item.remedy}")
    lines.push("   {wording.evidence(item.finding)}")
    if not item.affects.is_empty() { lines.push("   Affects {item.affects.join(", ")}.") }
  }

  if not @outages.is_empty() { lines += ["", "LINES OUT"] + @outages }
  lines += ["", "GOOD SPARES: {listed(@spares)}", "NOT FULLY TESTED: {listed(@unfinished)}", ""]
  lines.join("\n")
}

fn listed(pairs: [Int]) -> Text {
  if pairs.is_empty() { "none" } else { pair_list(pairs) }
}
