// The repairs that have to be marked as respliced together.
//
// A resplice forgets every tone of its pairs, so it would also lose any other fault that one of
// those pairs is in. A fault among written-off pairs has no repair, so its tones are followed too.
import ./finding { Finding }
import ./survey { Survey }
import ./wire { wires_of }

pub data Resplice { pairs: List<Int>, findings: List<Finding> }

// Starts from one repair, and takes in each that shares a pair with those so far.
pub fn Resplice.of(marked: Finding, findings: [Finding], survey: Survey) -> Resplice {
  claim every pair: Int {
    if marked.touches(pair) { result.pairs.has(pair) }
  }

  // A repair is taken in with all of its pairs, or left with none of them touched.
  claim every finding in result.findings {
    every pair: Int {
      if finding.touches(pair) { result.pairs.has(pair) }
    }
  }

  claim every finding in findings {
    result.findings.has(finding) or every pair in result.pairs { not finding.touches(pair) }
  }

  var pairs = Set.of(marked.pairs())
  loop {
    linked = findings.filter(finding => touches_any(finding, pairs))
    next = linked.first_where(finding => not touches_only(finding, pairs))?.pairs()
      else arrivals_beyond(pairs, survey)
      else return Resplice { pairs: pairs.keys().sorted(), findings: linked }

    for pair in next { pairs.add(pair) }
  }
}

// Returns the other pairs on which these pairs' tones arrived, if there are any.
fn arrivals_beyond(pairs: Set<Int>, survey: Survey) -> List<Int>? {
  beyond = pairs.keys()
    .flat_map(pair => wires_of(pair, pair))
    .filter_map(sent => survey.arrival(sent)?.pair)
    .filter(pair => not pairs.has(pair))
  if beyond.is_empty() { none } else { beyond }
}

fn touches_any(finding: Finding, pairs: Set<Int>) -> Bool {
  claim result == any pair: Int { finding.touches(pair) and pairs.has(pair) }

  finding.pairs().any(pair => pairs.has(pair))
}

fn touches_only(finding: Finding, pairs: Set<Int>) -> Bool {
  claim result == every pair: Int {
    if finding.touches(pair) { pairs.has(pair) }
  }

  finding.pairs().all(pair => pairs.has(pair))
}
