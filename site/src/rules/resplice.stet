// The repairs that have to be marked as respliced together.
//
// A resplice forgets every tone of its pairs, so it would also lose any other fault that one of
// those pairs is in.
import ./finding { Finding }

pub data Resplice { pairs: List<Int>, findings: List<Finding> }

// Starts from one repair, and takes in each that shares a pair with those so far.
pub fn Resplice.of(marked: Finding, findings: [Finding]) -> Resplice {
  claim every pair: Int {
    if marked.touches(pair) { result.pairs.has(pair) }
  }

  // A repair is taken in with all of its pairs, or left with none of them touched.
  claim every finding in result.findings {
    every pair: Int {
      if finding.touches(pair) { result.pairs.has(pair) }
    }
  }

  claim every finding in findings {
    result.findings.has(finding) or every pair in result.pairs { not finding.touches(pair) }
  }

  var pairs = Set.of(marked.pairs())
  loop {
    linked = findings.filter(finding => touches_any(finding, pairs))
    next = linked.first_where(finding => not touches_only(finding, pairs))
      else return Resplice { pairs: pairs.keys().sorted(), findings: linked }

    for pair in next.pairs() { pairs.add(pair) }
  }
}

fn touches_any(finding: Finding, pairs: Set<Int>) -> Bool {
  claim result == any pair: Int { finding.touches(pair) and pairs.has(pair) }

  finding.pairs().any(pair => pairs.has(pair))
}

fn touches_only(finding: Finding, pairs: Set<Int>) -> Bool {
  claim result == every pair: Int {
    if finding.touches(pair) { pairs.has(pair) }
  }

  finding.pairs().all(pair => pairs.has(pair))
}
