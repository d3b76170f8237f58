// What's known or suspected of the joints inside one bundle of the splice, for drawing it.
import ./chart { Bundle, Chart }
import ./finding { Finding }
import ./survey { Survey }
import ./wire { Outcome, Wire, wires_of }

pub data Joint { key sent: Wire, outcome: Outcome, is_tested: Bool }

// Returns the joints that begin or end in a bundle.
pub fn joints(bundle: Bundle, chart: Chart, survey: Survey, findings: [Finding]) -> List<Joint> {
  claim every joint in result {
    survey.outcome(joint.sent) == if joint.is_tested { some(joint.outcome) } else { none }
  }

  // No tone that was sent from this bundle, or heard in it, is left out.
  claim every sent in wires_of(1, chart.pair_count) {
    if (bundle.has_pair(sent.pair) and survey.is_tested(sent))
        or (survey.arrival(sent) is some(onto) and bundle.has_pair(onto.pair)) {
      any joint in result { joint.sent == sent }
    }
  }

  guesses =
    Map.of(findings.flat_map(finding => finding.unchecked), guess => (guess.sent, guess.outcome))
  var found = List<Joint>()
  for sent in wires_of(1, chart.pair_count) {
    outcome = survey.outcome(sent) else guesses.get(sent) else continue
    if bundle.has_pair(sent.pair) or (outcome is :heard(onto) and bundle.has_pair(onto.pair)) {
      found.push(Joint { sent, outcome, is_tested: survey.is_tested(sent) })
    }
  }

  found
}
