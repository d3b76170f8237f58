// The faults that have turned up so far, in brief.
import icons { Icon }
import ../bench
import ../rules/finding { Finding }
import ../rules/wording
import ../session

pub view Findings() {
  <section class="panel">
    <h2 class="eyebrow"><Icon name={icons.search}/>"Found so far"</h2>
    if session.findings.is_empty() {
      <p class="muted">
        "No faults. Reversals, splits, swaps and shifted runs will show here as you tap."
      </p>
    }
    for i, finding in session.findings key i {
      <button class="plain finding" on.click={bench.open_bundle_of(finding.pairs()[0])}>
        <strong>{wording.title(finding.pattern)}</strong>
        <Certainty finding={finding}/>
        <small>{wording.evidence(finding)}</small>
      </button>
    }
  </section>
}

pub view Certainty(finding: Finding) {
  if finding.is_confirmed() {
    <span class="badge danger">"Confirmed"</span>
  } else {
    <span class="badge warning">"Suspected"</span>
  }
}
