// The whole cable at a glance. Each bundle is a button that opens it in the splice.
import icons { Icon }
import ../bench
import ../rules/chart { Bundle }
import ../rules/spares { pairs_with }
import ../rules/survey { Status }
import ../session
import ./insulation { Ribbon }

pub view Overview() {
  live wire_count = session.chart.pair_count * 2

  <section class="panel">
    <h2 class="eyebrow"><Icon name={icons.layout_grid}/>"The whole cable"</h2>
    <label class="progress">
      "{session.survey.tested_count()} of {@wire_count} wires tested"
      <progress value={session.survey.tested_count()} max={@wire_count}></progress>
    </label>
    <div class="bundles" class.many={session.chart.bundles().size > 2}>
      for bundle in session.chart.bundles() { <BundleTile bundle={bundle}/> }
    </div>
    <ul class="tally">
      for status in Status.all {
        count = pairs_with(status, session.job, session.survey).size
        if status == :written_off and count == 0 { continue }
        <li><span class="dot {status.name}"></span>"{count} {status.label}"</li>
      }
    </ul>
    if session.chart.has_binders() {
      <label>
        <input
          type="checkbox"
          role="switch"
          checked={bench.stays_in_bundle}
          on.change={bench.stay_in_bundle(checked)}
        />
        "Finish one bundle at a time"
      </label>
    }
  </section>
}

view BundleTile(bundle: Bundle) {
  <button
    class="plain tile"
    aria-label="Open bundle {bundle.number}"
    aria-pressed={bundle.number == bench.shown_bundle.number}
    on.click={bench.open_bundle_of(bundle.first)}
  >
    <span class="caption"><Ribbon code={bundle.binder}/>"{bundle.number}"</span>
    <span class="dots" style.grid-template-columns="repeat({session.chart.rings.size}, 1fr)">
      for pair in bundle.first..=bundle.last {
        <span class="dot {session.survey.status(pair).name}">"{pair}"</span>
      }
    </span>
  </button>
}
