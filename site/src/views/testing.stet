// The screen that the technicians work from.
import icons { Icon }
import ../bench
import ../rules/report { summary }
import ../rules/wording
import ../session
import ./callout { Callout }
import ./findings { Findings }
import ./help { Welcome }
import ./overview { Overview }
import ./pad { Pad }
import ./probe { Probe }
import ./splice { Splice }
import ./undo_button { UndoButton }

pub view Testing(on.show_repairs) {
  <div class="bench">
    <div class="controls">
      if bench.toned is some(sent) {
        <Callout sent={sent}/>
        if bench.practice_outcome is some(outcome) { <Probe outcome={outcome}/> }
        <Pad sent={sent}/>
      } else {
        <section class="panel finished">
          <Icon name={icons.clipboard_check}/>
          <h2>
            if session.survey.tested_count() == session.chart.pair_count * 2 {
              "Every wire has been tested"
            } else {
              "Only written-off pairs are left"
            }
          </h2>
          <p>{summary(session.job, session.survey)}</p>
          <button class="primary" on.click={on.show_repairs()}>"See the repair list"</button>
        </section>
      }
      <LastTap/>
    </div>
    <Splice bundle={bench.shown_bundle}/>
    <div class="summary">
      is_fresh = session.job.log.is_empty() and not session.is_practice
      if is_fresh { <Welcome/> }
      <Overview/>
      if not is_fresh { <Findings/> }
    </div>
  </div>
}

view LastTap() {
  <div class="last-tap">
    <p role="status">
      if session.undone is some(message) { <strong id="undone">{message}</strong> }
      <span>
        if session.job.log.last() is some(entry) {
          "Last: {wording.entry(entry)}"
        } else {
          "Nothing is logged yet."
        }
      </span>
    </p>
    <UndoButton/>
  </div>
}
