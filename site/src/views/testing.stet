// The screen that the technicians work from.
import icons { Icon }
import ../rules/wording
import ../session
import ./callout { Callout }
import ./findings { Findings }
import ./overview { Overview }
import ./pad { Pad }
import ./splice { Splice }

pub view Testing() {
  <div class="bench">
    <div class="controls">
      if session.toned is some(sent) {
        <Callout sent={sent}/>
        <Pad sent={sent}/>
      } else {
        <section class="panel finished">
          <Icon name={icons.clipboard_check}/>
          <h2>"Every wire has been tested"</h2>
        </section>
      }
      <LastTap/>
    </div>
    <Splice bundle={session.shown_bundle}/>
    <div class="summary">
      <Overview/>
      <Findings/>
    </div>
  </div>
}

view LastTap() {
  <div class="last-tap">
    <p role="status">
      if session.job.log.last() is some(entry) {
        "Last: {wording.entry(entry)}"
      } else {
        "Nothing is logged yet."
      }
    </p>
    <button disabled={not session.can_undo} on.click={session.undo_change()}>
      <Icon name={icons.undo_2}/>"Undo"
    </button>
  </div>
}
