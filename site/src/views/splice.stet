// The splice of one bundle, opened up, with the sending side on the left.
import icons { Icon }
import ../bench
import ../rules/chart { Bundle }
import ../rules/wire { wires_of }
import ../rules/wording { code_name }
import ../session
import ./insulation { Ribbon }
import ./strands { Strands }

pub view Splice(bundle: Bundle) {
  <section class="splice dark" id="splice">
    <header>
      <h2 class="eyebrow"><Icon name={icons.shuffle}/>"Inside the splice"</h2>
      if session.chart.has_binders() {
        <p class="shown-bundle">
          <Ribbon code={bundle.binder}/>"Bundle {bundle.number}, {code_name(bundle.binder)}"
        </p>
      }
    </header>
    <p class="sides"><span>"Sending side"</span><span>"Listening side"</span></p>
    <div class="drawing">
      <div>
        for pair in bundle.first..=bundle.last { <Sender pair={pair}/> }
      </div>
      <Strands bundle={bundle}/>
      <ol>
        for pair in bundle.first..=bundle.last {
          status = session.survey.status(pair)
          <li class="verdict {status.name}">
            <b>"{pair}"</b>
            if status == :half { " half" } else { " {status.label}" }
          </li>
        }
      </ol>
    </div>
    <p class="key">
      "Solid joints were heard. Dotted ones are only suspected. Tap T or R to test a tip or a ring."
    </p>
  </section>
}

view Sender(pair: Int) {
  <div class="sender">
    <b>"{pair}"</b>
    for wire in wires_of(pair, pair) key wire.side {
      <button
        class="plain"
        class.tested={session.survey.is_tested(wire)}
        aria-label="Test {wire.label()}"
        aria-pressed={bench.toned == wire}
        on.click={
          bench.choose(wire)
          Window.scroll_into_view("callout")
        }
      >
        if wire.side == :tip { "T" } else { "R" }
      </button>
    }
  </div>
}
