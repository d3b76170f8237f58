// Tells the sending technician which wire to put the tone on, and why.
import icons { Icon }
import ../bench
import ../rules/wire { Wire }
import ../rules/wording
import ../session
import ./insulation { Ribbon, WirePicture }

pub view Callout(sent: Wire) {
  live bundle = session.chart.bundle_of(sent.pair)

  <section class="callout dark" id="callout">
    <h2 class="eyebrow"><Icon name={icons.audio_waveform}/>"Send the tone on"</h2>
    <div class="called" aria-live="polite" aria-atomic="true">
      <p class="called-wire">"Pair {sent.label()}"</p>
      if session.chart.has_binders() {
        <p class="called-bundle">
          <Ribbon code={@bundle.binder}/>
          <span>"Bundle {@bundle.number} "<small>{wording.code_name(@bundle.binder)}</small></span>
        </p>
      }
      <div class="called-colors">
        <WirePicture insulation={session.chart.insulation_of(sent)}/>
        {wording.wire_colors(sent, session.chart)}
      </div>
    </div>
    <p class="reason">
      match bench.advice {
        some(advice) if advice.wire == sent => "{wording.reason(advice.reason)}"
        some(advice) => {
          "Your choice. "
          <button class="link" on.click={bench.choose(none)}>
            "Go to the suggested {advice.wire.label()}"
          </button>
        }
        none => {
          "Your choice. "
          <button class="link" on.click={bench.choose(none)}>"Leave it as it is"</button>
        }
      }
    </p>
  </section>
}
