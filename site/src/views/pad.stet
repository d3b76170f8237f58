// Where the listening technician taps the colors of the wire that the tone arrived on.
import icons { Icon }
import ../bench
import ../rules/chart { Code, Insulation }
import ../rules/color { Color }
import ../rules/wire { Wire }
import ../rules/wording { code_name }
import ../session
import ./insulation { Ribbon, Swatch, WirePicture }

pub view Pad(sent: Wire) {
  <section class="pad panel">
    <h2 class="eyebrow"><Icon name={icons.ear}/>"Where did it arrive?"</h2>
    <p class="hint">"On several wires? Tap the lowest-numbered, tip before ring."</p>
    if session.chart.has_binders() { <Binders binder={bench.binder}/> }
    <div class="quick">
      <button
        class="primary"
        aria-label="Same colors"
        disabled={bench.same_colors is none}
        on.click={bench.record_same_colors(event.time_stamp)}
      >
        <span><Icon name={icons.check}/>"Same colors"</span>
        <small>
          match bench.same_colors {
            some(wire) if wire == sent => "in its proper place"
            some(wire) => "but on {wire.label()}"
            none => "aren't in that bundle"
          }
        </small>
      </button>
      <button aria-label="Silent" on.click={bench.record(:silent, event.time_stamp)}>
        <span><Icon name={icons.volume_x}/>"Silent"</span>
        <small>"on every wire"</small>
      </button>
    </div>
    <div role="group" aria-label="Wire color">
      <h3>"Or tap the wire's color"</h3>
      <Bodies colors={session.chart.tips}/>
      <Bodies colors={session.chart.rings}/>
    </div>
    <div class="stripes" role="group" aria-label="Stripe color" tabindex="-1">
      if bench.tapped_body is some(body) {
        <Stripes binder={bench.binder} body={body}/>
      } else {
        <p>"…and then its stripe, which is its mate's color."</p>
      }
    </div>
  </section>
}

view Binders(binder: Code) {
  <div role="group" aria-label="Binder">
    <h3>"Under the {code_name(binder)} binder"</h3>
    <div class="binders">
      for bundle in session.chart.bundles() {
        <button
          aria-label="Bundle {bundle.number}, {code_name(bundle.binder)}"
          aria-pressed={bundle.binder == binder}
          on.click={bench.tap_binder(bundle.binder)}
        >
          <Ribbon code={bundle.binder}/>
          "{bundle.number}"
        </button>
      }
    </div>
  </div>
}

view Bodies(colors: [Color]) {
  <div class="keys">
    for color in colors key color.name {
      <button aria-pressed={bench.tapped_body == color} on.click={bench.tap_body(color)}>
        <Swatch color={color}/>
        <span>{color.name}</span>
      </button>
    }
  </div>
}

view Stripes(binder: Code, body: Color) {
  live stripes = if session.chart.tips.has(body) { session.chart.rings } else { session.chart.tips }

  <div class="keys">
    for stripe in @stripes key stripe.name {
      insulation = Insulation { body, stripe }
      arrival = session.chart.wire_with(binder, insulation)
      <button
        aria-label="{stripe.name} stripe"
        disabled={arrival is none}
        on.click={bench.record(:heard(arrival else return), event.time_stamp)}
      >
        <WirePicture insulation={insulation}/>
        <span>{stripe.name}</span>
        <small>{arrival?.label() else "none"}</small>
      </button>
    }
  </div>
}
