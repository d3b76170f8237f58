// The color chart as a grid, which finds a number's colors or the number for some colors.
import ../rules/chart { Code, Marking }
import ../rules/color { Color }
import ../rules/wire { ring_of, tip_of }
import ../rules/wording { code_name }
import ../session
import ./insulation { WirePicture }

pub view Lookup() {
  var typed = "1"
  live found = pair_numbered(@typed)
  live bundle = session.chart.bundle_of(@found else 1)

  <section class="panel sheet">
    <hgroup><h2>"Color chart"</h2><p>"Type a number to find its colors, or tap a pair."</p></hgroup>
    <div class="inline-form">
      <label>"Pair number" <input inputmode="numeric" value={edit @typed}/></label>
      if session.chart.has_binders() {
        <label>
          "Binder"
          <select value="{@bundle.first}" on.change={@typed = value}>
            for choice in session.chart.bundles() {
              <option value="{choice.first}">"{choice.number}. {code_name(choice.binder)}"</option>
            }
          </select>
        </label>
      }
    </div>
    <p class="answer" role="status">{answer(@found)}</p>
    <div
      class="chart"
      style.grid-template-columns="auto repeat({session.chart.rings.size}, minmax(0, 1fr))"
    >
      <span></span>
      for ring in session.chart.rings key ring.name { <small>{ring.name}</small> }
      for tip in session.chart.tips key tip.name {
        <ChartRow binder={@bundle.binder} tip={tip} found={@found} on.pick={@typed = "{value}"}/>
      }
    </div>
  </section>
}

fn pair_numbered(typed: Str) -> Int? {
  pair = try typed.trim().to_int()
  if session.chart.has_pair(pair) { pair } else { none }
}

fn answer(found: Int?) -> Text {
  pair = found else return "This cable's pairs are numbered from 1 to {session.chart.pair_count}."
  marking = session.chart.marking_of(pair)
  binder = if session.chart.has_binders() {
    ", under the {code_name(marking.binder)} binder"
  } else {
    ""
  }

  "Pair {pair} is {code_name(marking.pair)}{binder}."
}

view ChartRow(binder: Code, tip: Color, found: Int?, on.pick: Int) {
  <small>{tip.name}</small>
  for ring in session.chart.rings key ring.name {
    code = Code { tip, ring }
    if session.chart.number_of(Marking { binder, pair: code }) is some(pair) {
      <button
        aria-label="{code_name(code)}, pair {pair}"
        aria-pressed={found == pair}
        on.click={on.pick(pair)}
      >
        <b>"{pair}"</b>
        <WirePicture insulation={session.chart.insulation_of(tip_of(pair))}/>
        <WirePicture insulation={session.chart.insulation_of(ring_of(pair))}/>
      </button>
    } else {
      <span></span>
    }
  }
}
