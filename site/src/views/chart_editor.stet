// The chart's two rows of colors, to put in order, add to and edit.
import icons { Icon }
import extra/sortable { Sortable }
import ../rules/color { Color, standard_rings, standard_tips }
import ../rules/wire { Side }
import ../session
import ./color_dialog { ColorDialog }
import ./insulation { Swatch }
import ./recharting
import ./refusal { toast_refusal }

fn use_standard() {
  words = "Used the standard colors"
  toast_refusal(
    recharting.set_chart(standard_tips, standard_rings, session.chart.pair_count, words)
  )
}

pub view ChartEditor() {
  live is_standard = session.chart.tips == standard_tips and session.chart.rings == standard_rings

  <section class="panel sheet">
    <header>
      <hgroup>
        <h2>"Edit the chart"</h2>
        <p>
          "Drag the colors into this cable's order. Tones that are already logged stay with their colors, and take the new numbers."
        </p>
      </hgroup>
      <button disabled={@is_standard} on.click={use_standard()}>"Use the standard colors"</button>
    </header>
    <div class="columns">
      <ColorRow side={:tip} title="Tip colors"/>
      <ColorRow side={:ring} title="Ring colors"/>
    </div>
  </section>
}

type Editing = nothing | new_color | color(Color)

view ColorRow(side: Side, title: Str) {
  var editing = Editing.nothing
  live colors = session.chart.colors(side)

  fn reorder(move: sortable.Move<Text>) {
    var reordered = copy @colors
    move.apply(edit reordered, color => color.name)
    toast_refusal(recharting.set_colors(side, reordered, "Reordered the {side.name} colors"))
  }

  <div class="color-row">
    <h3 class="eyebrow">{title}</h3>
    <Sortable
      items={@colors}
      id={color => color.name}
      name={color => color.name}
      label={title}
      on.move={reorder(value)}
    >
      view row(color) {
        <div class="color">
          <Swatch color={color}/>
          <b>{color.name}</b>
          <button
            class="icon ghost"
            aria-label="Edit {color.name}"
            on.click={@editing = :color(color)}
          >
            <Icon name={icons.pencil}/>
          </button>
        </div>
      }
    </Sortable>
    <button on.click={@editing = :new_color}>
      <Icon name={icons.plus}/>"Add a {side.name} color"
    </button>
    match @editing {
      :nothing => {}
      :new_color => <ColorDialog side={side} original={none} on.close={@editing = :nothing}/>
      :color(color) => <ColorDialog side={side} original={color} on.close={@editing = :nothing}/>
    }
  </div>
}
