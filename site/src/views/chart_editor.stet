// The chart's two rows of colors, to put in order, add to and edit.
import icons { Icon }
import extra/sortable { Sortable }
import widgets/toasts
import ../rules/color { Color }
import ../rules/wire { Side }
import ../session
import ./color_dialog { ColorDialog }
import ./insulation { Swatch }

pub view ChartEditor() {
  <section class="panel sheet">
    <hgroup>
      <h2>"Edit the chart"</h2>
      <p>
        "Drag the colors into this cable's order. Tones that are already logged stay with their colors, and take the new numbers."
      </p>
    </hgroup>
    <div class="columns">
      <ColorRow side={:tip} title="Tip colors"/>
      <ColorRow side={:ring} title="Ring colors"/>
    </div>
  </section>
}

type Editing = nothing | new_color | color(Color)

view ColorRow(side: Side, title: Str) {
  var editing = Editing.nothing
  live colors = session.chart.colors(side)

  fn reorder(move: sortable.Move<Text>) {
    var reordered = copy @colors
    move.apply(edit reordered, color => color.name)
    if session.set_colors(side, reordered) is some(refusal) {
      toasts.show(refusal, kind: :error, duration: 10s)
    }
  }

  <div class="color-row">
    <h3 class="eyebrow">{title}</h3>
    <Sortable
      items={@colors}
      id={color => color.name}
      name={color => color.name}
      label={title}
      on.move={reorder(value)}
    >
      view row(color) {
        <div class="color">
          <Swatch color={color}/>
          <b>{color.name}</b>
          <button
            class="icon ghost"
            aria-label="Edit {color.name}"
            on.click={@editing = :color(color)}
          >
            <Icon name={icons.pencil}/>
          </button>
        </div>
      }
    </Sortable>
    <button on.click={@editing = :new_color}>
      <Icon name={icons.plus}/>"Add a {side.name} color"
    </button>
    match @editing {
      :nothing => {}
      :new_color => <ColorDialog side={side} original={none} on.close={@editing = :nothing}/>
      :color(color) => <ColorDialog side={side} original={color} on.close={@editing = :nothing}/>
    }
  </div>
}
