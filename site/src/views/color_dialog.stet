// Edits one color of the chart, or adds one if there's no `original`.
import unicode
import widgets/dialog
import ../rules/color { Color, Shade }
import ../rules/wire { Side }
import ../session
import ./recharting

const changed_elsewhere = "Another tab has changed this color. Cancel, and edit it again."

pub view ColorDialog(side: Side, original: Color?, on.close) {
  var name: Text = original?.name else ""
  var shade: Text = original?.shade.hex() else "#e86aa6"
  var refusal: Text? = none
  live is_gone = original is some(color) and not session.chart.colors(side).has(color)

  // Returns the reason if the color is refused.
  fn save() -> Text? {
    if @is_gone { return changed_elsewhere }
    color = Color {
      name: unicode.words(@name).join(" "),
      shade: Shade.parse(@shade) else return "Choose a shade.",
    }

    if color.name.is_empty() { return "Give the color a name to call out." }
    if original is some(before) { return session.redefine_color(before, color).refusal() }
    recharting.set_colors(
      side,
      session.chart.colors(side) + [color],
      "Added the color {color.name}",
    )
  }

  fn remove(removed: Color) -> Text? {
    if @is_gone { return changed_elsewhere }
    kept = session.chart.colors(side).filter(color => color != removed)
    recharting.set_colors(side, kept, "Removed the color {removed.name}")
  }

  fn close_unless(reason: Text?) {
    if reason is none { on.close() } else { @refusal = reason }
  }

  <dialog.Dialog aria-label="Color" on.close={on.close()}>
    <form on.submit={close_unless(save())}>
      <h2>
        if original is some(color) { "Edit {color.name}" } else { "A new {side.name} color" }
      </h2>
      <label>"Name" <input autofocus maxlength="16" value={edit @name}/></label>
      <label>"Shade" <input type="color" value={edit @shade}/></label>
      if @refusal is some(refusal) { <p class="alert danger" role="alert">{refusal}</p> }
      <footer>
        if original is some(color) {
          <button type="button" class="danger" on.click={close_unless(remove(color))}>
            "Remove"
          </button>
        }
        <button type="button" on.click={on.close()}>"Cancel"</button>
        <button class="primary">"Save"</button>
      </footer>
    </form>
  </dialog.Dialog>
}
