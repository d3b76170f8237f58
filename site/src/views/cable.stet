// The cable's name and size, and the way to start on another.
import widgets/dialog
import ../session
import ./lines { Lines }
import ./recharting
import ./write_offs { WriteOffs }

action start_new_cable() {
  skip if running

  shown = copy session.job
  detail = "This clears the name, the lines and the tap log. The size and the color chart stay."
  if await dialog.confirm(
    "Start a new cable?",
    detail: detail,
    accept: "Clear this one",
    is_destructive: true,
  ) {
    session.clear_job(shown)
  }
}

pub view Cable() {
  if session.is_practice {
    <section class="panel sheet">
      <h2>"A practice cable"</h2>
      <p>
        "It has 100 pairs and six hidden faults. End the practice to set your own cable's size and colors."
      </p>
    </section>
  } else {
    <Details/>
  }
  <Lines/>
  <WriteOffs/>
}

view Details() {
  <section class="panel sheet">
    <header>
      <hgroup><h2>"This cable"</h2><p>"Everything is saved in this browser as you go."</p></hgroup>
      <button on.click={start_new_cable()}>"Start a new cable"</button>
    </header>
    <div class="columns">
      <label>
        "Name or place"
        <input
          placeholder="Creek Road, pole 40"
          value={session.job.name}
          on.input={session.rename(value)}
        />
      </label>
      <SizeForm key={session.chart.pair_count}/>
    </div>
  </section>
}

view SizeForm() {
  var typed = "{session.chart.pair_count}"
  var refusal: Text? = none

  // Returns the reason if the size is refused.
  fn resize() -> Text? {
    count = @typed.trim().to_int() else return "Give the number of pairs in digits."
    words = "Set the size to {count.with_noun("pair", "pairs")}"
    reason = recharting.set_chart(session.chart.tips, session.chart.rings, count, words)

    // The question may be canceled, and the field mustn't then show a size that wasn't set.
    if recharting.question is not none { @typed = "{session.chart.pair_count}" }
    reason
  }

  <form class="inline-form" on.submit={@refusal = resize()}>
    <label>"Pairs in the cable" <input inputmode="numeric" value={edit @typed}/></label>
    <button disabled={@typed == "{session.chart.pair_count}"}>"Set size"</button>
    if @refusal is some(refusal) { <p class="alert danger" role="alert">{refusal}</p> }
  </form>
}
