// How to use the page, for the first screen and for the help dialog.
import icons { Icon }
import ../session

pub view Steps() {
  <ol class="steps">
    <li>"Set the cable's size and its lines under "<b>"Cable"</b>"."</li>
    <li>"One of you puts the tone on the wire that's called out."</li>
    <li>"The other finds it beyond the splice, checks its binder, and taps its colors."</li>
    <li>"Take the list under "<b>"Repairs"</b>" back to the splice."</li>
  </ol>
}

pub view Welcome() {
  <section class="panel">
    <h2>"Did every wire go back where it belongs?"</h2>
    <Steps/>
    <button
      on.click={
        session.start_practice()
        Window.scroll_into_view("callout")
      }
    >
      <Icon name={icons.tractor}/>"Try it on a plowed-up cable"
    </button>
  </section>
}
