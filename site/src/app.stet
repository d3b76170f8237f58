import icons { Icon }
import widgets/dialog
import widgets/tabs
import widgets/toasts
import ./session
import ./views/cable { Cable }
import ./views/chart_editor { ChartEditor }
import ./views/lookup { Lookup }
import ./views/repairs { Repairs }
import ./views/tap_log { TapLog }
import ./views/testing { Testing }
import ./views/undo_button { UndoButton }

table Screen | label: Str {
  testing    | "Test"
  repairs    | "Repairs"
  cable      | "Cable"
  colors     | "Colors"
  log        | "Log"
}

var screen = Screen.testing

fn start_practice() {
  session.start_practice()
  @screen = :testing
}

view Page() {
  <div class="app">
    <Masthead/>
    <main>
      <tabs.Panel id="screens">
        match @screen {
          :testing => <Testing on.show_repairs={@screen = :repairs}/>
          :repairs => <Repairs/>
          :cable => <Cable/>
          :colors => {
            <Lookup/>
            if not session.is_practice { <ChartEditor/> }
          }
          :log => <TapLog/>
        }
      </tabs.Panel>
    </main>
    <dialog.ConfirmDialog/>
    <toasts.ToastList/>
  </div>
}

view Masthead() {
  <header class="masthead dark screen-only">
    <h1><Icon name={icons.cable}/>"Cable Pair Callout"</h1>
    <tabs.Tabs
      id="screens"
      class="screens"
      aria-label="Screens"
      items={Screen.all}
      selected={@screen}
      on.select={@screen = value}
    >
      view label(item) {
        {item.label}
        if item == :repairs and not session.findings.is_empty() {
          <span class="count" aria-hidden="true">"{session.findings.size}"</span>
        }
      }
    </tabs.Tabs>
    <div class="tools">
      // The test screen has its own, next to the pad.
      if @screen != :testing { <UndoButton/> }
      if session.is_practice {
        <button class="practicing" on.click={session.end_practice()}>"End practice"</button>
      } else {
        <button on.click={start_practice()}>"Practice"</button>
      }
    </div>
  </header>
}
