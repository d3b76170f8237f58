import icons { Icon }
import ./views/testing { Testing }

view Page() {
  <div class="app">
    <header class="masthead dark">
      <h1><Icon name={icons.cable}/>"Cable Pair Callout"</h1>
    </header>
    <main><Testing/></main>
  </div>
}
