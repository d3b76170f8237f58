// The guard against double taps. The callout moves on at once, so a double tap would otherwise pass
// a wire that nobody has tested.
//
// A slow device may get to a tap long after it was made, so a tap is judged by when it was made.
// Every time here is in milliseconds, on the clock of events and frames.
import browser
import ./bench

// Nobody can move a tone this fast, so a second tap within this time is a bounce of the finger.
const bounce_ms = 350.0

// When the latest tap for a tone was made, whether or not it was accepted.
var tapped_at: F64? = none

// When the callout's wire got to the screen, if it has yet.
var shown_at: F64? = none

// When the latest key was pressed, until `time_of` is asked.
var pressed_at: F64? = none

// Notes a tap for a tone, and returns whether it was meant for the wire that's called out.
pub fn accept(made_at: F64) -> Bool {
  is_bounce = @tapped_at is some(earlier) and made_at - earlier <= bounce_ms
  was_shown = @shown_at is some(since) and since <= made_at
  @tapped_at = made_at
  was_shown and not is_bounce
}

// The first frame paints the wire, so it's on the screen by the second.
task note_when_shown {
  restart on bench.toned

  @shown_at = none
  _ = await Window.next_frame()
  @shown_at = await Window.next_frame()
}

// If nothing has the focus, the page's handler gets a copy of the key's event, which is stamped
// with the time that it was copied. This returns the time of the original.
pub fn time_of(key: KeyEvent) -> F64 { @pressed_at.take() else key.time_stamp }

// A listener that's added any later, as by `on.mount`, may hear the key only after that handler
// has.
task time_keys {
  window.on_keydown(key => if key.is_trusted { @pressed_at = key.time_stamp }, capture: true)
}
