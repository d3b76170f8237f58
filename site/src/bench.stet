// The test that's under way: the wire that's called out, what's been tapped of its arrival, and the
// bundle in view. None of this is saved.
import ./double_taps
import ./rules/advice { advise }
import ./rules/chart { Bundle, Code }
import ./rules/color { Color }
import ./rules/practice { probe }
import ./rules/wire { Outcome, Wire }
import ./session

// A wire that was picked by hand, in place of the suggested one.
var chosen: Wire? = none

// What's been tapped so far of the wire that the tone arrived on.
var tapped_binder: Code? = none
pub var tapped_body: Color? = none

// A pair whose bundle has been opened for a look, while the tone may be in another.
var opened_pair: Int? = none
pub var stays_in_bundle = false

live last_bundle: Bundle? = if session.job.last_toned() is some(sent) {
  session.chart.bundle_of(sent.pair)
} else {
  none
}

pub live advice = advise(
  session.job,
  session.survey,
  session.findings,
  stay_in: if @stays_in_bundle { @last_bundle } else { none },
)

// The wire that the tone is on. It's none once there's nothing left to test.
pub live toned: Wire? = if @chosen is some(wire) and session.chart.has_pair(wire.pair) {
  wire
} else {
  @advice?.wire
}

// The binder that the listening technician is under, and the wire there that looks like the toned
// one.
pub live binder = @tapped_binder else session.chart.bundle_of(@toned?.pair else 1).binder

pub live same_colors: Wire? = if @toned is some(sent) {
  session.chart.wire_with(@binder, session.chart.insulation_of(sent))
} else {
  none
}

pub live shown_bundle =
  session.chart.bundle_of(@opened_pair else @toned?.pair else @last_bundle?.first else 1)

pub live practice_outcome: Outcome? = if session.practice_seed is some(seed)
    and @toned is some(sent) {
  probe(seed, session.job.log, sent)
} else {
  none
}

// Calls out a wire, or with none the suggested one, and clears the pad for it.
pub fn choose(wire: Wire?) {
  @chosen = wire
  @opened_pair = none
  @tapped_binder = none
  @tapped_body = none
}

pub fn open_bundle_of(pair: Int) {
  @opened_pair = pair
  Window.scroll_into_view("splice")
}

pub fn stay_in_bundle(stays: Bool) { @stays_in_bundle = stays }
pub fn tap_binder(code: Code) { @tapped_binder = code }

pub fn tap_body(color: Color) {
  @tapped_body = if @tapped_body == color { none } else { color }
}

// Logs what became of the tone on the wire that's called out, unless this is a double tap.
pub fn record(outcome: Outcome, made_at: F64) {
  if not double_taps.accept(made_at) { return }
  sent = copy (@toned else return)
  session.record_tone(sent, outcome)
}

pub fn record_same_colors(made_at: F64) { record(:heard(@same_colors else return), made_at) }
