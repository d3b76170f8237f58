// Runs of wires that were laid into a module one position off.
import ./chart { Chart }
import ./survey { Survey }
import ./wire { Wire, tip_of, wire_in, wires_of }

// `slots` is how far each wire of the run has moved.
pub table Shift | slots: Int | label: Str {
  pair_up       | 2          | "up by one pair"
  pair_down     | -2         | "down by one pair"
  wire_up       | 1          | "up by one wire"
  wire_down     | -1         | "down by one wire"
}

pub data Run { first: Wire, last: Wire, shift: Shift }

fn Shift.is_by_pairs(self) -> Bool { @slots.abs() == 2 }
pub fn Shift.target(self, wire: Wire) -> Wire { wire_in(wire.slot() + @slots) }

pub fn Shift.between(sent: Wire, onto: Wire) -> Shift? {
  Shift.all.first_where(shift => shift.target(sent) == onto)
}

// Returns the wires that move together with this one: itself, or its whole pair.
fn Shift.unit(self, wire: Wire) -> List<Wire> {
  if @is_by_pairs() { wires_of(wire.pair, wire.pair) } else { [wire] }
}

pub fn Run.wires(self) -> List<Wire> {
  List.filled_by(@last.slot() - @first.slot() + 1, i => wire_in(@first.slot() + i))
}

pub fn Run.has(self, wire: Wire) -> Bool { @first.slot() <= wire.slot() <= @last.slot() }

// Returns the wires at the run's leading end, whose place it has taken.
pub fn Run.displaced(self) -> List<Wire> {
  @shift.unit(@shift.target(if @shift.slots > 0 { @last } else { @first }))
}

// Returns the places at the run's trailing end, which it has left empty.
pub fn Run.vacated(self) -> List<Wire> {
  @shift.unit(if @shift.slots > 0 { @first } else { @last })
}

// Follows a shift from a wire that shows it to the last one that does. The run passes over silent
// and untested wires, but not over a whole bundle of them, since that's likelier to be two faults.
//
// A long enough break may lie between two runs. So this also returns the part before each break
// that has more tones against the run than any earlier one. The shortest comes first.
pub fn runs_from(start: Wire, shift: Shift, chart: Chart, survey: Survey) -> List<Run> {
  var runs = List<Run>(), shifted: List<Wire> = [start], last = start
  var against = 0, most_against = 0
  for slot in start.slot() + 1..tip_of(chart.pair_count + 1).slot() {
    wire = wire_in(slot)
    if wire.pair - last.pair > chart.bundle_size() or ends_run(wire, shift, survey) { break }
    if survey.outcome(wire) != :heard(shift.target(wire)) {
      if survey.is_tested(wire) { against += 1 }
      continue
    }

    if against > most_against and Run.of(shifted, shift) is some(run) { runs.push(run) }
    (against, most_against) = (0, max(against, most_against))
    shifted.push(wire)
    last = wire
  }

  if Run.of(shifted, shift) is some(run) { runs.push(run) }
  runs
}

// Returns none unless these wires, which all show the shift, are enough for a run.
fn Run.of(shifted: [Wire], shift: Shift) -> Run? {
  (start, last) = (try shifted.first(), try shifted.last())

  // One pair that has moved is a swap, and tips that have moved without any ring are reversals.
  is_run = if shift.is_by_pairs() {
    last.pair > start.pair
  } else {
    shifted.any(wire => wire.side != start.side)
  }

  if not is_run { return none }
  Run { first: try shift.unit(start).first(), last: try shift.unit(last).last(), shift }
}

// A pair that has moved with the run and is reversed as well doesn't end it.
fn ends_run(wire: Wire, shift: Shift, survey: Survey) -> Bool {
  targets = shift.unit(shift.target(wire))
  arrivals = shift.unit(wire).filter_map(sent => survey.arrival(sent))
  if arrivals.is_empty() { return targets.any(target => survey.is_reached(target)) }
  arrivals.any(arrival => not targets.has(arrival))
}
