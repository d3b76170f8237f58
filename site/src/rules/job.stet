// Everything that's saved about one cable.
import json { Json }
import ./chart { Chart, Marking }
import ./color { Color }
import ./survey { Entry }
import ./wire { Wire }

// A change of chart would have left this pair outside the cable.
pub type Stranded = logged(pair: Int) | in_service(pair: Int)

// `lines` says who is served by each pair that's in service.
pub type Job {
  pub name: Text = "",
  pub readonly chart: Chart,
  pub readonly log: List<Entry> = [],
  pub readonly lines: Map<Int, Text> = Map(),
}
  claim every entry in @log { is_within(entry, @chart) }
  claim every pair, _ in @lines { @chart.has_pair(pair) }

pub Job is Json

fn is_within(entry: Entry, chart: Chart) -> Bool {
  match entry {
    :tone(sent, :heard(arrival)) => chart.has_pair(sent.pair) and chart.has_pair(arrival.pair)
    :tone(sent, :silent) => chart.has_pair(sent.pair)
    :respliced(pairs) => pairs.all(pair => chart.has_pair(pair))
  }
}

pub fn Job.new(take chart: Chart) -> Job { Job { chart } }

// Returns false if the entry names a pair that the cable doesn't have.
pub fn Job.record(edit self, take entry: Entry) -> Bool {
  claim result == is_within(entry, @chart)
  claim @log == if result { old @log + [entry] } else { old @log }

  if not is_within(entry, @chart) { return false }
  @log.push(entry)
  true
}

// Returns false if there's no such pair, or it already serves someone.
pub fn Job.add_line(edit self, pair: Int, subscriber: Str) -> Bool {
  claim every used, served in old @lines { @lines.get(used) == served }

  if not @chart.has_pair(pair) or @lines.has(pair) { return false }
  @lines[pair] = subscriber
  true
}

pub fn Job.remove_line(edit self, pair: Int) { _ = @lines.swap_remove(pair) }

// The technicians saw colors and not numbers, so the log is renumbered to follow its colors.
// Otherwise, putting the chart in another order would pass wires that nobody has tested.
pub fn Job.set_chart(edit self, take chart: Chart) {
  claim if fails { identical(self, old self) }

  for pair, _ in @lines {
    if not chart.has_pair(pair) { fail Stranded.in_service(pair) }
  }

  @log = @log.map(entry => renumber_entry(entry, @chart, chart))
  @chart = chart
}

// Gives a color a new name or shade. Its wires are the same ones, so they keep their numbers.
pub fn Job.redefine_color(edit self, before: Color, after: Color) {
  tips = @chart.tips.map(color => if color == before { after } else { color })
  rings = @chart.rings.map(color => if color == before { after } else { color })
  @chart = Chart(tips, rings, @chart.pair_count)
}

fn renumber_entry(entry: Entry, from: Chart, to: Chart) -> Entry {
  claim if succeeds { is_within(result, to) }

  match entry {
    :tone(sent, :heard(arrival)) =>
      :tone(renumber_wire(sent, from, to), :heard(renumber_wire(arrival, from, to)))
    :tone(sent, :silent) => :tone(renumber_wire(sent, from, to), :silent)
    :respliced(pairs) => :respliced(pairs.map(pair => renumber(pair, from, to)).sorted())
  }
}

fn renumber_wire(wire: Wire, from: Chart, to: Chart) -> Wire {
  Wire { ..wire, pair: renumber(wire.pair, from, to) }
}

fn renumber(pair: Int, from: Chart, to: Chart) -> Int {
  claim if succeeds {
    to.has_pair(result) and to.marking_of(result).pair == from.marking_of(pair).pair
  }

  marking = from.marking_of(pair)

  // A cable of one bundle has no binder to go by.
  binder = if from.has_binders() { marking.binder } else { to.marking_of(1).binder }
  to.number_of(Marking { ..marking, binder }) else fail Stranded.logged(pair)
}
