// Everything that's saved about one cable.
import json { Json }
import ./chart { Chart }
import ./color { Color }
import ./renumbering { Renumbering, Stranded }
import ./survey { Entry }

// `lines` says who is served by each pair that's in service.
pub type Job {
  pub name: Text = "",
  pub readonly chart: Chart,
  pub readonly log: List<Entry> = [],
  pub readonly lines: Map<Int, Text> = Map(),
}
  claim every entry in @log { is_within(entry, @chart) }
  claim every pair, _ in @lines { @chart.has_pair(pair) }

pub Job is Json

fn is_within(entry: Entry, chart: Chart) -> Bool {
  match entry {
    :tone(sent, :heard(arrival)) => chart.has_pair(sent.pair) and chart.has_pair(arrival.pair)
    :tone(sent, :silent) => chart.has_pair(sent.pair)
    :respliced(pairs) => pairs.all(pair => chart.has_pair(pair))
  }
}

pub fn Job.new(take chart: Chart) -> Job { Job { chart } }

// Returns false if the entry names a pair that the cable doesn't have.
pub fn Job.record(edit self, take entry: Entry) -> Bool {
  claim result == is_within(entry, @chart)
  claim @log == if result { old @log + [entry] } else { old @log }

  if not is_within(entry, @chart) { return false }
  @log.push(entry)
  true
}

// Returns false if there's no such pair, or it already serves someone.
pub fn Job.add_line(edit self, pair: Int, subscriber: Str) -> Bool {
  claim every used, served in old @lines { @lines.get(used) == served }

  if not @chart.has_pair(pair) or @lines.has(pair) { return false }
  @lines[pair] = subscriber
  true
}

pub fn Job.remove_line(edit self, pair: Int) { _ = @lines.swap_remove(pair) }

// Logged tones stay with their colors, and lines in service stay with their numbers.
pub fn Job.set_chart(edit self, take chart: Chart) {
  spec change = Renumbering { from: old @chart, to: old chart }
  claim if fails { identical(self, old self) }
  claim if succeeds { @chart == old chart and change.is_same_log(old @log, @log) }
  claim if succeeds { change.keeps_results(old @log, @log) }
  claim identical(@lines, old @lines)
  claim if fails {
    (any pair, _ in @lines { not change.to.has_pair(pair) })
      or any entry in @log { change.strands(entry) }
  }

  for pair, _ in @lines {
    if not chart.has_pair(pair) { fail Stranded.in_service(pair) }
  }

  @log = Renumbering { from: copy @chart, to: chart }.log(@log)
  @chart = chart
}

// Gives a color a new name or shade. Its wires are the same ones, so they keep their numbers.
pub fn Job.redefine_color(edit self, before: Color, after: Color) {
  tips = @chart.tips.map(color => if color == before { after } else { color })
  rings = @chart.rings.map(color => if color == before { after } else { color })
  @chart = Chart(tips, rings, @chart.pair_count)
}
