// Everything that's saved about one cable. This file has the log, and each part in job/ has one
// kind of change.
import json { Json }
import unicode
import ./chart { Bundle, Chart, Code }
import ./color { Color }
import ./finding { Finding }
import ./renumbering { Renumbering, is_one_to_one }
import ./spares { is_spare }
import ./survey {
  Status, Entry, Survey, has_failed, has_passed, stands_written_off, last_outcome, last_reason,
  went_wrong, only_a_tone_tests_a_wire,
}
import ./wire { Outcome, Wire, ring_of, tip_of, wires_of }

part job/chart_change, job/lines, job/other_tabs, job/renaming, job/resplice, job/write_offs

// `lines` says who is served by each pair that's in service. For each line that's been moved,
// `first_pairs` gives the pair that it started on, by the pair that it's on now.
pub type Job {
  pub name: Text = "",
  pub readonly chart: Chart,
  pub readonly log: List<Entry> = [],
  pub readonly lines: Map<Int, Text> = Map(),
  pub readonly first_pairs: Map<Int, Int> = Map(),
}
  claim every entry in @log { is_within(entry, @chart) }
  claim every pair, _ in @lines { @chart.has_pair(pair) }
  claim every pair, first in @first_pairs {
    @lines.has(pair) and @chart.has_pair(first) and first != pair
  }
  claim every method except [
    record,
    record_tone,
    mark_repair,
    mark_typed,
    write_off,
    restore,
    set_chart,
    set_chart_under,
  ] { @log == old @log }
  claim every method except [set_chart, set_chart_under, redefine_color] { @chart == old @chart }
  claim every method except [add_line, remove_line, move_lines] { identical(@lines, old @lines) }
  claim every method except [remove_line, move_lines] { identical(@first_pairs, old @first_pairs) }

pub Job is Json

fn is_within(entry: Entry, chart: Chart) -> Bool {
  match entry {
    :tone(sent, :heard(arrival)) => chart.has_pair(sent.pair) and chart.has_pair(arrival.pair)
    :tone(sent, :silent) => chart.has_pair(sent.pair)
    :respliced(pairs) | :written_off(pairs, _) => pairs.all(pair => chart.has_pair(pair))
    :restored(pair) => chart.has_pair(pair)
  }
}

pub fn Job.new(take chart: Chart) -> Job {
  claim result.log.is_empty()

  Job { chart }
}

// Returns false if the entry names a pair that the cable doesn't have.
pub fn Job.record(edit self, take entry: Entry) -> Bool {
  claim result == is_within(entry, @chart)
  claim @log == if result { old @log + [entry] } else { old @log }

  if not is_within(entry, @chart) { return false }
  @log.push(entry)
  true
}

pub fn Job.record_tone(edit self, sent: Wire, outcome: Outcome) {
  spec entry = Entry.tone(sent, outcome)
  claim @log == if is_within(entry, @chart) { old @log + [entry] } else { old @log }
  claim every pair: Int { last_reason(@log, pair) == last_reason(old @log, pair) }

  _ = @record(:tone(sent, outcome))
}

// The wire of the latest tone, unless there's been a resplice since.
pub fn Job.last_toned(self) -> Wire? {
  latest = try @log.last_where(entry => entry is :tone(_, _) | :respliced(_))
  if latest is :tone(sent, _) { sent } else { none }
}
