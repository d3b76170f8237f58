// Everything that's saved about one cable.
import json { Json }
import unicode
import ./chart { Chart, Code }
import ./color { Color }
import ./renumbering { Renumbering, Stranded, is_one_to_one }
import ./spares { is_spare }
import ./survey {
  Status, Entry, Survey, has_failed, has_passed, stands_written_off, last_outcome, last_reason,
  went_wrong, an_outcome_needs_a_tone,
}
import ./wire { Outcome, Wire, ring_of, tip_of }

// `lines` says who is served by each pair that's in service. For each line that's been moved,
// `first_pairs` gives the pair that it started on, by the pair that it's on now.
pub type Job {
  pub name: Text = "",
  pub readonly chart: Chart,
  pub readonly log: List<Entry> = [],
  pub readonly lines: Map<Int, Text> = Map(),
  pub readonly first_pairs: Map<Int, Int> = Map(),
}
  claim every entry in @log { is_within(entry, @chart) }
  claim every pair, _ in @lines { @chart.has_pair(pair) }
  claim every pair, first in @first_pairs {
    @lines.has(pair) and @chart.has_pair(first) and first != pair
  }
  claim every method except [record, record_tone, record_resplice, write_off, restore, set_chart] {
    @log == old @log
  }
  claim every method except [set_chart, redefine_color] { @chart == old @chart }
  claim every method except [add_line, remove_line, move_lines] { identical(@lines, old @lines) }
  claim every method except [remove_line, move_lines] { identical(@first_pairs, old @first_pairs) }

pub Job is Json

fn is_within(entry: Entry, chart: Chart) -> Bool {
  match entry {
    :tone(sent, :heard(arrival)) => chart.has_pair(sent.pair) and chart.has_pair(arrival.pair)
    :tone(sent, :silent) => chart.has_pair(sent.pair)
    :respliced(pairs) | :written_off(pairs, _) => pairs.all(pair => chart.has_pair(pair))
    :restored(pair) => chart.has_pair(pair)
  }
}

pub fn Job.new(take chart: Chart) -> Job {
  claim result.log.is_empty()

  Job { chart }
}

// Returns false if the entry names a pair that the cable doesn't have.
pub fn Job.record(edit self, take entry: Entry) -> Bool {
  claim result == is_within(entry, @chart)
  claim @log == if result { old @log + [entry] } else { old @log }

  if not is_within(entry, @chart) { return false }
  @log.push(entry)
  true
}

// `shown` is the job that the technician was looking at. If another tab has since done more than
// add to its log, the numbers may stand for other colors, or for another cable. This then returns
// false.
pub fn change_unless_outdated<E>(
  edit job: Job,
  shown: Job,
  make_change: pure fn(edit Job) fails E,
) -> Bool fails E {
  claim if succeeds { result == (old job).continues(shown) }
  claim if not (old job).continues(shown) { identical(job, old job) }

  if not job.continues(shown) { return false }
  make_change(edit job)
  true
}

fn Job.continues(self, earlier: Job) -> Bool {
  @chart == earlier.chart
    and @lines == earlier.lines
    and @first_pairs == earlier.first_pairs
    and earlier.log.size <= @log.size
    and @log[..earlier.log.size] == earlier.log
}

// `shown` is the chart that the technician was looking at. On another, the numbers may stand for
// other colors, so this and `record_resplice` log nothing.
pub fn Job.record_tone(edit self, sent: Wire, outcome: Outcome, shown: Chart) {
  spec entry = Entry.tone(sent, outcome)
  claim @log
    == if shown == @chart and is_within(entry, @chart) { old @log + [entry] } else { old @log }
  claim every pair: Int { last_reason(@log, pair) == last_reason(old @log, pair) }

  if shown == @chart { _ = @record(:tone(sent, outcome)) }
}

// Whether every tone that was sent on these pairs, and heard, arrived on one of them.
fn is_self_contained(pairs: [Int], log: [Entry]) -> Bool {
  claim result == every sent: Wire {
    if pairs.has(sent.pair) and last_outcome(log, sent) is some(:heard(onto)) {
      pairs.has(onto.pair)
    }
  }

  survey = Survey.of(log)
  pairs.all(
    pair => [tip_of(pair), ring_of(pair)].all(
      sent => pairs.has(survey.arrival(sent)?.pair else pair)
    )
  )
}

// What the log would say if these pairs were respliced now.
pub fn Job.survey_after(self, pairs: [Int]) -> Survey {
  claim every wire: Wire {
    result.outcome(wire) == if pairs.has(wire.pair) { none } else { last_outcome(@log, wire) }
  }

  Survey.of(@log + [Entry.respliced(pairs)])
}

// Returns the other pairs that a resplice of these would clear, though nobody has mended them.
pub fn Job.cleared_by(self, pairs: [Int]) -> List<Int> {
  claim every pair: Int { result.has(pair) == is_cleared_by(pairs, @log, pair) }

  // The harm to rule out is that a splicer is refused for a pair that would have to pass anyway.
  claim every pair in result { @survey_after(pairs).status_by_tones(pair) is :good | :half }

  (before, after) = (Survey.of(@log), @survey_after(pairs))
  var cleared = List<Int>()
  for pair in 1..=@chart.pair_count {
    invariant every done: Int {
      cleared.has(done) == (1 <= done < pair and is_cleared_by(pairs, @log, done))
    }

    if pairs.has(pair) { continue }
    (was, now) = (before.status_by_tones(pair), after.status_by_tones(pair))
    prove (was != now) == fails_only_by(pairs, @log, pair)
    if was != now and now != :untested { cleared.push(pair) }
  }

  prove every wire: Wire {
    if last_outcome(@log, wire) is some(outcome) { is_within(:tone(wire, outcome), @chart) }
  } by {
    an_outcome_needs_a_tone(@log, wire)
  }

  cleared
}

// A pair with no tone of its own isn't cleared by ceasing to be faulty, since it still has to pass.
spec fn is_cleared_by(senders: [Int], log: [Entry], pair: Int) -> Bool {
  fails_only_by(senders, log, pair) and not has_no_tone(log, pair)
}

spec fn has_no_tone(log: [Entry], pair: Int) -> Bool {
  last_outcome(log, tip_of(pair)) is none and last_outcome(log, ring_of(pair)) is none
}

// The pair is faulty and isn't one of `senders`, and every tone against it was sent on them.
spec fn fails_only_by(senders: [Int], log: [Entry], pair: Int) -> Bool {
  has_failed(log, pair) and not senders.has(pair) and every sent: Wire {
    if went_wrong(log, sent) and not senders.has(sent.pair) {
      sent.pair != pair and if last_outcome(log, sent) is some(:heard(onto)) { onto.pair != pair }
    }
  }
}

// A repair is marked whole, so nothing is logged if that would forget a tone which arrived on some
// other pair. Typed pairs may be part of a repair, and are refused only if that pair would be
// cleared.
pub fn Job.record_resplice(edit self, pairs: [Int], shown: Chart, is_typed: Bool = false) {
  spec clears_none = every pair: Int { not is_cleared_by(pairs, old @log, pair) }
  spec is_accepted = shown == old @chart
    and (if is_typed { clears_none } else { is_self_contained(pairs, old @log) })
    and every pair in pairs { old @chart.has_pair(pair) }
  claim @log == if is_accepted { old @log + [Entry.respliced(pairs)] } else { old @log }
  claim every pair: Int { last_reason(@log, pair) == last_reason(old @log, pair) }

  // None of those pairs stays good on its old tones, and no other wire's tone is lost.
  claim every wire: Wire {
    last_outcome(@log, wire)
      == if is_accepted and pairs.has(wire.pair) { none } else { last_outcome(old @log, wire) }
  }

  // The harm to rule out is that work on these pairs clears another, which nobody has mended.
  claim every pair: Int {
    if not pairs.has(pair) {
      has_passed(@log, pair) == has_passed(old @log, pair)
        and (has_failed(@log, pair) == has_failed(old @log, pair)
          or (is_typed and has_failed(old @log, pair) and has_no_tone(@log, pair)))
    }
  }

  is_safe = if is_typed { @cleared_by(pairs).is_empty() } else { is_self_contained(pairs, @log) }
  if shown == @chart and is_safe { _ = @record(:respliced(pairs)) }
}

// The wire of the latest tone, unless there's been a resplice since.
pub fn Job.last_toned(self) -> Wire? {
  latest = try @log.last_where(entry => entry is :tone(_, _) | :respliced(_))
  if latest is :tone(sent, _) { sent } else { none }
}

pub type WriteOffError = no_reason | outside(pair: Int) | already(pair: Int)

// Writes off all of the pairs, or none.
pub fn Job.write_off(edit self, pairs: [Int], reason: Str) {
  claim fails
    == (unicode.trim(reason).is_empty() or any pair in pairs {
      not @chart.has_pair(pair) or stands_written_off(old @log, pair)
    })

  claim @log == if fails { old @log } else { old @log + [Entry.written_off(pairs, reason)] }
  claim every pair: Int {
    last_reason(@log, pair)
      == if succeeds and pairs.has(pair) { some(reason) } else { last_reason(old @log, pair) }
  }

  survey = Survey.of(@log)
  for pair in pairs {
    if not @chart.has_pair(pair) { fail WriteOffError.outside(pair) }
    if survey.is_written_off(pair) { fail WriteOffError.already(pair) }
  }

  if unicode.trim(reason).is_empty() { fail WriteOffError.no_reason }
  _ = @record(:written_off(pairs, reason))
}

// Logs nothing unless the pair is written off.
pub fn Job.restore(edit self, pair: Int) {
  claim @log
    == if stands_written_off(old @log, pair) { old @log + [Entry.restored(pair)] } else { old @log }
  claim every other: Int {
    last_reason(@log, other) == if other == pair { none } else { last_reason(old @log, other) }
  }

  if Survey.of(@log).is_written_off(pair) { _ = @record(:restored(pair)) }
}

// Returns false if there's no such pair, or it already serves someone.
pub fn Job.add_line(edit self, pair: Int, subscriber: Str) -> Bool {
  claim result == (@chart.has_pair(pair) and not (old @lines).has(pair))
  claim every used, served in old @lines { @lines.get(used) == served }
  claim every other: Int {
    if result and other == pair {
      @lines.get(other) == subscriber
    } else {
      @lines.has(other) == (old @lines).has(other)
    }
  }

  if not @chart.has_pair(pair) or @lines.has(pair) { return false }
  @lines[pair] = subscriber
  true
}

pub fn Job.remove_line(edit self, pair: Int) {
  // A line that was lost would have its pair offered as a spare.
  claim every other: Int {
    @lines.get(other) == if other == pair { none } else { (old @lines).get(other) }
  }

  claim every other: Int {
    @first_pairs.get(other) == if other == pair { none } else { (old @first_pairs).get(other) }
  }

  _ = @first_pairs.swap_remove(pair)
  _ = @lines.swap_remove(pair)
}

pub data Move { from: Int, to: Int }

// A pair that's good and isn't a spare is in service.
pub type MoveError = no_line(pair: Int) | not_spare(pair: Int, status: Status)

pub fn Job.subscriber_on(self, pair: Int) -> Text {
  @lines.get(pair) else panic("that pair isn't in service")
}

pub fn Job.first_pair_of(self, pair: Int) -> Int { @first_pairs.get(pair) else pair }

// Each move takes a line of its own to a good spare of its own.
pub spec fn are_possible(moves: [Move], job: Job) -> Bool {
  (every move in moves { job.lines.has(move.from) and is_spare(job, move.to) })
    and every later in 0..moves.size {
      every earlier in 0..later {
        moves[earlier].from != moves[later].from and moves[earlier].to != moves[later].to
      }
    }
}

// Makes all of the moves, or none.
pub fn Job.move_lines(edit self, moves: [Move]) {
  claim succeeds == are_possible(moves, old self)
  claim if fails { identical(self, old self) }
  claim if succeeds {
    every move in moves {
      @lines.get(move.to) == (old @lines).get(move.from)
        and not @lines.has(move.from)
        and @first_pair_of(move.to) == (old self).first_pair_of(move.from)
    }
  }

  // The harm to rule out is that someone loses their line, by its being dropped or written over.
  claim @lines.size == old @lines.size
  claim every pair: Int {
    if every move in moves { move.from != pair and move.to != pair } {
      @lines.get(pair) == (old @lines).get(pair)
        and @first_pairs.get(pair) == (old @first_pairs).get(pair)
    }
  }

  check_moves(moves, self)
  for at, move in moves {
    invariant @lines.size == old @lines.size
    invariant every done in moves[..at] {
      @lines.get(done.to) == (old @lines).get(done.from)
        and not @lines.has(done.from)
        and @first_pair_of(done.to) == (old self).first_pair_of(done.from)
    }

    invariant every pair: Int {
      if every done in moves[..at] { done.from != pair and done.to != pair } {
        @lines.get(pair) == (old @lines).get(pair)
          and @first_pairs.get(pair) == (old @first_pairs).get(pair)
      }
    }

    first = @first_pair_of(move.from)
    _ = @first_pairs.swap_remove(move.from)
    @lines[move.to] = @lines.swap_remove(move.from) else panic("the moves were checked")
    if first != move.to { @first_pairs[move.to] = first }
  }
}

fn check_moves(moves: [Move], job: Job) {
  claim succeeds == are_possible(moves, job)

  survey = Survey.of(job.log)
  for at, move in moves {
    if not job.lines.has(move.from) or moves[..at].any(other => other.from == move.from) {
      fail MoveError.no_line(move.from)
    }

    is_taken = job.lines.has(move.to) or moves[..at].any(other => other.to == move.to)
    if is_taken or not job.chart.has_pair(move.to) or survey.status(move.to) != :good {
      fail MoveError.not_spare(move.to, survey.status(move.to))
    }
  }
}

// One bundle would become several, and only the technicians know which of them they tested.
pub data BinderUnknown {}

// "Lines moved" would give other wires for these lines than it does now.
pub data MovesUpset { subscribers: List<Text> }

// The log stays with its colors, and lines stay with their numbers. A move has to keep both. If the
// cable was one bundle, `binder` is the one that its log goes under.
pub fn Job.set_chart(edit self, take chart: Chart, binder: Code? = none) {
  spec change = Renumbering {
    from: old @chart,
    to: old chart,
    binder: binder else (old chart).marking_of(1).binder,
  }

  claim if fails { identical(self, old self) }
  claim if succeeds { @chart == old chart and change.is_same_log(old @log, @log) }
  claim if succeeds { change.keeps_results(old @log, @log) }
  claim if succeeds { change.keeps_write_offs(old @log, @log) }

  // The harm to rule out is that the list misreports a move, or offers a moved line's wires as a
  // spare.
  claim if succeeds {
    every pair, first in @first_pairs {
      change.is_same_pair(pair, pair) and change.is_same_pair(first, first)
    }
  }

  claim if succeeds {
    every pair, _ in old @first_pairs {
      every now: Int {
        if change.is_same_pair(pair, now) { not is_spare(self, now) }
      }
    }
  }

  // The harm to rule out is that tones go under a binder that nobody said they were under.
  spec needs_binder = change.to.has_binders() and not change.from.has_binders() and old @log != []
  claim if succeeds and needs_binder { binder is not none }

  spec is_stranded = (any pair, _ in old @lines { not change.to.has_pair(pair) })
    or (any _, first in old @first_pairs { not change.to.has_pair(first) })
    or any entry in old @log { change.strands(entry) }
  spec upsets_a_move = any pair, first in old @first_pairs {
    not (change.is_same_pair(pair, pair) and change.is_same_pair(first, first))
  }

  claim if fails BinderUnknown {} {
    needs_binder and binder is none and not is_stranded
  } else {
    fails == (is_stranded or upsets_a_move)
  }

  for pair, _ in @lines {
    if not chart.has_pair(pair) { fail Stranded.in_service(pair) }
  }

  for _, first in @first_pairs {
    if not chart.has_pair(first) { fail Stranded.moved_from(first) }
  }

  // No bundle is longer than the first, so there's nothing to ask if the log doesn't fit there.
  tried = binder else chart.marking_of(1).binder
  renumbered = Renumbering { from: copy @chart, to: chart, binder: tried }.log(@log)
  prove every entry in renumbered { is_within(entry, chart) }
  is_split = chart.has_binders() and not @chart.has_binders()
  lacks_binder = is_split and binder is none and not @log.is_empty()
  if @moves_upset_under(tried, chart) is some(upset) {
    // Another binder may keep the moves as they are. If none would, there's nothing to ask.
    has_answer = lacks_binder
      and chart.bundles().any(bundle => @moves_upset_under(bundle.binder, chart) is none)
    if not has_answer { fail upset }
  }

  if lacks_binder { fail BinderUnknown {} }

  prove every pair, _ in @first_pairs {
    every now: Int {
      if change.is_same_pair(pair, now) { now == pair }
    }
  } by {
    is_one_to_one(change, pair, now, pair, pair)
  }

  @log = renumbered
  @chart = chart
}

// Whether that binder's bundle, in another chart, has the colors of every pair in the log.
pub fn Job.fits_under(self, binder: Code, chart: Chart) -> Bool {
  spec change = Renumbering { from: @chart, to: chart, binder }
  claim result == every entry in @log { not change.strands(entry) }

  _ = Renumbering { from: @chart, to: chart, binder }.log(@log) catch _ { return false }
  true
}

// Returns none if both numbers of every move stand for the same wires under that binder, in another
// chart.
pub fn Job.moves_upset_under(self, binder: Code, chart: Chart) -> MovesUpset? {
  spec change = Renumbering { from: @chart, to: chart, binder }
  claim (result is none) == every pair, first in @first_pairs {
    change.is_same_pair(pair, pair) and change.is_same_pair(first, first)
  }

  renumbering = Renumbering { from: @chart, to: chart, binder }
  var subscribers = List<Text>()
  for pair, first in @first_pairs {
    if not (renumbering.keeps_number(pair) and renumbering.keeps_number(first)) {
      subscribers.push(@subscriber_on(pair))
    }
  }

  if subscribers.is_empty() { none } else { MovesUpset { subscribers } }
}

// A color can't be given a new name, since this pair or its binder was logged under the old one.
pub data NameInLog { pair: Int }

// Gives a color a new name or shade. Its wires are the same ones, so they keep their numbers.
pub fn Job.redefine_color(edit self, before: Color, after: Color) {
  claim if fails { identical(self, old self) }
  claim @chart.pair_count == old @chart.pair_count
  claim if succeeds {
    is_redefined(old @chart.tips, @chart.tips, before, after)
      and is_redefined(old @chart.rings, @chart.rings, before, after)
  }

  // The harm to rule out is that a pair's tones come to be listed under other colors' names.
  claim every entry in @log {
    every pair: Int {
      if entry.names(pair) { keeps_its_names(pair, old @chart, @chart) }
    }
  }

  claim if fails NameInLog { pair } {
    after.words() != before.words()
      and @chart.is_marked_with(pair, before)
      and any entry in @log { entry.names(pair) }
  }

  tips = @chart.tips.map(color => if color == before { after } else { color })
  rings = @chart.rings.map(color => if color == before { after } else { color })
  redefined = Chart(tips, rings, @chart.pair_count)
  if after.words() != before.words() {
    if @logged_with(before) is some(pair) { fail NameInLog { pair } }
  }

  prove every entry in @log {
    every pair: Int {
      if entry.names(pair) { keeps_its_names(pair, @chart, redefined) }
    }
  }

  @chart = redefined
}

// Returns a pair in the log that has this color, or whose binder has.
fn Job.logged_with(self, color: Color) -> Int? {
  claim if result is some(pair) {
    @chart.is_marked_with(pair, color) and any entry in @log { entry.names(pair) }
  } else {
    every entry in @log {
      every pair: Int {
        if entry.names(pair) { not @chart.is_marked_with(pair, color) }
      }
    }
  }

  for entry in @log {
    for pair in entry.pairs() {
      if @chart.is_marked_with(pair, color) { return pair }
    }
  }

  none
}

// The color keeps its place in the row, and so does every other.
spec fn is_redefined(was: [Color], now: [Color], before: Color, after: Color) -> Bool {
  was.size == now.size and every i in 0..was.size {
    now[i] == if was[i] == before { after } else { was[i] }
  }
}

spec fn keeps_its_names(pair: Int, was: Chart, now: Chart) -> Bool {
  (before, after) = (was.marking_of(pair), now.marking_of(pair))
  have_same_words(before.pair, after.pair)
    and (not was.has_binders() or have_same_words(before.binder, after.binder))
}

spec fn have_same_words(one: Code, other: Code) -> Bool {
  one.tip.words() == other.tip.words() and one.ring.words() == other.ring.words()
}
