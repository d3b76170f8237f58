// Changing the cable's size, or which colors it has and their order.
part of job

// One bundle would become several, and only the technicians know which of them they tested.
pub data BinderUnknown {}

// "Lines moved" would give other wires for these lines than it does now.
pub data MovesUpset { subscribers: List<Text> }

// The log stays with its colors, and lines stay with their numbers. A move has to keep both. If the
// cable was one bundle, `binder` is the one that its log goes under.
pub fn Job.set_chart(edit self, take chart: Chart, binder: Code? = none) {
  spec change = Renumbering {
    from: old @chart,
    to: old chart,
    binder: binder else (old chart).marking_of(1).binder,
  }

  claim if fails { identical(self, old self) }
  claim if succeeds { @chart == old chart and change.is_same_log(old @log, @log) }
  claim if succeeds { change.keeps_results(old @log, @log) }
  claim if succeeds { change.keeps_write_offs(old @log, @log) }

  // The harm to rule out is that the list misreports a move, or offers a moved line's wires as a
  // spare.
  claim if succeeds {
    every pair, first in @first_pairs {
      change.is_same_pair(pair, pair) and change.is_same_pair(first, first)
    }
  }

  claim if succeeds {
    every pair, _ in old @first_pairs {
      every now: Int {
        if change.is_same_pair(pair, now) { not is_spare(self, now) }
      }
    }
  }

  // The harm to rule out is that tones go under a binder that nobody said they were under.
  spec needs_binder = change.to.has_binders() and not change.from.has_binders() and old @log != []
  claim if succeeds and needs_binder { binder is not none }

  spec is_stranded = (any pair, _ in old @lines { not change.to.has_pair(pair) })
    or (any _, first in old @first_pairs { not change.to.has_pair(first) })
    or any entry in old @log { change.strands(entry) }
  spec upsets_a_move = any pair, first in old @first_pairs {
    not (change.is_same_pair(pair, pair) and change.is_same_pair(first, first))
  }

  claim if fails BinderUnknown {} {
    needs_binder and binder is none and not is_stranded
  } else {
    fails == (is_stranded or upsets_a_move)
  }

  for pair, _ in @lines {
    if not chart.has_pair(pair) { fail Stranded.in_service(pair) }
  }

  for _, first in @first_pairs {
    if not chart.has_pair(first) { fail Stranded.moved_from(first) }
  }

  // No bundle is longer than the first, so there's nothing to ask if the log doesn't fit there.
  tried = binder else chart.marking_of(1).binder
  renumbered = Renumbering { from: copy @chart, to: chart, binder: tried }.log(@log)
  prove every entry in renumbered { is_within(entry, chart) }
  is_split = chart.has_binders() and not @chart.has_binders()
  lacks_binder = is_split and binder is none and not @log.is_empty()
  if @moves_upset_under(tried, chart) is some(upset) {
    // Another binder may keep the moves as they are. If none would, there's nothing to ask.
    has_answer = lacks_binder
      and chart.bundles().any(bundle => @moves_upset_under(bundle.binder, chart) is none)
    if not has_answer { fail upset }
  }

  if lacks_binder { fail BinderUnknown {} }

  prove every pair, _ in @first_pairs {
    every now: Int {
      if change.is_same_pair(pair, now) { now == pair }
    }
  } by {
    is_one_to_one(change, pair, now, pair, pair)
  }

  @log = renumbered
  @chart = chart
}

// Whether that binder's bundle, in another chart, has the colors of every pair in the log.
pub fn Job.fits_under(self, binder: Code, chart: Chart) -> Bool {
  spec change = Renumbering { from: @chart, to: chart, binder }
  claim result == every entry in @log { not change.strands(entry) }

  _ = Renumbering { from: @chart, to: chart, binder }.log(@log) catch _ { return false }
  true
}

// Returns none if both numbers of every move stand for the same wires under that binder, in another
// chart.
pub fn Job.moves_upset_under(self, binder: Code, chart: Chart) -> MovesUpset? {
  spec change = Renumbering { from: @chart, to: chart, binder }
  claim (result is none) == every pair, first in @first_pairs {
    change.is_same_pair(pair, pair) and change.is_same_pair(first, first)
  }

  renumbering = Renumbering { from: @chart, to: chart, binder }
  var subscribers = List<Text>()
  for pair, first in @first_pairs {
    if not (renumbering.keeps_number(pair) and renumbering.keeps_number(first)) {
      subscribers.push(@subscriber_on(pair))
    }
  }

  if subscribers.is_empty() { none } else { MovesUpset { subscribers } }
}
