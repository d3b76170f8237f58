// Changing the cable's size, or which colors it has and their order. The log stays with its colors,
// and lines stay with their numbers. A move has to keep both.
part of job

// The first three would leave that pair outside the cable. With the last, "Lines moved" would give
// other wires for those lines than it does now.
pub type ChartRefusal =
  | in_service(pair: Int)
  | moved_from(pair: Int)
  | logged(pair: Int)
  | upsets_moves(subscribers: List<Text>)

// One bundle would become several, and only the technicians know which of them they tested. Their
// answer goes to `set_chart_under`.
pub data BinderUnknown { choices: List<BinderChoice> }

// Whether the log fits in a bundle, and the lines whose moves would be upset if it went there.
pub data BinderChoice { bundle: Bundle, has_room: Bool, upset: List<Text> }

// Changes the chart, unless that's refused or there's a binder to ask for.
pub fn Job.set_chart(edit self, take chart: Chart) {
  spec change = Renumbering {
    from: old @chart,
    to: old chart,
    binder: (old chart).marking_of(1).binder,
  }

  claim if fails { identical(self, old self) } else { is_carried_over(old self, self, change) }
  claim if fails BinderUnknown { .. } {
    (old self).needs_binder(old chart) and not is_stranded(old self, change)
  } else {
    fails == (is_stranded(old self, change) or not keeps_moves(old self, change))
  }

  // The harm to rule out is that tones go under a binder that nobody said they were under.
  claim if succeeds and @chart.has_binders() and not old @chart.has_binders() { old @log == [] }

  // Nobody is asked about a change that would be refused anyway. No bundle is longer than the
  // first, so a log that doesn't fit there fits nowhere.
  first = chart.marking_of(1).binder
  prove identical(change, Renumbering { from: @chart, to: chart, binder: first })
  prove identical(chart.bundles()[0].binder, first)
  if @needs_binder(chart) and @can_keep_moves(chart) {
    _ = @log_under(first, chart)
    fail BinderUnknown { choices: @binder_choices(chart) }
  }

  @set_chart_under(first, chart)

  // These only carry that method's claims over to this one's.
  prove identical(@chart, change.to)
  prove change.is_same_log(old @log, @log)
  prove keeps_moves(self, change)
  prove is_carried_over(old self, self, change)
}

// If the cable was one bundle, `binder` is the one that its log goes under.
pub fn Job.set_chart_under(edit self, binder: Code, take chart: Chart) {
  spec change = Renumbering { from: old @chart, to: old chart, binder }
  claim if fails { identical(self, old self) } else { is_carried_over(old self, self, change) }
  claim fails == (is_stranded(old self, change) or not keeps_moves(old self, change))

  renumbered = @log_under(binder, chart)
  upset = @moves_upset_under(binder, chart)
  if not upset.is_empty() { fail ChartRefusal.upsets_moves(upset) }

  prove every pair, _ in @first_pairs {
    every now: Int {
      if change.is_same_pair(pair, now) { now == pair }
    }
  } by {
    is_one_to_one(change, pair, now, pair, pair)
  }

  @log = renumbered
  @chart = chart
}

// The log is about the same wires as before, and says the same of them. The harm to rule out is
// that the list misreports a move, or offers a moved line's wires as a spare.
spec fn is_carried_over(before: Job, after: Job, change: Renumbering) -> Bool {
  opaque
  after.chart == change.to
    and change.is_same_log(before.log, after.log)
    and change.keeps_results(before.log, after.log)
    and change.keeps_write_offs(before.log, after.log)
    and keeps_moves(after, change)
    and every pair, _ in before.first_pairs {
      every now: Int {
        if change.is_same_pair(pair, now) { not is_spare(after, now) }
      }
    }
}

// A pair that the job names would be left outside the cable.
spec fn is_stranded(job: Job, change: Renumbering) -> Bool {
  (any pair, _ in job.lines { not change.to.has_pair(pair) })
    or (any _, first in job.first_pairs { not change.to.has_pair(first) })
    or any entry in job.log { change.strands(entry) }
}

// Both numbers of every move stand for the same wires as before.
spec fn keeps_moves(job: Job, change: Renumbering) -> Bool {
  every pair, first in job.first_pairs { change.is_same_move(first, pair) }
}

// Returns the log as another chart would number it, unless that would strand any pair.
fn Job.log_under(self, binder: Code, chart: Chart) -> List<Entry> {
  spec change = Renumbering { from: @chart, to: chart, binder }
  claim fails == is_stranded(self, change)
  claim if succeeds {
    change.is_same_log(@log, result) and every entry in result { is_within(entry, chart) }
  }

  claim if succeeds {
    change.keeps_results(@log, result) and change.keeps_write_offs(@log, result)
  }

  for pair, _ in @lines {
    if not chart.has_pair(pair) { fail ChartRefusal.in_service(pair) }
  }

  for _, first in @first_pairs {
    if not chart.has_pair(first) { fail ChartRefusal.moved_from(first) }
  }

  Renumbering { from: @chart, to: chart, binder }.log(@log) catch stranded {
    fail ChartRefusal.logged(stranded.pair)
  }
}

// Returns the lines for which either number of the move would stand for other wires.
fn Job.moves_upset_under(self, binder: Code, chart: Chart) -> List<Text> {
  spec change = Renumbering { from: @chart, to: chart, binder }
  claim result.is_empty() == keeps_moves(self, change)

  renumbering = Renumbering { from: @chart, to: chart, binder }
  var subscribers = List<Text>()
  for pair, first in @first_pairs {
    invariant subscribers.is_empty()
      == every done, start in @first_pairs { _rest.has(done) or change.is_same_move(start, done) }

    if not renumbering.keeps_move(first, pair) { subscribers.push(@subscriber_on(pair)) }
  }

  subscribers
}

fn Job.needs_binder(self, chart: Chart) -> Bool {
  claim result == (chart.has_binders() and not @chart.has_binders() and @log != [])

  chart.has_binders() and not @chart.has_binders() and not @log.is_empty()
}

// Whether some binder would leave every move as it is.
fn Job.can_keep_moves(self, chart: Chart) -> Bool {
  chart.bundles().any(bundle => @moves_upset_under(bundle.binder, chart).is_empty())
}

fn Job.binder_choices(self, chart: Chart) -> List<BinderChoice> {
  chart.bundles().map(bundle => BinderChoice {
    bundle,
    has_room: @fits_under(bundle.binder, chart),
    upset: @moves_upset_under(bundle.binder, chart),
  })
}

// Whether that binder's bundle, in another chart, has the colors of every pair in the log.
fn Job.fits_under(self, binder: Code, chart: Chart) -> Bool {
  spec change = Renumbering { from: @chart, to: chart, binder }
  claim result == every entry in @log { not change.strands(entry) }

  _ = Renumbering { from: @chart, to: chart, binder }.log(@log) catch _ { return false }
  true
}
