// Changing one color's name or shade.
part of job

// A color can't be given a new name, since this pair or its binder was logged under the old one.
pub data NameInLog { pair: Int }

// Gives a color a new name or shade. Its wires are the same ones, so they keep their numbers.
pub fn Job.redefine_color(edit self, before: Color, after: Color) {
  claim if fails { identical(self, old self) }
  claim @chart.pair_count == old @chart.pair_count
  claim if succeeds {
    is_redefined(old @chart.tips, @chart.tips, before, after)
      and is_redefined(old @chart.rings, @chart.rings, before, after)
  }

  // The harm to rule out is that a pair's tones come to be listed under other colors' names.
  claim every entry in @log {
    every pair: Int {
      if entry.names(pair) { keeps_its_names(pair, old @chart, @chart) }
    }
  }

  claim if fails NameInLog { pair } {
    after.words() != before.words()
      and @chart.is_marked_with(pair, before)
      and any entry in @log { entry.names(pair) }
  }

  tips = @chart.tips.map(color => if color == before { after } else { color })
  rings = @chart.rings.map(color => if color == before { after } else { color })
  redefined = Chart(tips, rings, @chart.pair_count)
  if after.words() != before.words() {
    if @logged_with(before) is some(pair) { fail NameInLog { pair } }
  }

  prove every entry in @log {
    every pair: Int {
      if entry.names(pair) { keeps_its_names(pair, @chart, redefined) }
    }
  }

  @chart = redefined
}

// Returns a pair in the log that has this color, or whose binder has.
fn Job.logged_with(self, color: Color) -> Int? {
  claim if result is some(pair) {
    @chart.is_marked_with(pair, color) and any entry in @log { entry.names(pair) }
  } else {
    every entry in @log {
      every pair: Int {
        if entry.names(pair) { not @chart.is_marked_with(pair, color) }
      }
    }
  }

  for entry in @log {
    for pair in entry.pairs() {
      if @chart.is_marked_with(pair, color) { return pair }
    }
  }

  none
}

// The color keeps its place in the row, and so does every other.
spec fn is_redefined(was: [Color], now: [Color], before: Color, after: Color) -> Bool {
  was.size == now.size and every i in 0..was.size {
    now[i] == if was[i] == before { after } else { was[i] }
  }
}

spec fn keeps_its_names(pair: Int, was: Chart, now: Chart) -> Bool {
  (before, after) = (was.marking_of(pair), now.marking_of(pair))
  have_same_words(before.pair, after.pair)
    and (not was.has_binders() or have_same_words(before.binder, after.binder))
}

spec fn have_same_words(one: Code, other: Code) -> Bool {
  one.tip.words() == other.tip.words() and one.ring.words() == other.ring.words()
}
