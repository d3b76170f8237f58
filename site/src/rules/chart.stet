// The color chart, which converts between a pair's colors and its number.
//
// A bundle has one pair for each tip color with each ring color. The binders that are tied round
// the bundles follow the same code, so the second bundle's has the colors of the second pair.
import json { Json }
import ./color { Color, standard_rings, standard_tips }
import ./wire { Side, Wire, ring_of, tip_of }

// Larger cables gather their bundles into super-units, which this chart doesn't describe.
pub const max_pairs = 600

// A row of the color pad has room for this many.
pub const max_colors = 8

// The two colors of a pair or of a binder.
pub data Code { tip: Color, ring: Color }

fn Code.has(self, color: Color) -> Bool { @tip == color or @ring == color }

// All that a splicer can see of a pair.
pub data Marking { binder: Code, pair: Code }

// A wire has its own color for a body, and its mate's for a stripe.
pub data Insulation { body: Color, stripe: Color }

// Pairs and bundles are both numbered from 1. `first` and `last` are the numbers of pairs.
pub data Bundle { key number: Int, binder: Code, first: Int, last: Int }

pub fn Bundle.size(self) -> Int { @last - @first + 1 }
pub fn Bundle.has_pair(self, pair: Int) -> Bool { @first <= pair <= @last }

// The last bundle may be short, and then only that many pairs can be joined to it.
pub fn Bundle.last_joined_to(self, other: Bundle) -> Int { @first + min(@size(), other.size()) - 1 }

pub type ChartError = no_colors | too_many_colors | repeated_name | pair_count(most: Int)

pub type Chart {
  pub readonly tips: List<Color>,
  pub readonly rings: List<Color>,
  pub readonly pair_count: Int,
}
  claim 1 <= @tips.size <= max_colors and 1 <= @rings.size <= max_colors
  claim 1 <= @pair_count <= capacity(@tips.size * @rings.size)
  claim are_distinct(@tips) and are_distinct(@rings) and are_apart(@tips, @rings)

pub Chart is Json

// There are as many binder codes as there are pairs in a bundle.
fn capacity(bundle_size: Int) -> Int { min(bundle_size * bundle_size, max_pairs) }

fn are_distinct(colors: [Color]) -> Bool {
  every later in 0..colors.size {
    every earlier in 0..later { colors[earlier].spoken() != colors[later].spoken() }
  }
}

// If a color were in both rows, nobody could tell whether a wire of that color is a tip or a ring.
fn are_apart(tips: [Color], rings: [Color]) -> Bool {
  tips.all(tip => rings.all(ring => tip.spoken() != ring.spoken()))
}

pub fn Chart.new(take tips: List<Color>, take rings: List<Color>, pair_count: Int) -> Chart {
  claim if succeeds {
    result.tips == old tips and result.rings == old rings and result.pair_count == pair_count
  }

  if tips.is_empty() or rings.is_empty() { fail ChartError.no_colors }
  if tips.size > max_colors or rings.size > max_colors { fail ChartError.too_many_colors }
  if not (are_distinct(tips) and are_distinct(rings) and are_apart(tips, rings)) {
    fail ChartError.repeated_name
  }

  most = capacity(tips.size * rings.size)
  if not (1 <= pair_count <= most) { fail ChartError.pair_count(most) }
  Chart { tips, rings, pair_count }
}

pub fn Chart.standard(pair_count: Int) -> Chart {
  Chart(standard_tips, standard_rings, pair_count) catch _ { panic("no cable has that size") }
}

pub fn Chart.colors(self, side: Side) -> List<Color> {
  if side == :tip { @tips } else { @rings }
}

pub fn Chart.has_pair(self, pair: Int) -> Bool { 1 <= pair <= @pair_count }
pub fn Chart.bundle_size(self) -> Int { @tips.size * @rings.size }
pub fn Chart.has_binders(self) -> Bool { @pair_count > @bundle_size() }

pub fn Chart.bundle_of(self, pair: Int) -> Bundle { @bundle_at((pair - 1) / @bundle_size()) }

pub fn Chart.bundles(self) -> List<Bundle> {
  List.filled_by(@pair_count.ceil_div(@bundle_size()), position => @bundle_at(position))
}

fn Chart.bundle_at(self, position: Int) -> Bundle {
  Bundle {
    number: position + 1,
    binder: @code_at(position),
    first: position * @bundle_size() + 1,
    last: min((position + 1) * @bundle_size(), @pair_count),
  }
}

fn Chart.code_at(self, position: Int) -> Code {
  require 0 <= position < @bundle_size()

  Code { tip: @tips[position / @rings.size], ring: @rings[position % @rings.size] }
}

fn Chart.position_of(self, code: Code) -> Int? {
  row = try @tips.find(code.tip)
  column = try @rings.find(code.ring)
  row * @rings.size + column
}

pub fn Chart.marking_of(self, pair: Int) -> Marking {
  require @has_pair(pair)

  Marking {
    binder: @code_at((pair - 1) / @bundle_size()),
    pair: @code_at((pair - 1) % @bundle_size()),
  }
}

// Whether the color is on that pair, or on its binder. A cable of one bundle has no binder.
pub fn Chart.is_marked_with(self, pair: Int, color: Color) -> Bool {
  marking = @marking_of(pair)
  marking.pair.has(color) or (@has_binders() and marking.binder.has(color))
}

// Returns none if no pair of this cable has those colors.
pub fn Chart.number_of(self, marking: Marking) -> Int? {
  bundles_before = try @position_of(marking.binder)
  position = try @position_of(marking.pair)
  pair = bundles_before * @bundle_size() + position + 1
  if @has_pair(pair) { pair } else { none }
}

// This is for colors from another chart, which may draw them in other shades.
pub fn Chart.number_named(self, marking: Marking) -> Int? {
  claim if result is some(pair) {
    @is_named(pair, marking)
  } else {
    every pair: Int { not @is_named(pair, marking) }
  }

  own = Marking { binder: try @code_named(marking.binder), pair: try @code_named(marking.pair) }
  proof colors_convert_back(self, own)
  prove every pair: Int {
    if @is_named(pair, marking) { @number_of(own) == pair }
  } by {
    if @is_named(pair, marking) {
      number_converts_back(self, pair)
      prove identical(own.binder, @marking_of(pair).binder)
      prove identical(own.pair, @marking_of(pair).pair)
    }
  }

  @number_of(own)
}

fn Chart.code_named(self, code: Code) -> Code? {
  claim every position in 0..@bundle_size() {
    if sound_alike(@code_at(position), code) { identical(result, some(@code_at(position))) }
  }

  Code {
    tip: try @tips.first_where(tip => tip.spoken() == code.tip.spoken()),
    ring: try @rings.first_where(ring => ring.spoken() == code.ring.spoken()),
  }
}

spec fn Chart.is_named(self, pair: Int, marking: Marking) -> Bool {
  @has_pair(pair)
    and sound_alike(@marking_of(pair).binder, marking.binder)
    and sound_alike(@marking_of(pair).pair, marking.pair)
}

pub fn Chart.insulation_of(self, wire: Wire) -> Insulation {
  code = @marking_of(wire.pair).pair
  match wire.side {
    :tip => Insulation { body: code.tip, stripe: code.ring }
    :ring => Insulation { body: code.ring, stripe: code.tip }
  }
}

// Returns none if there's no such wire under that binder.
pub fn Chart.wire_with(self, binder: Code, insulation: Insulation) -> Wire? {
  Insulation { body, stripe } = insulation
  if @tips.has(body) {
    tip_of(try @number_of(Marking { binder, pair: Code { tip: body, ring: stripe } }))
  } else {
    ring_of(try @number_of(Marking { binder, pair: Code { tip: stripe, ring: body } }))
  }
}

pub proof fn wire_converts_back(chart: Chart, wire: Wire) {
  require chart.has_pair(wire.pair)
  claim chart.wire_with(chart.bundle_of(wire.pair).binder, chart.insulation_of(wire)) == wire

  number_converts_back(chart, wire.pair)
}

// The pad never logs a wire whose binder, body or stripe differs from what was tapped.
pub proof fn insulation_converts_back(chart: Chart, binder: Code, insulation: Insulation) {
  claim if chart.wire_with(binder, insulation) is some(wire) {
    chart.has_pair(wire.pair)
      and chart.bundle_of(wire.pair).binder == binder
      and chart.insulation_of(wire) == insulation
  }

  Insulation { body, stripe } = insulation
  colors_convert_back(chart, Marking { binder, pair: Code { tip: body, ring: stripe } })

  // A ring has the same two colors the other way round.
  colors_convert_back(chart, Marking { binder, pair: Code { tip: stripe, ring: body } })
}

pub proof fn number_converts_back(chart: Chart, pair: Int) {
  require chart.has_pair(pair)
  claim chart.number_of(chart.marking_of(pair)) == pair
}

pub proof fn colors_convert_back(chart: Chart, marking: Marking) {
  claim if chart.number_of(marking) is some(pair) {
    chart.has_pair(pair) and chart.marking_of(pair) == marking
  }
}

// The harm to rule out is that one callout sends the two technicians to different pairs.
pub proof fn no_two_pairs_sound_alike(chart: Chart, one: Int, other: Int) {
  require chart.has_pair(one) and chart.has_pair(other) and one != other
  claim not (sound_alike(chart.marking_of(one).binder, chart.marking_of(other).binder)
    and sound_alike(chart.marking_of(one).pair, chart.marking_of(other).pair))
}

pub spec fn sound_alike(one: Code, other: Code) -> Bool {
  one.tip.spoken() == other.tip.spoken() and one.ring.spoken() == other.ring.spoken()
}
