fn names(chart: Chart, pair: Int) -> Text {
  marking = chart.marking_of(pair)
  [marking.binder, marking.pair].map(code => "{code.tip.name}-{code.ring.name}").join(" ")
}

test "the standard chart is the 25-pair color code" {
  chart = Chart.standard(600)
  expect names(chart, 1) == "White-Blue White-Blue"
  expect names(chart, 7) == "White-Blue Red-Orange"
  expect names(chart, 25) == "White-Blue Violet-Slate"
  expect names(chart, 26) == "White-Orange White-Blue"
  expect names(chart, 139) == "Red-Blue Black-Brown"
  expect names(chart, 600) == "Violet-Brown Violet-Slate"
}

test "the last bundle may be short" {
  chart = Chart.standard(56)
  expect chart.bundles().map(bundle => (bundle.first, bundle.last)) == [(1, 25), (26, 50), (51, 56)]
  expect (chart.bundle_of(25).number, chart.bundle_of(26).number) == (1, 2)
  expect chart.number_of(Chart.standard(75).marking_of(57)) is none
}

test "fewer colors make smaller bundles" {
  chart = Chart(standard_tips[..2], standard_rings, 30)
  expect names(chart, 18) == "White-Orange Red-Green"
  expect Chart(standard_tips[..2], standard_rings, 101) fails ChartError.pair_count(100)
}

test "a chart that couldn't be read one way is refused" {
  shouted = Color { ..standard_tips[0], name: "BLUE" }
  expect Chart(standard_tips + [shouted], standard_rings, 25) fails ChartError.repeated_name
  expect Chart(standard_tips, standard_rings + [shouted], 25) fails ChartError.repeated_name
  expect Chart([], standard_rings, 25) fails ChartError.no_colors
  expect Chart(standard_tips, standard_rings, each(0, 601)) fails ChartError.pair_count(600)
}

test "a body and a stripe give a wire only if they come from different rows" {
  chart = Chart.standard(50)
  (white, red, blue) = (standard_tips[0], standard_tips[1], standard_rings[0])
  binder = chart.bundle_of(26).binder
  expect chart.wire_with(binder, Insulation { body: red, stripe: blue }) == tip_of(31)
  expect chart.wire_with(binder, Insulation { body: blue, stripe: red }) == ring_of(31)
  expect chart.wire_with(binder, Insulation { body: red, stripe: white }) is none
  expect chart.wire_with(binder, Insulation { body: blue, stripe: blue }) is none
}
