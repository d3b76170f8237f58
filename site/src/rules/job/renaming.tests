import ../chart { ChartError }
import ../color { standard_rings }
import ../shorthand { job_of, log_of }

test "a renamed color keeps its wires" {
  var job = job_of(25, "4")
  slate = standard_rings[4]
  expect job.redefine_color(slate, Color { ..slate, name: "red" }) fails ChartError.repeated_name
  job.redefine_color(slate, Color { ..slate, name: "Gray" })
  expect job.chart.marking_of(5).pair.ring.name == "Gray" and job.log == log_of("4")
}

test "a color keeps its name if it's on a pair that the log names, or on that pair's binder" {
  expect held_names(job_of(50, "")) == ""
  expect held_names(job_of(25, "7t>13t")) == "Red Black Orange Green"
  expect held_names(job_of(50, "7t>13t")) == "White Red Black Blue Orange Green"
  expect held_names(job_of(50, "50r>x")) == "White Violet Orange Slate"

  var job = job_of(25, "")
  expect job.add_line(1, "Mill") and job.record(:respliced([7, 25]))
  expect held_names(job) == "Red Violet Orange Slate"
}

test "a logged color's capitals and spacing can change" {
  var job = job_of(25, "")
  saved_before = Color { ..standard_rings[0], name: "Sky  Blue" }
  job.redefine_color(standard_rings[0], saved_before)
  job.record_tone(tip_of(1), :silent)
  name = each("Sky Blue", "SKY BLUE", " sky   blue")
  job.redefine_color(saved_before, Color { ..saved_before, name })
  expect job.chart.rings[0].name == name
}

test "a logged color can't take a name that another could have beside it" {
  var job = job_of(25, "")
  logged = Color { ..standard_rings[0], name: "Skyblue" }
  other = Color { ..standard_rings[1], name: "Sky Blue" }
  job.redefine_color(standard_rings[0], logged)
  job.redefine_color(standard_rings[1], other)
  job.record_tone(tip_of(1), :silent)
  job.redefine_color(other, Color { ..other, name: "Pink" })
  expect job.redefine_color(logged, Color { ..logged, name: other.name }) fails NameInLog {
    pair: 1,
  }
}
