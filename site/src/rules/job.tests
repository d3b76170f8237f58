import ./shorthand { job_of, log_of }

test "a tone outside the cable is refused" {
  var job = job_of(25, "")
  expect not job.record(log_of(each("26t", "25t>26t", "0r>x"))[0])
}

test "a job reads back as it was saved, unless it's been damaged" {
  var job = job_of(50, "1 2t>x 3>30")
  expect job.add_line(4, "Mill") and job.record(:respliced([3, 30]))
  saved = json.encode(job)
  expect json.try_decode<Job>(saved) == job
  expect json.try_decode<Job>(saved.replace(`"pair_count":50`, `"pair_count":25`)) is none
  expect json.try_decode<Job>(saved.replace("Orange", "Blue")) is none
}

// Returns the colors that can't be renamed.
fn held_names(job: Job) -> Text {
  var held = List<Text>()
  for color in job.chart.tips + job.chart.rings {
    var tried = copy job
    tried.redefine_color(color, Color { ..color, name: "Pink" }) catch _ { held.push(color.name) }
  }

  held.join(" ")
}
