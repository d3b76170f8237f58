import ./shorthand { log_of }

fn status_of_3(taps: Str) -> Status { Survey.of(log_of(taps)).status(3) }

test "a pair is good only once both wires have arrived in place" {
  expect status_of_3("2 4") == :untested
  expect status_of_3("3t") == :half
  expect status_of_3("3r 3r") == :half
  expect status_of_3("3t 3r") == :good
  expect status_of_3(each("3t 3r>x", "3t>3r 3r>3t", "3t 3r>4r", "3>28")) == :faulty
}

test "another wire's tone spoils a pair" {
  expect status_of_3("3 9r>3t") == :faulty
  expect status_of_3("3 9r>3t 9r") == :good
}

test "hearing a tone on a wire doesn't test that wire" {
  expect not Survey.of(log_of("4t>3t")).is_tested(tip_of(3))
}

test "the latest tone on a wire is the one that counts" {
  expect status_of_3("3 3t>x") == :faulty
  expect status_of_3("3t>x 3") == :good
}

test "resplicing a pair forgets its tones and no others" {
  survey = Survey.of(log_of("2-4") + [Entry.respliced([3])])
  expect [2, 3, 4].map(pair => survey.status(pair)) == [:good, :untested, :good]
  expect survey.tested_count() == 4
}

test "a pair is written off whatever its tones, until it's restored to the status that they give" {
  taps = each("", "3t", "3", "3>x", "9t>3t")
  log = log_of(taps) + [Entry.written_off([3, 4], "Open")]
  expect Survey.of(log).status(3) == :written_off
  expect Survey.of(log + log_of("3") + [Entry.respliced([3])]).status(3) == :written_off

  restored = Survey.of(log + [Entry.restored(3)])
  expect restored.status(3) == status_of_3(taps) and restored.reason(4) == "Open"
}

test "a written-off pair's tones still count against another" {
  expect Survey.of(log_of("3 9r>3t") + [Entry.written_off([9], "Open")]).status(3) == :faulty
}
