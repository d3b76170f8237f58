import ./color { standard_tips }
import ./shorthand { findings_of, job_of }
import ./tangle { Drift, Start, tangled_job }

// Returns the title, the remedy and the evidence of the first finding.
fn words_for(pair_count: Int, taps: Str) -> List<Text> {
  job = job_of(pair_count, taps)
  finding = findings_of(job)[0]
  [title(finding.pattern), remedy(finding.pattern, job.chart), evidence(finding)]
}

expect ranges([]) == ""
expect ranges([1, 2, 3, 7, 9, 10]) == "1–3, 7, 9–10"

test "a color that's given both a name and a shade is said to have had both" {
  gray = Color { ..standard_tips[0], name: "Gray" }
  expect redefinition(standard_tips[1], gray) == "Renamed Red to Gray, and changed its shade"
}

test "a refusal names five of the lines that are in its way, and counts the rest" {
  subscribers = List.filled_by(7, i => "Farm {i + 1}")
  expect moves_upset(subscribers)
    == "That would make “Lines moved” give other wires for Farm 1, Farm 2, Farm 3, Farm 4, Farm 5 "
      + "and 2 more. Removing those lines first allows the change."
}

test "a split names the two wires to exchange" {
  expect words_for(25, "3t 3r>4t") == [
    "Pairs 3 and 4 split",
    "Exchange 3 ring (Green, White stripe) with 4 tip (White, Brown stripe) on one side of the splice.",
    "Shown by 2 wires; 2 more still untested.",
  ]
}

test "a run says what became of the pair that it displaced" {
  expect words_for(50, "28-30>27-29 27>30") == [
    "Pairs 28–30 shifted down by one pair",
    "Move each joint from 28 tip (White, Green stripe, bundle 2) to 30 ring (Slate, White stripe, "
      + "bundle 2) back onto its own colors. Then bring 27 tip and 27 ring back from 30 tip and 30 ring.",
    "Shown by 8 wires; its ends aren't found yet.",
  ]
}

// Returns what the list says of the first finding on 25 pairs, apart from its remedy.
fn verdict(taps: Str) -> Text {
  finding = findings_of(job_of(25, taps))[0]
  certainty = if finding.is_confirmed() { "Confirmed" } else { "Suspected" }
  "{title(finding.pattern).cut_text(" shifted").0}: {certainty}. {evidence(finding)}"
}

test "a run is confirmed once the pair on each side is tested, where the cable has one" {
  expect verdict("1-7 8-9>9-10")
    == "Pairs 8–9: Suspected. Shown by 4 wires; its ends aren't found yet."
  expect verdict("1-7 8-9>9-10 10>8") == "Pairs 8–9: Confirmed. Shown by 6 wires."
  expect verdict("1-6 {each("", "7t", "7r")} 8-9>9-10 10>8")
    == "Pairs 8–9: Suspected. Shown by 6 wires; its ends aren't found yet."
  expect verdict("1-2>2-3 3>1") == "Pairs 1–2: Confirmed. Shown by 6 wires."
  expect verdict("24-25>23-24 23>25") == "Pairs 24–25: Confirmed. Shown by 6 wires."
}

test "a run's ends are mentioned when only the wires outside it are left" {
  expect verdict("8>9 10>11") == "Pairs 8–10: Suspected. Shown by 4 wires; 2 more still untested."
  expect verdict("1-7 8-9>9-10 10t>8t")
    == "Pairs 8–9: Suspected. Shown by 5 wires; 1 more still untested; its ends aren't found yet."
}

test "a run of single wires waits for the whole of each pair, and of the pairs beside it" {
  run = "3r>4t 4t>4r 4r>5t 5t>3r"
  expect verdict("2 3t {run} 5r") == "Pairs 3–4: Confirmed. Shown by 4 wires."
  expect verdict("{each("2 5r", "2r 3t 5r", "2 3t")} {run}")
    == "Pairs 3–4: Suspected. Shown by 4 wires; its ends aren't found yet."
}

fn titles(pair_count: Int, taps: Str) -> List<Text> {
  findings_of(job_of(pair_count, taps)).map(it => title(it.pattern))
}

test "a run is named though a long silence and another run follow it" {
  expect titles(25, "1-5>2-6 6-18>x 19-22>20-23 23>x 24-25") == [
    "Pairs 1–5 shifted up by one pair",
    "Pairs 7–18 silent",
    "Pairs 19–22 shifted up by one pair",
  ]
}

test "two splits that share a pair are both named" {
  expect titles(6, "1-2 3t 3r>4t 4t>3r 4r>5t 5t>4r 5r 6")
    == ["Pairs 3 and 4 split", "Pairs 4 and 5 split"]
}

test "a wide pattern names the pairs that it doesn't hold for" {
  expect words_for(50, "1-9>26-34 4r>x") == [
    "Bundles 1 and 2 swapped",
    "Exchange bundle 1 (White–Blue binder) with bundle 2 (White–Orange binder) on one side of the splice.",
    "Shown by 17 wires; 82 more still untested; doesn't hold for pair 4.",
  ]
}

test "a fault that goes one way says which side is which" {
  expect words_for(25, "3>9 9>x")[1]
    == "Cut the sending side's pair 3 (White–Green) from the "
      + "listening side's pair 9 (Red–Brown), and join it color to color."
}

test "the other faults each have a title, and a remedy that begins at the right place" {
  (taps, expected, beginning) = each(
    ("3t>9r 3r>9t", "Pair 3 joined to pair 9, reversed", "Cut the sending side's pair 3 "),
    ("3t>9r 3r>20t", "Wire 3 tip joined to 9 ring", "Cut the sending side's 3 tip "),
    ("3 9r>3t", "Tones crossed on 3 tip", "The tones from 3 tip and 9 ring arrive on 3 tip "),
    ("5>x", "Pair 5 silent", "Remake both joints of pair 5 "),
    (
      "5-7>x",
      "Pairs 5–7 silent",
      "Remake every joint from pair 5 (White–Slate, bundle 1) to pair 7 ",
    ),
    ("1-3>26-28 26-28>51-53", "Bundle 1 joined to bundle 2", "Cut the sending side's bundle 1 "),
  )
  words = words_for(75, taps)
  expect words[0] == expected and words[1].starts_with(beginning)
}

test "a remedy names only as much of a full bundle as was joined to a short one" {
  expect words_for(30, "1-5>26-30 26-30>1-5 {each("6-25", "6-25>x", "")}") == [
    "Pairs 1–5 and 26–30 swapped",
    "Exchange pairs 1–5 of bundle 1 (White–Blue binder) with bundle 2 (White–Orange binder) on one side of the splice.",
    "Shown by 20 wires.",
  ]

  expect words_for(30, "1-5>26-30 26-30>x 6-25")[..2] == [
    "Pairs 1–5 joined to pairs 26–30",
    "Cut the sending side's pairs 1–5 of bundle 1 (White–Blue binder) from the "
      + "listening side's bundle 2 (White–Orange binder), and join them color to color.",
  ]

  expect words_for(30, "26-30>1-5 3-5>x 6-25")[..2] == [
    "Pairs 26–30 joined to pairs 1–5",
    "Cut the sending side's bundle 2 (White–Orange binder) from the "
      + "listening side's pairs 1–5 of bundle 1 (White–Blue binder), and join it color to color.",
  ]
}

// Reads a remedy as a splicer would, and returns the pairs that it says to work on.
fn pairs_named(text: Str, pair_count: Int) -> List<Int> {
  // What's in parentheses only helps to find a wire.
  plain = text.split('(').list().map(part => part.cut(')').1 else part).join("")
  words = plain.replace(",", "").replace(".", "").words().list().map(word => Text(word))
  var named = List<Int>()
  for i, word in words {
    (from, to) = word.cut_text("–")
    number = from.to_int() else continue
    is_end_of_stretch = named.size == 1 and plain.contains("joint from")
    (first, last) = if words[i - 1] == "bundle" {
      if words[i - 2] == "of" { continue }
      (number * 25 - 24, min(number * 25, pair_count))
    } else if is_end_of_stretch {
      (named[0], number)
    } else {
      (number, to?.to_int() else number)
    }

    for pair in first..=last { named.push(pair) }
  }

  Set.of(named).keys().sorted()
}

expect pairs_named("Exchange pairs 1–2 of bundle 1 (a) with bundle 2 (b).", 27) == [1, 2, 26, 27]

expect pairs_named("Move each joint from 3 tip (bundle 1) to 5 ring. Then join 9 tip.", 27)
  == [3, 4, 5, 9]

test "a remedy's words name just the pairs that get marked as respliced" (
  start: Start,
  drifts: List<Drift>,
) {
  job = tangled_job(start, drifts)
  for finding in findings_of(job) {
    expect pairs_named(remedy(finding.pattern, job.chart), start.pair_count) == finding.pairs()
  }
}
