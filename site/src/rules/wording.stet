// Puts colors, findings and advice into a splicer's words.
import ./advice { Reason }
import ./chart { Bundle, Chart, ChartError, Code, max_colors }
import ./color { Color }
import ./finding { Finding }
import ./job { ChartRefusal, Job, Move, MoveError, NameInLog, WriteOffError }
import ./pattern { Displaced, Pattern }
import ./run { Run }
import ./survey { Entry }
import ./typed_pairs { TypingError }
import ./wire { Wire }

const most_lines_named = 5

pub fn code_name(code: Code) -> Text { "{code.tip.name}–{code.ring.name}" }

// Writes rising numbers with their runs joined, as in "1–3, 7".
pub fn ranges(numbers: [Int]) -> Text {
  var parts = List<Text>(), start = 0
  for i, number in numbers {
    if numbers.get(i + 1) == number + 1 { continue }
    parts.push(if start == i { "{number}" } else { "{numbers[start]}–{number}" })
    start = i + 1
  }

  parts.join(", ")
}

pub fn pair_list(pairs: [Int]) -> Text {
  if pairs.size == 1 { "pair {pairs[0]}" } else { "pairs {ranges(pairs)}" }
}

pub fn title(pattern: Pattern) -> Text {
  match pattern {
    :reversed(pair) => "Pair {pair} reversed"
    :swapped(one, other) => "Pairs {one} and {other} swapped"
    :split(one, other, _) => "Pairs {one.pair} and {other.pair} split"
    :misplaced(pair, onto, false) => "Pair {pair} joined to pair {onto}"
    :misplaced(pair, onto, true) => "Pair {pair} joined to pair {onto}, reversed"
    :stray(sent, onto) => "Wire {sent.label()} joined to {onto.label()}"
    :crossed(_, onto) => "Tones crossed on {onto.label()}"
    :open(sent) => "Wire {sent.label()} silent"
    :dead(first, last) if first == last => "Pair {first} silent"
    :dead(first, last) => "Pairs {first}–{last} silent"
    :shifted(run, _) if run.first.pair == run.last.pair =>
      "Pair {run.first.pair} shifted {run.shift.label}"
    :shifted(run, _) => "Pairs {run.first.pair}–{run.last.pair} shifted {run.shift.label}"
    :bundles_swapped(one, other) if one.size() != other.size() =>
      "Pairs {joined_range(one, other)} and {joined_range(other, one)} swapped"
    :bundles_swapped(one, other) => "Bundles {one.number} and {other.number} swapped"
    :bundle_misplaced(bundle, onto) if bundle.size() != onto.size() =>
      "Pairs {joined_range(bundle, onto)} joined to pairs {joined_range(onto, bundle)}"
    :bundle_misplaced(bundle, onto) => "Bundle {bundle.number} joined to bundle {onto.number}"
  }
}

// Says what's wrong in the splice, by color, and how to put it right.
pub fn remedy(pattern: Pattern, chart: Chart) -> Text {
  match pattern {
    :reversed(pair) =>
      "Exchange the tip and ring of {pair_name(pair, chart)} on one side of the splice."
    :swapped(one, other) =>
      "Exchange {pair_name(one, chart)} with {pair_name(other, chart)} on one side of the splice."
    :split(one, other, _) =>
      "Exchange {wire_name(one, chart)} with {wire_name(other, chart)} on one side of the splice."
    :misplaced(pair, onto, _) => rejoin(pair_name(pair, chart), pair_name(onto, chart))
    :stray(sent, onto) => rejoin(wire_name(sent, chart), wire_name(onto, chart))
    :crossed(senders, onto) =>
      "The tones from {labels(senders)} arrive on {wire_name(onto, chart)}. "
        + "Look for bare wires that touch, or two in one connector."
    :open(sent) =>
      "Remake the joint of {wire_name(sent, chart)}, and look for a break near the cut."
    :dead(first, last) if first == last => "Remake both joints of {pair_name(first, chart)}."
    :dead(first, last) =>
      "Remake every joint from {pair_name(first, chart)} to {pair_name(last, chart)}."
    :shifted(run, displaced) =>
      "Move each joint from {wire_name(run.first, chart)} to {wire_name(run.last, chart)} "
        + "back onto its own colors. {displaced_remedy(run, displaced)}"
    :bundles_swapped(one, other) =>
      "Exchange {joined_part(one, other)} with {joined_part(other, one)} on one side of the splice."
    :bundle_misplaced(bundle, onto) => rejoin(
      joined_part(bundle, onto),
      joined_part(onto, bundle),
      pronoun: if bundle.size() > onto.size() { "them" } else { "it" },
    )
  }
}

fn rejoin(sent: Str, onto: Str, pronoun: Str = "it") -> Text {
  "Cut the sending side's {sent} from the listening side's {onto}, and join {pronoun} color to color."
}

fn displaced_remedy(run: Run, displaced: Displaced) -> Text {
  wires = labels(run.displaced())
  match displaced {
    :unknown => "Then check {wires}, whose place the run took."
    :wrapped => "Then bring {wires} back from {labels(run.vacated())}."
    :silent => "Then join {wires}, which the run left silent."
  }
}

fn labels(wires: [Wire]) -> Text { wires.map(wire => wire.label()).join(" and ") }

// A short bundle is joined to only part of a full one, and the rest of that may be good.
fn joined_part(bundle: Bundle, other: Bundle) -> Text {
  whole = "bundle {bundle.number} ({code_name(bundle.binder)} binder)"
  if bundle.size() > other.size() {
    "pairs {joined_range(bundle, other)} of {whole}"
  } else {
    whole
  }
}

fn joined_range(bundle: Bundle, other: Bundle) -> Text {
  "{bundle.first}–{bundle.last_joined_to(other)}"
}

pub fn pair_name(pair: Int, chart: Chart) -> Text {
  "pair {pair} ({code_name(chart.marking_of(pair).pair)}{in_bundle(pair, chart)})"
}

fn wire_name(wire: Wire, chart: Chart) -> Text {
  "{wire.label()} ({wire_colors(wire, chart)}{in_bundle(wire.pair, chart)})"
}

pub fn wire_colors(wire: Wire, chart: Chart) -> Text {
  insulation = chart.insulation_of(wire)
  "{insulation.body.name}, {insulation.stripe.name} stripe"
}

fn in_bundle(pair: Int, chart: Chart) -> Text {
  if chart.has_binders() { ", bundle {chart.bundle_of(pair).number}" } else { "" }
}

// Says how much of a finding has been heard, and how much is only suspected.
pub fn evidence(finding: Finding) -> Text {
  var parts: List<Text> = ["Shown by {finding.seen.size.with_noun("wire", "wires")}"]
  if not finding.unchecked.is_empty() { parts.push("{finding.unchecked.size} more still untested") }
  if finding.lacks_only_its_ends() { parts.push("its ends aren't found yet") }
  if not finding.contrary.is_empty() {
    pairs = Set.of(finding.contrary.map(guess => guess.sent.pair)).keys().sorted()
    parts.push("doesn't hold for {pair_list(pairs)}")
  }

  "{parts.join("; ")}."
}

pub fn reason(why: Reason) -> Text {
  match why {
    :due_again(onto) =>
      "Its tone arrived on {onto.label()} before pair {onto.pair} was respliced. Send it again."
    :recheck(onto) =>
      "More than one tone arrived on {onto.label()}. Send this one again, in case of a slip."
    :finish_pair => "Its mate was just tested, and a pair needs both wires."
    :confirm(pattern) => "{title(pattern)}? This wire helps to settle it."
    :trace(pattern) => "{title(pattern)}. This wire shows whether the fault goes further."
    :find_run_end => "A run looks shifted. This wire halves the search for its end."
    :spot_check(pattern) => "{title(pattern)}? This is a spot check."
    :in_service(subscriber) => "This pair serves {subscriber}, so it goes before the spares."
    :respliced => "This pair was respliced, and has to pass again."
    :new_bundle => "One tone in each bundle finds a misjoined group early."
    :next_in_order => "It's next in order."
    :only_suspected =>
      "Only the wires of suspected faults are left here. Test them, or resplice first."
  }
}

pub fn entry(logged: Entry) -> Text {
  match logged {
    :tone(sent, :heard(onto)) if onto == sent => "{sent.label()} arrived in place"
    :tone(sent, :heard(onto)) => "{sent.label()} arrived on {onto.label()}"
    :tone(sent, :silent) => "{sent.label()} was silent"
    :respliced(pairs) => "Respliced {pair_list(pairs)}"
    :written_off(pairs, _) => "Wrote off {pair_list(pairs)}"
    :restored(pair) => "Restored pair {pair}"
  }
}

pub fn line_move(subscriber: Str, move: Move, chart: Chart) -> Text {
  "{subscriber}: from {pair_name(move.from, chart)} to {pair_name(move.to, chart)}"
}

// `job` is as it was before the moves.
pub fn moved(moves: [Move], job: Job) -> Text {
  [move] = moves else return "Moved {moves.size} lines to spares"
  "Moved {job.subscriber_on(move.from)} from pair {move.from} to pair {move.to}"
}

pub fn redefinition(before: Color, after: Color) -> Text {
  if before.name == after.name { return "Changed the shade of {before.name}" }
  renamed = "Renamed {before.name} to {after.name}"
  if before.shade == after.shade { renamed } else { "{renamed}, and changed its shade" }
}

pub fn chart_error(error: ChartError) -> Text {
  match error {
    :no_colors => "A chart needs at least one tip color and one ring color."
    :too_many_colors => "A chart has room for {max_colors} tip colors and {max_colors} ring colors."
    :repeated_name => "Another color has that name, so two wires would be called out alike."
    :pair_count(most) => "Those colors can number a cable of 1 to {most} pairs."
  }
}

pub fn chart_refusal(refusal: ChartRefusal) -> Text {
  match refusal {
    :logged(pair) =>
      "Pair {pair} is in the tap log, and its colors would no longer be in the cable."
    :in_service(pair) => "Pair {pair} is in service, and would no longer be in the cable."
    :moved_from(pair) => "A line was moved from pair {pair}, which would no longer be in the cable."
    :upsets_moves(subscribers) => moves_upset(subscribers)
  }
}

// Move all may have moved hundreds of lines, so only the first few are named.
pub fn moves_upset(subscribers: [Text]) -> Text {
  named = subscribers[..min(subscribers.size, most_lines_named)]
  unnamed = subscribers.size - named.size
  others = if unnamed == 0 { "" } else { " and {unnamed} more" }
  lines = if named.size == 1 { "that line" } else { "those lines" }
  "That would make “Lines moved” give other wires for {named.join(", ")}{others}. "
    + "Removing {lines} first allows the change."
}

pub fn name_in_log(error: NameInLog, color: Color) -> Text {
  "{color.name} can't be renamed, since pair {error.pair} is in the tap log under that color. "
    + "Its tones could then pass a pair that nobody has tested."
}

pub fn typing_error(error: TypingError, chart: Chart) -> Text {
  match error {
    :unreadable => "Give the pairs in digits, as in 3, 21-25."
    :backward(first, last) => "The range {first}–{last} runs backward."
    :outside(pair) => outside(pair, chart)
  }
}

pub fn would_clear(cleared: [Int]) -> Text {
  "That would hide a fault on {pair_list(cleared)}, where a tone from the pairs you typed arrived. "
    + "Add {pair_list(cleared)}, or first tone the stray wires again."
}

pub fn write_off_error(error: WriteOffError, chart: Chart) -> Text {
  match error {
    :no_reason => "Give a reason for writing off."
    :outside(pair) => outside(pair, chart)
    :already(pair) => "Pair {pair} is already written off."
  }
}

fn outside(pair: Int, chart: Chart) -> Text {
  "Pair {pair} is outside the cable, which has {chart.pair_count.with_noun("pair", "pairs")}."
}

pub fn move_error(error: MoveError) -> Text {
  why = match error {
    :no_line(pair) => "pair {pair} has no line"
    :not_spare(pair, :good) => "pair {pair} is now in service"
    :not_spare(pair, status) => "pair {pair} is now {status.label}, and no longer a good spare"
  }

  "Nothing was moved, since {why}."
}
