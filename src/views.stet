// The text that the engineer sees. Each view is whole lines, with no newline after the last.
import decimal
import unicode
import ./commands { Verb }
import ./decisions_format { word }
import ./limits { Limits, Refusal, Spec }
import ./review { Review, Totals }
import ./saved { Lapsed }
import ./study { Yield }
import ./units { Unit }
import ./value { Value }

// It's printed first, so any decisions that the review has were resumed.
pub fn overview(review: Review) -> Text {
  tests = review.study.specs.size.with_noun("test")
  parts = review.study.parts.size.with_noun("part")
  loaded = "Loaded {tests} and {parts}. Type help for the commands."
  resumed = review.decisions.count(decision => decision is not :undecided)
  if resumed > 0 { "{loaded}\nResumed {resumed.with_noun("decision")}." } else { loaded }
}

// The first `max_rows` tests of the ranking.
pub fn ranking(review: Review, max_rows: Size) -> Text {
  var rows: List<List<Text>> = [["#", "Test", "Parts lost", "At spec", "At proposed", "Decision"]]
  for rank, loss in review.ranking.first_items(max_rows) {
    target = review.study.specs[loss.test]
    rows.push([
      "{rank + 1}",
      target.name,
      loss.lost.with_commas(),
      percent(review.study.yield_at(loss.test, target.limits())),
      percent(review.study.yield_at(loss.test, review.study.proposed(loss.test))),
      word(review.decisions[loss.test]),
    ])
  }

  listed = columns(rows, [:right, :left, :right, :right, :right])
  hidden = review.ranking.size - max_rows
  if hidden > 0 {
    "{listed}\n... and {hidden.with_commas()} more. Type list for all."
  } else {
    listed
  }
}

// One test's limits, with the yield at each. It starts with a blank line, to set it apart.
pub fn card(review: Review, test: Size) -> Text {
  // The row is written from the limits that are ranked, and that `accept` asks about.
  claim limits_row("Proposed", review.study.proposed(test), _) called

  target = review.study.specs[test]
  at_spec = review.study.yield_at(test, target.limits())
  proposed = review.study.proposed(test)
  at_proposed = review.study.yield_at(test, proposed)
  var rows: List<List<Text>> = [
    ["", "", "Lower", "Upper", "Passing", "Yield", "Change"],
    limits_row("Spec", target.limits(), at_spec),
    limits_row("Proposed", proposed, at_proposed) + [change(at_spec, at_proposed)],
  ]

  if review.decisions[test] is :accepted(accepted, _) {
    at_accepted = review.study.yield_at(test, accepted)
    rows.push(limits_row("Accepted", accepted, at_accepted) + [change(at_spec, at_accepted)])
  }

  guardband = with_unit(target.guardband, target.unit)
  var lines: List<Text> = [
    "",
    "{target.name}: rank {review.rank_of(test) + 1} of {review.ranking.size}, guardband {guardband}",
    columns(rows, [:left, :left, :right, :right, :right, :right, :right]),
  ]

  unmeasured = review.study.unmeasured(test)
  if unmeasured > 0 {
    lines.push("  Not measured, so not counted as passing: {unmeasured.with_noun("part")}.")
  }

  if target.refusal(proposed) is some(:no_room(_, _)) {
    lines.push("  The guardband leaves no room between the limits, so none can be accepted.")
  }

  if review.study.digits is some(digits) and target.is_too_narrow_for(digits) {
    lines.push("  Not rounded, since the guardband allows no limit of {digits.with_noun("digit")}.")
  }

  if review.decisions[test] is :set_aside(note) { lines.push("  Set aside: {note}") }
  lines.join("\n")
}

// The empty first cell indents the row.
fn limits_row(label: Str, limits: Limits, measured: Yield) -> List<Text> {
  ["", label, side(limits.lower), side(limits.upper), fraction(measured), percent(measured)]
}

pub fn refusal(target: Spec, reason: Refusal) -> Text { "Refused: {why_refused(target, reason)}." }

fn why_refused(target: Spec, reason: Refusal) -> Text {
  Spec { name, unit, .. } = target
  match reason {
    :lower_too_wide(lowest) =>
      "the lower limit of {name} must be at least {with_unit(lowest, unit)}"
        + ", its spec minimum plus the guardband"
    :upper_too_wide(highest) =>
      "the upper limit of {name} must be at most {with_unit(highest, unit)}"
        + ", its spec maximum minus the guardband"
    :no_room(lowest, highest) => "{name} needs a lower limit of at least {with_unit(lowest, unit)}"
      + " and an upper limit of at most {with_unit(highest, unit)}, so it can only be set aside"
    :crossed => "the lower limit of {name} would be above its upper limit"
  }
}

pub fn no_longer_holds(lapsed: Lapsed) -> Text {
  why = match lapsed.reason {
    :not_in_specs => "{lapsed.name} isn't in the specs"
    :other_unit(accepted_in, now_in) =>
      "{lapsed.name} was accepted in {accepted_in}, but its spec is in {now_in}"
    :refused(reason, target) => why_refused(target, reason)
  }

  "No longer holds: {why}."
}

pub fn drop_question(count: Size) -> Text { "Drop {count.with_noun("saved decision")}?" }

// Asks whether to accept these limits, and says what they'd cost.
pub fn question(review: Review, test: Size, limits: Limits) -> Text {
  target = review.study.specs[test]
  at_spec = review.study.yield_at(test, target.limits())
  at_limits = review.study.yield_at(test, limits)
  cost = "{percent(at_limits)} ({change(at_spec, at_limits)})"
  "Accept {target.name} {range(limits, target.unit)}, for a yield of {cost}?"
}

// Says what has just been decided.
pub fn outcome(review: Review, test: Size) -> Text {
  target = review.study.specs[test]
  match review.decisions[test] {
    :undecided => "{target.name} is undecided."
    :accepted(accepted, _) => "Accepted {target.name} {range(accepted, target.unit)}."
    :set_aside(_) => "Set {target.name} aside. It keeps its spec limits."
  }
}

// The decided tests in ranked order, and the yield of all tests together.
pub fn summary(review: Review) -> Text {
  decided = review.ranking.filter(loss => review.decisions[loss.test] is not :undecided)
  var lines = List<Text>()
  if not decided.is_empty() {
    var rows: List<List<Text>> = [
      ["Test", "Decision", "Lower", "Upper", "Unit", "At spec", "Now", "Change", "Note"],
    ]
    for loss in decided { rows.push(decision_row(review, loss.test)) }
    lines.push(columns(rows, [:left, :left, :right, :right, :left, :right, :right, :right]))
  }

  undecided = review.ranking.size - decided.size
  if undecided > 0 {
    lines.push("Undecided, and left at spec limits: {undecided.with_noun("test")}")
  }

  Totals { before, after } = review.totals()
  lines.push("Total yield at spec: {percent(before)} ({fraction(before)})")
  lines.push("Total yield now:     {percent(after)} ({fraction(after)})")
  lines.push("Total yield change:  {change(before, after)}")
  lines.join("\n")
}

fn decision_row(review: Review, test: Size) -> List<Text> {
  target = review.study.specs[test]
  limits = review.limits_in_force(test)
  at_spec = review.study.yield_at(test, target.limits())
  now = review.study.yield_at(test, limits)
  [
    target.name,
    word(review.decisions[test]),
    side(limits.lower),
    side(limits.upper),
    target.unit else "",
    percent(at_spec),
    percent(now),
    change(at_spec, now),
    review.decisions[test].note(),
  ]
}

pub fn help() -> Text {
  columns(Verb.all.map(verb => [verb.form(), verb.purpose]), [])
}

fn columns(rows: [List<Text>], alignments: [unicode.Align]) -> Text {
  unicode.format_table(rows, alignments).trim_end()
}

fn side(limit: Value?) -> Text { limit?.text() else "none" }

fn range(limits: Limits, unit: Unit?) -> Text {
  match (limits.lower, limits.upper) {
    (some(lower), some(upper)) => "from {lower.text()} to {with_unit(upper, unit)}"
    (some(lower), none) => "from {with_unit(lower, unit)} up"
    (none, some(upper)) => "up to {with_unit(upper, unit)}"
    (none, none) => "with no limits"
  }
}

fn with_unit(amount: Value, unit: Unit?) -> Text {
  if unit is some(name) { "{amount.text()} {name}" } else { amount.text() }
}

fn fraction(measured: Yield) -> Text {
  "{measured.passing.with_commas()}/{measured.parts.with_commas()}"
}

// The difference, in percentage points.
fn change(before: Yield, after: Yield) -> Text {
  "{hundredths(after.passing - before.passing, before.parts)} pts"
}

fn percent(measured: Yield) -> Text { "{hundredths(measured.passing, measured.parts)}%" }

// Writes 100 * count / parts, with enough places that a single part always shows. So a yield never
// rounds to 100% when a part fails, nor a loss to 0.
fn hundredths(count: Int, parts: Size) -> Text {
  require parts > 0

  places = max("{parts - 1}".size - 2, 2)
  scaled = count.mul_div(Int(10).pow(places + 2), parts, :half_even)
    else panic("a count is no more than the parts")
  decimal.text(scaled, places)
}
