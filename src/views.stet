// The text that the engineer sees. Each view is whole lines, with no newline after the last.
import decimal
import unicode
import ./commands { Verb }
import ./limits { Limits }
import ./review { Decision, Review }
import ./study { Yield }
import ./value { Value }

pub fn overview(review: Review) -> Text {
  tests = review.study.specs.size.with_noun("test")
  "Loaded {tests} and {review.study.parts.size.with_noun("part")}. Type help for the commands."
}

// The first `max_rows` tests of the ranking.
pub fn ranking(review: Review, max_rows: Size) -> Text {
  var rows: List<List<Text>> = [["#", "Test", "Parts lost", "At spec", "At proposed", "Decision"]]
  for rank, loss in review.ranking.first_items(max_rows) {
    target = review.study.specs[loss.test]
    rows.push([
      "{rank + 1}",
      target.name,
      loss.lost.with_commas(),
      percent(review.study.yield_at(loss.test, target.limits())),
      percent(review.study.yield_at(loss.test, target.proposed())),
      decision_word(review.decisions[loss.test]),
    ])
  }

  listed = columns(rows, [:right, :left, :right, :right, :right])
  hidden = review.ranking.size - max_rows
  if hidden > 0 {
    "{listed}\n... and {hidden.with_commas()} more. Type list for all."
  } else {
    listed
  }
}

// One test's limits, with the yield at each. It starts with a blank line, to set it apart.
pub fn card(review: Review, test: Size) -> Text {
  target = review.study.specs[test]
  at_spec = review.study.yield_at(test, target.limits())
  at_proposed = review.study.yield_at(test, target.proposed())
  var rows: List<List<Text>> = [
    ["", "", "Lower", "Upper", "Passing", "Yield", "Change"],
    limits_row("Spec", target.limits(), at_spec),
    limits_row("Proposed", target.proposed(), at_proposed) + [change(at_spec, at_proposed)],
  ]

  guardband = with_unit(target.guardband, target.unit)
  var lines: List<Text> = [
    "",
    "{target.name}: rank {review.rank_of(test) + 1} of {review.ranking.size}, guardband {guardband}",
    columns(rows, [:left, :left, :right, :right, :right, :right, :right]),
  ]

  unmeasured = review.study.unmeasured(test)
  if unmeasured > 0 {
    lines.push("  Not measured, so not counted as passing: {unmeasured.with_noun("part")}.")
  }

  lines.join("\n")
}

// The empty first cell indents the row.
fn limits_row(label: Str, limits: Limits, measured: Yield) -> List<Text> {
  ["", label, side(limits.lower), side(limits.upper), fraction(measured), percent(measured)]
}

pub fn help() -> Text {
  columns(Verb.all.map(verb => [verb.form(), verb.purpose]), [])
}

fn decision_word(decision: Decision) -> Str {
  match decision {
    :undecided => "undecided"
    :accepted(_) => "accepted"
    :set_aside(_) => "set aside"
  }
}

fn columns(rows: [List<Text>], alignments: [unicode.Align]) -> Text {
  unicode.format_table(rows, alignments).trim_end()
}

fn side(limit: Value?) -> Text { limit?.text() else "none" }

fn with_unit(amount: Value, unit: Str) -> Text { "{amount.text()} {unit}".trim_end() }

fn fraction(measured: Yield) -> Text {
  "{measured.passing.with_commas()}/{measured.parts.with_commas()}"
}

// The difference, in percentage points.
fn change(before: Yield, after: Yield) -> Text {
  "{hundredths(after.passing - before.passing, before.parts)} pts"
}

fn percent(measured: Yield) -> Text { "{hundredths(measured.passing, measured.parts)}%" }

// Writes 100 * count / parts, with enough places that a single part always shows. So a yield never
// rounds to 100% when a part fails, nor a loss to 0.
fn hundredths(count: Int, parts: Size) -> Text {
  require parts > 0

  places = max("{parts - 1}".size - 2, 2)
  scaled = count.mul_div(Int(10).pow(places + 2), parts, :half_even)
    else panic("a count is no more than the parts")
  decimal.text(scaled, places)
}
