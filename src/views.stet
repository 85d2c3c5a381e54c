// The text that the engineer sees. Each view is whole lines, with no newline after the last.
import decimal
import unicode
import ./review { Decision, Review }
import ./study { Yield }

pub fn overview(review: Review) -> Text {
  tests = review.study.specs.size.with_noun("test")
  "Loaded {tests} and {review.study.parts.size.with_noun("part")}."
}

// The first `max_rows` tests of the ranking.
pub fn ranking(review: Review, max_rows: Size) -> Text {
  var rows: List<List<Text>> = [["#", "Test", "Parts lost", "At spec", "At proposed", "Decision"]]
  for rank, loss in review.ranking.first_items(max_rows) {
    target = review.study.specs[loss.test]
    rows.push([
      "{rank + 1}",
      target.name,
      loss.lost.with_commas(),
      percent(review.study.yield_at(loss.test, target.limits())),
      percent(review.study.yield_at(loss.test, target.proposed())),
      decision_word(review.decisions[loss.test]),
    ])
  }

  listed = columns(rows, [:right, :left, :right, :right, :right])
  hidden = review.ranking.size - max_rows
  if hidden > 0 {
    "{listed}\n... and {hidden.with_commas()} more. Type list for all."
  } else {
    listed
  }
}

fn decision_word(decision: Decision) -> Str {
  match decision {
    :undecided => "undecided"
    :accepted(_) => "accepted"
    :set_aside(_) => "set aside"
  }
}

fn columns(rows: [List<Text>], alignments: [unicode.Align]) -> Text {
  unicode.format_table(rows, alignments).trim_end()
}

fn percent(measured: Yield) -> Text { "{hundredths(measured.passing, measured.parts)}%" }

// Writes 100 * count / parts, with enough places that a single part always shows. So a yield never
// rounds to 100% when a part fails, nor a loss to 0.
fn hundredths(count: Int, parts: Size) -> Text {
  require parts > 0

  places = max("{parts - 1}".size - 2, 2)
  scaled = count.mul_div(Int(10).pow(places + 2), parts, :half_even)
    else panic("a count is no more than the parts")
  decimal.text(scaled, places)
}
