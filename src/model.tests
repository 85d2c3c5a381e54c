// Compares whole sessions with a plain model of SPEC.md, which works in whole tenths and shares no
// code with the program.
import server/scenarios { run_command }
import ./main

type Tenths = Int where -3 <= it <= 12
type Small = Int where 0 <= it <= 3
type Which = Int where 0 <= it <= 2
type Sides = both | only_min | only_max

data Test { low: Small, width: Small, sides: Sides, guardband: Small }
data Step { test: Which, action: Action, is_confirmed: Bool }
type Action = accept | limits(Tenths?, Tenths?) | aside | reopen
type Window = (Int?, Int?)
type Row = [Tenths?; 3]

fn Test.window(self, inset: Int) -> Window {
  lower: Int? = if @sides is :only_max { none } else { @low + inset }
  upper: Int? = if @sides is :only_min { none } else { @low + 3 * @width - inset }
  (lower, upper)
}

fn is_inside(number: Int, window: Window) -> Bool {
  (window.0 else -99) <= number <= (window.1 else 99)
}

fn is_allowed(window: Window, widest: Window) -> Bool {
  (widest.0 else -99) <= (window.0 else -99) <= (window.1 else 99) <= (widest.1 else 99)
}

fn passing(rows: [Row], test: Int, window: Window) -> Int {
  rows.count(row => row[test] is some(number) and is_inside(number, window))
}

fn passing_all(rows: [Row], windows: [Window]) -> Int {
  rows.count(
    row => row.any(cell => cell is not none)
      and [0, 1, 2].all(test => row[test].map(number => is_inside(number, windows[test])) else true)
  )
}

fn written(tenths: Int?, absent: Str) -> Text {
  if tenths is some(number) { "{F64(number) / 10.0}" } else { absent }
}

fn csv_files(tests: [Test], rows: [Row]) -> (Text, Text, Text) {
  var specs = "test,min,max\n", gauge = "test,repeatability\n", lot = "part,T0,T1,T2\n"
  for at, test in tests {
    (lower, upper) = test.window(0)
    specs.add("T{at},{written(lower, "")},{written(upper, "")}\n")
    gauge.add("T{at},{written(test.guardband, "")}\n")
  }

  for row in rows {
    lot.add("p,{row.map(cell => written(cell, "")).join(",")}\n")
  }

  (specs, gauge, lot)
}

// The first words of each line of the table that starts with this heading.
fn table_rows(output: Str, heading: Str, words: Int) -> List<Text> {
  lines = output.lines()
  top = lines.find_where(line => line.starts_with(heading)) else return []
  below = lines[top + 1..]
  end = below.find_where(line => not ["T0 ", "T1 ", "T2 "].any(name => line.contains(name))) else 0
  below[..end].map(line => line.words().list().first_items(words).join(" "))
}

test "a session matches the model" (
  tests: [Test; 3],
  first_row: Row,
  more_rows: List<Row>,
  steps: List<Step>,
) with scenarios {
  rows = [first_row] + more_rows
  at_spec = tests.map(test => test.window(0))
  proposed = tests.map(test => test.window(test.guardband))

  var input = "", refusals = 0, in_force = copy at_spec, decisions = List.filled(3, "")
  for Step { test, action, is_confirmed } in steps {
    input.add("show T{test}\n")
    if action is :aside | :reopen {
      input.add(if action is :aside { "aside why\n" } else { "reopen\n" })
      decisions[test] = if action is :aside { "set aside" } else { "" }
      in_force[test] = at_spec[test]
      continue
    }

    var window = proposed[test]
    if action is :limits(lower, upper) {
      window = (lower, upper)
      input.add("limits {written(lower, "none")} {written(upper, "none")}\n")
    } else {
      input.add("accept\n")
    }

    // The answer is typed even after a refusal, where it must do nothing.
    input.add(if is_confirmed { "y\n" } else { "n\n" })
    if not is_allowed(window, proposed[test]) {
      refusals += 1
    } else if is_confirmed {
      decisions[test] = "accepted"
      in_force[test] = window
    }
  }

  losses =
    [0, 1, 2].map(test => passing(rows, test, at_spec[test]) - passing(rows, test, proposed[test]))
  ranked = [0, 1, 2].sorted_by(test => -losses[test])
  (specs, gauge, lot) = csv_files(tests, rows)
  scenarios.run(
    main.main,
    autostart: false,
    files: [("s", specs), ("g", gauge), ("l", lot)],
    () => {
      output = run_command("s g l", input: input).stdout
      expect table_rows(output, "#", 3)
        == [0, 1, 2].map(rank => "{rank + 1} T{ranked[rank]} {losses[ranked[rank]]}")
      expect output.count("\nRefused: ") == refusals

      decided = ranked.filter(test => decisions[test] != "").map(test => {
        (lower, upper) = in_force[test]
        "T{test} {decisions[test]} {written(lower, "none")} {written(upper, "none")} "
      })

      printed = table_rows(output, "Test  Decision", 6)
      expect printed.size == decided.size
      for at, start in decided { expect printed[at].starts_with(start) }

      expect output.contains("({passing_all(rows, at_spec)}/{rows.size})\nTotal yield now")
      expect output.contains("({passing_all(rows, in_force)}/{rows.size})\nTotal yield change")
    },
  )
}
