import ./helpers/samples { figure }

fn mistake(line: Str) -> Text {
  _ = parse(line) catch e { return e.message }
  "none"
}

test "a test's name is the rest of the line" {
  expect parse("  SHOW \t Vout 3.3 ") == :show("Vout 3.3")
  expect parse("show") == :show(none)
}

test "list takes an optional count" {
  expect parse("list") == :list(none)
  expect parse("list 5") == :list(5)
  expect mistake(each("list 0", "list -1", "list all")) == "Usage: list [COUNT]"
}

test "other lines are mistakes" {
  expect mistake("done now") == "Usage: done"
  expect mistake("y") == "There's no command \"y\". Type help for the commands."
}

test "limits are exact numbers, or none" {
  expect parse("limits -1.5e-3 none") == :limits(figure("-0.0015"), none)
  expect mistake("upper 3V") == "\"3V\" isn't {value.figure_form}."
  expect mistake("lower 1e-22") == "\"1e-22\" isn't {value.figure_form}."
  expect mistake(each("lower", "lower 3 mV")) == "Usage: lower LIMIT"
  expect mistake(each("limits 1", "limits 1 2 3")) == "Usage: limits LOWER UPPER"
}

test "setting aside needs a note, which is kept on one line" {
  expect parse("aside ask\n  design") == :aside("ask design")
  expect mistake("aside  ") == "Usage: aside NOTE"
}
