fn mistake(line: Str) -> Text {
  _ = parse(line) catch e { return e.message }
  "none"
}

test "a test's name is the rest of the line" {
  expect parse("  SHOW \t Vout 3.3 ") == :show("Vout 3.3")
  expect parse("show") == :show(none)
}

test "list takes an optional count" {
  expect parse("list") == :list(none)
  expect parse("list 5") == :list(5)
  expect mistake(each("list 0", "list -1", "list all")) == "Usage: list [COUNT]"
}

test "other lines are mistakes" {
  expect mistake("done now") == "Usage: done"
  expect mistake("y") == "There's no command \"y\". Type help for the commands."
}
