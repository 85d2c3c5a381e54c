import ./samples { three_tests }

fn start() -> Session { Session(Review(three_tests())) }

fn Session.say(edit self, line: Str) -> Text {
  :say(text) = @run(line) else panic("that should only print")
  text
}

test "next walks down the ranking, and back to the top" {
  var session = start()
  expect session.current_name() == "VOUT"
  for name in ["IDD", "VREF", "VOUT"] { expect session.say("next").starts_with("\n{name}: ") }
}

test "show goes to a test only if the fragment names just one" {
  var session = start()
  expect session.say("show vrf").starts_with("\nVREF: ")
  expect session.say("show v") == "2 tests match \"v\": VREF, VOUT"
  expect session.say("show gain") == "No test matches \"gain\"."
  expect session.current_name() == "VREF"
}

test "list shows the whole ranking, or its top" {
  var session = start()
  expect session.say("list").lines().size == 4
  expect session.say("list 1").ends_with("... and 2 more. Type list for all.")
}
