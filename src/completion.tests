const sample: List<Text> = ["VIL_DATA_D0", "IDD_SLEEP", "IDD_ACTIVE", "Vout 3.3"]

// The lines that Tab could make of this one.
fn lines(typed: Str) -> List<Text> {
  completions = complete(sample, typed)
  completions.candidates.map(candidate => "{typed[..completions.start]}{candidate}")
}

test "the first word completes to a command" {
  expect lines(" acc") == [" accept"]
  expect lines("li") == ["limits", "list"]
  expect lines("").size == Verb.all.size
}

test "test names are offered with the best match first" {
  expect lines("show idd") == ["show IDD_SLEEP", "show IDD_ACTIVE", "show VIL_DATA_D0"]
  expect lines("accept  vout 3") == ["accept  Vout 3.3"]
  expect lines("reopen ").size == sample.size
}

test "a capital in what's typed hides no test" {
  expect complete(["VREF", "Vref_trim"], "accept Vref").candidates == ["VREF", "Vref_trim"]
  expect complete(["ΔVth", "Δvth_min"], "show Δvth").candidates == ["ΔVth", "Δvth_min"]
  expect lines("show Sleep") == ["show IDD_SLEEP"]
}

test "a fragment by itself completes to a show" { expect lines("slp") == ["show IDD_SLEEP"] }

test "notes and numbers don't complete" { expect lines(each("aside id", "lower 3", "x y")) == [] }

test "any text can be completed" (typed: Text) { _ = lines(typed) }
