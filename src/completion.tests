import ./names

const sample: List<Text> = ["VIL_DATA_D0", "IDD_SLEEP", "IDD_ACTIVE", "Vout 3.3"]

// The lines that Tab could make of this one.
fn lines(typed: Str) -> List<Text> {
  completions = complete(sample, typed)
  completions.candidates.map(candidate => "{typed[..completions.start]}{candidate}")
}

test "the first word completes to a command" {
  expect lines(" acc") == [" accept"]
  expect lines("li") == ["limits", "list"]
  expect lines("").size == Verb.all.size
}

test "test names are offered with the best match first" {
  expect lines("show idd") == ["show IDD_SLEEP", "show IDD_ACTIVE", "show VIL_DATA_D0"]
  expect lines("accept  vout 3") == ["accept  Vout 3.3"]
  expect lines("reopen ").size == sample.size
}

test "a capital in what's typed hides no test" {
  expect complete(["VREF", "Vref_trim"], "accept Vref").candidates == ["VREF", "Vref_trim"]
  expect complete(["ΔVth", "Δvth_min"], "show Δvth").candidates == ["ΔVth", "Δvth_min"]
  expect lines("show Sleep") == ["show IDD_SLEEP"]
}

test "a fragment by itself completes to a show" { expect lines("slp") == ["show IDD_SLEEP"] }

test "notes and numbers don't complete" { expect lines(each("aside id", "lower 3", "x y")) == [] }

test "any text can be completed" (typed: Text) { _ = lines(typed) }

// The ways to write one letter. Greek has two small sigmas, and the micro sign is a small mu.
const spellings: List<List<Text>> = [
  ["v", "V"],
  ["i", "I"],
  ["é", "É"],
  ["δ", "Δ"],
  ["σ", "ς", "Σ"],
  ["\u{b5}", "μ", "Μ"],
  ["ω", "Ω", "\u{2126}"],
  ["_"],
]

type Letter = Int where 0 <= it < 8
type Word = List<(Letter, u8)> where 1 <= it.size <= 4

// Each `shift` writes the same letters in other cases.
fn written(word: [(Letter, u8)], shift: Int) -> Text {
  word
    .map(((letter, case)) => spellings[letter][(Int(case) + shift) % spellings[letter].size])
    .join("")
}

fn has_in_order(name: [(Letter, u8)], fragment: [(Letter, u8)]) -> Bool {
  var found = 0
  for (letter, _) in name {
    if fragment.get(found) is some((wanted, _)) and letter == wanted { found += 1 }
  }

  found == fragment.size
}

test "Tab and commands find the tests that have the typed letters, in whatever case" (
  others: List<Word>,
  fragment: Word,
  shift: u8,
) {
  words = others + [fragment]
  test_names = words.map(word => written(word, 0))
  typed = written(fragment, shift)
  expected = words.filter(word => has_in_order(word, fragment)).map(word => written(word, 0))
  expect complete(test_names, "show {typed}").candidates.sorted() == expected.sorted()

  // With a suffix, no name is whole, so a command has the same tests to choose from.
  found = match names.find(test_names.map(name => "{name}9"), typed) {
    :one(_) => 1
    :several(tests) => tests.size
    :nothing => 0
  }

  expect found == expected.size
}

// Few letters make it likely that a name has a fragment's letters, but in another order.
table Key | typed: Str | letter: Letter? {
  v       | "v"        | 0
  i       | "I"        | 1
  line    | "_"        | 7
  space   | " "        | none
  tab     | "\t"       | none
}

type Keys = List<Key> where 1 <= it.size <= 6

fn spelled(keys: [Key]) -> Text { keys.map(key => key.typed).join("").trim() }

fn letters(keys: [Key]) -> List<(Letter, u8)> {
  keys.filter_map(key => key.letter.map(letter => (letter, u8(0))))
}

test "a fragment finds just the names that have its letters in order, however it's spaced" (
  words: List<Keys>,
  fragment: Keys,
) {
  // With a suffix, no name is whole.
  test_names = words.map(word => "{spelled(word)}9")
  expected = List
    .filled_by(words.size, at => Size(at))
    .filter(at => has_in_order(letters(words[at]), letters(fragment)))
  expect complete(test_names, "show {spelled(fragment)}").candidates.sorted()
    == expected.map(at => test_names[at]).sorted()

  match names.find(test_names, spelled(fragment)) {
    :one(test) => expect expected == [test]
    :several(tests) => expect tests.size > 1 and tests.sorted() == expected
    :nothing => expect expected == []
  }
}

test "a whole name wins over one that only differs in its spaces" (others: List<Keys>, name: Keys) {
  whole = "I{spelled(name)}v"
  test_names = [whole.replace(" ", "")] + others.map(other => spelled(other)) + [whole]
  expect complete(test_names, "show {whole}").candidates.first() == whole
  expect names.find(test_names, whole) is :one(test) and test_names[test] == whole
}
