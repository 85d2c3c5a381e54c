// What Tab offers at the review line.
import extra/term_ui { Completions }
import ./commands { Verb }
import ./names

// `typed` is the text before the cursor. A first word that starts no command is taken as part of a
// test's name, and completes to a `show` of that test.
pub fn complete(test_names: [Text], typed: Str) -> Completions {
  (word, rest) = commands.split_verb(typed)
  is_in_first_word = typed.trim_start() == word
  if is_in_first_word {
    verbs =
      Verb.all.map(verb => Text(verb.name)).filter(name => name.starts_with(word.lower_ascii()))
    candidates = if verbs.is_empty() {
      best_names(test_names, word).map(name => "show {name}")
    } else {
      verbs
    }

    return Completions { start: typed.size - word.size, candidates }
  }

  takes_test = Verb.from_name(word.lower_ascii()) is some(:accept | :reopen | :show)
  candidates = if takes_test { best_names(test_names, rest) } else { [] }
  Completions { start: typed.size - rest.size, candidates }
}

fn best_names(test_names: [Text], fragment: Str) -> List<Text> {
  names.matching(test_names, fragment).map(test => test_names[test])
}
