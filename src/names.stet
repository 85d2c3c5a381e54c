// Finds tests by a typed fragment of their names.
import unicode
import extra/fuzzy

// `several` has the best match first.
pub type Found = one(Size) | several(List<Size>) | nothing

// The positions of the names that have the fragment's letters in order, in any case, with the best
// match first. Its spaces only count in telling a whole name, which is the best match of all.
pub fn matching(names: [Text], fragment: Str) -> List<Size> {
  // A query that has a capital would match case, and one with spaces its words in any order.
  letters = unicode.lower_simple(fragment).words().list().join("")
  var found = fuzzy.query(letters).best_match_indexes(names, names.size)
  found.sort_by_int(at => if unicode.equals_no_case(names[at], fragment) { 0 } else { 1 })
  found
}

// A whole name wins over the longer names that contain it. Otherwise this never guesses.
pub fn find(names: [Text], fragment: Str) -> Found {
  claim if names.has(fragment) { result is :one(found) and names.get(found) == fragment }

  // A whole name, in any case, is found, and never leads to a test that's called something else.
  claim if names.any(name => unicode.equals_no_case(name, fragment)) {
    match result {
      :one(found) => names.get(found) is some(name) and unicode.equals_no_case(name, fragment)
      :several(_) => true
      :nothing => false
    }
  }

  if names.find_where(name => name == fragment) is some(exact) { return :one(exact) }

  positions = List.filled_by(names.size, at => Size(at))
  same_letters = positions.filter(at => unicode.equals_no_case(names[at], fragment))
  candidates = if same_letters.is_empty() { matching(names, fragment) } else { same_letters }
  match candidates {
    [] => :nothing
    [only] => :one(only)
    else => :several(candidates)
  }
}

// True if the note starts with a whole name, and the longest such name is longer than any match of
// `own_name`. So of two names that differ only in case or spacing, either may start its own note.
pub fn starts_with_other(names: [Text], own_name: Str, note: Str) -> Bool {
  words = note.words().list()
  own_length = leading_words(own_name, words)
  names.any(name => leading_words(name, words) > own_length)
}

// How many words the name has, if the note starts with them all, in any case. Otherwise it's 0.
fn leading_words(name: Str, note: [Str]) -> Size {
  words = name.words().list()
  start = note.first_items(words.size)
  if unicode.equals_no_case(words.join(" "), start.join(" ")) { words.size } else { 0 }
}
