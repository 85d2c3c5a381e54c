// Finds tests by a typed fragment of their names.
import unicode
import extra/fuzzy

// `several` has the best match first.
pub type Found = one(Size) | several(List<Size>) | nothing

// The positions of the names that have the fragment's letters in order, in any case, with the best
// match first.
pub fn matching(names: [Text], fragment: Str) -> List<Size> {
  // A query that has a capital would match case.
  fuzzy.query(unicode.lower_simple(fragment)).best_match_indexes(names, names.size)
}

// A whole name wins over the longer names that contain it. Otherwise this never guesses.
pub fn find(names: [Text], fragment: Str) -> Found {
  claim if names.has(fragment) { result is :one(found) and names.get(found) == fragment }

  // A whole name, in any case, is found, and never leads to a test that's called something else.
  claim if names.any(name => unicode.equals_no_case(name, fragment)) {
    match result {
      :one(found) => names.get(found) is some(name) and unicode.equals_no_case(name, fragment)
      :several(_) => true
      :nothing => false
    }
  }

  if names.find_where(name => name == fragment) is some(exact) { return :one(exact) }

  positions = List.filled_by(names.size, at => Size(at))
  same_letters = positions.filter(at => unicode.equals_no_case(names[at], fragment))
  candidates = if same_letters.is_empty() { matching(names, fragment) } else { same_letters }
  match candidates {
    [] => :nothing
    [only] => :one(only)
    else => :several(candidates)
  }
}

const sample: List<Text> = ["IDD_SLEEP", "IDD", "Vout 3.3", "fT", "FT"]

expect find(sample, each("IDD", "idd", "Idd")) == :one(1)
expect find(sample, each("slp", "IDD_S")) == :one(0)
expect find(sample, each("Vout 3.3", "v33")) == :one(2)
expect find(sample, "FT") == :one(4)
expect find(sample, "ft") is :several([_, _])
expect find(sample, "id") == :several([1, 0])
expect find(sample, "gain") == :nothing
expect find(["IDD_SLEEP", "Idd_active"], "Idd") is :several([_, _])
expect find(["ΔVth_max", "ΔVth", "Δvth_min"], each("Δvth", "ΔVTH", "δvth")) == :one(1)
