// Puts what's wrong with a file into one text, for a test to compare.
import /src/sheet { Invalid }

pub fn problem<T>(read: fn() -> T fails Invalid) -> Text {
  _ = read() catch e {
    return if e.line is some(line) { "{line}: {e.message}" } else { e.message }
  }

  "none"
}
