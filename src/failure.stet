// Why the program can't start, or can't save, in words for the engineer.
import io
import ./sheet { Invalid }

// The message names the file, and the line, if one is at fault.
pub data Failed { message: Text }

pub fn Failed.in_file(path: Path, problem: Invalid) -> Failed {
  place = if problem.line is some(line) { "{path}, line {line}" } else { "{path}" }
  Failed { message: "{place}: {problem.message}" }
}

// Code that uses files lets its I/O errors pass, and they're put into words here.
pub fn worded<T: Owned>(work: fn() -> T fails Failed | io.Error) -> T fails Failed {
  work() catch io.Error(e) { fail Failed { message: e.unquoted() } }
}
