// Where prompts and replies are printed.
import io
import printf

// `uses_stderr` keeps the dialog on the screen when standard output is redirected.
pub data Output { uses_stderr: Bool }

// Replies quote files and typed text, so their control characters are replaced.
pub fn Output.say(self, text: Str) {
  claim every line in text.split('\n').list() { is_printed(printf.replace_control_chars(line)) }

  for line in text.split('\n') {
    safe = printf.replace_control_chars(line)
    if @uses_stderr { io.print_error(safe) } else { Console.print(safe) }
  }
}

spec fn is_printed(line: Str) -> Bool { Console.print(line) called or io.print_error(line) called }

pub spec fn is_shown(label: Str) -> Bool {
  any Output.say(_, text) returned _ { text.starts_with(label) }
}
