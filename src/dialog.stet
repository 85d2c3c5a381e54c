// The engineer's side of the session: reading lines, and printing replies.
import io
import printf
import system

pub type Dialog {}

pub fn Dialog.open() -> Dialog { Dialog {} }

// Replies quote files and typed text, so their control characters are replaced.
pub fn Dialog.say(self, text: Str) {
  for line in text.lines() { Console.print(printf.replace_control_chars(line)) }
}

// Returns none at the end of the input.
pub fn Dialog.read_command(edit self, label: Str) -> Text? { @read_plain("{label}> ") }

// Anything but a yes is a no.
pub fn Dialog.confirm(self, question: Str) -> Bool {
  answer = @read_plain("{question} [y/N] ") else return false
  answer.trim().lower_ascii() is "y" | "yes"
}

// A line from a file or a pipe is printed after its prompt, so the output reads as a transcript.
fn Dialog.read_plain(self, question: Str) -> Text? {
  is_typed = Terminal.is_terminal(:input)
  if is_typed { @say(question) }
  bytes = try io.read_stdin_line(system.no_limit)
  line = bytes.utf8_lossy()
  if not is_typed { @say("{question}{line}") }
  line
}
