// The engineer's side of the session: reading lines, and printing replies.
import io
import printf
import screen_io { ScreenIo }
import sockets
import system
import terminal { NoTerminal }
import extra/prompt
import extra/tui
import ./completion

// `editor` holds the history. It's none if there's no terminal to edit on, and lines are then read
// plainly. `uses_stderr` keeps the dialog on the screen when standard output is redirected.
pub type Dialog { is_typed: Bool, editor: prompt.Input?, uses_stderr: Bool }

pub fn Dialog.open() -> Dialog {
  is_typed = Terminal.is_terminal(:input)
  Dialog {
    is_typed,
    editor: if is_typed { prompt.Input.new("", []) } else { none },
    uses_stderr: is_typed and not Terminal.is_terminal(:output),
  }
}

// At a prompt Ctrl-C only drops the line, but between two prompts it's a signal, which would end
// the program and lose every decision.
pub fn shield_from_ctrl_c<E>(work: fn() fails E) {
  if Terminal.is_terminal(:input) { sockets.ignore_signals([:int], work) } else { work() }
}

// Replies quote files and typed text, so their control characters are replaced.
pub fn Dialog.say(self, text: Str) {
  for line in text.split('\n') {
    safe = printf.replace_control_chars(line)
    if @uses_stderr { io.print_error(safe) } else { Console.print(safe) }
  }
}

// Returns none at the end of the input. Fails with Interrupted if a signal is ending the program.
pub fn Dialog.read_command(edit self, current_test: Str, test_names: [Text]) -> Text? {
  label = "{current_test}> "
  edit editor = @editor else return @read_plain(label)
  editor.label = [tui.Run { text: label }]
  typed = terminal.prompt(screen => with ScreenIo = screen {
    editor.read(before => completion.complete(test_names, before)) catch _ { :eof }
  }) catch NoTerminal(_) {
    @editor = none
    return @read_plain(label)
  }

  match typed {
    :text(line) => line
    :interrupted => ""
    :eof => none
  }
}

// Anything but a yes is a no, including Ctrl-C.
pub fn Dialog.confirm(self, question: Str) -> Bool {
  claim if succeeds { result == is_answered_yes(question) }

  if @editor is not none {
    return terminal.prompt(screen => with ScreenIo = screen {
      prompt.confirm(question, false) catch _ { false }
    })
  }

  answer = @read_plain("{question} [y/N] ") else return false
  answer.trim().lower_ascii() is "y" | "yes"
}

// This question was asked, by the editor or plainly, and the answer was y or yes.
spec fn is_answered_yes(question: Str) -> Bool {
  prompt.confirm(question, false) returned true
    or (last Dialog.read_plain(_, shown) returned some(typed)
      and shown.starts_with(question)
      and typed.trim().lower_ascii() is "y" | "yes")
}

// A line from a file or a pipe is printed after its prompt, so the output reads as a transcript.
fn Dialog.read_plain(self, question: Str) -> Text? {
  if @is_typed { @say(question) }
  bytes = try io.read_stdin_line(system.no_limit)
  line = bytes.utf8_lossy()
  if not @is_typed { @say("{question}{line}") }
  line
}
