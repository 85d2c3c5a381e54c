// The engineer's side of the session: reading lines, and printing replies.
import io
import printf
import screen_io { ScreenIo }
import sockets
import system
import terminal { NoTerminal }
import extra/prompt
import extra/tui
import ./completion

// `editor` holds the history. It's none if there's no terminal to edit on, and lines are then read
// plainly. `uses_stderr` keeps the dialog on the screen when standard output is redirected.
pub type Dialog { is_typed: Bool, editor: prompt.Input?, uses_stderr: Bool }

pub fn Dialog.open() -> Dialog {
  is_typed = Terminal.is_terminal(:input)
  Dialog {
    is_typed,
    editor: if is_typed { prompt.Input.new("", []) } else { none },
    uses_stderr: is_typed and not Terminal.is_terminal(:output),
  }
}

// At a prompt Ctrl-C only drops the line, but between two prompts it's a signal, which would end
// the program and lose every decision.
pub fn shield_from_ctrl_c<T, E>(work: fn() -> T fails E) -> T {
  if Terminal.is_terminal(:input) { sockets.ignore_signals([:int], work) } else { work() }
}

// Replies quote files and typed text, so their control characters are replaced.
pub fn Dialog.say(self, text: Str) {
  claim every line in text.split('\n').list() { is_printed(printf.replace_control_chars(line)) }

  for line in text.split('\n') {
    safe = printf.replace_control_chars(line)
    if @uses_stderr { io.print_error(safe) } else { Console.print(safe) }
  }
}

spec fn is_printed(line: Str) -> Bool { Console.print(line) called or io.print_error(line) called }

// Returns none at the end of the input. Fails with Interrupted if a signal is ending the program.
pub fn Dialog.read_command(edit self, current_test: Str, test_names: [Text]) -> Text? {
  // Whichever way a line is read, it's handed on as it was typed.
  claim every Dialog.read_plain(_, _) returned line { succeeds and result == line }
  claim terminal.prompt failed _ or every prompt.Input.read(_, _, _, _) returned typed {
    if typed is :text(line) { succeeds and result == line }
  }

  label = "{current_test}> "
  edit editor = @editor else return @read_plain(label)
  editor.label = [tui.Run { text: label }]
  typed = terminal.prompt(screen => with ScreenIo = screen {
    editor.read(before => completion.complete(test_names, before)) catch _ { :eof }
  }) catch NoTerminal(_) {
    @editor = none
    return @read_plain(label)
  }

  match typed {
    :text(line) => line
    :interrupted => ""
    :eof => none
  }
}

// Anything but a yes is a no, including Ctrl-C.
pub fn Dialog.confirm(self, question: Str) -> Bool {
  claim if succeeds { result == is_answered_yes(question) }

  // It never answers for the engineer. The question is asked, unless the terminal or the input
  // fails.
  claim prompt.confirm(question, false) called
    or terminal.prompt failed _
    or Dialog.read_plain failed _
    or any Dialog.read_plain(_, shown) returned _ { shown.starts_with(question) }

  if @editor is none { return @confirm_plain(question) }

  // A question may come before any command, and so be the first to find that there's no editor.
  terminal.prompt(screen => with ScreenIo = screen {
    prompt.confirm(question, false) catch _ { false }
  }) catch NoTerminal(_) {
    @confirm_plain(question)
  }
}

fn Dialog.confirm_plain(self, question: Str) -> Bool {
  answer = @read_plain("{question} [y/N] ") else return false
  answer.trim().lower_ascii() is "y" | "yes"
}

// This question was asked, by the editor or plainly, and the answer was y or yes.
spec fn is_answered_yes(question: Str) -> Bool {
  prompt.confirm(question, false) returned true
    or (last Dialog.read_plain(_, shown) returned some(typed)
      and shown.starts_with(question)
      and typed.trim().lower_ascii() is "y" | "yes")
}

// A line from a file or a pipe is printed after its prompt, so the output reads as a transcript.
fn Dialog.read_plain(self, question: Str) -> Text? {
  claim io.read_stdin_line called
  claim every io.read_stdin_line(_) returned bytes { succeeds and result == bytes?.utf8_lossy() }

  // The question is shown before a typed answer, and along with a piped one.
  claim before io.read_stdin_line(_) { not @is_typed or is_shown(question) }
  claim if succeeds and result is not none { is_shown(question) }

  if @is_typed { @say(question) }
  bytes = try io.read_stdin_line(system.no_limit)
  line = bytes.utf8_lossy()
  if not @is_typed { @say("{question}{line}") }
  line
}

spec fn is_shown(question: Str) -> Bool {
  any Dialog.say(_, text) returned _ { text.starts_with(question) }
}
