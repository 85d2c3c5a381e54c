// The engineer's side of the session: reading lines, and printing replies.
import io
import printf
import screen_io { ScreenIo }
import sockets
import system
import tasks
import terminal { NoTerminal }
import extra/prompt
import extra/tui
import ./completion

// `editor` holds the history. It's none if there's no terminal to edit on, and lines are then read
// plainly. `uses_stderr` keeps the dialog on the screen when standard output is redirected.
// `unread` has been typed without the editor, and is the start of the next line.
pub type Dialog { is_typed: Bool, editor: prompt.Input?, uses_stderr: Bool, unread: List<u8> = [] }

pub fn Dialog.open() -> Dialog {
  is_typed = Terminal.is_terminal(:input)
  Dialog {
    is_typed,
    editor: if is_typed { prompt.Input.new("", []) } else { none },
    uses_stderr: is_typed and not Terminal.is_terminal(:output),
  }
}

// At a prompt Ctrl-C only drops the line, but between two prompts it's a signal, which would end
// the program and lose every decision.
pub fn shield_from_ctrl_c<T, E>(work: fn() -> T fails E) -> T {
  if Terminal.is_terminal(:input) { sockets.ignore_signals([:int], work) } else { work() }
}

// Replies quote files and typed text, so their control characters are replaced.
pub fn Dialog.say(self, text: Str) {
  claim every line in text.split('\n').list() { is_printed(printf.replace_control_chars(line)) }

  for line in text.split('\n') {
    safe = printf.replace_control_chars(line)
    if @uses_stderr { io.print_error(safe) } else { Console.print(safe) }
  }
}

spec fn is_printed(line: Str) -> Bool { Console.print(line) called or io.print_error(line) called }

// Returns none at the end of the input. Fails with Interrupted if a signal is ending the program.
pub fn Dialog.read_command(edit self, current_test: Str, test_names: [Text]) -> Text? {
  // Whichever way a line is read, it's handed on as it was typed.
  claim every Dialog.read_plain(_, _, _) returned line { succeeds and result == line }
  claim terminal.prompt failed _ or every prompt.Input.read(_, _, _, _) returned typed {
    if typed is :text(line) { succeeds and result == line }
  }

  label = "{current_test}> "
  edit editor = @editor else return @read_plain(label, is_question: false)
  editor.label = [tui.Run { text: label }]
  typed = terminal.prompt(screen => with ScreenIo = screen {
    editor.read(before => completion.complete(test_names, before)) catch _ { :eof }
  }) catch NoTerminal(_) {
    @editor = none
    return @read_plain(label, is_question: false)
  }

  match typed {
    :text(line) => line
    :interrupted => ""
    :eof => none
  }
}

// Anything but a yes is a no, including Ctrl-C.
pub fn Dialog.confirm(edit self, question: Str) -> Bool {
  claim if succeeds { result == is_answered_yes(question) }

  // It never answers for the engineer. The question is asked, unless the terminal or the input
  // fails.
  claim prompt.confirm(question, false) called
    or terminal.prompt failed _
    or Dialog.read_plain failed _
    or any Dialog.read_plain(_, shown, _) returned _ { shown.starts_with(question) }

  if @editor is none { return @confirm_plain(question) }

  // A question may come before any command, and so be the first to find that there's no editor.
  terminal.prompt(screen => with ScreenIo = screen {
    prompt.confirm(question, false) catch _ { false }
  }) catch NoTerminal(_) {
    @confirm_plain(question)
  }
}

fn Dialog.confirm_plain(edit self, question: Str) -> Bool {
  answer = @read_plain("{question} [y/N] ", is_question: true) else return false
  answer.trim().lower_ascii() is "y" | "yes"
}

// This question was asked, by the editor or plainly, and the answer was y or yes.
spec fn is_answered_yes(question: Str) -> Bool {
  prompt.confirm(question, false) returned true
    or (last Dialog.read_plain(_, shown, is_question) returned some(typed)
      and is_question
      and shown.starts_with(question)
      and typed.trim().lower_ascii() is "y" | "yes")
}

// A line from a file or a pipe is printed after its prompt, so the output reads as a transcript.
fn Dialog.read_plain(edit self, label: Str, is_question: Bool) -> Text? {
  claim io.read_stdin_line called or Dialog.read_typed(_, _, is_question) called
  claim every io.read_stdin_line(_) returned bytes { succeeds and result == bytes?.utf8_lossy() }
  claim every Dialog.read_typed(_, _, _) returned line { succeeds and result == line }

  // The label is shown before a typed line, and along with a piped one.
  claim before io.read_stdin_line(_) { not old @is_typed }
  claim before Dialog.read_typed(_, _, _) { is_shown(label) }
  claim if succeeds and result is not none { is_shown(label) }

  if @is_typed {
    // Ctrl-C is listened for first, so it counts from the moment that the label can be seen.
    return sockets.receive_signals([:int], ctrl_c => {
      @say(label)
      @read_typed(ctrl_c, is_question)
    })
  }

  bytes = try io.read_stdin_line(system.no_limit)
  line = bytes.utf8_lossy()
  @say("{label}{line}")
  line
}

// Without the editor, Ctrl-C is a signal, and the terminal itself drops the line so far. A question
// then goes unanswered, while a command can be typed again.
//
// What's typed right after Ctrl-C may be read before the signal is. It's kept for the next line,
// which `io.read_stdin_line` couldn't do, since it loses part of a line if it's canceled.
fn Dialog.read_typed(edit self, ctrl_c: sockets.SignalQueue, is_question: Bool) -> Text? {
  // Nothing that's read along with a Ctrl-C, or after it, answers the question.
  claim if is_question and read_chunk returned (_, true) { succeeds and result is none }

  while not @unread.has('\n') {
    (chunk, is_interrupted) = read_chunk(ctrl_c)
    if is_interrupted {
      @unread = chunk else []
      if is_question {
        @say("")  // This ends the line on which the terminal shows ^C.
        return none
      }
    } else {
      @unread.append(chunk else break)
    }
  }

  if @unread.is_empty() { return none }

  // A byte-order mark that was pasted in is dropped, as it is from a piped line.
  (line, rest) = @unread.cut('\n')
  typed = Text(line.utf8_lossy().trim_prefix("\u{feff}"))
  @unread = copy (rest else [])
  typed
}

// Waits for input or Ctrl-C. Returns any input, and whether Ctrl-C has been pressed.
fn read_chunk(ctrl_c: sockets.SignalQueue) -> (List<u8>?, Bool) {
  var failure: io.Error? = none
  (chunk, signal) = tasks.race(
    () => io.read_stdin_chunk() catch e {
      failure = e
      none
    },
    () => ctrl_c.next(),
  )

  is_interrupted = (signal else ctrl_c.next(wait: 0s)) is not none
  if not is_interrupted and failure is some(e) { fail e }
  (chunk, is_interrupted)
}

spec fn is_shown(question: Str) -> Bool {
  any Dialog.say(_, text) returned _ { text.starts_with(question) }
}
