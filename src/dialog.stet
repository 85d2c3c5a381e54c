// The engineer's side of the session: reading commands and answers, and printing replies.
import io
import screen_io { ScreenIo }
import sockets
import system
import terminal { NoTerminal, PromptIo }
import extra/prompt
import extra/tui
import ./completion
import ./output { Output, is_shown }
import ./plain_terminal { PlainTerminal }

// The three ways to read a line. The editor holds the history, and `piped` covers a file too.
type Source = editor(prompt.Input) | plain(PlainTerminal) | piped

pub type Dialog { source: Source, output: Output }

pub fn Dialog.open() -> Dialog {
  is_typed = Terminal.is_terminal(:input)
  Dialog {
    source: if is_typed { :editor(prompt.Input.new("", [])) } else { :piped },
    output: Output { uses_stderr: is_typed and not Terminal.is_terminal(:output) },
  }
}

// At a prompt Ctrl-C only drops the line, but between two prompts it's a signal, which would end
// the program and lose every decision.
pub fn shield_from_ctrl_c<T, E>(work: fn() -> T fails E) -> T {
  if Terminal.is_terminal(:input) { sockets.ignore_signals([:int], work) } else { work() }
}

pub fn Dialog.say(self, text: Str) {
  claim Output.say(_, text) called

  @output.say(text)
}

// Returns none at the end of the input. Fails with Interrupted if a signal is ending the program.
pub fn Dialog.read_command(edit self, current_test: Str, test_names: [Text]) -> Text? {
  // Whichever way a line is read, it's handed on as it was typed.
  claim terminal.prompt called or PlainTerminal.read_command called or read_piped called
  claim every read_piped(_, _) returned line { succeeds and result == line }
  claim every PlainTerminal.read_command(_, _, _) returned line { succeeds and result == line }
  claim terminal.prompt failed _ or every prompt.Input.read(_, _, _, _) returned typed {
    if typed is :text(line) { succeeds and result == line }
  }

  // A terminal is never read as a pipe, whose prompt comes after its line.
  claim before read_piped(_, _) { old @source is :piped }

  label = "{current_test}> "
  edited = @try_editor((edit editor, screen) => with ScreenIo = screen {
    editor.label = [tui.Run { text: label }]
    editor.read(before => completion.complete(test_names, before)) catch _ { :eof }
  })

  match edited {
    some(:text(line)) => line
    some(:interrupted) => ""
    some(:eof) => none
    none => if edit @source is :plain(plain) {
      plain.read_command(@output, label)
    } else {
      read_piped(@output, label)
    }
  }
}

// Anything but a yes is a no, including Ctrl-C.
pub fn Dialog.confirm(edit self, question: Str) -> Bool {
  claim if succeeds { result == is_answered_yes(question) }

  // It never answers for the engineer. The question is asked, unless the terminal or the input
  // fails.
  claim prompt.confirm(question, false) called
    or terminal.prompt failed _
    or PlainTerminal.read_answer failed _
    or read_piped failed _
    or (any PlainTerminal.read_answer(_, _, label) returned _ { label.starts_with(question) })
    or any read_piped(_, label) returned _ { label.starts_with(question) }

  claim before read_piped(_, _) { old @source is :piped }

  edited = @try_editor((edit _editor, screen) => with ScreenIo = screen {
    prompt.confirm(question, false) catch _ { false }
  })

  if edited is some(is_yes) { return is_yes }

  label = "{question} [y/N] "
  answer = if edit @source is :plain(plain) {
    plain.read_answer(@output, label)
  } else {
    read_piped(@output, label)
  }

  answer?.trim().lower_ascii() is some("y" | "yes")
}

// This question was asked, in one of the three ways, and the answer was y or yes.
spec fn is_answered_yes(question: Str) -> Bool {
  prompt.confirm(question, false) returned true
    or (last PlainTerminal.read_answer(_, _, label) returned some(typed)
      and is_yes_to(question, label, typed))
    or (last read_piped(_, label) returned some(typed) and is_yes_to(question, label, typed))
}

spec fn is_yes_to(question: Str, label: Str, typed: Str) -> Bool {
  label.starts_with(question) and typed.trim().lower_ascii() is "y" | "yes"
}

// Returns none if there's no editor. Whether a terminal can edit only shows at its first command or
// question, and one that can't is read plainly from then on.
fn Dialog.try_editor<T: Owned>(edit self, ask: fn(edit prompt.Input, PromptIo) -> T) -> T? {
  :editor(editor) = edit @source else return none
  terminal.prompt(screen => some(ask(edit editor, screen))) catch NoTerminal(_) {
    @source = :plain(PlainTerminal())
    none
  }
}

// The line is printed after its label, so the output reads as a transcript.
fn read_piped(output: Output, label: Str) -> Text? {
  claim io.read_stdin_line called
  claim every io.read_stdin_line(_) returned bytes { succeeds and result == bytes?.utf8_lossy() }
  claim if succeeds and result is not none { is_shown(label) }

  bytes = try io.read_stdin_line(system.no_limit)
  line = bytes.utf8_lossy()
  output.say("{label}{line}")
  line
}
