// Reads lines from a terminal that has no line editing. There Ctrl-C is a signal, and the terminal
// itself drops the line so far.
//
// What's typed right after Ctrl-C may be read before the signal is. It has to be kept for the next
// line, which `io.read_stdin_line` couldn't do, since it loses part of a line if it's canceled.
import io
import sockets { SignalQueue }
import tasks
import ./output { Output, is_shown }

// `unread` has been typed, and is the start of the next line.
pub type PlainTerminal { unread: List<u8> = [] }

type Typed = line(Text) | interrupted | ended

// What one wait brought. `bytes` is none if the input has ended, or if Ctrl-C came before any did.
data Arrival { bytes: List<u8>?, has_ctrl_c: Bool }

// A side of a race can't fail, so the read returns its failure.
type ReadResult = got(List<u8>?) | failed(io.Error)

pub fn PlainTerminal.new() -> PlainTerminal { PlainTerminal {} }

// After Ctrl-C the command can be typed again. Returns none at the end of the input.
pub fn PlainTerminal.read_command(edit self, output: Output, label: Str) -> Text? {
  // The label is shown first, and the line is handed on just as `read_line` gave it.
  claim before PlainTerminal.read_line(now, _) { is_shown(label) and is_as_left(now, old self) }
  claim PlainTerminal.read_line called and if succeeds { is_as_left(self, old self) }
  claim every PlainTerminal.read_line(_, _) returned typed {
    typed is :interrupted or (succeeds and result == typed.as_line())
  }

  claim if succeeds {
    last PlainTerminal.read_line(_, _) returned typed and typed is not :interrupted
  }

  show_and_listen(output, label, ctrl_c => {
    var typed = @read_line(ctrl_c)
    while typed is :interrupted { typed = @read_line(ctrl_c) }
    typed.as_line()
  })
}

// After Ctrl-C the question goes unanswered. Returns none then, and at the end of the input.
pub fn PlainTerminal.read_answer(edit self, output: Output, label: Str) -> Text? {
  // The label is shown first, and the line is handed on just as `read_line` gave it.
  claim before PlainTerminal.read_line(now, _) { is_shown(label) and is_as_left(now, old self) }
  claim PlainTerminal.read_line called and if succeeds { is_as_left(self, old self) }
  claim every PlainTerminal.read_line(_, _) returned typed {
    succeeds and result == typed.as_line()
  }

  // Nothing that's read along with a Ctrl-C, or after it, answers the question.
  claim if is_ctrl_c_noticed() { succeeds and result is none }

  show_and_listen(output, label, ctrl_c => {
    typed = @read_line(ctrl_c)

    // This ends the line on which the terminal shows ^C.
    if typed is :interrupted { output.say("") }
    typed.as_line()
  })
}

// Only `read_line` has changed the unread input since `at_start`.
spec fn is_as_left(now: PlainTerminal, at_start: PlainTerminal) -> Bool {
  if PlainTerminal.read_line called {
    last PlainTerminal.read_line(left, _) returned _ and now == left
  } else {
    now == at_start
  }
}

fn Typed.as_line(self) -> Text? {
  claim if self is :line(text) { result == text } else { result is none }

  if self is :line(text) { text } else { none }
}

// Ctrl-C is listened for first, so it counts from the moment that the label can be seen.
fn show_and_listen(
  output: Output,
  label: Str,
  read: fn(SignalQueue) -> Text? fails io.Error,
) -> Text? {
  sockets.receive_signals([:int], ctrl_c => {
    output.say(label)
    read(ctrl_c)
  })
}

fn PlainTerminal.read_line(edit self, ctrl_c: SignalQueue) -> Typed {
  claim never uses Stdin except [wait_for_input]
  claim (succeeds and result is :interrupted) == is_ctrl_c_noticed()

  // A line is just what was typed, and nothing that was typed after it is lost.
  claim if succeeds {
    match result {
      :line(text) => is_first_line(old @unread + received(), text, @unread)
      :interrupted => last wait_for_input(_) returned arrival and @unread == (arrival.bytes else [])
      :ended => (old @unread + received()).is_empty() and @unread.is_empty()
    }
  }

  // Only the end of the input cuts a line short.
  claim if succeeds and result is not :interrupted {
    (old @unread + received()).has('\n')
      or last wait_for_input(_) returned arrival and arrival.bytes is none
  }

  while not @unread.has('\n') {
    invariant @unread == old @unread + received()

    arrival = wait_for_input(ctrl_c)
    if arrival.has_ctrl_c {
      @unread = arrival.bytes else []
      return :interrupted
    }

    @unread.append(arrival.bytes else break)
  }

  if @unread.is_empty() { return :ended }

  // A byte-order mark that was pasted in is dropped, as it is from a piped line.
  (line, rest) = @unread.cut('\n')
  text = Text(line.utf8_lossy().trim_prefix("\u{feff}"))
  @unread = copy (rest else [])
  :line(text)
}

// All the input that has arrived, in order.
spec fn received() -> [u8] {
  wait_for_input.calls.flat_map(call => call.result?.bytes else [])
}

// `text` is what `typed` has before its first line break, and `rest` is all that it has after.
spec fn is_first_line(typed: [u8], text: Str, rest: [u8]) -> Bool {
  (first, after) = typed.cut('\n')
  text == first.utf8_lossy().trim_prefix("\u{feff}") and rest == (after else [])
}

spec fn is_ctrl_c_noticed() -> Bool {
  any wait_for_input(_) returned arrival { arrival.has_ctrl_c }
}

// Waits for input or Ctrl-C, whichever comes first.
fn wait_for_input(ctrl_c: SignalQueue) -> Arrival {
  // It reads once, and hands on just what it read.
  claim io.read_stdin_chunk.calls.size == 1
  claim every io.read_stdin_chunk() returned bytes { succeeds and result.bytes == bytes }
  claim if io.read_stdin_chunk failed _ { fails or (result.has_ctrl_c and result.bytes is none) }

  // It reports a Ctrl-C if there was one, and never otherwise.
  claim (succeeds and result.has_ctrl_c) == SignalQueue.next returned some(_)

  (read, signal) = tasks.race(
    () => ReadResult.got(io.read_stdin_chunk()) catch e { :failed(e) },
    () => ctrl_c.next(),
  )

  // If the read wins, the other side is canceled even though a Ctrl-C may be waiting. Without this
  // second look, a line that was typed right after it would answer the question.
  has_ctrl_c = (signal else ctrl_c.next(wait: 0s)) is not none
  match take read {
    :got(bytes) => Arrival { bytes, has_ctrl_c }
    :failed(_) if has_ctrl_c => Arrival { bytes: none, has_ctrl_c }  // It lost, and was canceled.
    :failed(e) => fail e
  }
}
