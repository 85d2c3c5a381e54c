// Questions that are dropped with Ctrl-C, on terminals with and without line editing.
import server/scenarios { HostProcess, read_file, run_command, start_command }
import ./helpers/screens { ctrl_c, press }
import ./helpers/studies { with_four_tests }
import ./helpers/tool { with_decisions }

table Request | typed: Str {
  accept      | "accept"
  accept_gain | "accept GAIN"
}

// What's typed after a request's question has been dealt with.
table Next | typed: Str {
  yes      | "y"
  show     | "show VREF"
  aside    | "aside noisy"
  reopen   | "reopen"
}

// `is_hurried` types the next line right after the Ctrl-C, without waiting for a prompt.
type Response = drop(is_hurried: Bool) | answer(is_yes: Bool)
type Turns = List<(Request, Response, Next)> where 1 <= it.size <= 4

// The simulated terminal doesn't turn the key into a signal, as a real one does without an editor.
fn press_ctrl_c(app: HostProcess, can_edit: Bool) {
  if can_edit { app.type_text(ctrl_c) } else { app.signal(:int) }
}

test "dropping a question is the same as saying no, whatever is typed next" (turns: Turns)
    with scenarios {
  can_edit = each(false, true)
  has_piped_output = each(false, true)
  with_four_tests(() => {
    environment = if can_edit { "" } else { "TERM=dumb " }
    app = start_command(
      environment + with_decisions,
      has_piped_output: has_piped_output,
      has_terminal: true,
    )
    var piped = ""
    for (request, response, next) in turns {
      press(app, "{request.typed}\r", "[y/N]")
      answer = if response is :answer(true) { "y" } else { "n" }
      match response {
        :answer(_) => press(app, "{answer}\r", ">")
        :drop(is_hurried) => {
          press_ctrl_c(app, can_edit)
          if not is_hurried { press(app, "", ">") }
        }
      }

      press(app, "{next.typed}\r", ">")
      piped.add("{request.typed}\n{answer}\n{next.typed}\n")
    }

    app.type_text("done\r")
    expect app.wait_for_exit(1s) == 0

    expected =
      run_command(with_decisions.replace("decisions.csv", "piped.csv"), input: piped).stdout
    expect read_file("decisions.csv") == read_file("piped.csv")
    for reply in ["Not accepted.", "There's no command \"y\"."] {
      expect app.terminal_output().count(reply) == expected.count(reply)
    }
  })
}
