// Ctrl-C without line editing, and how it compares with the editor's. A real terminal turns the key
// into a signal then, but the simulated one doesn't, so these tests send the signal themselves.
// test/terminal.py presses the key.
import server/scenarios { HostProcess, read_file, run_command, start_command, write_file }
import ./helpers/screens { ctrl_c, press, screen }
import ./helpers/studies { outdated, two_lots, with_four_tests, with_three_tests }
import ./helpers/tool { with_decisions }

test "without line editing, Ctrl-C drops the question, and the next line is a command"
    with scenarios {
  with_three_tests(() => {
    app = start_command("TERM=dumb {two_lots}", has_terminal: true)
    press(
      app,
      "upper 7\ry\rshow VOUT\raccept\r",
      "from 2 to 8 V, for a yield of 20.00% (-60.00 pts)? [y/N]",
    )
    app.signal(:int)
    press(app, "", "\nNot accepted.\nVOUT>")
    press(app, "show VREF\r", "VREF>")
    app.type_text("aside noisy\rdone\r")
    expect app.wait_for_exit(1s) == 0
    expect screen(app).contains("VOUT  accepted       2      7")
    expect screen(app).contains("VREF  set aside")
  })
}

// Without the editor, Ctrl-C arrives as a signal, as it does between the editor's prompts.
test "Ctrl-C as a signal doesn't end the session" with scenarios {
  with_three_tests(() => {
    app = start_command("TERM=dumb {two_lots}", has_terminal: true)
    press(app, "aside later\r", "IDD>")
    app.signal(:int)
    expect app.wait_for_exit(10s) is none
    app.type_text("done\r")
    expect app.wait_for_exit(1s) == 0
    expect app.stdout().contains("VOUT  set aside")
  })
}

test "without line editing, Ctrl-C keeps the file, even if a yes follows it" with scenarios {
  with_four_tests(() => {
    write_file("decisions.csv", outdated)
    app = start_command("TERM=dumb {with_decisions}", has_piped_output: true, has_terminal: true)
    press(app, "", "[y/N]")
    app.signal(:int)
    app.type_text(each("", "y\r"))
    expect app.wait_for_exit(1s) == 2 and app.stdout() == ""
    expect read_file("decisions.csv") == outdated
  })
}

table Request | typed: Str {
  accept      | "accept"
  accept_gain | "accept GAIN"
}

// What's typed after a request's question has been dealt with.
table Next | typed: Str {
  yes      | "y"
  show     | "show VREF"
  aside    | "aside noisy"
  reopen   | "reopen"
}

// `is_hurried` types the next line right after the Ctrl-C, without waiting for a prompt.
type Response = drop(is_hurried: Bool) | answer(is_yes: Bool)
type Turns = List<(Request, Response, Next)> where 1 <= it.size <= 4

fn press_ctrl_c(app: HostProcess, can_edit: Bool) {
  if can_edit { app.type_text(ctrl_c) } else { app.signal(:int) }
}

test "dropping a question is the same as saying no, whatever is typed next" (turns: Turns)
    with scenarios {
  can_edit = each(false, true)
  has_piped_output = each(false, true)
  with_four_tests(() => {
    environment = if can_edit { "" } else { "TERM=dumb " }
    app = start_command(
      environment + with_decisions,
      has_piped_output: has_piped_output,
      has_terminal: true,
    )
    var piped = ""
    for (request, response, next) in turns {
      press(app, "{request.typed}\r", "[y/N]")
      answer = if response is :answer(true) { "y" } else { "n" }
      match response {
        :answer(_) => press(app, "{answer}\r", ">")
        :drop(is_hurried) => {
          press_ctrl_c(app, can_edit)
          if not is_hurried { press(app, "", ">") }
        }
      }

      press(app, "{next.typed}\r", ">")
      piped.add("{request.typed}\n{answer}\n{next.typed}\n")
    }

    app.type_text("done\r")
    expect app.wait_for_exit(1s) == 0

    expected =
      run_command(with_decisions.replace("decisions.csv", "piped.csv"), input: piped).stdout
    expect read_file("decisions.csv") == read_file("piped.csv")
    for reply in ["Not accepted.", "There's no command \"y\"."] {
      expect app.terminal_output().count(reply) == expected.count(reply)
    }
  })
}
