// Commands and answers, piped in or typed at a terminal. ctrl_c.tests has Ctrl-C as a signal.
import server/scenarios { run_command, start_command }
import ./helpers/screens { ctrl_c, ctrl_d, press, screen, up }
import ./helpers/studies { two_lots, with_three_tests }
import ./helpers/tool { study_files, with_study }

test "piped commands are printed after their prompts" with scenarios {
  with_three_tests(() => {
    output = run_command(two_lots, input: "\nshow \u{1b}[2J\nnext\ndone\nhelp\n").stdout
    expect output.contains("VOUT> show \u{fffd}[2J\nNo test matches \"\u{fffd}[2J\".\nVOUT> next\n")
    expect output.contains("IDD> done\n") and not output.contains("> help")
  })
}

test "only a yes accepts the limits" with scenarios {
  with_three_tests(() => {
    for answer in ["y\n", " YES \n"] {
      expect run_command(two_lots, input: "accept\n{answer}").stdout
        .contains("Accepted VOUT from 2 to 8 V.")
    }

    for answer in ["n\n", "\n", "next\ny\n", ""] {
      output = run_command(two_lots, input: "accept\n{answer}").stdout
      expect output.contains("Not accepted.") and not output.contains("Accepted VOUT")
    }
  })
}

test "a question is asked however long it is" with scenarios {
  name = "IDD_SLEEP_COLD_".repeat(each(8, 1000)) + "IDD_SLEEP_"
  with_study(
    "test,min,max,unit\n{name},,2.5,uA\n",
    "test,repeatability\n{name},0.2\n",
    "part,{name}\n1,1.8\n2,2.4\n",
    () => {
      request = each("accept", "accept {name}", "upper 2.3{"0".repeat(name.size)}")
      output = run_command(study_files, input: "{request}\ny\n").stdout
      expect output.contains("""
        Accept {name} up to 2.3 uA, for a yield of 50.00% (-50.00 pts)? [y/N] y
        Accepted {name} up to 2.3 uA.
        """)
    },
  )
}

test "at a terminal, names complete and commands can be recalled" with scenarios {
  with_three_tests(() => {
    app = start_command(two_lots, has_terminal: true)
    press(app, "show vrf\t", "VOUT> show VREF")
    press(app, "\r", "VREF>")
    press(app, "lower 2\r", "[y/N]")
    press(app, "y\r", "VOUT>")
    press(app, up, "VOUT> lower 2")
    press(app, up, "VOUT> show VREF")
    press(app, ctrl_c, "^C\nVOUT>")
    app.type_text(ctrl_d)
    expect app.wait_for_exit(1s) == 0
    expect screen(app).contains("VREF  accepted      2      9")
  })
}

test "at a terminal, Enter, no and Ctrl-C all decline" with scenarios {
  with_three_tests(() => {
    app = start_command(two_lots, has_terminal: true)
    for answer in ["\r", "n\r", ctrl_c] {
      press(app, "accept\r", "[y/N]")
      press(app, answer, "Not accepted.\nVOUT>")
    }
  })
}

test "at a terminal, the question shows the limits, and only a yes answers it, once"
    with scenarios {
  with_three_tests(() => {
    app = start_command(two_lots, has_terminal: true)
    press(
      app,
      "upper 7.5\r",
      "Accept VOUT from 2 to 7.5 V, for a yield of 20.00% (-60.00 pts)? [y/N]",
    )
    press(app, "yeah\r{ctrl_c}", "[y/N] yeah^C\nNot accepted.\nVOUT>")

    // The second y is typed ahead, as a held key would be.
    press(app, "upper 7\ry\ry\r", "There's no command \"y\". Type help for the commands.\nIDD>")
    app.type_text(ctrl_d)
    expect app.wait_for_exit(1s) == 0
    expect screen(app).contains("VOUT  accepted      2      7  V")
    expect screen(app).contains("left at spec limits: 2 tests")
  })
}

test "at a terminal, a question that's wider than the screen is shown whole" with scenarios {
  name = "IDD_SLEEP_COLD_".repeat(8) + "IDD_SLEEP_"
  with_study(
    "test,min,max\n{name},,2.5\n",
    "test,repeatability\n{name},0.2\n",
    "{name}\n1.8\n2.4\n",
    () => {
      app = start_command(study_files, has_terminal: true)
      press(app, "accept\r", "[y/N]")
      question = "Accept {name} up to 2.3, for a yield of 50.00% (-50.00 pts)? [y/N]"
      expect screen(app).words().list().join("").ends_with(question.replace(" ", ""))
      press(app, "y\rdone\r", "Total yield change:  -50.00 pts")
    },
  )
}

test "a terminal that can't edit lines still reads them" with scenarios {
  with_three_tests(() => {
    app = start_command("TERM=dumb {two_lots}", has_terminal: true)
    app.type_text("accept\ry\rdone\r")
    expect app.wait_for_exit(1s) == 0
    expect app.stdout().contains("VOUT  accepted")
  })
}

test "without line editing, a long answer or note is taken as it was typed" with scenarios {
  long = "y".repeat(each(61, 1000))
  with_three_tests(() => {
    app = start_command("TERM=dumb {two_lots}", has_piped_output: true, has_terminal: true)
    app.type_text("accept\r{long}\raside {long}\rdone\r")
    expect app.wait_for_exit(1s) == 0
    expect not app.stdout().contains("accepted")
    expect app.stdout().contains("VOUT  set aside") and app.stdout().contains(" pts  {long}\n")
  })
}

test "with its output redirected, the dialog stays on the screen" with scenarios {
  with_three_tests(() => {
    app = start_command(two_lots, has_piped_output: true, has_terminal: true)
    press(app, "aside later\r", "counted as passing: 2 parts.\nIDD>")
    app.type_text("done\r")
    expect app.wait_for_exit(1s) == 0
    expect app.stdout().starts_with("Test  Decision ")
  })
}

test "a session that's terminated at a prompt still prints its decisions" with scenarios {
  with_three_tests(() => {
    app = start_command(two_lots, has_piped_output: true, has_terminal: true)
    press(app, "aside later\r", "IDD>")
    if each(false, true) { press(app, "accept\r", "[y/N]") }
    app.signal(each(:term, :int))
    expect app.wait_for_exit(1s) is not none
    expect app.stdout().contains("VOUT  set aside") and not app.stdout().contains("IDD")
  })
}
