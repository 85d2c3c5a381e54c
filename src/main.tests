// These tests run the real main on a simulated machine.
import server/scenarios { run_command, start_command, write_file }
import ./helpers/screens { ctrl_c, ctrl_d, press, screen, up }
import ./helpers/studies { two_lots, with_three_tests }
import ./helpers/tool { refused, study_files, with_study }

test "the lots are ranked together" with scenarios {
  with_three_tests(() => {
    expect run_command(two_lots).stdout.starts_with("""
      Loaded 3 tests and 5 parts. Type help for the commands.

      #  Test  Parts lost  At spec  At proposed  Decision
      1  VOUT           3   80.00%       20.00%  undecided
      2  IDD            1   60.00%       40.00%  undecided
      3  VREF           0   80.00%       80.00%  undecided
      """)
  })
}

test "bad input stops the program before the review" with scenarios {
  with_three_tests(() => {
    write_file("bad.csv", "VREF,IDD,VOUT\n1,2,3\n1,2,high\n")
    expect run_command("{two_lots} c.csv") == refused("c.csv: no such file or folder")
    expect run_command("{two_lots} ./a.csv") == refused("./a.csv: this lot is named twice")
    expect run_command("{two_lots} bad.csv")
      == refused("bad.csv, line 3: VOUT is \"high\", which isn't a number")
    expect run_command("gauge.csv specs.csv a.csv")
      == refused("specs.csv: there's no column named repeatability")
    expect run_command("specs.csv gauge.csv").exit_code == 2
  })
}

test "a gauge study in another unit is refused" with scenarios {
  with_study(
    "test,min,max,unit\nILEAK,,100,nA\n",
    "test,repeatability,unit\nILEAK,0.005,uA\n",
    "part,ILEAK\n1,80\n2,97\n",
    () => {
      expect run_command(study_files)
        == refused("specs.csv, line 2: ILEAK is in \"nA\", but the gauge study has it in \"uA\"")
    },
  )
}

test "a gauge study is refused if one unit differs only in its case" with scenarios {
  with_study(
    "test,min,max,unit\nILEAK,,100,nA\nVOS,-5,5,mV\n",
    "Test,Unit,Repeatability\nILEAK,nA,5\nVOS,MV,0.5\n",
    "part,ILEAK,VOS\n1,80,0\n2,97,1\n",
    () => {
      expect run_command(study_files)
        == refused("specs.csv, line 3: VOS is in \"mV\", but the gauge study has it in \"MV\"")
    },
  )
}

test "a gauge study in another unit is refused under the heading units too" with scenarios {
  with_study(
    "test,min,max,units\nVREF,1188,1212,mV\n",
    "Test,Repeatability,Units\nVREF,0.0008,V\n",
    "VREF\n1200\n",
    () => {
      expect run_command(study_files, input: "accept\ny\n")
        == refused("specs.csv, line 2: VREF is in \"mV\", but the gauge study has it in \"V\"")
    },
  )
}

test "a unit that only one file gives isn't compared" with scenarios {
  with_study(
    "test,min,max,unit\nILEAK,,100,nA\nVOS,-5,5,mV\nGAIN,60,,\n",
    "test,repeatability,unit\nILEAK,5, nA \nVOS,0.5,\nGAIN,1,dB\nOLD,3,Hz\n",
    "part,ILEAK,VOS,GAIN\n1,80,0,70\n2,97,1,70\n3,96,4.6,70\n4,95,-4.5,61\n",
    () => {
      result = run_command(study_files, input: "accept\ny\nshow GAIN\n")
      expect result.exit_code == 0
      expect result.stdout.contains("\nAccepted ILEAK up to 95 nA.\n")
      expect result.stdout.contains("\nVOS: rank 2 of 3, guardband 0.5 mV\n")
      expect result.stdout.contains("\nGAIN: rank 3 of 3, guardband 1 dB\n")
    },
  )
}

test "a long repeatability is rounded up, and that's the guardband everywhere" with scenarios {
  with_study(
    "test,min,max,unit\nILEAK,-1e-7,1e-7,A\nIOFF,,1e-9,A\n",
    "test,repeatability\nILEAK,3.45678901234567E-09\nIOFF,1e-30\n",
    "part,ILEAK,IOFF\n1,8e-8,0\n2,9.7e-8,0\n3,9.6543210987654e-8,1e-9\n4,-9.6543210987655e-8,0\n",
    () => {
      result = run_command(study_files, input: "upper 9.6543210987655e-8\naccept\ny\nupper 1e-9\n")
      expect result.stderr == "" and result.exit_code == 0

      bound = "0.000000096543210987654"
      output = result.stdout
      expect output.contains("ILEAK: rank 1 of 2, guardband 0.000000003456789012346 A\n")
      expect output.contains("the upper limit of ILEAK must be at most {bound} A,")
      expect output.contains("Accept ILEAK from -{bound} to {bound} A, for a yield of 50.00% ")
      expect output.contains("IOFF: rank 2 of 2, guardband 0.000000000000000000001 A\n")
      expect output.contains("the upper limit of IOFF must be at most 0.000000000999999999999 A,")
      expect output.ends_with("Total yield change:  -50.00 pts\n")
    },
  )
}

test "a negative repeatability is refused, however small" with scenarios {
  with_study(
    "test,min,max,unit\nIOFF,,1e-9,A\n",
    "test,repeatability\nIOFF,-1e-30\n",
    "part,IOFF\n1,0\n",
    () => {
      expect run_command(study_files) == refused("gauge.csv, line 2: repeatability is negative")
    },
  )
}

test "piped commands are printed after their prompts" with scenarios {
  with_three_tests(() => {
    output = run_command(two_lots, input: "\nshow \u{1b}[2J\nnext\ndone\nhelp\n").stdout
    expect output.contains("VOUT> show \u{fffd}[2J\nNo test matches \"\u{fffd}[2J\".\nVOUT> next\n")
    expect output.contains("IDD> done\n") and not output.contains("> help")
  })
}

test "only a yes accepts the limits" with scenarios {
  with_three_tests(() => {
    for answer in ["y\n", " YES \n"] {
      expect run_command(two_lots, input: "accept\n{answer}").stdout
        .contains("Accepted VOUT from 2 to 8 V.")
    }

    for answer in ["n\n", "\n", "next\ny\n", ""] {
      output = run_command(two_lots, input: "accept\n{answer}").stdout
      expect output.contains("Not accepted.") and not output.contains("Accepted VOUT")
    }
  })
}

test "a question is asked however long it is" with scenarios {
  name = "IDD_SLEEP_COLD_".repeat(each(8, 1000)) + "IDD_SLEEP_"
  with_study(
    "test,min,max,unit\n{name},,2.5,uA\n",
    "test,repeatability\n{name},0.2\n",
    "part,{name}\n1,1.8\n2,2.4\n",
    () => {
      request = each("accept", "accept {name}", "upper 2.3{"0".repeat(name.size)}")
      output = run_command(study_files, input: "{request}\ny\n").stdout
      expect output.contains("""
        Accept {name} up to 2.3 uA, for a yield of 50.00% (-50.00 pts)? [y/N] y
        Accepted {name} up to 2.3 uA.
        """)
    },
  )
}

const other_test_reply =
  "The note starts with another test's name. Show that test first, or reword the note."

test "a note that starts with another test's name doesn't replace this test's limits"
    with scenarios {
  with_study(
    "test,min,max,unit\nVREF,1.188,1.212,V\nIDD_SLEEP,,2.5,uA\n",
    "test,repeatability\nVREF,0.0008\nIDD_SLEEP,0.2\n",
    "part,VREF,IDD_SLEEP\n1,1.2,1.8\n2,1.2,2.4\n",
    () => {
      output = run_command(
        study_files,
        input: "accept\ny\nshow IDD_SLEEP\naside VREF too noisy\naside vref\nshow VREF\naside VREF too noisy\n",
      ).stdout
      expect output.contains("""
        IDD_SLEEP> aside VREF too noisy
        {other_test_reply}
        IDD_SLEEP> aside vref
        {other_test_reply}
        IDD_SLEEP> show VREF
        """)
      expect output.contains("""
        IDD_SLEEP  accepted    none    2.3  uA    100.00%   50.00%  -50.00 pts
        VREF       set aside  1.188  1.212  V     100.00%  100.00%    0.00 pts  VREF too noisy
        """)
    },
  )
}

test "the longest name that a note starts with is the one that counts" with scenarios {
  with_study(
    "test,min,max,unit\nVout,0,10,V\nVout 3.3,3,3.6,V\n",
    "test,repeatability\nVout,1\nVout 3.3,0.1\n",
    "part,Vout,Vout 3.3\n1,5,3.3\n2,9.5,3.3\n",
    () => {
      output = run_command(
        study_files,
        input: "aside vout 3.3 drifts\naside Vout 3.35 was seen\naside Vout drifts\naside Vout 3.3 drifts\n",
      ).stdout
      expect output.contains("\nVout> aside vout 3.3 drifts\n{other_test_reply}\n")
      expect output.contains("\nVout> aside Vout 3.35 was seen\nSet Vout aside.")
      expect output.contains("\nVout 3.3> aside Vout drifts\n{other_test_reply}\n")
      expect output.contains("\nVout 3.3> aside Vout 3.3 drifts\nSet Vout 3.3 aside.")
    },
  )
}

test "the session ends with the decisions and the total" with scenarios {
  with_three_tests(() => {
    for ending in ["done\n", ""] {
      result = run_command(two_lots, input: "aside ask design\nupper 7.5\ny\n{ending}")
      expect result.exit_code == 0
      expect result.stdout.ends_with("""

        Test  Decision   Lower  Upper  Unit  At spec     Now      Change  Note
        VOUT  set aside      0     10  V      80.00%  80.00%    0.00 pts  ask design
        IDD   accepted    none    7.5  mA     60.00%  40.00%  -20.00 pts
        Undecided, and left at spec limits: 1 test
        Total yield at spec: 80.00% (4/5)
        Total yield now:     60.00% (3/5)
        Total yield change:  -20.00 pts

        """)
    }
  })
}

test "at a terminal, names complete and commands can be recalled" with scenarios {
  with_three_tests(() => {
    app = start_command(two_lots, has_terminal: true)
    press(app, "show vrf\t", "VOUT> show VREF")
    press(app, "\r", "VREF>")
    press(app, "lower 2\r", "[y/N]")
    press(app, "y\r", "VOUT>")
    press(app, up, "VOUT> lower 2")
    press(app, up, "VOUT> show VREF")
    press(app, ctrl_c, "^C\nVOUT>")
    app.type_text(ctrl_d)
    expect app.wait_for_exit(1s) == 0
    expect screen(app).contains("VREF  accepted      2      9")
  })
}

test "at a terminal, Enter, no and Ctrl-C all decline" with scenarios {
  with_three_tests(() => {
    app = start_command(two_lots, has_terminal: true)
    for answer in ["\r", "n\r", ctrl_c] {
      press(app, "accept\r", "[y/N]")
      press(app, answer, "Not accepted.\nVOUT>")
    }
  })
}

test "at a terminal, the question shows the limits, and only a yes answers it, once"
    with scenarios {
  with_three_tests(() => {
    app = start_command(two_lots, has_terminal: true)
    press(
      app,
      "upper 7.5\r",
      "Accept VOUT from 2 to 7.5 V, for a yield of 20.00% (-60.00 pts)? [y/N]",
    )
    press(app, "yeah\r{ctrl_c}", "[y/N] yeah^C\nNot accepted.\nVOUT>")

    // The second y is typed ahead, as a held key would be.
    press(app, "upper 7\ry\ry\r", "There's no command \"y\". Type help for the commands.\nIDD>")
    app.type_text(ctrl_d)
    expect app.wait_for_exit(1s) == 0
    expect screen(app).contains("VOUT  accepted      2      7  V")
    expect screen(app).contains("left at spec limits: 2 tests")
  })
}

test "at a terminal, a question that's wider than the screen is shown whole" with scenarios {
  name = "IDD_SLEEP_COLD_".repeat(8) + "IDD_SLEEP_"
  with_study(
    "test,min,max\n{name},,2.5\n",
    "test,repeatability\n{name},0.2\n",
    "{name}\n1.8\n2.4\n",
    () => {
      app = start_command(study_files, has_terminal: true)
      press(app, "accept\r", "[y/N]")
      question = "Accept {name} up to 2.3, for a yield of 50.00% (-50.00 pts)? [y/N]"
      expect screen(app).words().list().join("").ends_with(question.replace(" ", ""))
      press(app, "y\rdone\r", "Total yield change:  -50.00 pts")
    },
  )
}

test "a terminal that can't edit lines still reads them" with scenarios {
  with_three_tests(() => {
    app = start_command("TERM=dumb {two_lots}", has_terminal: true)
    app.type_text("accept\ry\rdone\r")
    expect app.wait_for_exit(1s) == 0
    expect app.stdout().contains("VOUT  accepted")
  })
}

// The simulated terminal doesn't turn the key into a signal, as a real one does.
test "without line editing, Ctrl-C drops the question, and the next line is a command"
    with scenarios {
  with_three_tests(() => {
    app = start_command("TERM=dumb {two_lots}", has_terminal: true)
    press(
      app,
      "upper 7\ry\rshow VOUT\raccept\r",
      "from 2 to 8 V, for a yield of 20.00% (-60.00 pts)? [y/N]",
    )
    app.signal(:int)
    press(app, "", "\nNot accepted.\nVOUT>")
    press(app, "show VREF\r", "VREF>")
    app.type_text("aside noisy\rdone\r")
    expect app.wait_for_exit(1s) == 0
    expect screen(app).contains("VOUT  accepted       2      7")
    expect screen(app).contains("VREF  set aside")
  })
}

test "with its output redirected, the dialog stays on the screen" with scenarios {
  with_three_tests(() => {
    app = start_command(two_lots, has_piped_output: true, has_terminal: true)
    press(app, "aside later\r", "counted as passing: 2 parts.\nIDD>")
    app.type_text("done\r")
    expect app.wait_for_exit(1s) == 0
    expect app.stdout().starts_with("Test  Decision ")
  })
}

// Without the editor, Ctrl-C arrives as a signal, as it does between the editor's prompts.
test "Ctrl-C as a signal doesn't end the session" with scenarios {
  with_three_tests(() => {
    app = start_command("TERM=dumb {two_lots}", has_terminal: true)
    press(app, "aside later\r", "IDD>")
    app.signal(:int)
    expect app.wait_for_exit(10s) is none
    app.type_text("done\r")
    expect app.wait_for_exit(1s) == 0
    expect app.stdout().contains("VOUT  set aside")
  })
}

test "a session that's terminated at a prompt still prints its decisions" with scenarios {
  with_three_tests(() => {
    app = start_command(two_lots, has_piped_output: true, has_terminal: true)
    press(app, "aside later\r", "IDD>")
    if each(false, true) { press(app, "accept\r", "[y/N]") }
    app.signal(each(:term, :int))
    expect app.wait_for_exit(1s) is not none
    expect app.stdout().contains("VOUT  set aside") and not app.stdout().contains("IDD")
  })
}
