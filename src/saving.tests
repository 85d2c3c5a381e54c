// These tests run the real main with --decisions, on a simulated machine.
import tasks
import server/scenarios {
  CommandResult, becomes_true, main_host, power_loss, read_file, read_file_bytes, remove_file,
  run_command, set_disk_fault, start_command, write_file,
}
import ./helpers/screens { ctrl_c, ctrl_d, press }
import ./helpers/studies { heading_row, outdated, ten_parts, undecided, with_four_tests, with_idd }
import ./helpers/tool { refused, send, start_review, study_files, with_decisions }

test "a missing or empty file starts afresh, and prints what a review without one does"
    with scenarios {
  with_four_tests(() => {
    if each(false, true) { write_file("decisions.csv", "") }
    input = "accept\nn\nupper 9\nnext\n"
    expect run_command(with_decisions, input: input) == run_command(study_files, input: input)
    expect read_file("decisions.csv") == undecided
  })
}

test "each decision is in the file by the time of its reply" with scenarios {
  with_four_tests(() => {
    app = start_review()
    expect read_file("decisions.csv") == undecided
    send(app, "accept\ny\n", "Accepted IDD")
    expect read_file("decisions.csv") == with_idd("accepted,,2.3,uA,")
    send(app, "show IDD\naside noisy,  \"redo\"\n", "Set IDD aside.")
    expect read_file("decisions.csv") == with_idd(`set aside,,2.5,uA,"noisy, ""redo"""`)
    send(app, "reopen IDD\n", "IDD is undecided.")
    expect read_file("decisions.csv") == undecided
  })
}

test "saved limits stay as they were when the guardband has shrunk" with scenarios {
  with_four_tests(() => {
    _ = run_command(with_decisions, input: "accept\ny\n")
    write_file("gauge.csv", "test,repeatability\nVREF,0\nIDD,0.1\nGAIN,0\nILEAK,0\n")
    output = run_command(with_decisions).stdout
    expect output.contains("\nResumed 1 decision.\n")
      and output.contains("\nIDD   accepted   none    2.3 ")
    expect read_file("decisions.csv") == with_idd("accepted,,2.3,uA,")
  })
}

test "a bad file is named, and left untouched" with scenarios {
  with_four_tests(() => {
    (contents, problem) = each(
      (ten_parts, ", line 1: a decisions file has the headings {heading_row.trim()}"),
      ("{heading_row}OLD,accepted,1,2,,\nOLD,undecided,,,,\n", ", line 3: OLD is listed twice"),
    )
    write_file("decisions.csv", contents)
    expect run_command(with_decisions, input: "y\naccept\ny\n") == refused("decisions.csv{problem}")
    expect read_file("decisions.csv") == contents
  })
}

test "a file that isn't UTF-8 is left untouched" with scenarios {
  with_four_tests(() => {
    latin_1 = concat([heading_row, "IDD,set aside,,,,5 ", [0xb5], "A\n"])
    write_file("decisions.csv", latin_1)
    expect run_command(with_decisions) == refused("decisions.csv: it isn't UTF-8 text")
    expect read_file_bytes("decisions.csv") == latin_1
  })
}

test "a file that can't be written stops the program before the review" with scenarios {
  with_four_tests(() => {
    expect run_command(
      with_decisions.replace("decisions.csv", "no_folder/decisions.csv"),
      input: "accept\ny\n",
    ) == refused("no_folder/decisions.csv: no such file or folder")

    write_file("decisions.csv", undecided)
    set_disk_fault(:full)
    result = run_command(with_decisions)
    expect result.exit_code == 2 and result.stdout == ""
    expect read_file("decisions.csv") == undecided
  })
}

test "a save that fails leaves me at the same test with the same decisions" with scenarios {
  with_four_tests(() => {
    app = start_review()
    send(app, "accept\ny\n", "VREF: rank 2")
    set_disk_fault(:full)
    lines = each("accept GAIN\ny\n", "aside later\n", "reopen IDD\n", "reopen GAIN\n")
    send(
      app,
      "{lines}list\n",
      """

        Not saved, so nothing changed: decisions.csv: the disk is full
        VREF> list
        #  Test   Parts lost  At spec  At proposed  Decision
        1  IDD             3   90.00%       60.00%  accepted
        2  VREF            2  100.00%       80.00%  undecided
        3  GAIN            1  100.00%       90.00%  undecided
        """,
    )
    expect read_file("decisions.csv") == with_idd("accepted,,2.3,uA,")

    set_disk_fault(:ok)
    send(app, "reopen IDD\n", "IDD is undecided.")
    expect read_file("decisions.csv") == undecided
  })
}

const changed_reply =
  "\nNot saved, so nothing changed: decisions.csv: it has changed since it was read\n"

test "a file that something else has changed is left alone" with scenarios {
  with_four_tests(() => {
    app = start_review()
    theirs: Text? = each(some(with_idd("set aside,,2.5,uA,by hand")), some(""), none)
    if theirs is some(text) {
      write_file("decisions.csv", text)
    } else {
      remove_file("decisions.csv")
    }

    for _ in 0..2 { send(app, "accept\ny\n", changed_reply) }
    expect read_file("decisions.csv") == theirs

    // It's the contents that count.
    write_file("decisions.csv", undecided)
    send(app, "accept\ny\n", "Accepted IDD")
  })
}

const too_wide = "No longer holds: the upper limit of IDD must be at most 2.3 uA, its spec maximum minus the guardband.\n"

test "only a yes drops the decisions that no longer hold" with scenarios {
  with_four_tests(() => {
    write_file("decisions.csv", outdated)
    for answer in ["n", "", "yeah", "accept"] {
      expect run_command(with_decisions, input: "{answer}\ny\n") == CommandResult {
        exit_code: 2,
        stdout: "{too_wide}Drop 1 saved decision? [y/N] {answer}\n",
        stderr: "guardband: no decision was dropped, and the decisions file is as it was\n",
      }
    }

    unanswered = run_command(with_decisions)
    expect unanswered.exit_code == 2 and unanswered.stdout == too_wide
    expect read_file("decisions.csv") == outdated

    expect run_command(with_decisions, input: " YES\n").exit_code == 0
    expect read_file("decisions.csv")
      == undecided.replace("GAIN,undecided,58,,dB,", "GAIN,set aside,58,,dB,later")
  })
}

test "a file that's changed while I'm being asked is left alone" with scenarios {
  with_four_tests(() => {
    write_file("decisions.csv", outdated)
    app = start_command(with_decisions)
    expect becomes_true(1s, () => app.stdout() == too_wide)
    write_file("decisions.csv", with_idd("accepted,,2.2,uA,"))
    app.type_text("y\n")
    expect app.wait_for_exit(1s) == 2 and not app.stdout().contains("Loaded")
    expect read_file("decisions.csv") == with_idd("accepted,,2.2,uA,")
  })
}

test "at any terminal, I'm asked about dropping, and a yes starts the review" with scenarios {
  with_four_tests(() => {
    write_file("decisions.csv", outdated)
    app = start_command(
      each("", "TERM=dumb ") + with_decisions,
      has_piped_output: each(false, true),
      has_terminal: true,
    )
    press(app, "", "minus the guardband.\nDrop 1 saved decision? [y/N]")
    press(app, "y\r", "IDD>")
    expect read_file("decisions.csv")?.contains("\nIDD,undecided,") == true
  })
}

test "at a terminal, Enter, no, Ctrl-C and Ctrl-D all keep the file" with scenarios {
  with_four_tests(() => {
    write_file("decisions.csv", outdated)
    app = start_command(with_decisions, has_piped_output: true, has_terminal: true)
    press(app, "", "[y/N]")
    app.type_text(each("\r", "n\r", ctrl_c, ctrl_d))
    expect app.wait_for_exit(1s) == 2 and app.stdout() == ""
    expect read_file("decisions.csv") == outdated
  })
}

const doubt = ", and it may have been replaced all the same"

// Asks to reopen IDD, which has been accepted, on a disk that `spoil` has made fail. Returns the
// reply.
fn reopen_while(spoil: fn()) -> Text {
  app = start_review()
  send(app, "accept\ny\n", "Accepted IDD")
  spoil()
  send(app, "reopen IDD\nhelp\n", "> help")
  reply = app.stdout().cut_text("> reopen IDD\n").1?.lines().first() else panic("there's a reply")
  if reply == "IDD is undecided." {
    expect read_file("decisions.csv") == undecided
  } else if not reply.ends_with(doubt) {
    expect read_file("decisions.csv") == with_idd("accepted,,2.3,uA,")
  }

  // What it wrote itself is never taken for somebody else's change.
  main_host().edit_disk(disk => { disk.failing_changes = [] })
  send(app, "show IDD\nupper 2\ny\n", "Accepted IDD")
  expect read_file("decisions.csv") == with_idd("accepted,,2,uA,")
  reply
}

test "whichever step of a save fails, the file ends up as it was" with scenarios {
  with_four_tests(() => {
    steps = each(0..=12)
    reply = reopen_while(() => main_host().edit_disk(disk => { disk.failing_changes = [steps] }))
    expect not reply.ends_with(doubt)
    if steps == 0 { expect reply.starts_with("Not saved, so nothing changed: ") }
    if steps == 12 { expect reply == "IDD is undecided." }  // So no step was left out.
  })
}

test "if a failed save can't be undone either, the reply says so" with scenarios {
  with_four_tests(() => {
    steps: List<Int> = [each(0..=6), each(0..=6)]
    reply = reopen_while(() => main_host().edit_disk(disk => { disk.failing_changes = steps }))

    // The sixth step of a save is the one that follows its rename.
    if steps == [5, 0] { expect reply.ends_with(doubt) }
    if steps[0] != 5 { expect not reply.ends_with(doubt) }
  })
}

test "a failed save doesn't undo the same decision that another run has saved" with scenarios {
  with_four_tests(() => {
    app = start_review()
    expect run_command(with_decisions, input: "accept\ny\n").exit_code == 0
    main_host().edit_disk(disk => { disk.failing_changes = [0] })
    send(app, "accept\ny\n", changed_reply)
    expect read_file("decisions.csv") == with_idd("accepted,,2.3,uA,")
  })
}

// A change to one test's row, with the lines that ask for it and the reply that says it was made.
table Step | typed: Str                | told: Str           | before: Str                   | after: Str {
  accept   | "accept VREF\ny\n"        | "Accepted VREF"     | "VREF,undecided,1.18,1.22,V," | "VREF,accepted,1.185,1.215,V,"
  aside    | "show IDD\naside noisy\n" | "Set IDD aside"     | "IDD,undecided,,2.5,uA,"      | "IDD,set aside,,2.5,uA,noisy"
  reopen   | "reopen GAIN\n"           | "GAIN is undecided" | "GAIN,accepted,60,,dB,"       | "GAIN,undecided,58,,dB,"
}

// No step touches this decision.
const earlier_row = "ILEAK,accepted,,90,nA,"

fn file_after(made: [Step]) -> Text {
  rows = Step.all.map(step => if made.has(step) { step.after } else { step.before })
  "{heading_row}{rows.join("\n")}\n{earlier_row}\n"
}

fn steps_told(output: Str) -> List<Step> { Step.all.filter(step => output.contains(step.told)) }

test "however the program stops, the file is whole and has every decision that I was told of"
    with scenarios {
  with_four_tests(() => {
    write_file("decisions.csv", file_after([]))
    input = Step.all.map(step => step.typed).join("")
    output = simulate(() => run_command(with_decisions, input: input)).stdout
    power_loss()

    left = read_file("decisions.csv") else panic("the file is lost")
    made = Step.all.filter(step => left.contains(step.after))
    expect left == file_after(made)
    expect steps_told(output).all(step => made.has(step))

    // Resuming saves what came back.
    expect run_command(with_decisions).exit_code == 0
    expect read_file("decisions.csv") == left
  })
}

test "of several reviews at once, none loses a decision that another was told of" with scenarios {
  with_four_tests(() => {
    write_file("decisions.csv", file_after([]))
    outputs = simulate(
      only: [],
      () => tasks.map(Step.all, step => run_command(with_decisions, input: step.typed).stdout),
    )
    told = steps_told(outputs.join(""))
    expect not told.is_empty()
    expect read_file("decisions.csv") == file_after(told)
  })
}
