// Saving each decision, whatever happens to the disk, the file or the program.
import tasks
import server/scenarios {
  main_host, power_loss, read_file, remove_file, run_command, set_disk_fault, write_file,
}
import ./helpers/studies { heading_row, undecided, with_four_tests, with_idd }
import ./helpers/tool { refused, send, start_review, with_decisions }

test "each decision is in the file by the time of its reply" with scenarios {
  with_four_tests(() => {
    app = start_review()
    expect read_file("decisions.csv") == undecided
    send(app, "accept\ny\n", "Accepted IDD")
    expect read_file("decisions.csv") == with_idd("accepted,,2.3,uA,")
    send(app, "show IDD\naside noisy,  \"redo\"\n", "Set IDD aside.")
    expect read_file("decisions.csv") == with_idd(`set aside,,2.5,uA,"noisy, ""redo"""`)
    send(app, "reopen IDD\n", "IDD is undecided.")
    expect read_file("decisions.csv") == undecided
  })
}

test "a file that can't be written stops the program before the review" with scenarios {
  with_four_tests(() => {
    expect run_command(
      with_decisions.replace("decisions.csv", "no_folder/decisions.csv"),
      input: "accept\ny\n",
    ) == refused("no_folder/decisions.csv: no such file or folder")

    write_file("decisions.csv", undecided)
    set_disk_fault(:full)
    result = run_command(with_decisions)
    expect result.exit_code == 2 and result.stdout == ""
    expect read_file("decisions.csv") == undecided
  })
}

test "a save that fails leaves me at the same test with the same decisions" with scenarios {
  with_four_tests(() => {
    app = start_review()
    send(app, "accept\ny\n", "VREF: rank 2")
    set_disk_fault(:full)
    lines = each("accept GAIN\ny\n", "aside later\n", "reopen IDD\n", "reopen GAIN\n")
    send(
      app,
      "{lines}list\n",
      """

        Not saved, so nothing changed: decisions.csv: the disk is full
        VREF> list
        #  Test   Parts lost  At spec  At proposed  Decision
        1  IDD             3   90.00%       60.00%  accepted
        2  VREF            2  100.00%       80.00%  undecided
        3  GAIN            1  100.00%       90.00%  undecided
        """,
    )
    expect read_file("decisions.csv") == with_idd("accepted,,2.3,uA,")

    set_disk_fault(:ok)
    send(app, "reopen IDD\n", "IDD is undecided.")
    expect read_file("decisions.csv") == undecided
  })
}

const changed_reply =
  "\nNot saved, so nothing changed: decisions.csv: it has changed since it was read\n"

test "a file that something else has changed is left alone" with scenarios {
  with_four_tests(() => {
    app = start_review()
    theirs: Text? = each(some(with_idd("set aside,,2.5,uA,by hand")), some(""), none)
    if theirs is some(text) {
      write_file("decisions.csv", text)
    } else {
      remove_file("decisions.csv")
    }

    for _ in 0..2 { send(app, "accept\ny\n", changed_reply) }
    expect read_file("decisions.csv") == theirs

    // It's the contents that count.
    write_file("decisions.csv", undecided)
    send(app, "accept\ny\n", "Accepted IDD")
  })
}

const doubt = ", and it may have been replaced all the same"

// Asks to reopen IDD, which has been accepted, on a disk that `spoil` has made fail. Returns the
// reply.
fn reopen_while(spoil: fn()) -> Text {
  app = start_review()
  send(app, "accept\ny\n", "Accepted IDD")
  spoil()
  send(app, "reopen IDD\nhelp\n", "> help")
  reply = app.stdout().cut_text("> reopen IDD\n").1?.lines().first() else panic("there's a reply")
  if reply == "IDD is undecided." {
    expect read_file("decisions.csv") == undecided
  } else if not reply.ends_with(doubt) {
    expect read_file("decisions.csv") == with_idd("accepted,,2.3,uA,")
  }

  // What it wrote itself is never taken for somebody else's change.
  main_host().edit_disk(disk => { disk.failing_changes = [] })
  send(app, "show IDD\nupper 2\ny\n", "Accepted IDD")
  expect read_file("decisions.csv") == with_idd("accepted,,2,uA,")
  reply
}

test "whichever step of a save fails, the file ends up as it was" with scenarios {
  with_four_tests(() => {
    steps = each(0..=12)
    reply = reopen_while(() => main_host().edit_disk(disk => { disk.failing_changes = [steps] }))
    expect not reply.ends_with(doubt)
    if steps == 0 { expect reply.starts_with("Not saved, so nothing changed: ") }
    if steps == 12 { expect reply == "IDD is undecided." }  // So no step was left out.
  })
}

test "if a failed save can't be undone either, the reply says so" with scenarios {
  with_four_tests(() => {
    steps: List<Int> = [each(0..=6), each(0..=6)]
    reply = reopen_while(() => main_host().edit_disk(disk => { disk.failing_changes = steps }))

    // The sixth step of a save is the one that follows its rename.
    if steps == [5, 0] { expect reply.ends_with(doubt) }
    if steps[0] != 5 { expect not reply.ends_with(doubt) }
  })
}

test "a failed save doesn't undo the same decision that another run has saved" with scenarios {
  with_four_tests(() => {
    app = start_review()
    expect run_command(with_decisions, input: "accept\ny\n").exit_code == 0
    main_host().edit_disk(disk => { disk.failing_changes = [0] })
    send(app, "accept\ny\n", changed_reply)
    expect read_file("decisions.csv") == with_idd("accepted,,2.3,uA,")
  })
}

// A change to one test's row, with the lines that ask for it and the reply that says it was made.
table Step | typed: Str                | told: Str           | before: Str                   | after: Str {
  accept   | "accept VREF\ny\n"        | "Accepted VREF"     | "VREF,undecided,1.18,1.22,V," | "VREF,accepted,1.185,1.215,V,"
  aside    | "show IDD\naside noisy\n" | "Set IDD aside"     | "IDD,undecided,,2.5,uA,"      | "IDD,set aside,,2.5,uA,noisy"
  reopen   | "reopen GAIN\n"           | "GAIN is undecided" | "GAIN,accepted,60,,dB,"       | "GAIN,undecided,58,,dB,"
}

// No step touches this decision.
const earlier_row = "ILEAK,accepted,,90,nA,"

fn file_after(made: [Step]) -> Text {
  rows = Step.all.map(step => if made.has(step) { step.after } else { step.before })
  "{heading_row}{rows.join("\n")}\n{earlier_row}\n"
}

fn steps_told(output: Str) -> List<Step> { Step.all.filter(step => output.contains(step.told)) }

test "however the program stops, the file is whole and has every decision that I was told of"
    with scenarios {
  with_four_tests(() => {
    write_file("decisions.csv", file_after([]))
    input = Step.all.map(step => step.typed).join("")
    output = simulate(() => run_command(with_decisions, input: input)).stdout
    power_loss()

    left = read_file("decisions.csv") else panic("the file is lost")
    made = Step.all.filter(step => left.contains(step.after))
    expect left == file_after(made)
    expect steps_told(output).all(step => made.has(step))

    // Resuming saves what came back.
    expect run_command(with_decisions).exit_code == 0
    expect read_file("decisions.csv") == left
  })
}

test "of several reviews at once, none loses a decision that another was told of" with scenarios {
  with_four_tests(() => {
    write_file("decisions.csv", file_after([]))
    outputs = simulate(
      only: [],
      () => tasks.map(Step.all, step => run_command(with_decisions, input: step.typed).stdout),
    )
    told = steps_told(outputs.join(""))
    expect not told.is_empty()
    expect read_file("decisions.csv") == file_after(told)
  })
}
