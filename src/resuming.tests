// Starting from a decisions file, and dropping the decisions that no longer hold. The whole
// transcripts are as the owner gave them.
import server/scenarios {
  CommandResult, becomes_true, read_file, read_file_bytes, run_command, start_command, write_file,
}
import ./helpers/screens { ctrl_c, ctrl_d, press }
import ./helpers/studies { heading_row, outdated, ten_parts, undecided, with_four_tests, with_idd }
import ./helpers/tool { expect_transcript, refused, study_files, with_decisions }

const regauged = "--decisions decisions.csv specs.csv regauged.csv lot.csv"

test "a review goes on over several runs, and a new gauge study" with scenarios {
  with_four_tests(() => {
    write_file("regauged.csv", "test,repeatability\nVREF,0.01\nIDD,0.3\nGAIN,1\nILEAK,5\n")
    first_day()
    second_day()
    decline_new_gauge_study()
    agree_to_new_gauge_study()
    go_back_to_old_gauge_study()
  })
}

fn first_day() {
  expect_transcript(
    with_decisions,
    "accept\ny\nlimits 1.19 1.21\ny\nshow ILEAK\naside socket \"B\" leaks, redo\naccept GAIN\nn\ndone\n",
    0,
    """
      Loaded 4 tests and 10 parts. Type help for the commands.

      #  Test   Parts lost  At spec  At proposed  Decision
      1  IDD             3   90.00%       60.00%  undecided
      2  VREF            2  100.00%       80.00%  undecided
      3  GAIN            1  100.00%       90.00%  undecided
      4  ILEAK           1  100.00%       90.00%  undecided

      IDD: rank 1 of 4, guardband 0.2 uA
                  Lower  Upper  Passing   Yield      Change
        Spec       none    2.5     9/10  90.00%
        Proposed   none    2.3     6/10  60.00%  -30.00 pts
      IDD> accept
      Accept IDD up to 2.3 uA, for a yield of 60.00% (-30.00 pts)? [y/N] y
      Accepted IDD up to 2.3 uA.

      VREF: rank 2 of 4, guardband 0.005 V
                  Lower  Upper  Passing    Yield      Change
        Spec       1.18   1.22    10/10  100.00%
        Proposed  1.185  1.215     8/10   80.00%  -20.00 pts
      VREF> limits 1.19 1.21
      Accept VREF from 1.19 to 1.21 V, for a yield of 70.00% (-30.00 pts)? [y/N] y
      Accepted VREF from 1.19 to 1.21 V.

      GAIN: rank 3 of 4, guardband 1 dB
                  Lower  Upper  Passing    Yield      Change
        Spec         58   none    10/10  100.00%
        Proposed     59   none     9/10   90.00%  -10.00 pts
      GAIN> show ILEAK

      ILEAK: rank 4 of 4, guardband 5 nA
                  Lower  Upper  Passing    Yield      Change
        Spec       none    100    10/10  100.00%
        Proposed   none     95     9/10   90.00%  -10.00 pts
      ILEAK> aside socket "B" leaks, redo
      Set ILEAK aside. It keeps its spec limits.

      GAIN: rank 3 of 4, guardband 1 dB
                  Lower  Upper  Passing    Yield      Change
        Spec         58   none    10/10  100.00%
        Proposed     59   none     9/10   90.00%  -10.00 pts
      GAIN> accept GAIN
      Accept GAIN from 59 dB up, for a yield of 90.00% (-10.00 pts)? [y/N] n
      Not accepted.
      GAIN> done

      Test   Decision   Lower  Upper  Unit  At spec      Now      Change  Note
      IDD    accepted    none    2.3  uA     90.00%   60.00%  -30.00 pts
      VREF   accepted    1.19   1.21  V     100.00%   70.00%  -30.00 pts
      ILEAK  set aside   none    100  nA    100.00%  100.00%    0.00 pts  socket "B" leaks, redo
      Undecided, and left at spec limits: 1 test
      Total yield at spec: 90.00% (9/10)
      Total yield now:     50.00% (5/10)
      Total yield change:  -40.00 pts

      """,
  )
}

fn second_day() {
  expect_transcript(with_decisions, "summary\nreopen ILEAK\n", 0, """
    Loaded 4 tests and 10 parts. Type help for the commands.
    Resumed 3 decisions.

    #  Test   Parts lost  At spec  At proposed  Decision
    1  IDD             3   90.00%       60.00%  accepted
    2  VREF            2  100.00%       80.00%  accepted
    3  GAIN            1  100.00%       90.00%  undecided
    4  ILEAK           1  100.00%       90.00%  set aside

    GAIN: rank 3 of 4, guardband 1 dB
                Lower  Upper  Passing    Yield      Change
      Spec         58   none    10/10  100.00%
      Proposed     59   none     9/10   90.00%  -10.00 pts
    GAIN> summary
    Test   Decision   Lower  Upper  Unit  At spec      Now      Change  Note
    IDD    accepted    none    2.3  uA     90.00%   60.00%  -30.00 pts
    VREF   accepted    1.19   1.21  V     100.00%   70.00%  -30.00 pts
    ILEAK  set aside   none    100  nA    100.00%  100.00%    0.00 pts  socket "B" leaks, redo
    Undecided, and left at spec limits: 1 test
    Total yield at spec: 90.00% (9/10)
    Total yield now:     50.00% (5/10)
    Total yield change:  -40.00 pts
    GAIN> reopen ILEAK
    ILEAK is undecided.

    ILEAK: rank 4 of 4, guardband 5 nA
                Lower  Upper  Passing    Yield      Change
      Spec       none    100    10/10  100.00%
      Proposed   none     95     9/10   90.00%  -10.00 pts

    Test  Decision  Lower  Upper  Unit  At spec     Now      Change  Note
    IDD   accepted   none    2.3  uA     90.00%  60.00%  -30.00 pts
    VREF  accepted   1.19   1.21  V     100.00%  70.00%  -30.00 pts
    Undecided, and left at spec limits: 2 tests
    Total yield at spec: 90.00% (9/10)
    Total yield now:     50.00% (5/10)
    Total yield change:  -40.00 pts

    """)
}

fn decline_new_gauge_study() {
  expect_transcript(regauged, "n\naccept\ny\n", 2, """
    No longer holds: the upper limit of IDD must be at most 2.2 uA, its spec maximum minus the guardband.
    Drop 1 saved decision? [y/N] n

    """)
}

fn agree_to_new_gauge_study() {
  expect_transcript(regauged, "y\naccept\ny\naccept\ny\naside wait for lot 7\n", 0, """
    No longer holds: the upper limit of IDD must be at most 2.2 uA, its spec maximum minus the guardband.
    Drop 1 saved decision? [y/N] y
    Loaded 4 tests and 10 parts. Type help for the commands.
    Resumed 1 decision.

    #  Test   Parts lost  At spec  At proposed  Decision
    1  IDD             4   90.00%       50.00%  undecided
    2  VREF            3  100.00%       70.00%  accepted
    3  GAIN            1  100.00%       90.00%  undecided
    4  ILEAK           1  100.00%       90.00%  undecided

    IDD: rank 1 of 4, guardband 0.3 uA
                Lower  Upper  Passing   Yield      Change
      Spec       none    2.5     9/10  90.00%
      Proposed   none    2.2     5/10  50.00%  -40.00 pts
    IDD> accept
    Accept IDD up to 2.2 uA, for a yield of 50.00% (-40.00 pts)? [y/N] y
    Accepted IDD up to 2.2 uA.

    GAIN: rank 3 of 4, guardband 1 dB
                Lower  Upper  Passing    Yield      Change
      Spec         58   none    10/10  100.00%
      Proposed     59   none     9/10   90.00%  -10.00 pts
    GAIN> accept
    Accept GAIN from 59 dB up, for a yield of 90.00% (-10.00 pts)? [y/N] y
    Accepted GAIN from 59 dB up.

    ILEAK: rank 4 of 4, guardband 5 nA
                Lower  Upper  Passing    Yield      Change
      Spec       none    100    10/10  100.00%
      Proposed   none     95     9/10   90.00%  -10.00 pts
    ILEAK> aside wait for lot 7
    Set ILEAK aside. It keeps its spec limits.
    Every test has a decision. Type done to finish.

    Test   Decision   Lower  Upper  Unit  At spec      Now      Change  Note
    IDD    accepted    none    2.2  uA     90.00%   50.00%  -40.00 pts
    VREF   accepted    1.19   1.21  V     100.00%   70.00%  -30.00 pts
    GAIN   accepted      59   none  dB    100.00%   90.00%  -10.00 pts
    ILEAK  set aside   none    100  nA    100.00%  100.00%    0.00 pts  wait for lot 7
    Total yield at spec: 90.00% (9/10)
    Total yield now:     40.00% (4/10)
    Total yield change:  -50.00 pts

    """)
}

fn go_back_to_old_gauge_study() {
  expect_transcript(with_decisions, "done\n", 0, """
    Loaded 4 tests and 10 parts. Type help for the commands.
    Resumed 4 decisions.

    #  Test   Parts lost  At spec  At proposed  Decision
    1  IDD             3   90.00%       60.00%  accepted
    2  VREF            2  100.00%       80.00%  accepted
    3  GAIN            1  100.00%       90.00%  accepted
    4  ILEAK           1  100.00%       90.00%  set aside

    IDD: rank 1 of 4, guardband 0.2 uA
                Lower  Upper  Passing   Yield      Change
      Spec       none    2.5     9/10  90.00%
      Proposed   none    2.3     6/10  60.00%  -30.00 pts
      Accepted   none    2.2     5/10  50.00%  -40.00 pts
    IDD> done

    Test   Decision   Lower  Upper  Unit  At spec      Now      Change  Note
    IDD    accepted    none    2.2  uA     90.00%   50.00%  -40.00 pts
    VREF   accepted    1.19   1.21  V     100.00%   70.00%  -30.00 pts
    GAIN   accepted      59   none  dB    100.00%   90.00%  -10.00 pts
    ILEAK  set aside   none    100  nA    100.00%  100.00%    0.00 pts  wait for lot 7
    Total yield at spec: 90.00% (9/10)
    Total yield now:     40.00% (4/10)
    Total yield change:  -50.00 pts

    """)
}

test "a file that was edited by hand is resumed" with scenarios {
  with_four_tests(() => {
    write_file(
      "decisions.csv",
      """
        test,decision,lower,upper,unit,note
        ILEAK,accepted,,0.09,uA,
        GONE,undecided,1,2,V,
        GAIN,set aside,tbd,,V,  ask   design
        OLD,set aside,1,2,V,obsolete
        VREF,accepted,1.21,1.19,V,
        IDD,accepted,5e-1,2.30,,ignored

        """,
    )
    expect_transcript(with_decisions, "y\n", 0, """
      No longer holds: ILEAK was accepted in uA, but its spec is in nA.
      No longer holds: OLD isn't in the specs.
      No longer holds: the lower limit of VREF would be above its upper limit.
      Drop 3 saved decisions? [y/N] y
      Loaded 4 tests and 10 parts. Type help for the commands.
      Resumed 2 decisions.

      #  Test   Parts lost  At spec  At proposed  Decision
      1  IDD             3   90.00%       60.00%  accepted
      2  VREF            2  100.00%       80.00%  undecided
      3  GAIN            1  100.00%       90.00%  set aside
      4  ILEAK           1  100.00%       90.00%  undecided

      VREF: rank 2 of 4, guardband 0.005 V
                  Lower  Upper  Passing    Yield      Change
        Spec       1.18   1.22    10/10  100.00%
        Proposed  1.185  1.215     8/10   80.00%  -20.00 pts

      Test  Decision   Lower  Upper  Unit  At spec      Now      Change  Note
      IDD   accepted     0.5    2.3  uA     90.00%   60.00%  -30.00 pts
      GAIN  set aside     58   none  dB    100.00%  100.00%    0.00 pts  ask design
      Undecided, and left at spec limits: 2 tests
      Total yield at spec: 90.00% (9/10)
      Total yield now:     60.00% (6/10)
      Total yield change:  -30.00 pts

      """)
  })
}

test "a missing or empty file starts afresh, and prints what a review without one does"
    with scenarios {
  with_four_tests(() => {
    if each(false, true) { write_file("decisions.csv", "") }
    input = "accept\nn\nupper 9\nnext\n"
    expect run_command(with_decisions, input: input) == run_command(study_files, input: input)
    expect read_file("decisions.csv") == undecided
  })
}

test "saved limits stay as they were when the guardband has shrunk" with scenarios {
  with_four_tests(() => {
    _ = run_command(with_decisions, input: "accept\ny\n")
    write_file("gauge.csv", "test,repeatability\nVREF,0\nIDD,0.1\nGAIN,0\nILEAK,0\n")
    output = run_command(with_decisions).stdout
    expect output.contains("\nResumed 1 decision.\n")
      and output.contains("\nIDD   accepted   none    2.3 ")
    expect read_file("decisions.csv") == with_idd("accepted,,2.3,uA,")
  })
}

test "a bad file is named, and left untouched" with scenarios {
  with_four_tests(() => {
    (contents, problem) = each(
      (ten_parts, ", line 1: a decisions file has the headings {heading_row.trim()}"),
      ("{heading_row}OLD,accepted,1,2,,\nOLD,undecided,,,,\n", ", line 3: OLD is listed twice"),
    )
    write_file("decisions.csv", contents)
    expect run_command(with_decisions, input: "y\naccept\ny\n") == refused("decisions.csv{problem}")
    expect read_file("decisions.csv") == contents
  })
}

test "a file that isn't UTF-8 is left untouched" with scenarios {
  with_four_tests(() => {
    latin_1 = concat([heading_row, "IDD,set aside,,,,5 ", [0xb5], "A\n"])
    write_file("decisions.csv", latin_1)
    expect run_command(with_decisions) == refused("decisions.csv: it isn't UTF-8 text")
    expect read_file_bytes("decisions.csv") == latin_1
  })
}

test "a lot that's given as the decisions file is safe" with scenarios {
  with_four_tests(() => {
    lot = "part,VREF,IDD,GAIN,ILEAK\n1,1.2,2,60,40\n"
    write_file("lot_b.csv", lot)
    result =
      run_command("--decisions lot_b.csv specs.csv gauge.csv lot.csv", input: "y\naccept\ny\n")
    expect result.exit_code == 2 and result.stdout == "" and result.stderr.contains("lot_b.csv")
    expect read_file("lot_b.csv") == lot
  })
}

const too_wide = "No longer holds: the upper limit of IDD must be at most 2.3 uA, its spec maximum minus the guardband.\n"

test "only a yes drops the decisions that no longer hold" with scenarios {
  with_four_tests(() => {
    write_file("decisions.csv", outdated)
    for answer in ["n", "", "yeah", "accept"] {
      expect run_command(with_decisions, input: "{answer}\ny\n") == CommandResult {
        exit_code: 2,
        stdout: "{too_wide}Drop 1 saved decision? [y/N] {answer}\n",
        stderr: "guardband: no decision was dropped, and the decisions file is as it was\n",
      }
    }

    unanswered = run_command(with_decisions)
    expect unanswered.exit_code == 2 and unanswered.stdout == too_wide
    expect read_file("decisions.csv") == outdated

    expect run_command(with_decisions, input: " YES\n").exit_code == 0
    expect read_file("decisions.csv")
      == undecided.replace("GAIN,undecided,58,,dB,", "GAIN,set aside,58,,dB,later")
  })
}

test "a file that's changed while I'm being asked is left alone" with scenarios {
  with_four_tests(() => {
    write_file("decisions.csv", outdated)
    app = start_command(with_decisions)
    expect becomes_true(1s, () => app.stdout() == too_wide)
    write_file("decisions.csv", with_idd("accepted,,2.2,uA,"))
    app.type_text("y\n")
    expect app.wait_for_exit(1s) == 2 and not app.stdout().contains("Loaded")
    expect read_file("decisions.csv") == with_idd("accepted,,2.2,uA,")
  })
}

test "at any terminal, I'm asked about dropping, and a yes starts the review" with scenarios {
  with_four_tests(() => {
    write_file("decisions.csv", outdated)
    app = start_command(
      each("", "TERM=dumb ") + with_decisions,
      has_piped_output: each(false, true),
      has_terminal: true,
    )
    press(app, "", "minus the guardband.\nDrop 1 saved decision? [y/N]")
    press(app, "y\r", "IDD>")
    expect read_file("decisions.csv")?.contains("\nIDD,undecided,") == true
  })
}

test "at a terminal, Enter, no, Ctrl-C and Ctrl-D all keep the file" with scenarios {
  with_four_tests(() => {
    write_file("decisions.csv", outdated)
    app = start_command(with_decisions, has_piped_output: true, has_terminal: true)
    press(app, "", "[y/N]")
    app.type_text(each("\r", "n\r", ctrl_c, ctrl_d))
    expect app.wait_for_exit(1s) == 2 and app.stdout() == ""
    expect read_file("decisions.csv") == outdated
  })
}
