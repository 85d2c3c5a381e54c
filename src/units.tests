// Units that the input files disagree on, and that come and go between one run and the next.
import server/scenarios { read_file, run_command, set_disk_fault, write_file }
import ./helpers/studies { heading_row, ten_parts }
import ./helpers/tool {
  expect_transcript, refused, send, start_review, study_files, with_decisions, with_study,
  with_tool,
}

test "a gauge study in another unit is refused" with scenarios {
  with_study(
    "test,min,max,unit\nILEAK,,100,nA\n",
    "test,repeatability,unit\nILEAK,0.005,uA\n",
    "part,ILEAK\n1,80\n2,97\n",
    () => {
      expect run_command(study_files)
        == refused("specs.csv, line 2: ILEAK is in \"nA\", but the gauge study has it in \"uA\"")
    },
  )
}

test "a gauge study is refused if one unit differs only in its case" with scenarios {
  with_study(
    "test,min,max,unit\nILEAK,,100,nA\nVOS,-5,5,mV\n",
    "Test,Unit,Repeatability\nILEAK,nA,5\nVOS,MV,0.5\n",
    "part,ILEAK,VOS\n1,80,0\n2,97,1\n",
    () => {
      expect run_command(study_files)
        == refused("specs.csv, line 3: VOS is in \"mV\", but the gauge study has it in \"MV\"")
    },
  )
}

test "a gauge study in another unit is refused under the heading units too" with scenarios {
  with_study(
    "test,min,max,units\nVREF,1188,1212,mV\n",
    "Test,Repeatability,Units\nVREF,0.0008,V\n",
    "VREF\n1200\n",
    () => {
      expect run_command(study_files, input: "accept\ny\n")
        == refused("specs.csv, line 2: VREF is in \"mV\", but the gauge study has it in \"V\"")
    },
  )
}

test "a unit that only one file gives isn't compared" with scenarios {
  with_study(
    "test,min,max,unit\nILEAK,,100,nA\nVOS,-5,5,mV\nGAIN,60,,\n",
    "test,repeatability,unit\nILEAK,5, nA \nVOS,0.5,\nGAIN,1,dB\nOLD,3,Hz\n",
    "part,ILEAK,VOS,GAIN\n1,80,0,70\n2,97,1,70\n3,96,4.6,70\n4,95,-4.5,61\n",
    () => {
      result = run_command(study_files, input: "accept\ny\nshow GAIN\n")
      expect result.exit_code == 0
      expect result.stdout.contains("\nAccepted ILEAK up to 95 nA.\n")
      expect result.stdout.contains("\nVOS: rank 2 of 3, guardband 0.5 mV\n")
      expect result.stdout.contains("\nGAIN: rank 3 of 3, guardband 1 dB\n")
    },
  )
}

test "a limit keeps its unit through a run whose files give none" with scenarios {
  with_tool(() => {
    write_file("ua.csv", "test,min,max,UNITS\nILEAK,,10,uA\nIOFF,,5,uA\n")
    write_file("gauge_ua.csv", "test,units,repeatability,unit\nILEAK,30,1,uA\nIOFF,30,1,\n")
    write_file("lot.csv", "ILEAK,IOFF\n4,1\n9.5,2\n")
    write_file("bare.csv", "test,min,max\nILEAK,,10\nIOFF,,5000\n")
    write_file("gauge_bare.csv", "test,repeatability\nILEAK,1\nIOFF,1000\n")
    write_file("lot_bare.csv", "ILEAK,IOFF\n4,1000\n9.5,2000\n")
    write_file("na.csv", "test,min,max,unit\nILEAK,,10000,nA\nIOFF,,5000,nA\n")
    write_file("gauge_na.csv", "test,repeatability\nILEAK,1000\nIOFF,1000\n")
    write_file("lot_na.csv", "ILEAK,IOFF\n4000,1000\n9500,2000\n")
    accept_in_microamps()
    resume_with_no_unit()
    resume_in_nanoamps()
  })
}

fn accept_in_microamps() {
  expect_transcript(
    "--decisions decisions.csv ua.csv gauge_ua.csv lot.csv",
    "accept\ny\naccept\ny\n",
    0,
    """
      Loaded 2 tests and 2 parts. Type help for the commands.

      #  Test   Parts lost  At spec  At proposed  Decision
      1  ILEAK           1  100.00%       50.00%  undecided
      2  IOFF            0  100.00%      100.00%  undecided

      ILEAK: rank 1 of 2, guardband 1 uA
                  Lower  Upper  Passing    Yield      Change
        Spec       none     10      2/2  100.00%
        Proposed   none      9      1/2   50.00%  -50.00 pts
      ILEAK> accept
      Accept ILEAK up to 9 uA, for a yield of 50.00% (-50.00 pts)? [y/N] y
      Accepted ILEAK up to 9 uA.

      IOFF: rank 2 of 2, guardband 1 uA
                  Lower  Upper  Passing    Yield    Change
        Spec       none      5      2/2  100.00%
        Proposed   none      4      2/2  100.00%  0.00 pts
      IOFF> accept
      Accept IOFF up to 4 uA, for a yield of 100.00% (0.00 pts)? [y/N] y
      Accepted IOFF up to 4 uA.
      Every test has a decision. Type done to finish.

      Test   Decision  Lower  Upper  Unit  At spec      Now      Change  Note
      ILEAK  accepted   none      9  uA    100.00%   50.00%  -50.00 pts
      IOFF   accepted   none      4  uA    100.00%  100.00%    0.00 pts
      Total yield at spec: 100.00% (2/2)
      Total yield now:     50.00% (1/2)
      Total yield change:  -50.00 pts

      """,
  )
}

fn resume_with_no_unit() {
  expect_transcript(
    "--decisions decisions.csv bare.csv gauge_bare.csv lot_bare.csv",
    "accept\nn\nshow IOFF\nupper 3000\ny\n",
    0,
    """
      Loaded 2 tests and 2 parts. Type help for the commands.
      Resumed 2 decisions.

      #  Test   Parts lost  At spec  At proposed  Decision
      1  ILEAK           1  100.00%       50.00%  accepted
      2  IOFF            0  100.00%      100.00%  accepted

      ILEAK: rank 1 of 2, guardband 1
                  Lower  Upper  Passing    Yield      Change
        Spec       none     10      2/2  100.00%
        Proposed   none      9      1/2   50.00%  -50.00 pts
        Accepted   none      9      1/2   50.00%  -50.00 pts
      ILEAK> accept
      Accept ILEAK up to 9, for a yield of 50.00% (-50.00 pts)? [y/N] n
      Not accepted.
      ILEAK> show IOFF

      IOFF: rank 2 of 2, guardband 1000
                  Lower  Upper  Passing    Yield       Change
        Spec       none   5000      2/2  100.00%
        Proposed   none   4000      2/2  100.00%     0.00 pts
        Accepted   none      4      0/2    0.00%  -100.00 pts
      IOFF> upper 3000
      Accept IOFF up to 3000, for a yield of 100.00% (0.00 pts)? [y/N] y
      Accepted IOFF up to 3000.
      Every test has a decision. Type done to finish.

      Test   Decision  Lower  Upper  Unit  At spec      Now      Change  Note
      ILEAK  accepted   none      9        100.00%   50.00%  -50.00 pts
      IOFF   accepted   none   3000        100.00%  100.00%    0.00 pts
      Total yield at spec: 100.00% (2/2)
      Total yield now:     50.00% (1/2)
      Total yield change:  -50.00 pts

      """,
  )
}

fn resume_in_nanoamps() {
  expect_transcript("--decisions decisions.csv na.csv gauge_na.csv lot_na.csv", "y\n", 0, """
    No longer holds: ILEAK was accepted in uA, but its spec is in nA.
    Drop 1 saved decision? [y/N] y
    Loaded 2 tests and 2 parts. Type help for the commands.
    Resumed 1 decision.

    #  Test   Parts lost  At spec  At proposed  Decision
    1  ILEAK           1  100.00%       50.00%  undecided
    2  IOFF            0  100.00%      100.00%  accepted

    ILEAK: rank 1 of 2, guardband 1000 nA
                Lower  Upper  Passing    Yield      Change
      Spec       none  10000      2/2  100.00%
      Proposed   none   9000      1/2   50.00%  -50.00 pts

    Test  Decision  Lower  Upper  Unit  At spec      Now    Change  Note
    IOFF  accepted   none   3000  nA    100.00%  100.00%  0.00 pts
    Undecided, and left at spec limits: 1 test
    Total yield at spec: 100.00% (2/2)
    Total yield now:     100.00% (2/2)
    Total yield change:  0.00 pts

    """)
}

test "a unit that only the gauge study gives is shown, saved and compared" with scenarios {
  with_study(
    "test,min,max\nILEAK,,10\n",
    "test,repeatability,unit\nILEAK,1,uA\n",
    "ILEAK\n4\n9.5\n",
    () => {
      write_file("specs_na.csv", "test,min,max\nILEAK,,10000\n")
      write_file("gauge_na.csv", "test,repeatability,unit\nILEAK,1000,nA\n")
      write_file("lot_na.csv", "ILEAK\n4000\n9500\n")
      expect_transcript(with_decisions, "upper 9.5\naccept\ny\n", 0, """
        Loaded 1 test and 2 parts. Type help for the commands.

        #  Test   Parts lost  At spec  At proposed  Decision
        1  ILEAK           1  100.00%       50.00%  undecided

        ILEAK: rank 1 of 1, guardband 1 uA
                    Lower  Upper  Passing    Yield      Change
          Spec       none     10      2/2  100.00%
          Proposed   none      9      1/2   50.00%  -50.00 pts
        ILEAK> upper 9.5
        Refused: the upper limit of ILEAK must be at most 9 uA, its spec maximum minus the guardband.
        ILEAK> accept
        Accept ILEAK up to 9 uA, for a yield of 50.00% (-50.00 pts)? [y/N] y
        Accepted ILEAK up to 9 uA.
        Every test has a decision. Type done to finish.

        Test   Decision  Lower  Upper  Unit  At spec     Now      Change  Note
        ILEAK  accepted   none      9  uA    100.00%  50.00%  -50.00 pts
        Total yield at spec: 100.00% (2/2)
        Total yield now:     50.00% (1/2)
        Total yield change:  -50.00 pts

        """)
      expect_transcript(
        "--decisions decisions.csv specs_na.csv gauge_na.csv lot_na.csv",
        "n\n",
        2,
        """
          No longer holds: ILEAK was accepted in uA, but its spec is in nA.
          Drop 1 saved decision? [y/N] n

          """,
      )
    },
  )
}

test "a limit keeps its saved unit if the decision that would replace it can't be saved"
    with scenarios {
  specs = "test,min,max\nIDD,,2.5\nGAIN,58,\n"
  with_study(specs, "test,repeatability\nIDD,0.2\nGAIN,1\n", ten_parts, () => {
    write_file("decisions.csv", "{heading_row}IDD,accepted,,2.3,uA,\n")
    app = start_review()
    set_disk_fault(:full)
    send(app, "show IDD\n" + each("accept\ny\n", "aside later\n", "reopen\n"), "Not saved")
    set_disk_fault(:ok)
    send(app, "accept GAIN\ny\n", "Accepted GAIN")
    expect read_file("decisions.csv") == "{heading_row}IDD,accepted,,2.3,uA,\nGAIN,accepted,59,,,\n"
  })
}

type Scale = uA | nA

table Step | typed: Str {
  accept   | "accept\ny\n"
  retype   | "upper 9\ny\n"
  decline  | "accept\nn\n"
  too_wide | "upper 10\n"
  aside    | "aside later\n"
  reopen   | "reopen\n"
}

// One run on a study of one test. `drops` is the answer if the saved limit no longer holds.
data Run { unit: Scale, in_specs: Bool, in_gauge: Bool, drops: Bool, steps: Steps }
type Steps = List<Step> where it.size <= 2
type Runs = List<Run> where it.size <= 6

// What I've decided so far. A limit's unit is empty until some run has given one.
type Decided = nothing | accepted_in(Text) | set_aside

fn Run.unit_if(self, is_given: Bool) -> Text {
  if is_given { @unit.name } else { "" }
}

fn expect_run(run: Run, edit decided: Decided) {
  write_file("specs.csv", "test,min,max,unit\nILEAK,,10,{run.unit_if(run.in_specs)}\n")
  write_file("gauge.csv", "test,repeatability,unit\nILEAK,1,{run.unit_if(run.in_gauge)}\n")
  today = run.unit_if(run.in_specs or run.in_gauge)
  var input = run.steps.map(step => step.typed).join(""), opening = "Loaded "
  if decided is :accepted_in(unit) and today != "" {
    if unit == "" or unit == today {
      decided = :accepted_in(today)
    } else {
      opening = "No longer holds: ILEAK was accepted in {unit}, but its spec is in {today}.\n"
      if not run.drops {
        before = read_file("decisions.csv")
        expect_transcript(
          with_decisions,
          "n\n{input}",
          2,
          "{opening}Drop 1 saved decision? [y/N] n\n",
        )
        expect read_file("decisions.csv") == before
        return
      }

      input = "y\n{input}"
      decided = :nothing
    }
  }

  for step in run.steps {
    match step {
      :accept | :retype => decided = :accepted_in(today)
      :aside => decided = :set_aside
      :reopen => decided = :nothing
      :decline | :too_wide => {}
    }
  }

  result = run_command(with_decisions, input: input)
  expect result.exit_code == 0 and result.stdout.starts_with(opening)
  expect Scale.all.any(unit => result.stdout.contains(unit.name)) == (today != "")

  row = match decided {
    :nothing => "undecided,,10,{today},"
    :accepted_in(unit) => "accepted,,9,{unit},"
    :set_aside => "set aside,,10,{today},later"
  }

  expect read_file("decisions.csv") == "test,decision,lower,upper,unit,note\nILEAK,{row}\n"
}

test "a limit never resumes in another unit, whatever runs came between" (first: Run, later: Runs)
    with scenarios {
  with_tool([("lot.csv", "ILEAK\n4\n9.5\n")], () => {
    var decided = Decided.nothing
    expect_run(Run { ..first, steps: [:accept] }, edit decided)
    for run in later { expect_run(run, edit decided) }
  })
}
