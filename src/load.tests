// Runs of main on good and bad input files.
import server/scenarios { run_command, write_file }
import ./helpers/studies { two_lots, with_three_tests }
import ./helpers/tool {
  expect_transcript, refused, study_files, with_decisions, with_study, with_tool,
}

test "the lots are ranked together" with scenarios {
  with_three_tests(() => {
    expect run_command(two_lots).stdout.starts_with("""
      Loaded 3 tests and 5 parts. Type help for the commands.

      #  Test  Parts lost  At spec  At proposed  Decision
      1  VOUT           3   80.00%       20.00%  undecided
      2  IDD            1   60.00%       40.00%  undecided
      3  VREF           0   80.00%       80.00%  undecided
      """)
  })
}

test "bad input stops the program before the review" with scenarios {
  with_three_tests(() => {
    write_file("bad.csv", "VREF,IDD,VOUT\n1,2,3\n1,2,high\n")
    expect run_command("{two_lots} c.csv") == refused("c.csv: no such file or folder")
    expect run_command("{two_lots} ./a.csv") == refused("./a.csv: this lot is named twice")
    expect run_command("{two_lots} bad.csv")
      == refused("bad.csv, line 3: VOUT is \"high\", which isn't a number")
    expect run_command("gauge.csv specs.csv a.csv")
      == refused("specs.csv: there's no column named repeatability")
    expect run_command("specs.csv gauge.csv").exit_code == 2
  })
}

test "a long repeatability is rounded up, and that's the guardband everywhere" with scenarios {
  with_study(
    "test,min,max,unit\nILEAK,-1e-7,1e-7,A\nIOFF,,1e-9,A\n",
    "test,repeatability\nILEAK,3.45678901234567E-09\nIOFF,1e-30\n",
    "part,ILEAK,IOFF\n1,8e-8,0\n2,9.7e-8,0\n3,9.6543210987654e-8,1e-9\n4,-9.6543210987655e-8,0\n",
    () => {
      result = run_command(study_files, input: "upper 9.6543210987655e-8\naccept\ny\nupper 1e-9\n")
      expect result.stderr == "" and result.exit_code == 0

      bound = "0.000000096543210987654"
      output = result.stdout
      expect output.contains("ILEAK: rank 1 of 2, guardband 0.000000003456789012346 A\n")
      expect output.contains("the upper limit of ILEAK must be at most {bound} A,")
      expect output.contains("Accept ILEAK from -{bound} to {bound} A, for a yield of 50.00% ")
      expect output.contains("IOFF: rank 2 of 2, guardband 0.000000000000000000001 A\n")
      expect output.contains("the upper limit of IOFF must be at most 0.000000000999999999999 A,")
      expect output.ends_with("Total yield change:  -50.00 pts\n")
    },
  )
}

test "a negative repeatability is refused, however small" with scenarios {
  with_study(
    "test,min,max,unit\nIOFF,,1e-9,A\n",
    "test,repeatability\nIOFF,-1e-30\n",
    "part,IOFF\n1,0\n",
    () => {
      expect run_command(study_files) == refused("gauge.csv, line 2: repeatability is negative")
    },
  )
}

test "all four kinds of file may have blank rows above their headings" with scenarios {
  with_study(
    ",,,\ntest,min,max,unit\nVREF,1.188,1.212,V\n",
    "\u{feff},\r\n , \r\ntest,repeatability\r\nVREF,0.0008\r\n",
    ",,,,,,\n\n,\npart,VREF\nA1,1.2\n,\nA2,1.2115\n",
    () => {
      write_file(
        "decisions.csv",
        ",,,,,\ntest,decision,lower,upper,unit,note\nVREF,accepted,1.19,1.21,V,\n",
      )
      expect_transcript(with_decisions, "", 0, """
        Loaded 1 test and 2 parts. Type help for the commands.
        Resumed 1 decision.

        #  Test  Parts lost  At spec  At proposed  Decision
        1  VREF           1  100.00%       50.00%  accepted

        VREF: rank 1 of 1, guardband 0.0008 V
                     Lower   Upper  Passing    Yield      Change
          Spec       1.188   1.212      2/2  100.00%
          Proposed  1.1888  1.2112      1/2   50.00%  -50.00 pts
          Accepted    1.19    1.21      1/2   50.00%  -50.00 pts

        Test  Decision  Lower  Upper  Unit  At spec     Now      Change  Note
        VREF  accepted   1.19   1.21  V     100.00%  50.00%  -50.00 pts
        Total yield at spec: 100.00% (2/2)
        Total yield now:     50.00% (1/2)
        Total yield change:  -50.00 pts

        """)
    },
  )
}

test "lots may order their columns differently, and leave measurements out" with scenarios {
  with_tool(
    [
      ("specs.csv", "test,min,max,unit\nVREF,1.188,1.212,V\nIDD,,2.5,uA\n"),
      ("gauge.csv", "test,repeatability\nVREF,0.0008\nIDD,0.2\n"),
      ("lot_a.csv", "part,VREF,IDD\nA1,1.2,2\nA2,1.1885,2.4\nA3,1.25,\n"),
      ("lot_b.csv", "IDD,site,VREF\n2.35,1,1.2\n,2,1.201\n,3,\n9.9e37,4,1.2\n2.3,5,1.2112\n"),
    ],
    () => {
      expect_transcript("specs.csv gauge.csv lot_a.csv lot_b.csv", "accept\ny\naccept\ny\n", 0, """
        Loaded 2 tests and 8 parts. Type help for the commands.

        #  Test  Parts lost  At spec  At proposed  Decision
        1  IDD            2   50.00%       25.00%  undecided
        2  VREF           1   75.00%       62.50%  undecided

        IDD: rank 1 of 2, guardband 0.2 uA
                    Lower  Upper  Passing   Yield      Change
          Spec       none    2.5      4/8  50.00%
          Proposed   none    2.3      2/8  25.00%  -25.00 pts
          Not measured, so not counted as passing: 3 parts.
        IDD> accept
        Accept IDD up to 2.3 uA, for a yield of 25.00% (-25.00 pts)? [y/N] y
        Accepted IDD up to 2.3 uA.

        VREF: rank 2 of 2, guardband 0.0008 V
                     Lower   Upper  Passing   Yield      Change
          Spec       1.188   1.212      6/8  75.00%
          Proposed  1.1888  1.2112      5/8  62.50%  -12.50 pts
          Not measured, so not counted as passing: 1 part.
        VREF> accept
        Accept VREF from 1.1888 to 1.2112 V, for a yield of 62.50% (-12.50 pts)? [y/N] y
        Accepted VREF from 1.1888 to 1.2112 V.
        Every test has a decision. Type done to finish.

        Test  Decision   Lower   Upper  Unit  At spec     Now      Change  Note
        IDD   accepted    none     2.3  uA     50.00%  25.00%  -25.00 pts
        VREF  accepted  1.1888  1.2112  V      75.00%  62.50%  -12.50 pts
        Total yield at spec: 62.50% (5/8)
        Total yield now:     37.50% (3/8)
        Total yield change:  -25.00 pts

        """)
    },
  )
}

test "a lot that's named twice is refused before any command is read" with scenarios {
  with_study(
    "test,min,max,unit\nVREF,1.188,1.212,V\nIDD,,2.5,uA\n",
    "test,repeatability\nVREF,0.0008\nIDD,0.2\n",
    "part,VREF,IDD\n1,1.2,2\n2,1.2,2.4\n3,1.205,0.4\n4,1.19,2.3\n",
    () => {
      expect run_command("{study_files} ./lot.csv", input: "accept\ny\n")
        == refused("./lot.csv: this lot is named twice")
    },
  )
}

test "a bad cell's line number counts the blank rows" with scenarios {
  with_study(
    "test,min,max,unit\nVREF,1.188,1.212,V\nIDD,,2.5,uA\n",
    "test,repeatability\nVREF,0.0008\nIDD,0.2\n",
    ",,\npart,VREF,IDD\n1,1.2,2\n,,\n2,1.2,NaN\n",
    () => {
      expect run_command(study_files, input: "accept\ny\n")
        == refused("lot.csv, line 5: IDD is \"NaN\", which isn't a number")
    },
  )
}
