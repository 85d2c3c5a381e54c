// Whole reviews, from the opening to the final table.
import server/scenarios { run_command }
import ./helpers/studies { two_lots, with_three_tests }
import ./helpers/tool { expect_transcript, study_files, with_study }

test "the session ends with the decisions and the total" with scenarios {
  with_three_tests(() => {
    for ending in ["done\n", ""] {
      result = run_command(two_lots, input: "aside ask design\nupper 7.5\ny\n{ending}")
      expect result.exit_code == 0
      expect result.stdout.ends_with("""

        Test  Decision   Lower  Upper  Unit  At spec     Now      Change  Note
        VOUT  set aside      0     10  V      80.00%  80.00%    0.00 pts  ask design
        IDD   accepted    none    7.5  mA     60.00%  40.00%  -20.00 pts
        Undecided, and left at spec limits: 1 test
        Total yield at spec: 80.00% (4/5)
        Total yield now:     60.00% (3/5)
        Total yield change:  -20.00 pts

        """)
    }
  })
}

test "help lists the commands, and each mistake gets its own reply" with scenarios {
  with_study(
    "test,min,max,unit\nVREF,1.188,1.212,V\nIDD,,2.5,uA\n",
    "test,repeatability\nVREF,0.0008\nIDD,0.2\n",
    "part,VREF,IDD\n1,1.2,2\n2,1.2,2.4\n3,1.205,0.4\n4,1.19,2.3\n",
    () => {
      expect_transcript(
        study_files,
        "HELP\nquit\ndone now\nlist 0\nlimits 2\nupper 2.2uA\naside\naccept\nyeah\ndone\n",
        0,
        """
          Loaded 2 tests and 4 parts. Type help for the commands.

          #  Test  Parts lost  At spec  At proposed  Decision
          1  IDD            1  100.00%       75.00%  undecided
          2  VREF           0  100.00%      100.00%  undecided

          IDD: rank 1 of 2, guardband 0.2 uA
                      Lower  Upper  Passing    Yield      Change
            Spec       none    2.5      4/4  100.00%
            Proposed   none    2.3      3/4   75.00%  -25.00 pts
          IDD> HELP
          accept [TEST]       accept the proposed limits
          lower LIMIT         accept a different lower limit
          upper LIMIT         accept a different upper limit
          limits LOWER UPPER  accept two different limits
          aside NOTE          set the test aside, at its spec limits
          reopen [TEST]       take back a decision
          show [TEST]         go to a test, and see its limits and yields
          next                go to the next undecided test
          list [COUNT]        see the ranking, or just its top
          summary             see the decisions so far, and the total yield change
          help                see this list
          done                end the session, and print the summary
          IDD> quit
          There's no command "quit". Type help for the commands.
          IDD> done now
          Usage: done
          IDD> list 0
          Usage: list [COUNT]
          IDD> limits 2
          Usage: limits LOWER UPPER
          IDD> upper 2.2uA
          "2.2uA" isn't a number with at most 15 digits before the point and 21 after.
          IDD> aside
          Usage: aside NOTE
          IDD> accept
          Accept IDD up to 2.3 uA, for a yield of 75.00% (-25.00 pts)? [y/N] yeah
          Not accepted.
          IDD> done

          Undecided, and left at spec limits: 2 tests
          Total yield at spec: 100.00% (4/4)
          Total yield now:     100.00% (4/4)
          Total yield change:  0.00 pts

          """,
      )
    },
  )
}

test "the walk and the lists cover more tests than the opening shows" with scenarios {
  with_study(
    """
      test,min,max,unit
      LEAK_01,,10,nA
      LEAK_02,,10,nA
      LEAK_03,,10,nA
      LEAK_04,,10,nA
      LEAK_05,,10,nA
      LEAK_06,,10,nA
      LEAK_07,,10,nA
      LEAK_08,,10,nA
      LEAK_09,,10,nA
      LEAK_10,,10,nA
      LEAK_11,,10,nA
      LEAK_12,,10,nA

      """,
    """
      test,repeatability
      LEAK_01,1
      LEAK_02,1
      LEAK_03,1
      LEAK_04,1
      LEAK_05,1
      LEAK_06,1
      LEAK_07,1
      LEAK_08,1
      LEAK_09,1
      LEAK_10,1
      LEAK_11,1
      LEAK_12,1

      """,
    """
      part,LEAK_01,LEAK_02,LEAK_03,LEAK_04,LEAK_05,LEAK_06,LEAK_07,LEAK_08,LEAK_09,LEAK_10,LEAK_11,LEAK_12
      1,5,5,5,5,5,5,5,5,5,5,5,9.5
      2,5,5,5,5,5,5,5,5,5,5,5,9.5
      3,5,5,5,5,9.5,5,9.5,5,5,5,5,5
      4,5,5,5,5,5,5,5,5,5,5,5,5

      """,
    () => {
      expect_transcript(
        study_files,
        "accept leak\nnext\naccept\ny\nshow LEAK_11\nnext\nnext\nlist 3\nlist\n",
        0,
        """
          Loaded 12 tests and 4 parts. Type help for the commands.

           #  Test     Parts lost  At spec  At proposed  Decision
           1  LEAK_12           2  100.00%       50.00%  undecided
           2  LEAK_05           1  100.00%       75.00%  undecided
           3  LEAK_07           1  100.00%       75.00%  undecided
           4  LEAK_01           0  100.00%      100.00%  undecided
           5  LEAK_02           0  100.00%      100.00%  undecided
           6  LEAK_03           0  100.00%      100.00%  undecided
           7  LEAK_04           0  100.00%      100.00%  undecided
           8  LEAK_06           0  100.00%      100.00%  undecided
           9  LEAK_08           0  100.00%      100.00%  undecided
          10  LEAK_09           0  100.00%      100.00%  undecided
          ... and 2 more. Type list for all.

          LEAK_12: rank 1 of 12, guardband 1 nA
                      Lower  Upper  Passing    Yield      Change
            Spec       none     10      4/4  100.00%
            Proposed   none      9      2/4   50.00%  -50.00 pts
          LEAK_12> accept leak
          12 tests match "leak": LEAK_01, LEAK_02, LEAK_03, LEAK_04, LEAK_05, LEAK_06, LEAK_07, LEAK_08, ...
          LEAK_12> next

          LEAK_05: rank 2 of 12, guardband 1 nA
                      Lower  Upper  Passing    Yield      Change
            Spec       none     10      4/4  100.00%
            Proposed   none      9      3/4   75.00%  -25.00 pts
          LEAK_05> accept
          Accept LEAK_05 up to 9 nA, for a yield of 75.00% (-25.00 pts)? [y/N] y
          Accepted LEAK_05 up to 9 nA.

          LEAK_07: rank 3 of 12, guardband 1 nA
                      Lower  Upper  Passing    Yield      Change
            Spec       none     10      4/4  100.00%
            Proposed   none      9      3/4   75.00%  -25.00 pts
          LEAK_07> show LEAK_11

          LEAK_11: rank 12 of 12, guardband 1 nA
                      Lower  Upper  Passing    Yield    Change
            Spec       none     10      4/4  100.00%
            Proposed   none      9      4/4  100.00%  0.00 pts
          LEAK_11> next

          LEAK_12: rank 1 of 12, guardband 1 nA
                      Lower  Upper  Passing    Yield      Change
            Spec       none     10      4/4  100.00%
            Proposed   none      9      2/4   50.00%  -50.00 pts
          LEAK_12> next

          LEAK_07: rank 3 of 12, guardband 1 nA
                      Lower  Upper  Passing    Yield      Change
            Spec       none     10      4/4  100.00%
            Proposed   none      9      3/4   75.00%  -25.00 pts
          LEAK_07> list 3
          #  Test     Parts lost  At spec  At proposed  Decision
          1  LEAK_12           2  100.00%       50.00%  undecided
          2  LEAK_05           1  100.00%       75.00%  accepted
          3  LEAK_07           1  100.00%       75.00%  undecided
          ... and 9 more. Type list for all.
          LEAK_07> list
           #  Test     Parts lost  At spec  At proposed  Decision
           1  LEAK_12           2  100.00%       50.00%  undecided
           2  LEAK_05           1  100.00%       75.00%  accepted
           3  LEAK_07           1  100.00%       75.00%  undecided
           4  LEAK_01           0  100.00%      100.00%  undecided
           5  LEAK_02           0  100.00%      100.00%  undecided
           6  LEAK_03           0  100.00%      100.00%  undecided
           7  LEAK_04           0  100.00%      100.00%  undecided
           8  LEAK_06           0  100.00%      100.00%  undecided
           9  LEAK_08           0  100.00%      100.00%  undecided
          10  LEAK_09           0  100.00%      100.00%  undecided
          11  LEAK_10           0  100.00%      100.00%  undecided
          12  LEAK_11           0  100.00%      100.00%  undecided

          Test     Decision  Lower  Upper  Unit  At spec     Now      Change  Note
          LEAK_05  accepted   none      9  nA    100.00%  75.00%  -25.00 pts
          Undecided, and left at spec limits: 11 tests
          Total yield at spec: 100.00% (4/4)
          Total yield now:     75.00% (3/4)
          Total yield change:  -25.00 pts

          """,
      )
    },
  )
}

test "a test with no room can only be set aside, and an open side takes any limit" with scenarios {
  with_study(
    "test,min,max,unit\nNF,0,1,dB\nIDD,,2.5,uA\n",
    "test,repeatability\nNF,0.6\nIDD,0.2\n",
    "NF,IDD\n0.5,2\n0.2,2.4\n1.1,0.4\n0.9,2.3\n",
    () => {
      expect_transcript(
        study_files,
        "accept\nlimits 0.5 0.5\naside redo the gauge study\nupper none\nlower 0.5\ny\nshow\nlower none\ny\nshow NF\n",
        0,
        """
          Loaded 2 tests and 4 parts. Type help for the commands.

          #  Test  Parts lost  At spec  At proposed  Decision
          1  NF             3   75.00%        0.00%  undecided
          2  IDD            1  100.00%       75.00%  undecided

          NF: rank 1 of 2, guardband 0.6 dB
                      Lower  Upper  Passing   Yield      Change
            Spec          0      1      3/4  75.00%
            Proposed    0.6    0.4      0/4   0.00%  -75.00 pts
            The guardband leaves no room between the limits, so none can be accepted.
          NF> accept
          Refused: NF needs a lower limit of at least 0.6 dB and an upper limit of at most 0.4 dB, so it can only be set aside.
          NF> limits 0.5 0.5
          Refused: NF needs a lower limit of at least 0.6 dB and an upper limit of at most 0.4 dB, so it can only be set aside.
          NF> aside redo the gauge study
          Set NF aside. It keeps its spec limits.

          IDD: rank 2 of 2, guardband 0.2 uA
                      Lower  Upper  Passing    Yield      Change
            Spec       none    2.5      4/4  100.00%
            Proposed   none    2.3      3/4   75.00%  -25.00 pts
          IDD> upper none
          Refused: the upper limit of IDD must be at most 2.3 uA, its spec maximum minus the guardband.
          IDD> lower 0.5
          Accept IDD from 0.5 to 2.3 uA, for a yield of 50.00% (-50.00 pts)? [y/N] y
          Accepted IDD from 0.5 to 2.3 uA.
          Every test has a decision. Type done to finish.
          IDD> show

          IDD: rank 2 of 2, guardband 0.2 uA
                      Lower  Upper  Passing    Yield      Change
            Spec       none    2.5      4/4  100.00%
            Proposed   none    2.3      3/4   75.00%  -25.00 pts
            Accepted    0.5    2.3      2/4   50.00%  -50.00 pts
          IDD> lower none
          Accept IDD up to 2.3 uA, for a yield of 75.00% (-25.00 pts)? [y/N] y
          Accepted IDD up to 2.3 uA.
          Every test has a decision. Type done to finish.
          IDD> show NF

          NF: rank 1 of 2, guardband 0.6 dB
                      Lower  Upper  Passing   Yield      Change
            Spec          0      1      3/4  75.00%
            Proposed    0.6    0.4      0/4   0.00%  -75.00 pts
            The guardband leaves no room between the limits, so none can be accepted.
            Set aside: redo the gauge study

          Test  Decision   Lower  Upper  Unit  At spec     Now      Change  Note
          NF    set aside      0      1  dB     75.00%  75.00%    0.00 pts  redo the gauge study
          IDD   accepted    none    2.3  uA    100.00%  75.00%  -25.00 pts
          Total yield at spec: 75.00% (3/4)
          Total yield now:     50.00% (2/4)
          Total yield change:  -25.00 pts

          """,
      )
    },
  )
}
