// These tests run the real main with --digits. The whole transcripts are as the owner gave them.
import server/scenarios { read_file, run_command }
import ./helpers/tool { expect_transcript, study_files, with_decisions, with_study }

// Each proposal has nine digits until it's rounded.
fn with_long_guardbands(scene: fn()) {
  with_study(
    """
      test,min,max,unit
      IDD,,2.5,uA
      VREF,1.188,1.212,V
      GAIN,58,,dB

      """,
    """
      test,repeatability
      IDD,0.18765432
      VREF,0.00083217
      GAIN,0.4567891

      """,
    """
      part,IDD,VREF,GAIN
      1,2.1,1.2,60
      2,2.4,1.1889,61
      3,2.312,1.2111,59
      4,2.35,1.189,62
      5,1.9,1.1885,58.46
      6,2.0,1.205,58.2
      7,2.6,1.2,60
      8,2.2,1.195,63
      9,2.05,1.21,60.5
      10,2.15,1.201,59.5

      """,
    scene,
  )
}

test "the rounded limits are ranked, shown and accepted" with scenarios {
  with_long_guardbands(() => {
    expect_transcript("--digits 4 {study_files}", "accept\ny\naccept\ny\naccept\nn\ndone\n", 0, """
      Loaded 3 tests and 10 parts. Type help for the commands.

      #  Test  Parts lost  At spec  At proposed  Decision
      1  VREF           3  100.00%       70.00%  undecided
      2  IDD            2   90.00%       70.00%  undecided
      3  GAIN           1  100.00%       90.00%  undecided

      VREF: rank 1 of 3, guardband 0.00083217 V
                  Lower  Upper  Passing    Yield      Change
        Spec      1.188  1.212    10/10  100.00%
        Proposed  1.189  1.211     7/10   70.00%  -30.00 pts
      VREF> accept
      Accept VREF from 1.189 to 1.211 V, for a yield of 70.00% (-30.00 pts)? [y/N] y
      Accepted VREF from 1.189 to 1.211 V.

      IDD: rank 2 of 3, guardband 0.18765432 uA
                  Lower  Upper  Passing   Yield      Change
        Spec       none    2.5     9/10  90.00%
        Proposed   none  2.312     7/10  70.00%  -20.00 pts
      IDD> accept
      Accept IDD up to 2.312 uA, for a yield of 70.00% (-20.00 pts)? [y/N] y
      Accepted IDD up to 2.312 uA.

      GAIN: rank 3 of 3, guardband 0.4567891 dB
                  Lower  Upper  Passing    Yield      Change
        Spec         58   none    10/10  100.00%
        Proposed  58.46   none     9/10   90.00%  -10.00 pts
      GAIN> accept
      Accept GAIN from 58.46 dB up, for a yield of 90.00% (-10.00 pts)? [y/N] n
      Not accepted.
      GAIN> done

      Test  Decision  Lower  Upper  Unit  At spec     Now      Change  Note
      VREF  accepted  1.189  1.211  V     100.00%  70.00%  -30.00 pts
      IDD   accepted   none  2.312  uA     90.00%  70.00%  -20.00 pts
      Undecided, and left at spec limits: 1 test
      Total yield at spec: 90.00% (9/10)
      Total yield now:     50.00% (5/10)
      Total yield change:  -40.00 pts

      """)
  })
}

test "typed limits keep their digits, and the other side is rounded" with scenarios {
  with_long_guardbands(() => {
    expect_transcript(
      "--digits 3 {study_files}",
      "show VREF\nlower 1.19234\ny\nshow VREF\nupper 1.20567\ny\nshow GAIN\nupper 62.125\ny\n",
      0,
      """
        Loaded 3 tests and 10 parts. Type help for the commands.

        #  Test  Parts lost  At spec  At proposed  Decision
        1  VREF           4  100.00%       60.00%  undecided
        2  IDD            3   90.00%       60.00%  undecided
        3  GAIN           2  100.00%       80.00%  undecided

        VREF: rank 1 of 3, guardband 0.00083217 V
                    Lower  Upper  Passing    Yield      Change
          Spec      1.188  1.212    10/10  100.00%
          Proposed   1.19   1.21     6/10   60.00%  -40.00 pts
        VREF> show VREF

        VREF: rank 1 of 3, guardband 0.00083217 V
                    Lower  Upper  Passing    Yield      Change
          Spec      1.188  1.212    10/10  100.00%
          Proposed   1.19   1.21     6/10   60.00%  -40.00 pts
        VREF> lower 1.19234
        Accept VREF from 1.19234 to 1.21 V, for a yield of 60.00% (-40.00 pts)? [y/N] y
        Accepted VREF from 1.19234 to 1.21 V.

        IDD: rank 2 of 3, guardband 0.18765432 uA
                    Lower  Upper  Passing   Yield      Change
          Spec       none    2.5     9/10  90.00%
          Proposed   none   2.31     6/10  60.00%  -30.00 pts
        IDD> show VREF

        VREF: rank 1 of 3, guardband 0.00083217 V
                      Lower  Upper  Passing    Yield      Change
          Spec        1.188  1.212    10/10  100.00%
          Proposed     1.19   1.21     6/10   60.00%  -40.00 pts
          Accepted  1.19234   1.21     6/10   60.00%  -40.00 pts
        VREF> upper 1.20567
        Accept VREF from 1.19234 to 1.20567 V, for a yield of 50.00% (-50.00 pts)? [y/N] y
        Accepted VREF from 1.19234 to 1.20567 V.

        IDD: rank 2 of 3, guardband 0.18765432 uA
                    Lower  Upper  Passing   Yield      Change
          Spec       none    2.5     9/10  90.00%
          Proposed   none   2.31     6/10  60.00%  -30.00 pts
        IDD> show GAIN

        GAIN: rank 3 of 3, guardband 0.4567891 dB
                    Lower  Upper  Passing    Yield      Change
          Spec         58   none    10/10  100.00%
          Proposed   58.5   none     8/10   80.00%  -20.00 pts
        GAIN> upper 62.125
        Accept GAIN from 58.5 to 62.125 dB, for a yield of 70.00% (-30.00 pts)? [y/N] y
        Accepted GAIN from 58.5 to 62.125 dB.

        IDD: rank 2 of 3, guardband 0.18765432 uA
                    Lower  Upper  Passing   Yield      Change
          Spec       none    2.5     9/10  90.00%
          Proposed   none   2.31     6/10  60.00%  -30.00 pts

        Test  Decision    Lower    Upper  Unit  At spec     Now      Change  Note
        VREF  accepted  1.19234  1.20567  V     100.00%  50.00%  -50.00 pts
        GAIN  accepted     58.5   62.125  dB    100.00%  70.00%  -30.00 pts
        Undecided, and left at spec limits: 1 test
        Total yield at spec: 90.00% (9/10)
        Total yield now:     20.00% (2/10)
        Total yield change:  -70.00 pts

        """,
    )
  })
}

test "large, small, negative and zero limits are rounded" with scenarios {
  with_study(
    """
      test,min,max,unit
      FOSC,,16160000,Hz
      VNEG,,-4.5,V
      VOH,2.4,,V
      ILEAK,,1e-7,A
      RISO,9.9,,MOhm
      VOS,-0.5,4,mV

      """,
    """
      test,repeatability
      FOSC,35678
      VNEG,0.125
      VOH,0.025
      ILEAK,3.456789e-9
      RISO,0.0996
      VOS,0.5

      """,
    """
      part,FOSC,VNEG,VOH,ILEAK,RISO,VOS
      1,16000000,-5,2.43,9.65e-8,10,0
      2,16110000,-4.628,3,2e-8,12,1
      3,16100000,-4.63,2.427,3e-8,9.9998,3.5
      4,16120000,-4.9,2.9,1e-8,15,2

      """,
    () => {
      expect_transcript(
        "--digits 3 {study_files}",
        "accept\ny\naccept\ny\naccept\ny\naccept\ny\naccept\ny\naccept\ny\n",
        0,
        """
          Loaded 6 tests and 4 parts. Type help for the commands.

          #  Test   Parts lost  At spec  At proposed  Decision
          1  FOSC            2  100.00%       50.00%  undecided
          2  VNEG            1  100.00%       75.00%  undecided
          3  VOH             1  100.00%       75.00%  undecided
          4  RISO            1  100.00%       75.00%  undecided
          5  ILEAK           0  100.00%      100.00%  undecided
          6  VOS             0  100.00%      100.00%  undecided

          FOSC: rank 1 of 6, guardband 35678 Hz
                      Lower     Upper  Passing    Yield      Change
            Spec       none  16160000      4/4  100.00%
            Proposed   none  16100000      2/4   50.00%  -50.00 pts
          FOSC> accept
          Accept FOSC up to 16100000 Hz, for a yield of 50.00% (-50.00 pts)? [y/N] y
          Accepted FOSC up to 16100000 Hz.

          VNEG: rank 2 of 6, guardband 0.125 V
                      Lower  Upper  Passing    Yield      Change
            Spec       none   -4.5      4/4  100.00%
            Proposed   none  -4.63      3/4   75.00%  -25.00 pts
          VNEG> accept
          Accept VNEG up to -4.63 V, for a yield of 75.00% (-25.00 pts)? [y/N] y
          Accepted VNEG up to -4.63 V.

          VOH: rank 3 of 6, guardband 0.025 V
                      Lower  Upper  Passing    Yield      Change
            Spec        2.4   none      4/4  100.00%
            Proposed   2.43   none      3/4   75.00%  -25.00 pts
          VOH> accept
          Accept VOH from 2.43 V up, for a yield of 75.00% (-25.00 pts)? [y/N] y
          Accepted VOH from 2.43 V up.

          RISO: rank 4 of 6, guardband 0.0996 MOhm
                      Lower  Upper  Passing    Yield      Change
            Spec        9.9   none      4/4  100.00%
            Proposed     10   none      3/4   75.00%  -25.00 pts
          RISO> accept
          Accept RISO from 10 MOhm up, for a yield of 75.00% (-25.00 pts)? [y/N] y
          Accepted RISO from 10 MOhm up.

          ILEAK: rank 5 of 6, guardband 0.000000003456789 A
                      Lower         Upper  Passing    Yield    Change
            Spec       none     0.0000001      4/4  100.00%
            Proposed   none  0.0000000965      4/4  100.00%  0.00 pts
          ILEAK> accept
          Accept ILEAK up to 0.0000000965 A, for a yield of 100.00% (0.00 pts)? [y/N] y
          Accepted ILEAK up to 0.0000000965 A.

          VOS: rank 6 of 6, guardband 0.5 mV
                      Lower  Upper  Passing    Yield    Change
            Spec       -0.5      4      4/4  100.00%
            Proposed      0    3.5      4/4  100.00%  0.00 pts
          VOS> accept
          Accept VOS from 0 to 3.5 mV, for a yield of 100.00% (0.00 pts)? [y/N] y
          Accepted VOS from 0 to 3.5 mV.
          Every test has a decision. Type done to finish.

          Test   Decision  Lower         Upper  Unit  At spec      Now      Change  Note
          FOSC   accepted   none      16100000  Hz    100.00%   50.00%  -50.00 pts
          VNEG   accepted   none         -4.63  V     100.00%   75.00%  -25.00 pts
          VOH    accepted   2.43          none  V     100.00%   75.00%  -25.00 pts
          RISO   accepted     10          none  MOhm  100.00%   75.00%  -25.00 pts
          ILEAK  accepted   none  0.0000000965  A     100.00%  100.00%    0.00 pts
          VOS    accepted      0           3.5  mV    100.00%  100.00%    0.00 pts
          Total yield at spec: 100.00% (4/4)
          Total yield now:     25.00% (1/4)
          Total yield change:  -75.00 pts

          """,
      )
    },
  )
}

test "saved limits keep their digits, and the option isn't remembered" with scenarios {
  with_long_guardbands(() => {
    type_limits_without_digits()
    accept_with_digits()
    resume_without_digits()
  })
}

fn type_limits_without_digits() {
  expect_transcript(with_decisions, "show VREF\nlimits 1.189123 1.210987\ny\n", 0, """
    Loaded 3 tests and 10 parts. Type help for the commands.

    #  Test  Parts lost  At spec  At proposed  Decision
    1  IDD            2   90.00%       70.00%  undecided
    2  VREF           1  100.00%       90.00%  undecided
    3  GAIN           1  100.00%       90.00%  undecided

    IDD: rank 1 of 3, guardband 0.18765432 uA
                Lower       Upper  Passing   Yield      Change
      Spec       none         2.5     9/10  90.00%
      Proposed   none  2.31234568     7/10  70.00%  -20.00 pts
    IDD> show VREF

    VREF: rank 2 of 3, guardband 0.00083217 V
                     Lower       Upper  Passing    Yield      Change
      Spec           1.188       1.212    10/10  100.00%
      Proposed  1.18883217  1.21116783     9/10   90.00%  -10.00 pts
    VREF> limits 1.189123 1.210987
    Accept VREF from 1.189123 to 1.210987 V, for a yield of 60.00% (-40.00 pts)? [y/N] y
    Accepted VREF from 1.189123 to 1.210987 V.

    GAIN: rank 3 of 3, guardband 0.4567891 dB
                     Lower  Upper  Passing    Yield      Change
      Spec              58   none    10/10  100.00%
      Proposed  58.4567891   none     9/10   90.00%  -10.00 pts

    Test  Decision     Lower     Upper  Unit  At spec     Now      Change  Note
    VREF  accepted  1.189123  1.210987  V     100.00%  60.00%  -40.00 pts
    Undecided, and left at spec limits: 2 tests
    Total yield at spec: 90.00% (9/10)
    Total yield now:     50.00% (5/10)
    Total yield change:  -40.00 pts

    """)
}

fn accept_with_digits() {
  expect_transcript("--digits 4 {with_decisions}", "show VREF\naccept IDD\ny\n", 0, """
    Loaded 3 tests and 10 parts. Type help for the commands.
    Resumed 1 decision.

    #  Test  Parts lost  At spec  At proposed  Decision
    1  VREF           3  100.00%       70.00%  accepted
    2  IDD            2   90.00%       70.00%  undecided
    3  GAIN           1  100.00%       90.00%  undecided

    IDD: rank 2 of 3, guardband 0.18765432 uA
                Lower  Upper  Passing   Yield      Change
      Spec       none    2.5     9/10  90.00%
      Proposed   none  2.312     7/10  70.00%  -20.00 pts
    IDD> show VREF

    VREF: rank 1 of 3, guardband 0.00083217 V
                   Lower     Upper  Passing    Yield      Change
      Spec         1.188     1.212    10/10  100.00%
      Proposed     1.189     1.211     7/10   70.00%  -30.00 pts
      Accepted  1.189123  1.210987     6/10   60.00%  -40.00 pts
    VREF> accept IDD
    Accept IDD up to 2.312 uA, for a yield of 70.00% (-20.00 pts)? [y/N] y
    Accepted IDD up to 2.312 uA.

    GAIN: rank 3 of 3, guardband 0.4567891 dB
                Lower  Upper  Passing    Yield      Change
      Spec         58   none    10/10  100.00%
      Proposed  58.46   none     9/10   90.00%  -10.00 pts

    Test  Decision     Lower     Upper  Unit  At spec     Now      Change  Note
    VREF  accepted  1.189123  1.210987  V     100.00%  60.00%  -40.00 pts
    IDD   accepted      none     2.312  uA     90.00%  70.00%  -20.00 pts
    Undecided, and left at spec limits: 1 test
    Total yield at spec: 90.00% (9/10)
    Total yield now:     50.00% (5/10)
    Total yield change:  -40.00 pts

    """)
}

fn resume_without_digits() {
  expect_transcript(with_decisions, "show IDD\n", 0, """
    Loaded 3 tests and 10 parts. Type help for the commands.
    Resumed 2 decisions.

    #  Test  Parts lost  At spec  At proposed  Decision
    1  IDD            2   90.00%       70.00%  accepted
    2  VREF           1  100.00%       90.00%  accepted
    3  GAIN           1  100.00%       90.00%  undecided

    GAIN: rank 3 of 3, guardband 0.4567891 dB
                     Lower  Upper  Passing    Yield      Change
      Spec              58   none    10/10  100.00%
      Proposed  58.4567891   none     9/10   90.00%  -10.00 pts
    GAIN> show IDD

    IDD: rank 1 of 3, guardband 0.18765432 uA
                Lower       Upper  Passing   Yield      Change
      Spec       none         2.5     9/10  90.00%
      Proposed   none  2.31234568     7/10  70.00%  -20.00 pts
      Accepted   none       2.312     7/10  70.00%  -20.00 pts

    Test  Decision     Lower     Upper  Unit  At spec     Now      Change  Note
    IDD   accepted      none     2.312  uA     90.00%  70.00%  -20.00 pts
    VREF  accepted  1.189123  1.210987  V     100.00%  60.00%  -40.00 pts
    Undecided, and left at spec limits: 1 test
    Total yield at spec: 90.00% (9/10)
    Total yield now:     50.00% (5/10)
    Total yield change:  -40.00 pts

    """)
}

test "any other count of digits is refused before anything is saved" with scenarios {
  digits = each("0", "16", "-1", "2.5", "1e1", "three", "99999999999999999999")
  saving = each("", "--decisions decisions.csv ")
  with_long_guardbands(() => {
    result = run_command("{saving}--digits {digits} {study_files}", input: "accept\ny\n")
    expect result.exit_code == 2 and result.stdout == "" and result.stderr.contains("--digits")
    expect read_file("decisions.csv") is none
  })
}

// The nearest number to 2.31234568 is 2.312346.
test "a proposal can be accepted even if the nearest number is too wide" with scenarios {
  with_long_guardbands(() => {
    output = run_command("--digits 7 {study_files}", input: "upper 2.312346\naccept\ny\n").stdout
    expect output.contains("\nRefused: the upper limit of IDD must be at most 2.31234568 uA,")
    expect output.contains("\nAccepted IDD up to 2.312345 uA.\n")
  })
}

test "limits that can't be rounded are proposed as they are, and the card says so" with scenarios {
  with_long_guardbands(() => {
    output =
      run_command("--digits 1 {study_files}", input: "show VREF\naccept\nn\nlower 1.2\ny\n").stdout
    expect output.contains("""
        Proposed  1.18883217  1.21116783     9/10   90.00%  -10.00 pts
        Not rounded, since the guardband allows no limit of 1 digit.
      VREF> accept
      Accept VREF from 1.18883217 to 1.21116783 V, for a yield of 90.00% (-10.00 pts)? [y/N] n
      """)
    expect output.contains("\nAccepted VREF from 1.2 to 1.21116783 V.\n")
    expect output.count("Not rounded") == 1
  })
}

test "limits that are wider than the rounded ones can be typed and resumed" with scenarios {
  with_long_guardbands(() => {
    command = "--digits 3 {with_decisions}"
    typed = run_command(command, input: "lower 1.2111\nlimits 1.18883217 1.2111\ny\n").stdout
    expect typed.contains("\nRefused: the lower limit of VREF would be above its upper limit.\n")
    expect typed.contains("\nAccepted VREF from 1.18883217 to 1.2111 V.\n")

    expect run_command(command, input: "accept\ny\n").stdout.contains("\nResumed 1 decision.\n")
    expect read_file("decisions.csv") == """
      test,decision,lower,upper,unit,note
      IDD,accepted,,2.31,uA,
      VREF,accepted,1.18883217,1.2111,V,
      GAIN,undecided,58,,dB,

      """
  })
}

test "one limit can cross a rounded proposal, though the pair is allowed" with scenarios {
  with_study(
    "test,min,max,unit\nVREF,1.188,1.212,V\nIDD,,2.5,uA\n",
    "test,repeatability\nVREF,0.0008\nIDD,0.51\n",
    "part,VREF,IDD\n1,1.2,0.9\n2,1.2,1.5\n3,1.2115,1\n4,1.19,1.99\n",
    () => {
      expect_transcript(
        "--digits 1 {study_files}",
        "upper 2\nlower 1.2\nlimits 1.2 1.99\ny\naccept\ny\n",
        0,
        """
          Loaded 2 tests and 4 parts. Type help for the commands.

          #  Test  Parts lost  At spec  At proposed  Decision
          1  IDD            2  100.00%       50.00%  undecided
          2  VREF           1  100.00%       75.00%  undecided

          IDD: rank 1 of 2, guardband 0.51 uA
                      Lower  Upper  Passing    Yield      Change
            Spec       none    2.5      4/4  100.00%
            Proposed   none      1      2/4   50.00%  -50.00 pts
          IDD> upper 2
          Refused: the upper limit of IDD must be at most 1.99 uA, its spec maximum minus the guardband.
          IDD> lower 1.2
          Refused: the lower limit of IDD would be above its upper limit.
          IDD> limits 1.2 1.99
          Accept IDD from 1.2 to 1.99 uA, for a yield of 50.00% (-50.00 pts)? [y/N] y
          Accepted IDD from 1.2 to 1.99 uA.

          VREF: rank 2 of 2, guardband 0.0008 V
                       Lower   Upper  Passing    Yield      Change
            Spec       1.188   1.212      4/4  100.00%
            Proposed  1.1888  1.2112      3/4   75.00%  -25.00 pts
            Not rounded, since the guardband allows no limit of 1 digit.
          VREF> accept
          Accept VREF from 1.1888 to 1.2112 V, for a yield of 75.00% (-25.00 pts)? [y/N] y
          Accepted VREF from 1.1888 to 1.2112 V.
          Every test has a decision. Type done to finish.

          Test  Decision   Lower   Upper  Unit  At spec     Now      Change  Note
          IDD   accepted     1.2    1.99  uA    100.00%  50.00%  -50.00 pts
          VREF  accepted  1.1888  1.2112  V     100.00%  75.00%  -25.00 pts
          Total yield at spec: 100.00% (4/4)
          Total yield now:     50.00% (2/4)
          Total yield change:  -50.00 pts

          """,
      )
    },
  )
}
