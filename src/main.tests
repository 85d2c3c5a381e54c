// Whole reviews, from the opening to the final table.
import server/scenarios { run_command }
import ./helpers/studies { two_lots, with_three_tests }

test "the session ends with the decisions and the total" with scenarios {
  with_three_tests(() => {
    for ending in ["done\n", ""] {
      result = run_command(two_lots, input: "aside ask design\nupper 7.5\ny\n{ending}")
      expect result.exit_code == 0
      expect result.stdout.ends_with("""

        Test  Decision   Lower  Upper  Unit  At spec     Now      Change  Note
        VOUT  set aside      0     10  V      80.00%  80.00%    0.00 pts  ask design
        IDD   accepted    none    7.5  mA     60.00%  40.00%  -20.00 pts
        Undecided, and left at spec limits: 1 test
        Total yield at spec: 80.00% (4/5)
        Total yield now:     60.00% (3/5)
        Total yield change:  -20.00 pts

        """)
    }
  })
}
