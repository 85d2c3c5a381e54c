# Guardband Review Console

Walks you through the tests whose new guardbands cost the most yield. For each one you accept the
proposed limits, type different ones, or set the test aside with a note. Any limit that's wider than
the spec less the guardband is refused. The session ends with a table of your decisions and the
total yield change.

## Running it

    stet build -o tmp/guardband
    tmp/guardband sample/specs.csv sample/gauge.csv sample/lot_*.csv

It lists the ten costliest tests, and starts at the first:

    IDD_SLEEP: rank 1 of 6, guardband 0.2 uA
                Lower  Upper  Passing   Yield     Change
      Spec       none    2.5    49/50  98.00%
      Proposed   none    2.3    45/50  90.00%  -8.00 pts
    IDD_SLEEP> upper 2.4
    Refused: the upper limit of IDD_SLEEP must be at most 2.3 uA, its spec maximum minus the guardband.
    IDD_SLEEP> accept
    Accept IDD_SLEEP up to 2.3 uA, for a yield of 90.00% (-8.00 pts)? [y/N] y
    Accepted IDD_SLEEP up to 2.3 uA.

| Command | What it does |
|-|-|
| `accept [TEST]` | Accepts the proposed limits |
| `lower LIMIT`, `upper LIMIT`, `limits LOWER UPPER` | Accepts different limits |
| `aside NOTE` | Sets the test aside, at its spec limits |
| `reopen [TEST]` | Takes back a decision |
| `show [TEST]`, `next` | Goes to a test, or to the next undecided one |
| `list [COUNT]`, `summary`, `help` | Prints the ranking, the decisions so far, or the commands |
| `done`, or Ctrl-D | Ends the session, and prints the summary |

Tab completes commands and test names, so `slp` and Tab gives `show IDD_SLEEP`. Up and Ctrl-R recall
this session's commands, and Ctrl-C drops the line or the question.

Nothing is saved. To keep the final table, add `> decisions.txt`, and the rest stays on the screen.
Commands can also be piped in, with a line for each confirmation, and the output is then a transcript:

    printf 'accept VREF\ny\n' | tmp/guardband sample/specs.csv sample/gauge.csv sample/lot_*.csv

## The files

All are UTF-8 CSV with a heading row, and other columns are ignored. sample/ has made-up ones.

| File | Columns |
|-|-|
| Specs | `test`, `min`, `max`, and optionally `unit`. Leave `min` or `max` empty for a one-sided spec |
| Gauge study | `test` and `repeatability`, in the test's unit. **That figure is the guardband** |
| Each lot | One for each test, with a row for each part. An empty cell means that it wasn't measured |

Numbers are exact decimals, such as `3.3` or `2.5e-6`. A limit or a repeatability can have 15 digits
before the point and 21 after, and a measurement can have any number. Twenty million measurements
load in about 3 seconds and 460 MB.

## What's proved

- No accepted lower limit is below the spec minimum plus the guardband, and no accepted upper limit
  is above the spec maximum minus it. So a part that's out of spec can't pass them, as long as the
  tester is off by no more than the guardband.
- Limits are refused only if they break that rule or cross each other, and the bound that's worked
  out for the refusal is the allowed one.
- A test's yield is the count of measured parts within the limits, out of the count of all parts.
- The ranking has every test once, and never puts one above another that loses more yield. That loss
  is the number of parts within the test's spec that its proposed limits reject.
- The total yield counts each part once, and accepted limits never raise it.
- Deciding one test changes no other, and limits are accepted only after a question is confirmed.

## What's only tested

Reading the files, numbers, commands and answers, applying a command to the right test, completion
and history, and everything that's printed, including the rounding of percentages. Whole sessions are
compared with a plain model, and keys are tried on a simulated terminal.
