# Guardband Review Console

This program helps a product engineer decide, test by test, whether tighter test limits are worth the
yield that they cost.

A tester never measures exactly, so a part that's just out of spec can read as just inside it. A
**guardband** prevents that, by moving each test limit inward from the spec by the amount that the
tester may be off. If the spec allows up to 2.5 uA and the tester repeats to within 0.2 uA, the limit
becomes 2.3 uA. The price is that good parts between 2.3 and 2.5 uA are now rejected, which lowers the
**yield**, the share of parts that pass.

The console ranks your tests by how many good parts their guardbands would reject, and walks you
through them, costliest first. For each one you accept the proposed limits, type different ones, or set
the test aside with a note. It refuses any limit that's wider than the guardband allows. The session
ends with a table of your decisions and the total yield change.

## Running a review

You need your spec limits, a gauge study that gives each test's repeatability, and the measurements
from one or more lots. The folder sample/ has made-up files of each kind. From the top of this project,
build the program and start it:

    stet build -o tmp/guardband
    tmp/guardband sample/specs.csv sample/gauge.csv sample/lot_*.csv

In this session, the engineer tries a limit that's too wide, accepts the proposed one instead, and
finishes. To follow along, type what comes after each `>`, and answer the question with `y`.

    Loaded 6 tests and 50 parts. Type help for the commands.

    #  Test        Parts lost  At spec  At proposed  Decision
    1  IDD_SLEEP            4   98.00%       90.00%  undecided
    2  PSRR_1KHZ            2   98.00%       94.00%  undecided
    3  VREF                 0  100.00%      100.00%  undecided
    4  IDD_ACTIVE           0  100.00%      100.00%  undecided
    5  VOUT_3V3             0  100.00%      100.00%  undecided
    6  OSC_FREQ             0  100.00%      100.00%  undecided

    IDD_SLEEP: rank 1 of 6, guardband 0.2 uA
                Lower  Upper  Passing   Yield     Change
      Spec       none    2.5    49/50  98.00%
      Proposed   none    2.3    45/50  90.00%  -8.00 pts
    IDD_SLEEP> upper 2.4
    Refused: the upper limit of IDD_SLEEP must be at most 2.3 uA, its spec maximum minus the guardband.
    IDD_SLEEP> accept
    Accept IDD_SLEEP up to 2.3 uA, for a yield of 90.00% (-8.00 pts)? [y/N] y
    Accepted IDD_SLEEP up to 2.3 uA.

    PSRR_1KHZ: rank 2 of 6, guardband 0.8 dB
                Lower  Upper  Passing   Yield     Change
      Spec         60   none    49/50  98.00%
      Proposed   60.8   none    47/50  94.00%  -4.00 pts
    PSRR_1KHZ> done

    Test       Decision  Lower  Upper  Unit  At spec     Now     Change  Note
    IDD_SLEEP  accepted   none    2.3  uA     98.00%  90.00%  -8.00 pts
    Undecided, and left at spec limits: 5 tests
    Total yield at spec: 96.00% (48/50)
    Total yield now:     88.00% (44/50)
    Total yield change:  -8.00 pts

| Command | What it does |
|-|-|
| `accept [TEST]` | Accepts the proposed limits |
| `lower LIMIT`, `upper LIMIT`, `limits LOWER UPPER` | Accepts different limits |
| `aside NOTE` | Sets the current test aside, at its spec limits |
| `reopen [TEST]` | Takes back a decision |
| `show [TEST]`, `next` | Goes to a test, or to the next undecided one |
| `list [COUNT]`, `summary`, `help` | Prints the ranking, the decisions so far, or the commands |
| `done`, or Ctrl-D | Ends the session, and prints the summary |

You're asked to confirm any limits, and only `y` or `yes` does so. The side that `lower` or `upper`
leaves out stays as it was accepted, or else as proposed. A test that you set aside or never decide
keeps its spec limits.

A TEST is a whole name, or a fragment whose letters just one name has, in the order typed. Spaces in a
fragment are ignored, so `idd slp` finds IDD_SLEEP, and `slp idd` doesn't. Tab completes commands and
test names, so `slp` and Tab gives `show IDD_SLEEP`. Up and Ctrl-R recall this session's commands, and
Ctrl-C drops the line or the question.

To keep the final table, add `> decisions.txt`, and the rest stays on the screen. You can also pipe
commands in, with a line for each confirmation, and the output is then a transcript:

    printf 'accept VREF\ny\n' | tmp/guardband sample/specs.csv sample/gauge.csv sample/lot_*.csv

### What may surprise you

- **`aside` takes no TEST,** and replaces the current test's accepted limits without asking. As a
  safeguard, it's refused if the note starts with another test's whole name: `show` that test first, or
  reword the note. But `aside VREF: noisy` gets past that, because of the colon.
- **`reopen 3` doesn't mean the third test in the list.** The 3 is a fragment, so in sample/ it takes
  back the decision on VOUT_3V3, without asking.
- **Piped commands go on after a mistake,** and the program still exits with 0. After a misspelled
  `show`, the next `aside` sets aside whichever test was current.
- **Lines that you paste together become one command,** in a terminal that marks pastes. Pipe them in
  instead.
- **With `2>&1 | tee log`, Ctrl-C loses the review.** There's no line editing then, so Ctrl-C ends `tee`,
  and the program ends at its next reply, with no final table. A plain `| tee log` is safe.
- **The total can hide an unmeasured test.** A part that a test didn't measure doesn't pass that test.
  But in the total, a part passes if it has any measurement and none is outside its limits. So a test
  with an empty column has a yield of 0%, while the total can be 100%, and only its card says why.

## Rounding the proposals

If your tester takes only a few significant digits, give their number, from 1 to 15:

    tmp/guardband --digits 3 sample/specs.csv sample/gauge.csv sample/lot_*.csv

Each proposed limit is then the nearest number of that many digits **that the guardband allows**. So a
lower limit goes up and an upper one goes down: lower limits of 1.18883217 and 1.1849 both become 1.19,
since 1.18 would be too wide. Very few digits can cost nearly every part, as the test's card will show.
If the guardband has room, but not for any such number, the proposal isn't rounded, and the card says so.

The rounded limits are used on the card, in the ranking, by `accept`, and for the side that `lower` or
`upper` leaves as proposed. So `lower 1.2111` is refused as crossed if the proposed upper limit was
rounded to 1.21, though `limits 1.2111 1.2111` is allowed. Nothing else is rounded, so you can still
type a limit right on the exact bound, and refusals and saved limits keep all their digits. The option
isn't remembered between runs.

## Saving and resuming

Nothing is saved unless you name a file for the decisions:

    tmp/guardband --decisions decisions.csv sample/specs.csv sample/gauge.csv sample/lot_*.csv

The file is UTF-8 CSV, with a row for every test, in the specs' order, and the limits that are in force:

    test,decision,lower,upper,unit,note
    VREF,accepted,1.1888,1.2112,V,
    IDD,set aside,,2.5,uA,"noisy, redo"
    GAIN,undecided,58,,dB,

It's written at the start, and before the reply to each acceptance, `aside` and `reopen`. If that
fails, the reply is `Not saved, so nothing changed: ` and the reason, and you stay where you were. A
save also fails if something else has changed the file's contents, so quit and resume to pick those
up. Two consoles on one machine take turns, but an editor's save in the very instant that the file is
replaced can be lost.

Run the same command to resume, at the highest ranked undecided test. A missing or empty file starts
afresh. Saved limits count as confirmed, and stay as they are if the guardband has shrunk. Yields and
the ranking come from today's inputs.

You may edit the file between runs. Its rows may be in any order, and a test that's left out is
undecided. Limits and units are read only from accepted rows, and notes only from rows set aside.
**Anything else that you add by hand is erased as soon as the console starts,** such as a note on an
accepted row, or a limit on an undecided one.

If neither the specs nor the gauge study gives a test a unit, its accepted row keeps the unit that it
was saved with, unseen, until you accept, set aside or reopen that test. A row that was saved with no
unit resumes, and takes today's.

A decision no longer holds if its test isn't in the specs, if it was accepted in another unit than the
test's, or if its limits would be refused today:

    No longer holds: the upper limit of IDD must be at most 2.2 uA, its spec maximum minus the guardband.
    Drop 1 saved decision? [y/N]

Anything but a yes, including Ctrl-C, exits with 2, and leaves the file untouched. So does a bad file,
such as one with any other headings, a test listed twice, an unknown decision, an accepted limit that
isn't a number, or a row set aside with no note.

## The input files

The input files are UTF-8 CSV with a heading row, and other columns are ignored. Rows whose cells are
all blank are skipped, even above the headings, here and in the decisions file.

| File | Columns |
|-|-|
| Specs | `test`, `min`, `max`, and optionally `unit`. Leave `min` or `max` empty for a one-sided spec |
| Gauge study | `test`, `repeatability`, and optionally `unit` |
| Each lot | One for each test, with a row for each part. An empty cell means that it wasn't measured |

**The guardband is the repeatability itself,** in the test's unit, and not a multiple of it. If your
floor guards by three sigma, put three sigma in the gauge study.

In the specs and the gauge study, the unit column is the one headed `unit`, or `units` if the file has
no `unit`, in any case. **No other heading counts**, so units under `uom` or `unit(s)` go unchecked.

Units aren't converted. If both files give a test a unit, the two must be the same text, or the
program stops with exit code 2. Case counts, so `mV`, `MV` and `V` all differ. If either file leaves
the unit out, nothing is compared. A test's unit is its spec's, or else its gauge row's, and that's the
one on the screen, in the decisions file and for resuming.

**Every row of a lot that isn't blank is a part.** So take out copied lots, and rows such as LSL, USL
or Mean, before you load them. Nothing warns you if you don't.

Numbers are exact decimals, such as `3.3` or `2.5e-6`. A limit can have 15 digits before the point
and 21 after, and is never rounded as it's read. A repeatability with more places is rounded up to 21,
and can then have 15 digits before the point. A measurement can have any number of digits. Twenty
million measurements load in about 3 seconds and 460 MB.

## What's proved

The compiler proves these statements for every input. They're about what the program works out, after
it has read your files and commands and before it prints anything. The next section says what they
leave out.

**Limits**

- No accepted limit is wider than the spec less the guardband, whether it was proposed, typed or
  resumed. So a part that's out of spec can't pass, if the tester is off by no more than the guardband.
- Limits are refused only if they're too wide or cross each other, whatever `--digits` is. A refusal for
  being too wide has the allowed bound.
- Each guardband comes from its test's own row of the gauge study, and never from a row in another unit
  than the test's.
- A proposal, rounded or not, is never too wide, and leaves an open side open. If the exact one could be
  accepted, so can the rounded one.
- Rounding a number up or down to N digits, or up to 21 places, gives the closest such number on that side.

**Yields and the ranking**

- A test's yield is the count of measured parts within its limits, out of all parts. The total counts
  each part once, and accepted limits never raise it.
- The ranking has every test once, and never puts one above another that loses more good parts. Tied
  tests keep the order of the specs. A test's rank, its card and `accept` use the same proposal.
- The session starts at the highest ranked undecided test. After `next`, an acceptance or an `aside`, it
  goes to the nearest undecided test down the ranking, and round from the top, if there's one left.

**Commands and confirmation**

- No command is skipped. Each applies to the current test or the one that its TEST finds, and a whole
  name, in any case, never finds a test that's called something else.
- No command changes two tests' decisions. A refusal, a mistake or a command that only looks changes none.
- If you ask for limits that the guardband allows, you're asked about them before the next prompt,
  unless the input ends or fails first, or the terminal fails.
- New limits are accepted only after a yes, and they're the ones that you just asked for, on that test.
  Each yes accepts them once, unless they can't be saved.
- In piped input, or at a terminal without line editing, a line reaches the console as it was typed,
  and only y or yes, in any case, is a yes. (A leading byte-order mark is dropped, and bytes that aren't
  UTF-8 are replaced.)
- Without line editing, a question gets no answer once a Ctrl-C has been noticed, and the input that
  arrived with the Ctrl-C is kept for the next line.

**Saving and resuming**

- With `--decisions`, a decision is made only after a save of exactly the resulting decisions has
  succeeded. If the save fails, you're at the same test with the same decisions.
- A save only replaces the file if it's found to be as this run last read or wrote it.
- Each test resumes with its saved decision if that still holds, and is otherwise undecided. No saved
  decision is dropped unless it was listed and you agreed.
- Limits are accepted in their test's unit, and never resume if their saved unit contradicts the test's.

## What's only tested

- **Reading.** Tests cover how files and commands are read, including which column gives a unit, which
  unit a test gets, which side a typed limit is for, and that a repeatability is rounded up.
- **Printing.** They cover all that's printed, such as whether a card or a question shows the right
  numbers, and how percentages are rounded.
- **Proposals.** They check that you're offered the proposal for that test's spec, rounded inward to
  the digits that you gave, and which proposals are left unrounded.
- **Names.** They check what a fragment or Tab finds, and which notes `aside` refuses.
- **The terminal.** They cover the line editor, with its history and what it takes for a yes. They also
  check that a Ctrl-C is noticed before the line that's typed after it.
- **Keeping decisions.** They check that decisions last from one command to the next, including after a
  no, and that the decisions file reads back exactly, units included. They also check that the file is
  whole however the program stops, that a save which fails partway is undone, and that a decision which
  still holds is never listed for dropping.

Generated sessions, some of them saved and resumed, are compared word for word with a separate, plain
model. Keys are tried on a simulated terminal, and saving is tried with kills, power cuts, a failing disk
and three consoles at once. Scripts give the built program 500 tests on 10,000 parts, 10,000 lots and
100,000 saved decisions, and press Ctrl-C at a real terminal.

Nothing rules out a crash or a hang. The program checks as it runs that each part has one cell for each
test, and that indexes and sums are in range. A bug there would stop it without the final table.

To run the proofs and the tests, use `stet prove --thorough` and `stet test --thorough --scripts`.
AGENTS.md is a map of the code.
