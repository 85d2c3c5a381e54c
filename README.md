# Guardband Review Console

This program helps a product engineer decide, test by test, whether tighter test limits are worth the
yield that they cost.

A tester never measures exactly, so a part that's just out of spec can read as just inside it. A
**guardband** prevents that, by moving each test limit inward from the spec by the amount that the
tester may be off. If the spec allows up to 2.5 uA and the tester repeats to within 0.2 uA, the limit
becomes 2.3 uA. The price is that good parts between 2.3 and 2.5 uA are now rejected, which lowers the
**yield**, the share of parts that pass.

The console ranks your tests by how many good parts their guardbands would reject, and walks you
through them, costliest first. For each one you accept the proposed limits, type different ones, or set
the test aside with a note. It refuses any limit that's wider than the guardband allows. The session
ends with a table of your decisions and the total yield change.

## Running a review

You need your spec limits, a gauge study that gives each test's repeatability, and the measurements
from one or more lots. The folder sample/ has made-up files of each kind. From the top of this project,
build the program and start it:

    stet build -o tmp/guardband
    tmp/guardband sample/specs.csv sample/gauge.csv sample/lot_*.csv

In this session, the engineer tries a limit that's too wide, accepts the proposed one instead, and
finishes. To follow along, type what comes after each `>`, and the `y`.

    Loaded 6 tests and 50 parts. Type help for the commands.

    #  Test        Parts lost  At spec  At proposed  Decision
    1  IDD_SLEEP            4   98.00%       90.00%  undecided
    2  PSRR_1KHZ            2   98.00%       94.00%  undecided
    3  VREF                 0  100.00%      100.00%  undecided
    4  IDD_ACTIVE           0  100.00%      100.00%  undecided
    5  VOUT_3V3             0  100.00%      100.00%  undecided
    6  OSC_FREQ             0  100.00%      100.00%  undecided

    IDD_SLEEP: rank 1 of 6, guardband 0.2 uA
                Lower  Upper  Passing   Yield     Change
      Spec       none    2.5    49/50  98.00%
      Proposed   none    2.3    45/50  90.00%  -8.00 pts
    IDD_SLEEP> upper 2.4
    Refused: the upper limit of IDD_SLEEP must be at most 2.3 uA, its spec maximum minus the guardband.
    IDD_SLEEP> accept
    Accept IDD_SLEEP up to 2.3 uA, for a yield of 90.00% (-8.00 pts)? [y/N] y
    Accepted IDD_SLEEP up to 2.3 uA.

    PSRR_1KHZ: rank 2 of 6, guardband 0.8 dB
                Lower  Upper  Passing   Yield     Change
      Spec         60   none    49/50  98.00%
      Proposed   60.8   none    47/50  94.00%  -4.00 pts
    PSRR_1KHZ> done

    Test       Decision  Lower  Upper  Unit  At spec     Now     Change  Note
    IDD_SLEEP  accepted   none    2.3  uA     98.00%  90.00%  -8.00 pts
    Undecided, and left at spec limits: 5 tests
    Total yield at spec: 96.00% (48/50)
    Total yield now:     88.00% (44/50)
    Total yield change:  -8.00 pts

| Command | What it does |
|-|-|
| `accept [TEST]` | Accepts the proposed limits |
| `lower LIMIT`, `upper LIMIT`, `limits LOWER UPPER` | Accepts different limits |
| `aside NOTE` | Sets the current test aside, at its spec limits |
| `reopen [TEST]` | Takes back a decision |
| `show [TEST]`, `next` | Goes to a test, or to the next undecided one |
| `list [COUNT]`, `summary`, `help` | Prints the ranking, the decisions so far, or the commands |
| `done`, or Ctrl-D | Ends the session, and prints the summary |

You're asked to confirm any limits, and only `y` or `yes` does so. The side that `lower` or `upper`
leaves out stays as it was accepted, or else as proposed. A test that you set aside or never decide
keeps its spec limits.

A TEST is a whole name, or a fragment whose letters just one name has, in the order typed. Spaces in a
fragment are ignored, so `idd slp` finds IDD_SLEEP, and `slp idd` doesn't. Tab completes commands and
test names, so `slp` and Tab gives `show IDD_SLEEP`. Up and Ctrl-R recall this session's commands, and
Ctrl-C drops the line or the question.

To keep the final table, add `> decisions.txt`, and the rest stays on the screen. You can also pipe
commands in, with a line for each confirmation, and the output is then a transcript:

    printf 'accept VREF\ny\n' | tmp/guardband sample/specs.csv sample/gauge.csv sample/lot_*.csv

### What may surprise you

- **`aside` takes no TEST,** and replaces the current test's accepted limits without asking. As a
  safeguard, it's refused if the note starts with another test's whole name: `show` that test first, or
  reword the note. But `aside VREF: noisy` gets past that, because of the colon.
- **`reopen 3` doesn't mean the third test in the list.** The 3 is a fragment, so in sample/ it takes
  back the decision on VOUT_3V3, without asking.
- **Piped commands go on after a mistake,** and the program still exits with 0. After a misspelled
  `show`, the next `aside` sets aside whichever test was current.
- **Lines that you paste together become one command,** in a terminal that marks pastes. Pipe them in
  instead.
- **With `2>&1 | tee log`, Ctrl-C loses the review.** There's no line editing then, so Ctrl-C ends `tee`,
  and the program ends at its next reply, with no final table. A plain `| tee log` is safe.
- **The total can hide an unmeasured test.** A part that a test didn't measure doesn't pass that test.
  But in the total, a part passes if it has any measurement and none is outside its limits. So a test
  with an empty column has a yield of 0%, while the total can be 100%, and only its card says why.

## Rounding the proposals

If your tester takes only a few significant digits, give their number, from 1 to 15:

    tmp/guardband --digits 3 sample/specs.csv sample/gauge.csv sample/lot_*.csv

Each proposed limit is then the nearest number of that many digits **that the guardband allows**. So a
lower limit goes up and an upper one goes down: lower limits of 1.18883217 and 1.1849 both become 1.19,
since 1.18 would be too wide. Very few digits can cost nearly every part, as the test's card will show.
If the guardband has room, but not for any such number, the proposal isn't rounded, and the card says so.

The rounded limits are used on the card, in the ranking, by `accept`, and for the side that `lower` or
`upper` leaves as proposed. So `lower 1.2111` is refused as crossed if the proposed upper limit was
rounded to 1.21, though `limits 1.2111 1.2111` is allowed. Nothing else is rounded, so you can still
type a limit right on the exact bound, and refusals and saved limits keep all their digits. The option
isn't remembered between runs.

## Saving and resuming

Nothing is saved unless you name a file for the decisions:

    tmp/guardband --decisions decisions.csv sample/specs.csv sample/gauge.csv sample/lot_*.csv

The file is UTF-8 CSV, with a row for every test, in the specs' order, and the limits that are in force:

    test,decision,lower,upper,unit,note
    VREF,accepted,1.1888,1.2112,V,
    IDD,set aside,,2.5,uA,"noisy, redo"
    GAIN,undecided,58,,dB,

It's written at the start, and before the reply to each acceptance, `aside` and `reopen`. If that
fails, the reply is `Not saved, so nothing changed: ` and the reason, and you stay where you were. A
save also fails if something else has changed the file's contents, so quit and resume to pick those
up. Two consoles on one machine take turns, but an editor's save in the very instant that the file is
replaced can be lost.

Run the same command to resume, at the highest ranked undecided test. A missing or empty file starts
afresh. Saved limits count as confirmed, and stay as they are if the guardband has shrunk. Yields and
the ranking come from today's inputs.

You may edit the file between runs. Its rows may be in any order, and a test that's left out is
undecided. Limits and units are read only from accepted rows, and notes only from rows set aside.
**Anything else that you add by hand is erased as soon as the console starts,** such as a note on an
accepted row, or a limit on an undecided one.

If neither the specs nor the gauge study gives a test a unit, its accepted row keeps the unit that it
was saved with, unseen, until you accept, set aside or reopen that test. A row that was saved with no
unit resumes, and takes today's.

A decision no longer holds if its test isn't in the specs, if it was accepted in another unit than the
test's, or if its limits would be refused today:

    No longer holds: the upper limit of IDD must be at most 2.2 uA, its spec maximum minus the guardband.
    Drop 1 saved decision? [y/N]

Anything but a yes, including Ctrl-C, exits with 2, and leaves the file untouched. So does a bad file,
such as one with any other headings, a test listed twice, an unknown decision, an accepted limit that
isn't a number, or a row set aside with no note.

## The input files

The input files are UTF-8 CSV with a heading row, and other columns are ignored. Rows whose cells are all blank are
skipped, even above the headings, here and in the decisions file.

| File | Columns |
|-|-|
| Specs | `test`, `min`, `max`, and optionally `unit`. Leave `min` or `max` empty for a one-sided spec |
| Gauge study | `test`, `repeatability`, and optionally `unit` |
| Each lot | One for each test, with a row for each part. An empty cell means that it wasn't measured |

**The guardband is the repeatability itself,** in the test's unit, and not a multiple of it. If your
floor guards by three sigma, put three sigma in the gauge study.

In the specs and the gauge study, the unit column is the one headed `unit`, or `units` if the file has
no `unit`, in any case. **No other heading counts**, so units under `uom` or `unit(s)` go unchecked.

Units aren't converted. If both files give a test a unit, the two must be the same text, or the
program stops with exit code 2. Case counts, so `mV`, `MV` and `V` all differ. If either file leaves
the unit out, nothing is compared. A test's unit is its spec's, or else its gauge row's, and that's the
one on the screen, in the decisions file and for resuming.

**Every row of a lot that isn't blank is a part.** So take out copied lots, and rows such as LSL, USL
or Mean, before you load them. Nothing warns you if you don't.

Numbers are exact decimals, such as `3.3` or `2.5e-6`. A limit can have 15 digits before the point
and 21 after, and is never rounded as it's read. A repeatability with more places is rounded up to 21,
and can then have 15 digits before the point. A measurement can have any number of digits. Twenty
million measurements load in about 3 seconds and 460 MB.

## What's proved

The proofs cover what's worked out between reading and printing. Three gaps apply to all the rules below:

- Reading your files and your typing is only tested, including which side a typed limit is for. So is
  what's printed or written, such as whether a card or a question shows the right numbers.
- It's only tested that decisions are kept between commands, and after you say no.
- A crash or a hang isn't ruled out.

Guardbands:

- Each test's guardband comes from its own row of the gauge study, and never from a row in another unit
  than the test's. That the test's unit is its spec's if there is one, which column a unit is read
  from, and that matching units load, are only tested.
- Rounding a number to 21 places never lowers it, and raises it no more than it must. That the
  guardband is the written repeatability, rounded in that way, is only tested.

Limits and yields:

- No accepted lower limit is below the spec minimum plus the guardband, and no accepted upper limit
  is above the spec maximum minus it. So a part that's out of spec can't pass them, as long as the
  tester is off by no more than the guardband.
- Limits are refused only if they break that rule or cross each other, and a refusal for being too
  wide gives the allowed bound.
- A test's yield is the count of measured parts within the limits, out of the count of all parts.
- The total yield counts each part once, and accepted limits never raise it. A part passes if it has at
  least one measurement and none is outside its limits, even if some tests didn't measure it.

Rounded proposals:

- The proposal that's worked out from a spec is never wider than the guardband allows, and an open
  side stays open. If the exact one could be accepted, so can the rounded one. That this is the
  proposal you're offered is only tested.
- Rounding a number up or down to N digits gives the closest such number on that side. That proposals
  are rounded in that way to the N that you gave, and which are left unrounded, are only tested.
- A test's rank, its card and `accept` all use the same proposed limits.
- `--digits` never changes whether a pair of typed or saved limits is allowed. But `lower` or `upper`
  alone can be refused for crossing the rounded proposal on the other side.

The ranking and the walk:

- The ranking has every test once, and never puts one above another that loses more yield. That loss
  is the number of parts within the test's spec that its proposed limits reject. Tied tests keep the
  order of the specs.
- The session starts at the highest ranked undecided test, or else at the top. After `next`, or once
  a test is accepted or set aside, it's at the nearest undecided test down the ranking, going round
  from the top, if there's one left.

Commands:

- A command applies to the current test, or to the one that its TEST finds. A whole name, in any
  case, never finds a test that's called something else. What a fragment or Tab finds is only tested.
- `lower`, `upper` and `limits` either refuse or ask about exactly the limits typed, and `accept` the
  proposed ones. A side that `lower` or `upper` leaves out stays as accepted, or else as proposed.
- No line changes the decisions of two tests. A refusal, a mistake or a command that only looks
  changes none.
- A refused `aside` changes no decision, and leaves you at the same test. Any other sets the current
  test aside, unless that can't be saved. Which notes are refused is only tested.

Confirmation:

- No command is skipped. If you ask for limits that the guardband allows, you're asked to confirm them
  before the next prompt, unless the terminal or the input fails, or piped input ends first.
- New limits are accepted only after you say yes, and they're the ones that you just asked for, on
  that test. Resumed limits need no yes.
- Each yes accepts those limits once, unless they can't be saved.
- In piped input, or on a terminal without line editing, a yes is y or yes in any case, and nothing
  else. On other terminals that's only tested.
- Without line editing, a question gets no answer once a Ctrl-C has been noticed. Noticing it, and
  keeping the next line as a command, are only tested.

Saving and resuming:

- With `--decisions`, a decision is made only after a save has succeeded, and that save has exactly the
  decisions that you're left with. If it fails, you're at the same test with the same decisions.
- Each test resumes with its saved decision if that still holds, and is otherwise undecided. Resumed
  limits obey today's spec and guardband, and their unit in the file doesn't contradict the test's.
- Resuming keeps every saved decision, with its note or its limits and any unit, unless it was listed as
  no longer holding and you agreed to drop it. That nothing else is listed is only tested.
- Limits are accepted in the test's unit, and those that were saved with none take today's. That the
  unit is written to the file and read back is only tested.
- A save only replaces the file if it's found to be as this run last read or wrote it. Recovering from
  a save that fails partway is only tested.

## What's only tested

Besides the gaps above: completion and history, which yield goes in which column, and the rounding of
percentages. It's also only tested that the decisions file reads back exactly, and that it's whole and
has every decision that you were told of, however the program stops.

Generated sessions, with four tests and up to three lots, are compared word for word with a plain
model: the ranking, each card, refusal and question, the final table and the total. So are sessions
that are saved and then resumed with changed inputs, along with their files. Both kinds are run with
and without `--digits`. A limit's unit is followed through up to seven runs, whose files give it the
same unit, another or none. Keys are tried on a simulated terminal, and saving is tried with kills, power
cuts, a failing disk and three consoles at once. Scripts give the built program 500 tests on 10,000
parts, 10,000 lots, and 100,000 saved decisions, and press Ctrl-C at a real terminal.

## What's checked as it runs

That each part has one cell for each test, and that indexes and sums are in range where that isn't
proved. A bug there would stop the program, without the final table.
