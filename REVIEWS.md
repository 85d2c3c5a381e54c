# Reviews

## 2027-01-07, at 6c6914c

Two bugs. Neither lets a limit past the guardband.

### What I tried
- 2,500 random sessions against a separate model in Python's decimal, with every `--digits` and none,
  numbers from 1e-21 to 1e14, and limits and measurements on the bounds and just beside them. The
  rankings, proposals, saved files and totals all agreed, and resuming with another N changed no file.
- Bad values of `--digits`, huge exponents, odd CSV, and every byte in a note, saved and resumed.
- A decisions file cut short at every byte, edited or removed in use, behind links, and shared by three
  consoles. A lot named twice through a link, and the program's output piped back into it.
- Tab, history, Ctrl-C, Ctrl-D, Ctrl-Z, typing ahead, pasting and `| tee` in a real terminal.
- 2,000 tests on 10,000 parts with every test accepted, 20 tests on a million parts, and 100,000 tests.
  No run took over 7 seconds.

### Bug 1. A limit accepted in uA comes back in nA, with no warning
It takes one run in between whose specs give no unit. Nothing has to be typed in that run.

    printf 'test,repeatability\nILEAK,1\n'        > gauge.csv
    printf 'ILEAK\n4\n'                           > lot.csv
    printf 'test,min,max,unit\nILEAK,,10,uA\n'    > ua.csv
    printf 'test,min,max\nILEAK,,10\n'            > bare.csv
    printf 'test,min,max,unit\nILEAK,,10000,nA\n' > na.csv
    printf 'accept\ny\n' | guardband --decisions d.csv ua.csv gauge.csv lot.csv
    guardband --decisions d.csv bare.csv gauge.csv lot.csv < /dev/null
    guardband --decisions d.csv na.csv gauge.csv lot.csv < /dev/null

**Right answer:** the last run says `No longer holds: ILEAK was accepted in uA, but its spec is in nA.`
and asks, as it does if the middle run is left out. README.md says that a decision no longer holds "if
it was accepted in another unit than the spec's", and rule 13 of NOTES.md that a saved decision never
changes unless I change it. NOTES.md's "Every row gets the spec's unit" describes the middle run, but
doesn't allow this result.

**What it did:** both later runs say `Resumed 1 decision.` The row goes from `ILEAK,accepted,,9,uA,` to
`ILEAK,accepted,,9,,` to `ILEAK,accepted,,9,nA,`. So the file for the tester has an accepted limit that's
a thousandth of the one that I confirmed.

### Bug 2. A TEST with spaces matches names that don't have its letters in order
With a test named `XTALK CH1 CH2`, whose max is -60 and repeatability 1, and none named `XTALK CH2 CH1`:

    upper -63
    y
    reopen XTALK CH2 CH1

**Right answer:** `No test matches "XTALK CH2 CH1".`, and no change. NOTES.md says that a fragment matches
the names that have its letters in order, and that otherwise the command does nothing.

**What it did:** `XTALK CH1 CH2 is undecided.` The typed limit is gone without a question, from the
decisions file too. In sample/, `reopen REF V` does the same to VREF. And if both `XTALK CH1 to CH2` and
`XTALK CH2 to CH1` exist, `show CH2 to CH1` should go to the second, but says that 2 tests match and
lists the wrong one first.

### For the owner to decide
I saw each of these. They look deliberate, or could be wanted, but they could hurt.

- **`--digits` can refuse a typed limit.** On sample/'s VREF, `lower 1.2111` is asked about without the
  option, and refused as crossed with `--digits 3`. That's an open question in NOTES.md, whose rule 16
  says that it never happens. The refusal doesn't mention the rounded upper limit, 1.21.
- **`--digits` rounds inward, and not to the nearest as the ticket says.** It's also an open question.
  With few digits it can cost nearly every part: `--digits 2` proposes 1.2 to 1.2 for VREF, a yield of 4%,
  which the card does show. With `--digits 1`, VREF's proposal keeps five digits, and the card says so.
- **The total can hide an unmeasured test.** If a test's column is all empty, its own yield is 0%, but
  the total is 100%. The final table doesn't mention the missing measurements.
- **Files that are cut short or copied can load with no warning.** A lot whose last number is cut, or a
  copy of a lot under another name, changes the counts. A decisions file that's cut between two rows
  resumes with the rest undecided, and one that's cut inside an unquoted note keeps half the note.
- **`aside VREF: noisy` sets the current test aside,** and drops its accepted limits without asking.
- **Lines that are pasted together are one command,** in a terminal that marks pastes. Pasting
  `aside noisy`, `show VREF`, `accept` and `y` saves the note `noisy show VREF accept y`, and accepts nothing.
- **A note such as `=1+1` is saved as it stands,** so a spreadsheet may run it.
- **A hard link to the decisions file keeps the old decisions** after a save.
- **If the final table can't be written, it's lost,** with exit code 101. Without `--decisions`, that's
  the whole review.
