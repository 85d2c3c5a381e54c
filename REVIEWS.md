# Reviews

## 2027-01-07, at 6c6914c

Two bugs. Neither lets a limit past the guardband.

### What I tried
- 2,500 random sessions against a separate model in Python's decimal, with every `--digits` and none,
  numbers from 1e-21 to 1e14, and limits and measurements on the bounds and just beside them. The
  rankings, proposals, saved files and totals all agreed, and resuming with another N changed no file.
- Bad values of `--digits`, huge exponents, odd CSV, and every byte in a note, saved and resumed.
- A decisions file cut short at every byte, edited or removed in use, behind links, and shared by three
  consoles. A lot named twice through a link, and the program's output piped back into it.
- Tab, history, Ctrl-C, Ctrl-D, Ctrl-Z, typing ahead, pasting and `| tee` in a real terminal.
- 2,000 tests on 10,000 parts with every test accepted, 20 tests on a million parts, and 100,000 tests.
  No run took over 7 seconds.

### Bug 1. A limit accepted in uA comes back in nA, with no warning
It takes one run in between whose specs give no unit. Nothing has to be typed in that run.

    printf 'test,repeatability\nILEAK,1\n'        > gauge.csv
    printf 'ILEAK\n4\n'                           > lot.csv
    printf 'test,min,max,unit\nILEAK,,10,uA\n'    > ua.csv
    printf 'test,min,max\nILEAK,,10\n'            > bare.csv
    printf 'test,min,max,unit\nILEAK,,10000,nA\n' > na.csv
    printf 'accept\ny\n' | guardband --decisions d.csv ua.csv gauge.csv lot.csv
    guardband --decisions d.csv bare.csv gauge.csv lot.csv < /dev/null
    guardband --decisions d.csv na.csv gauge.csv lot.csv < /dev/null

**Right answer:** the last run says `No longer holds: ILEAK was accepted in uA, but its spec is in nA.`
and asks, as it does if the middle run is left out. README.md says that a decision no longer holds "if
it was accepted in another unit than the spec's", and rule 13 of NOTES.md that a saved decision never
changes unless I change it. NOTES.md's "Every row gets the spec's unit" describes the middle run, but
doesn't allow this result.

**What it did:** both later runs say `Resumed 1 decision.` The row goes from `ILEAK,accepted,,9,uA,` to
`ILEAK,accepted,,9,,` to `ILEAK,accepted,,9,nA,`. So the file for the tester has an accepted limit that's
a thousandth of the one that I confirmed.

### Bug 2. A TEST with spaces matches names that don't have its letters in order
With a test named `XTALK CH1 CH2`, whose max is -60 and repeatability 1, and none named `XTALK CH2 CH1`:

    upper -63
    y
    reopen XTALK CH2 CH1

**Right answer:** `No test matches "XTALK CH2 CH1".`, and no change. NOTES.md says that a fragment matches
the names that have its letters in order, and that otherwise the command does nothing.

**What it did:** `XTALK CH1 CH2 is undecided.` The typed limit is gone without a question, from the
decisions file too. In sample/, `reopen REF V` does the same to VREF. And if both `XTALK CH1 to CH2` and
`XTALK CH2 to CH1` exist, `show CH2 to CH1` should go to the second, but says that 2 tests match and
lists the wrong one first.

### For the owner to decide
I saw each of these. They look deliberate, or could be wanted, but they could hurt.

- **`--digits` can refuse a typed limit.** On sample/'s VREF, `lower 1.2111` is asked about without the
  option, and refused as crossed with `--digits 3`. That's an open question in NOTES.md, whose rule 16
  says that it never happens. The refusal doesn't mention the rounded upper limit, 1.21.
- **`--digits` rounds inward, and not to the nearest as the ticket says.** It's also an open question.
  With few digits it can cost nearly every part: `--digits 2` proposes 1.2 to 1.2 for VREF, a yield of 4%,
  which the card does show. With `--digits 1`, VREF's proposal keeps five digits, and the card says so.
- **The total can hide an unmeasured test.** If a test's column is all empty, its own yield is 0%, but
  the total is 100%. The final table doesn't mention the missing measurements.
- **Files that are cut short or copied can load with no warning.** A lot whose last number is cut, or a
  copy of a lot under another name, changes the counts. A decisions file that's cut between two rows
  resumes with the rest undecided, and one that's cut inside an unquoted note keeps half the note.
- **`aside VREF: noisy` sets the current test aside,** and drops its accepted limits without asking.
- **Lines that are pasted together are one command,** in a terminal that marks pastes. Pasting
  `aside noisy`, `show VREF`, `accept` and `y` saves the note `noisy show VREF accept y`, and accepts nothing.
- **A note such as `=1+1` is saved as it stands,** so a spreadsheet may run it.
- **A hard link to the decisions file keeps the old decisions** after a save.
- **If the final table can't be written, it's lost,** with exit code 101. Without `--decisions`, that's
  the whole review.

## 2027-01-07, second review, at 7b7296e

Two more bugs, both small. Neither lets a limit past the guardband. The code is as it was at the first
review, so that review's two bugs are still open.

### What I tried
I left the arithmetic alone, since the first review covered it.

- Terminals: `TERM=dumb`, redirected standard error, windows down to 2 by 1, and names wider than the
  window. A hangup and four signals, at the prompt and at a question, all left the final table.
- Tab with several matches, in the middle of a line, on Unicode names, and among 100,000 tests.
- 9,000 random fragments without spaces, against a plain letters-in-order model. All agreed.
- 134 Unicode spaces, controls and other odd characters, in notes and names, saved and resumed.
- Saving with Ctrl-C pressed, with a file size limit, with the folder moved, and with the file edited
  while the drop question waited. The file always agreed with the replies.
- Repeated and misplaced options, odd file names, lots from pipes, and closed input or output.
- Deciding every one of 2,000 to 100,000 tests, a cell of 20 MB, a million columns, and a note of 1 MB.
- I couldn't judge a read-only decisions file, since I ran as root.

### Bug 3. Without line editing, Ctrl-C doesn't drop a question
Run sample/ at a terminal with `TERM=dumb` and `--decisions d.csv`, and type:

    upper 2.2
    y
    show IDD_SLEEP
    accept
    (Ctrl-C, at the question)
    show VREF
    aside noisy

**Right answer:** VREF is set aside, and IDD_SLEEP keeps its accepted 2.2 uA, as happens with
`TERM=xterm`. README.md says that "Ctrl-C drops the line or the question", and makes no exception.

**What it did:** after `^C` the question is still open, with nothing printed. `show VREF` is taken as its
answer, and gets `Not accepted.` The prompt is still IDD_SLEEP's, so `aside noisy` replaces that test's
typed limit, in d.csv too. A `y` after the Ctrl-C accepts the limits. At `Drop 1 saved decision?`,
Ctrl-C doesn't exit with 2 either, and a later `y` drops the decision.

### Bug 4. An empty row above the headings stops the program, with a false message
A spreadsheet whose first row is blank saves it like this:

    (echo ,,,,,,; cat sample/lot_a.csv) > lot.csv
    guardband sample/specs.csv sample/gauge.csv lot.csv

**Right answer:** `Loaded 6 tests and 25 parts.` NOTES.md says of lots that "A row with every cell empty
is skipped". It does load if that row is below the headings, or if the first line has no commas.

**What it did:** exit code 2, with `lot.csv: there's no column named VREF`, though there is one. A specs
file that starts with `,,,` gets `there's no column named test`.

### For the owner to decide
I saw each of these. They follow README.md and NOTES.md, or could be wanted, but they could hurt.

- **A column headed `units` turns the unit check off, with no warning.** It's ignored like any other
  column. With a spec of 1188 to 1212 mV and a repeatability of 0.0008 V, `accept` takes 1188.0008 to
  1211.9992, which is a thousandth of the guardband. Headed `unit`, the same files are refused.
- **A unit that only the gauge study gives isn't saved.** With no unit in the specs, accept an upper limit
  of 9 under a study in uA, and then rescale both files to nA. It resumes as 9, with no question. Unlike
  bug 1, no run in between is needed.
- **Just starting the console erases what was added to the decisions file by hand.** The note goes from
  `VREF,accepted,1.19,1.21,V,approved by QA`, and both the limit and the note from
  `IDD_SLEEP,undecided,,2.2,uA,try 2.2`. README.md says that they aren't read, but not that they're erased.
- **`reopen 3` doesn't mean the third test in `list`.** It's a fragment, so in sample/ it takes back
  VOUT_3V3's decision without asking.
- **Piped commands go on after a mistake, and exit with 0.** After a misspelled `show`, the next `aside`
  sets aside whichever test was current.
- **With `2>&1 | tee log`, Ctrl-C loses the review.** There's no line editing then, so Ctrl-C ends `tee`,
  and the program ends at its next reply with no final table. With just `| tee log` it's safe.
- **If tests are named by number, a repeated heading row counts as a part.** Two lots joined with `cat`,
  each with one good part under `part,1000`, give a yield of 2/3. Other names get the file refused.
- **Deciding every test by a script is slow with `--decisions`,** since each decision rewrites the file.
  Accepting 5,000 tests took 27 seconds, and 20,000 took over 4 minutes, against 1.5 seconds without it.
