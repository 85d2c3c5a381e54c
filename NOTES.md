# Notes

There are no open questions about the spec.

## Rules that must always hold
1. **Guardband.** No accepted lower limit is below the spec minimum plus the guardband, and no accepted
   upper limit is above the spec maximum minus it. That goes for resumed limits too, by today's inputs.
   A limit exactly on the bound is allowed, and if I type a wider one, I'm told the bound.
2. **Repeatability.** A guardband is never smaller than the repeatability that the gauge study gives,
   and never comes from a row whose unit contradicts the spec's.
3. **Yield.** A yield is the count of measured parts within the limits, divided by the count of parts.
   The total counts a part once, however many tests reject it.
4. **Ranking.** The ranking has every test once, and never puts a test above one that loses more yield.
   A test's rank, its card and `accept` all use the same proposed limits.
5. **Confirmation.** Whenever I ask for limits that the guardband allows, I'm asked to confirm them, and
   none is accepted until I do. A yes accepts just those limits, for that test, once. If I drop the
   question with Ctrl-C, my next line is never its answer. Limits in the decisions file count as confirmed.
6. **No stray changes.** Deciding one test never changes another. A refusal, a mistake, a dropped
   question or a failed save leaves me at the same test with the same decisions, and a command that
   only looks changes no decision.
7. **Saving.** However the program stops, even if it's killed, the decisions file is whole and has every
   decision that I was told was made.
8. **Resuming.** A saved decision is never lost or changed, unless I change it or agree to drop it, so
   the same inputs give back exactly the decisions last saved. A limit that I accepted in one unit never
   resumes in another, whatever runs came between.
9. **Digits.** `--digits` never changes a limit that I typed or saved, or whether a pair of limits is
   allowed.
10. **Fragments.** A fragment never finds a test whose name lacks its letters in order.

## Other rules
### Input files
- Bad input stops the program before the review, with exit code 2. That includes a test that's listed
  twice, has no limits, has its min above its max, has no repeatability or a negative one (however
  small), or has no column in one of the lots. It also includes a lot that's empty or named twice, a cell
  such as NaN, and two columns with the same heading, unless they're among those that are ignored.
- Line numbers in messages count the blank rows that are skipped.
- Test names in the files have to match exactly, apart from spaces around them. The gauge study may
  list tests that have no spec, and their units aren't compared with anything.
- In a unit, spaces at the ends are dropped, and a run of spaces or line breaks is one space.
- A repeatability that has been rounded up is the guardband everywhere, including on the card.
- A retested part that has two rows counts twice, and a lot that's cut off inside its last number is
  read as it is. If tests are named by number, a repeated heading row counts as a part.

### Limits and yields
- A measurement that's exactly on a limit is within it.
- A good part is one that's within this test's spec, whatever it does on the others.
- The open side of a one-sided spec may be given any limit, or `none`.
- A lower limit may equal the upper one, but not be above it. If the guardband is more than half the
  spec's width, no limits can be accepted, and the test is ranked as losing all of its good parts.
  `--digits` rounds such a test's proposal inward like any other, so it stays crossed.
- Decisions don't change the ranking.
- Percentages have two decimal places, or more if that's needed to show a single part.

### Commands
- A TEST that finds no test, or several, leaves me where I was.
- A fragment ignores accents, and a whole name doesn't. So `resume` finds RÉSUMÉ only as a fragment,
  and `é` finds a name that has a plain e. A fragment's tabs are ignored like its spaces, but a
  no-break space isn't. Case only counts in choosing between whole names, such as fT and FT.
- Tab matches names as a command does, and offers a whole name first.
- A later decision on a test replaces the earlier one.
- The name that refuses an `aside` is the longest whole one that the note starts with, in any case,
  followed by a space or the note's end. A run of spaces counts as one. If the current test's name
  matches at that length too, the note isn't refused.
- In piped input, the line after a question is always taken as its answer. If the input ends first,
  the question stays unprinted, and counts as a no.
- The final table lists the decided tests, and counts the others.

### Ctrl-C and other endings
- Without line editing, Ctrl-C at the command prompt drops the line, but prints no new prompt. At any
  terminal, a Ctrl-C that comes before a question is shown doesn't drop it.
- A Ctrl-C at the very moment that a prompt opens or closes ends the session, though with its table.
- If the program is terminated at the line editor's prompt during the review, it still prints the final
  table. The table is lost if it's terminated anywhere else. It's also lost, with exit code 101, if it
  can't be written, as on a full disk.

### The decisions file
- It's written with LF line ends and no byte-order mark, and its cells are as they stand, so a
  spreadsheet may take a note that starts with = for a formula.
- A file with nothing but white space or blank rows is empty. One that's a pipe or a device is refused.
- A file with its headings in another order is refused. Their case, and spaces around them, are ignored.
- A file that's cut off between two rows resumes with the rest undecided, and one that's cut inside an
  unquoted note keeps half the note. Neither gets a warning.
- A decision's word has to be in lower case. `none` isn't a number there, and nor is a limit with more
  than 21 places. A saved limit may be as large as a rounded proposal, so up to and including 2e15.
- A saved note comes back even if it starts with another test's name.
- An undecided row for a test that isn't in the specs is dropped without a question.
- `lower` and `upper` accept both limits anew. So if the test has no unit today, the side that they
  leave as it was loses its saved unit too.
- `aside` and `reopen` save even if the decision is the same as before, and so they can fail then too.
- Each save replaces the whole file. So a hard link to it keeps the old decisions, and deciding
  thousands of tests by a script is slow: 5,000 take about half a minute.
- Removing the file during a review counts as changing it. Saves then fail until it's put back.
- If a save fails after it has replaced the file, the earlier contents are put back. If that fails too,
  the reply says so, and the next save that works puts the file right.
