# Notes

## Open questions
- **Is the guardband the repeatability itself, or a multiple of it?** SPEC.md gives no factor, so
  the figure in the gauge file is used as it stands. A floor that guards by three sigma has to put
  three sigma in that file.
- **Is a "good part" good on this test, or on every test?** It's taken as within this test's spec.
  Otherwise ranking by good parts and ranking by the test's yield loss could disagree, and SPEC.md
  asks for both. The total does look at every test.
- **How does a part count on a test that didn't measure it?** It's in the count of parts, but not
  among those within that test's limits, so all tests share one denominator. In the total, a part
  passes if it has a measurement and none of its measurements is outside its limits.
- **Which limits does a test have if it's set aside or never decided?** It keeps its spec limits.
- **Should a unit in the gauge study be checked against the spec's?** It's ignored, so a repeatability
  of 1 mV on a spec in V is a guardband of 1 V, with no warning. A mismatch could be refused.
- **Should a lot that looks wrong be refused?** A copy of a lot under another name counts again, rows
  such as LSL, USL or Mean count as parts, and a file that's cut off inside its last number is read as
  it stands. None gets a warning. Catching most of these would take a column of part ids.
- **Should a repeatability with more than 21 decimal places be rounded up?** It's refused, so a figure
  such as 3.45678901234567E-09 from a spreadsheet has to be rounded by hand.
- **Should `aside` take a TEST, or ask before it replaces accepted limits?** It does neither, so
  `aside VREF too noisy` sets the current test aside, with the note "VREF too noisy".
- **Should decisions be saved as they're made?** They aren't. The final table is lost if the disk is
  full, or if the program is terminated anywhere but at the line editor's prompt. A Ctrl-C at the very
  moment that a prompt opens or closes ends the session, though with its table.

## Rules that must always hold
1. No lower limit that I accept is below the spec minimum plus the guardband, and no upper limit is
   above the spec maximum minus the guardband.
2. If I type a limit that's too wide, I'm told the allowed bound. One exactly on the bound is allowed.
3. A yield is the count of measured parts within the limits, divided by the count of parts.
4. The ranking has every test once, and never puts a test above one that loses more yield.
5. No limit is accepted until I confirm it. A yes accepts the limits that I typed and was asked about,
   for that test, once.
6. Deciding one test never changes another. A refusal, a mistake or a command that only looks changes
   no decision.
7. The total yield change counts a part once, however many tests reject it.

## Other rules
- A measurement that's exactly on a limit is within it.
- Tests that lose the same yield keep the order of the specs file. Decisions don't change the ranking.
- Each row of a lot is a part, so a retested part that has two rows counts twice. A row with every
  cell empty is skipped.
- Bad input stops the program before the review, with exit code 2. That includes a test that's listed
  twice, has no limits, has its min above its max, has a missing or negative repeatability, or has no
  column in one of the lots. It also includes a lot that's empty or named twice, a cell such as NaN,
  and two columns with the same heading, unless they're among those that are ignored.
- Test names in the files have to match exactly, apart from spaces around them. The gauge study may
  list tests that have no spec.
- A typed TEST is a whole name, or a fragment that matches just one test. Otherwise the command does
  nothing, and the current test stays the same. A fragment matches the names that have its letters in
  order. Case only counts in choosing between whole names, such as fT and FT.
- `lower` and `upper` leave the other limit as it was accepted, or else as proposed.
- The open side of a one-sided spec may be given any limit, or `none`.
- A lower limit may equal the upper one, but not be above it. If the guardband is more than half the
  spec's width, no limits can be accepted, and the test is ranked as losing all of its good parts.
- After a decision, the console goes to the next undecided test in the ranking, and back to the top
  after the last. A later decision on a test replaces the earlier one.
- Only y or yes confirms. In piped input, the line after a question is always taken as its answer.
- The final table lists the decided tests, and counts the others.
- Percentages have two decimal places, or more if that's needed to show a single part.
- If the program is terminated at the line editor's prompt, it still prints the final table.
