# Notes

## Open questions
- **Is a letter with an accent the same letter, for rule 18?** For now it is, so `show resume` finds
  RÉSUMÉ, and `show é` finds a name that only has a plain e. A whole name has to have the same accents.

## Rules that must always hold
1. No lower limit that I accept is below the spec minimum plus the guardband, and no upper limit is
   above the spec maximum minus the guardband.
2. If I type a limit that's too wide, I'm told the allowed bound. One exactly on the bound is allowed.
3. A yield is the count of measured parts within the limits, divided by the count of parts.
4. The ranking has every test once, and never puts a test above one that loses more yield.
5. No limit is accepted until I confirm it. A yes accepts the limits that I typed and was asked about,
   for that test, once. Limits in the decisions file count as confirmed.
6. Deciding one test never changes another. A refusal, a mistake or a command that only looks changes
   no decision.
7. The total yield change counts a part once, however many tests reject it.
8. A guardband is never smaller than the repeatability that the gauge study gives, and never comes
   from a row whose unit contradicts the spec's.
9. A refused `aside` changes no decision, and leaves me at the same test.
10. Whenever I type limits that the guardband allows, I'm asked about them. But if piped input ends
    before the answer, the question stays unprinted, and counts as a no.
11. However the program stops, even if it's killed, the decisions file is whole and has every decision
    that I was told was made. Resuming with the same inputs gives back exactly the decisions last saved.
12. A resumed limit obeys today's spec and guardband, just as a typed one does.
13. A saved decision is never lost or changed, unless I change it or agree to drop it.
14. If a decision can't be saved, I stay at the same test with the same decisions.
15. The proposed limits on a test's card are the ones that its rank is worked out from, and the ones
    that `accept` asks about.
16. `--digits` never changes a limit that I typed or saved, or whether a pair of limits is allowed.
17. A limit that I accepted in one unit never resumes in another, whatever runs came between.
18. A fragment never finds a test whose name lacks its letters in order.
19. A question that I drop with Ctrl-C changes nothing, and my next line is never its answer.

## Other rules
- The guardband is the repeatability itself, and not a multiple of it. A floor that guards by three
  sigma has to put three sigma in the gauge study.
- A repeatability that has been rounded up is the guardband everywhere, including on the card. A
  negative one is refused, however small.
- With `--digits`, a refusal still gives the allowed bound with all its digits. A test whose guardband
  leaves no room has its proposed limits rounded inward like any other, so they stay crossed.
- A good part is one that's within this test's spec, whatever it does on the others.
- A part that a test didn't measure is in the count of parts, but not among those within that test's
  limits. In the total, a part passes if it has a measurement and none of its measurements is outside
  its limits.
- A test that's set aside or never decided keeps its spec limits.
- A measurement that's exactly on a limit is within it.
- Tests that lose the same yield keep the order of the specs file. Decisions don't change the ranking.
- Lots are taken as they stand, with no warning. A retested part that has two rows counts twice, and
  a file that's cut off inside its last number is read as it is.
- Line numbers in messages count the blank rows that are skipped.
- Bad input stops the program before the review, with exit code 2. That includes a test that's listed
  twice, has no limits, has its min above its max, has a missing or negative repeatability, or has no
  column in one of the lots. It also includes a lot that's empty or named twice, a cell such as NaN,
  and two columns with the same heading, unless they're among those that are ignored.
- Test names in the files have to match exactly, apart from spaces around them. The gauge study may
  list tests that have no spec, and their units aren't compared with anything.
- In a unit, in either file, spaces at the ends are dropped, and a run of spaces or line breaks is
  one space.
- A typed TEST is a whole name, or a fragment that matches just one test. Otherwise the command does
  nothing, and the current test stays the same. A fragment matches the names that have its letters in
  order, ignoring the fragment's spaces and tabs, though not a no-break space. Tab matches in the same
  way, and offers a whole name first. Case only counts in choosing between whole names, such as fT and FT.
- `lower` and `upper` leave the other limit as it was accepted, or else as proposed. They're refused
  if they cross it, even if it's a rounded proposal: `lower 1.2111` is refused against a proposed 1.21,
  though `limits 1.2111 1.2111` is allowed.
- The open side of a one-sided spec may be given any limit, or `none`.
- A lower limit may equal the upper one, but not be above it. If the guardband is more than half the
  spec's width, no limits can be accepted, and the test is ranked as losing all of its good parts.
- After a decision, the console goes to the next undecided test in the ranking, and back to the top
  after the last. A later decision on a test replaces the earlier one.
- `aside` takes no TEST, and doesn't ask before it replaces the current test's accepted limits. Only a
  whole name at the start of its note refuses it, so `aside VREF: noisy` sets the current test aside.
- Only y or yes confirms. In piped input, the line after a question is always taken as its answer.
- Without line editing, Ctrl-C at the command prompt drops the line, but prints no new prompt. At any
  terminal, a Ctrl-C that comes before a question is shown doesn't drop it.
- The final table lists the decided tests, and counts the others.
- Percentages have two decimal places, or more if that's needed to show a single part.
- Without `--decisions`, nothing is saved. If the program is terminated at the line editor's prompt
  during the review, it still prints the final table. The table is lost if it's terminated anywhere
  else, or if the disk is full. A Ctrl-C at the very moment that a prompt opens or closes ends the
  session, though with its table.
- The decisions file is written with LF line ends and no byte-order mark, and its cells are as they
  stand, so a spreadsheet may take a note that starts with = for a formula.
- `lower` and `upper` accept both limits anew. So if the test has no unit today, the side that they
  leave as it was loses its saved unit too.
- A decisions file with nothing but white space or blank rows is empty. One that's a pipe or a device
  is refused.
- A decisions file with its headings in another order is refused. Their case, and spaces around them,
  are ignored as in the specs.
- A decision's word has to be in lower case. `none` isn't a number there, and nor is a limit with more
  than 21 places. A saved limit may be as large as a rounded proposal, so up to and including 2e15.
- A saved note comes back even if it starts with another test's name.
- An undecided row for a test that isn't in the specs is dropped without a question.
- `aside` and `reopen` save even if the decision is the same as before, and so they can fail then too.
- Removing the decisions file during a review counts as changing it. Saves then fail until it's put back.
- If a save fails after it has replaced the file, the earlier contents are put back. If that fails too,
  the reply says so, and the next save that works puts the file right.
