# Notes

## Open questions
- **Is the guardband the repeatability itself, or a multiple of it?** SPEC.md gives no factor, so
  the figure in the gauge file is used as it stands. A floor that guards by three sigma has to put
  three sigma in that file.
- **Is a "good part" good on this test, or on every test?** It's taken as within this test's spec.
  Otherwise ranking by good parts and ranking by the test's yield loss could disagree, and SPEC.md
  asks for both. The total does look at every test.
- **How does a part count on a test that didn't measure it?** It's in the count of parts, but not
  among those within that test's limits, so all tests share one denominator. In the total, a part
  passes if it has a measurement and none of its measurements is outside its limits.
- **Which limits does a test have if it's set aside or never decided?** It keeps its spec limits.

## Rules that must always hold
1. No lower limit that I accept is below the spec minimum plus the guardband, and no upper limit is
   above the spec maximum minus the guardband.
2. If I type a limit that's too wide, I'm told the allowed bound. One exactly on the bound is allowed.
3. A yield is the count of measured parts within the limits, divided by the count of parts.
4. The ranking has every test once, and never puts a test above one that loses more yield.
5. No limit is accepted until I confirm it, and deciding one test never changes another.
6. The total yield change counts a part once, however many tests reject it.
