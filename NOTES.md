# Notes

## Open questions
SPEC.md is a short brief. These are the choices that its owner may want to change.

- **What makes a turn count plausible?** Here, it's how near it puts a reading to where the ring is
  expected, counting from the last reading that was kept in the same pass. The expected place is a
  parabola's, unless the session's `expect` line gives another correction. The digits alone can't
  reveal a ring that's more than half a turn from there.
- **How equal is "equally plausible"?** Here, the two counts miss the expected place by amounts that
  differ by one division at most, since the dial shows nothing finer. A wider margin would flag more.
- **What moves "inward and outward"?** Here, it's the order of the rings in a pass: outward goes from
  the center to the edge. The knife may move either way between two rings.
- **When does a ring still need polishing?** Here, when it stands high enough to spoil an eighth of a
  wave. `--wave` sets another goal.

## Rules that must always hold
1. Adding the same offset to every reading never changes the calculated shape.
2. Passes made with different ring masks are never averaged together.
3. When two turn counts are equally plausible, the reading is flagged and left out. No other
   reading is left out.
4. Restoring turns never changes the digits that I wrote down, and it finds the real position
   whenever each step is clearly within half a turn of the expected one.
5. I'm never told to polish a ring that's low or that wasn't measured, and never told that the mirror
   is finished while a ring is high or unmeasured.
6. On a simple session, the command gives the same answer as the Python reader.
