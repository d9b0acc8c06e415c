# Notes

## Rules that must always hold
1. Adding the same offset to a pass's readings, carrying into the turns of its full ones, never
   changes the calculated shape.
2. Passes made with different ring masks are never averaged together.
3. When two turn counts are equally plausible, the reading is flagged and left out. A full reading
   never is. No other reading is left out, except a pass's only remaining one, which isn't used or
   listed.
4. Restoring turns never changes the digits that I wrote down, or how far apart two full readings in
   one pass are. It finds the real position whenever each step is clearly within half a turn of the
   expected one.
5. I'm never told more than my readings show.
   - I'm never told to polish, that I'm finished, or what a session did, unless every two
     neighboring rings were kept together in some pass. With neither an `expect` line nor a pinned
     pass, a sphere and a parabola also have to agree on the turn counts.
   - I'm never told to polish a ring that's low or unmeasured, or a side of one whose edge already
     meets the goal, even as part of the whole ring.
   - I'm never told that the mirror is finished while a ring is high or unmeasured, or unless my
     last session measured it with a mask that spans it.
6. On a simple session, the command gives the same answer as the Python reader.
7. Where a mask has a pinned pass in a session, no `expect` line changes its shape, flags or advice
   there, and it never gets the warning about a parabola or the advice to add the line.
8. Any nanometers that `progress` shows me are the report's own, and their rating never makes the
   mirror sound better than they do.
9. Saving leaves one whole notebook. Loading and saving it never loses a comment, and editing a line
   never parts it from its comment.
10. The chart shows every word of my notes and its advice, except that a session with no passes has
    no row, so its note isn't drawn.

## Other rules

### Reading a notebook
- A mistake anywhere in a notebook refuses all of it, and names the line.
- The command and the Python module accept the same notebooks. So a line with only Unicode spaces is
  blank to both, and a year is from 0001 to 9999.
- Masks with different names are different masks, even with the same edges. A name can't be reused.
- So that the arithmetic can't overflow, a length is at most 1,000,000 mm with four decimal places,
  a dial has 2 to 100,000 divisions, and `expect` is from -1000 to 1000. `--wave` is from 1 to 275,
  where the allowance reaches 1 nm.

### Counting turns
- When an expected step is rounded to a whole division, a half goes away from zero.
- If a pass's first reading is short, it counts as turn 0.
- Every pinned pass has the same weight in the average of the guides, however many full readings it
  has, and even if its short ones are left out.
- A sphere and a parabola also disagree on a reading if just one of them leaves it out. Where no
  shape is left, the report still warns of that, but the chart doesn't.

### Shapes and advice
- Passes are lined up on the rings that they share. If those that are used can't all be lined up,
  there's no shape.
- Passes are lined up before they're judged to disagree. That's to a millionth of a division, so
  those that are up to exactly a quarter of a turn apart are averaged, even if each alone would miss
  the goal.
- A ring with no reading doesn't put its neighbors in doubt. It takes after them, so that the
  profile can cross it.
- The advice to measure again never names a side.
- An edge's height is rounded to a whole nanometer before it's compared with the goal.
- Each shape's heights count from its own lowest glass, so an effect can show a ring rising.
- `report`, `chart` and `progress` number the sessions of one day in the notebook's order. A session
  with no passes keeps its number, but isn't shown.
- For `check`, focus positions and heights have to agree to a millionth of the largest one, or of
  1 mm or 1 nm if that's more.

### Saving
- Saving puts masks ahead of the sessions, and an `expect` line ahead of its session's passes. It
  drops leading zeros, so `8:03` becomes `8:3`.
- A new `Session` that holds just an old one's passes counts as a copy of it, and so does a new
  `Pass` that holds an old one's own list of readings. Any other that's built afresh is a new line.
- Comments that ended the file follow the last old session, and any passes that were added to it. So
  they aren't ahead of a new session that's put among the old ones.
- Comments belong to the `Notebook` that was loaded, and to its copies. One that's built afresh has
  none, even if it's given that one's sessions, and saving it replaces the whole file.
