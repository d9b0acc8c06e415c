# Notes

## Open questions
- **Should saving refuse where it can't see a file's access list?** It only knows Linux's POSIX
  lists. Python can't read those of macOS or Windows, and refusing there would stop every save. For
  now it saves, and such a list is lost, as is an NFSv4 one. README.md says so.
- **Should the chart show the note of a session with no passes?** Rule 17 could be read that way.
  For now such a session has no row, as it has no section in the report.

## Rules that must always hold
1. Adding the same offset to a pass's readings, carrying into the turns of its full ones, never
   changes the calculated shape.
2. Passes made with different ring masks are never averaged together.
3. When two turn counts are equally plausible, the reading is flagged and left out. No other
   reading is left out, except a pass's only remaining one, which isn't used or listed.
4. Restoring turns never changes the digits that I wrote down, and it finds the real position
   whenever each step is clearly within half a turn of the expected one.
5. I'm never told to polish a ring that's low or that wasn't measured, and never told that the mirror
   is finished while a ring is high or unmeasured.
6. On a simple session, the command gives the same answer as the Python reader.
7. With neither an `expect` line nor a pinned pass, I'm never told to polish, that I'm finished, or
   what a session did, from turn counts that a sphere and a parabola disagree on.
8. I'm never told to polish the whole of a ring if either of its edges already meets the goal, nor to
   polish the side that meets it.
9. I'm never told to polish, that I'm finished, or what a session did, unless every two neighboring
   rings were kept together in some pass.
10. Loading and saving a notebook never loses a comment.
11. Full readings are never left out, and any two in one pass are restored just as far apart as I
    wrote them.
12. Where a mask has a pinned pass in a session, no `expect` line changes its shape, flags or advice
    there, and it never gets the warning about a parabola or the advice to add the line.
13. Any nanometers that `progress` shows me are the report's own.
14. A rating never makes the mirror sound better than its nanometers do.
15. I'm never told that the mirror is finished unless my last session measured it with a mask that
    spans it.
16. Saving leaves one whole notebook, and editing a line never parts it from its comment.
17. The chart shows every word of my notes and its advice.

## Other rules
- A turn count is judged by how near it puts a reading to where the ring is expected, counting from
  the last reading that was kept in the same pass. The expected step from there is rounded to a
  whole division, and a half goes away from zero.
- Two turn counts are equally plausible if they miss the expected place by amounts that differ by
  one division at most. In a pinned pass, they also are if the count onward from the full reading
  before and the count back from the one after don't both keep the reading on the same turn.
- A pinned pass's guide puts its full readings where they are. It puts any other ring between the
  nearest full ones, at the same fraction of the way as its parabola focus. An unpinned pass goes by
  the average of its mask's guides in that session, if there are any.
- A guide comes from full readings alone. Every pinned pass has the same weight in the average,
  however many full readings it has, and even if its short ones are left out.
- A pass's first reading is always kept. If it's short, it counts as turn 0.
- A full reading's sign belongs to its turns alone, so `-0:24` is the same as `0:24`.
- Each pass has its own zero, so backlash or a reset dial between passes does no harm. Passes are
  lined up on the rings that they share. If those that are used can't all be lined up, the session
  has no shape.
- Passes that are within a quarter of a turn are averaged, even if each alone would miss the goal.
- Masks with different names are different masks, even with the same edges. A name can't be reused.
- Passes are lined up before they're judged to disagree. That's to a millionth of a division, so
  exactly a quarter of a turn is allowed.
- If a ring is in doubt, the shape is still shown, but the only advice is to measure again, which
  never names a side. A ring with no reading doesn't put its neighbors in doubt. It takes after
  them, so that the profile can cross it.
- A sphere and a parabola disagree on a mask in a session if, in any of its passes, they give a
  reading different turn counts, or just one of them leaves it out. Where no shape is left, the
  report still warns of that, but the chart doesn't.
- A ring's reading belongs to the radius midway between its edges. Heights are against the parabola
  that fits best by area, and a wave is 550 nm. Glass outside the mask isn't judged.
- An edge's height is rounded to a whole nanometer before it's compared with the goal.
- A session's effect is the change in each ring's height since the last session with the same mask.
  Shapes in doubt are passed over. Heights count from the lowest glass, so a ring can rise.
- `report`, `chart` and `progress` number sessions by date, and those of one day in the notebook's
  order. A session with no passes keeps its number, but isn't shown.
- A session is simple if it uses one mask, has no pass with both full and short readings, has no
  flagged reading, and never passes the dial's zero in a pass of short readings. `check` skips the
  others. Focus positions and heights have to agree to a millionth of the largest one, or of 1 mm or
  1 nm if that's more.
- The Python reader takes a short reading as turn 0, even in a pinned pass. Saving drops leading
  zeros from full readings as from short ones, so `8:03` becomes `8:3`.
- A mistake anywhere in a notebook refuses all of it, and names the line.
- The command and the Python module accept the same notebooks. So a line with only Unicode spaces is
  blank to both, and a year is from 0001 to 9999.
- Saving puts masks ahead of the sessions, and an `expect` line ahead of its session's passes.
- A new `Session` that holds just an old one's passes counts as a copy of it, and so does a new
  `Pass` that holds an old one's own list of readings. Any other that's built afresh is a new line.
- Comments that ended the file follow the last old session, and any passes that were added to it. So
  they aren't ahead of a new session that's put among the old ones.
- Comments belong to the `Notebook` that was loaded, and to its copies. One that's built afresh has
  none, even if it's given that one's sessions, and saving it replaces the whole file.
- So that the arithmetic can't overflow, a length is at most 1,000,000 mm with four decimal places,
  a dial has 2 to 100,000 divisions, and `expect` is from -1000 to 1000. `--wave` is from 1 to 275,
  where the allowance reaches 1 nm.
