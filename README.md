# Mirror Test Notebook Reader

This program is for people who polish their own telescope mirrors. It reads a notebook of your
measurements, and tells you which rings of the glass are still too high.

## A first report

Here is a small notebook, which is in examples/first-test.txt:

    mirror My first mirror
    diameter 200
    radius 2400
    source moving
    dial 100 1
    mask couder 0 45 63 77 89 100

    session 2026-11-23 5 minutes on the outer rings
    expect 95
    pass couder outward 88 39 80 17 39
    pass couder inward 44 21 83 43 91

Build the program, and ask it for a report. Building needs Stet, Python 3.11 or later and a C
compiler. If you move the program, keep the folder mirror.foreign beside it.

    stet build -o tmp/mirror
    tmp/mirror report examples/first-test.txt

The report says that only the outside of the outermost ring needs more polishing:

    My first mirror: 200 mm, radius of curvature 2400 mm, moving source
    Goal: 1/8 wave, so no ring more than 34 nm above the lowest glass

    Session 1: 2026-11-23 5 minutes on the outer rings
    Mask couder, 2 passes: 88% corrected, 37 nm peak to valley
    ring  radius  used  focus  parabola  slope  height
              mm           mm        mm  nm/mm      nm
       1    0-45     2  0.000     0.000  -0.13      20  ###########
       2   45-63     2  0.515     0.502  -0.43      14  ########
       3   63-77     2  0.920     0.915  -0.45       6  ####
       4   77-89     2  1.295     1.330   0.03       0
       5  89-100     2  1.520     1.755   3.32      37  #################### high
    Polish ring 5 (outer side).

The notebook records a *Foucault test*. You shine a light at the mirror, and slide a blade, the
*knife*, toward it or away from it to find where the light comes to a focus. A *mask* is a card over
the mirror that divides it into *rings*, so that you can find each ring's focus by itself. This mask
is named `couder`, and has five rings.

A micrometer moves the knife, and a *reading* is the number on its dial. A *pass* is one reading for
each ring, going outward from the center or inward from the edge. A *session* is all the passes from
one sitting. A mirror starts as a sphere, and is *corrected* until it's a parabola, so `expect 95`
says that you think it's about 95% of the way there.

The dial goes round and round, and you usually write down only its digits, and not its whole turns.
The program restores those turns, averages the passes, and compares the result with a parabola.
Read the [warnings](#warnings) before you polish by it.

## The commands

The notebook examples/eight-inch.txt has four sessions, so it shows more of what the program does.

    tmp/mirror report examples/eight-inch.txt                 # high rings, and each session's effect
    tmp/mirror report examples/eight-inch.txt --wave 4        # aim for 1/4 wave, and not 1/8
    tmp/mirror chart examples/eight-inch.txt > tmp/chart.svg  # the same as a picture
    tmp/mirror progress examples/eight-inch.txt               # a line for each section, in waves
    tmp/mirror readings examples/eight-inch.txt               # each reading, with its turns restored
    tmp/mirror check examples/eight-inch.txt                  # compare with the Python reader

The program replaces an older reader, legacy/mirror_notebook.py. That Python module still
[saves notebooks](#saving-from-python). `check` runs it in a sandbox, and compares the two on the
sessions that are simple enough for it. It skips the others, and says why.

The program exits with 1 if `check` finds a difference, with 2 for a bad command line or notebook,
and with 3 if output was lost.

### The report

The report has a section for each mask in each session, and numbers the sessions by date. Its *goal*
is a fraction of a *wave* of green light, which is 550 nanometers (nm). Reflection doubles a fault
in the glass, so 1/8 wave allows 34 nm of it, and a ring that has more is marked `high`. *Peak to
valley* is the height of the highest glass above the lowest. Glass outside the mask isn't judged.

In the table, `used` counts the readings that went into the ring. `focus` is where it focuses, and
`parabola` is where it should. `slope` is how fast the glass climbs toward the edge, against the
parabola that fits best by area, and `height` is how far the ring's highest point stands above the
lowest glass. Together, these are the mirror's *shape*.

The section ends with advice. If just one of a ring's two edges misses the goal, it says
`(inner side)` or `(outer side)`, for the edge that misses. The other side is low enough already, so
leave it alone.

A ring that's *in doubt* has one of these remarks in place of `high`. The shape is still shown, but
the only advice is to measure that ring again.

| Remark | Meaning |
|-|-|
| `not measured` | It has no reading left. |
| `passes disagree` | Its passes differ by over a quarter of a turn. This wins over `step unsure`. |
| `step unsure` | It and a neighbor each have a reading that's used, but no pass kept both of them. |

The section also shows the *effect* of your polishing, which is the change in each ring's height
since the last session with the same mask. Shapes that are in doubt are passed over.

    Since session 3: 57 to 37 nm peak to valley, better
    ring   nm                 lower|higher
       1  -25                   ###|
       2   -6                     #|
       3   +1                      |#
       4  -11                     #|
       5  -20                    ##|

### The chart

The chart has a row for each section of the report, with a cross-section of the glass on the left
and the effect on the right.

Long headings, notes and advice wrap at spaces, or within a word that's too long for a line, and the
plots move down to make room. Fonts differ, so the layout goes by DejaVu Sans. A character beyond
the common Latin, Greek and Cyrillic ones is given as much room as the font's widest, so such text
wraps early.

Where the edges' labels would come within a space of each other, just enough are left out to keep
the rest apart. The first is always kept, and so is the last where both fit.

### Progress at a glance

`progress` has a line for each section of the report. It takes `--wave`, as `report` and `chart` do.

    Session 1, 2026-11-02, mask couder: 227 nm, 1/1.2 wave, keep polishing
    Session 2, 2026-11-09, mask couder: 132 nm, 1/2.0 wave, keep polishing
    Session 3, 2026-11-16, mask couder: 57 nm, 1/4.8 wave, keep polishing
    Session 3, 2026-11-16, mask coarse: 47 nm, 1/5.8 wave, keep polishing
    Session 4, 2026-11-23, mask couder: 37 nm, 1/7.4 wave, keep polishing
    The mirror isn't finished yet.

The nanometers are the report's peak to valley, and 275 nm of glass makes a whole wave. Up to that,
the rating is `1/N wave`, with N rounded down to a tenth, and 0 nm is rated as 1 nm is. Above it,
it's `N waves`, with N rounded up.

| A line ends in | If | As the last line, it's followed by |
|-|-|-|
| `meets the goal` | The peak is within the goal's allowance. | `The mirror is finished.` |
| `keep polishing` | It's over the allowance. | `The mirror isn't finished yet.` |
| `can't tell` | There's no shape, or it's in doubt, whatever its peak. | `Can't tell yet whether the mirror is finished.` |

A shape that's in doubt still has its nanometers and its rating, and the report says what to do
about it. The mirror is only finished if every mask in the last session meets the goal. If the last
one does and another doesn't, the closing line goes by any `keep polishing` in that session, or else
by its `can't tell`. A notebook with no passes has just `There are no passes yet.`

To finish the mirror, the last session also has to use a mask that *spans* it. That's the last as
they're numbered, even if it has no passes. Such a mask's first edge is at most 30% of the way from
the center to the rim, and its last is at least 95% of the way, which allows for a diagonal and a
bevel. Narrower masks don't add up to one, and glass outside the session's masks isn't judged.
Without such a mask, `The mirror is finished.` becomes:

    Measure the whole mirror before calling it finished.

## The notebook

A notebook is a UTF-8 text file that begins with these five lines, in this order. Lengths are in
millimeters. Blank lines are skipped, and so are comments, which are lines that begin with #.

| Line | Meaning |
|-|-|
| `mirror Eight-inch f/6` | The mirror's name. |
| `diameter 200` | Its diameter. |
| `radius 2400` | Its radius of curvature, which is twice the focal length. |
| `source moving` | `moving` if the light travels with the knife, or else `fixed`. |
| `dial 100 1` | The divisions in one turn, and the travel in one turn. A common inch micrometer is `dial 25 0.635`. |

Any number of these follow:

| Line | Meaning |
|-|-|
| `mask couder 0 45 63 77 89 100` | A mask's name, and the edges of its rings, as distances from the center. |
| `session 2026-11-09 20 minutes of W strokes` | Begins a session. The note is optional, and says what polishing came before it. |
| `expect 50` | Roughly how corrected the mirror is in this session: 0 for a sphere, and 100 for a parabola. It's used to [count turns](#counting-turns), except for a mask that has a pinned pass. |
| `pass couder outward 72 02 22 38 51` | One whole number from the dial for each ring, in the order taken. `outward` starts at the center, and `inward` at the edge. The numbers have to rise as the knife moves away from the mirror. |
| `pass couder outward 12:88 39 80 17 14:39` | A [pinned pass](#pinning-the-turns), whose first and last readings have their whole turns too. |

## Counting turns

The digits alone can't say how many turns lie between two rings, so a sphere can read just like a
parabola. The program puts each reading on the turn that's nearest to where it expects that ring. If
two turns are equally plausible, it flags the reading and leaves it out. Each pass has its own zero,
so backlash or a reset dial between passes does no harm.

The surest way to get the turns right is to [pin a pass](#pinning-the-turns). Where a mask has no
pinned pass in a session, its turns are counted for the `expect` line, or else for a parabola. If
there's no such line, and a sphere would give other counts, that mask's shape in that session is in
doubt:

- It's still shown, with a warning, but the advice is "Add an expect line before trusting this
  shape." Any advice to measure again is given instead.
- It shows no effect since an earlier session, and later sessions pass over it.
- The chart draws all of its rings gray.

### Pinning the turns

A *short* reading has only the digits. A *full* one is `TURNS:DIGITS`, with the whole turns from the
micrometer's barrel, from -999 to 999. It lies at that many turns plus the digits, so on a dial of
100, `-1:76` is 24 divisions below `0:00`. A pass is *pinned* if its first and last readings are
full, and only then may those between be full too. Each pass still has its own zero.

- A pinned pass has a *guide*, which expects a ring with a full reading right there. It expects any
  other between the nearest full readings on either side, at the same fraction of the way as its
  parabola focus is between theirs.
- Each short reading in that pass is counted twice by that guide: onward from the full reading
  before it, and back from the one after it. It's left out unless both counts keep it on one turn.
- That mask's unpinned passes in that session are counted once, by the average of its guides.
- That mask in that session ignores `expect`, and is never asked for one.

The report and the chart say how many passes are pinned, as in `Mask couder, 3 passes, 1 pinned`.
`readings` counts a pinned pass's turns from what was written, and ends a full reading's row with
`full`. The Python reader takes every reading at face value, so it puts a short one on turn 0. That
lets `check` compare passes that are all full, but it skips a session if a pass has both kinds.

## Saving from Python

To add a session to a notebook from Python, run this with `PYTHONPATH=legacy`:

    import datetime, mirror_notebook as m
    book = m.load("examples/eight-inch.txt")
    passes = [m.Pass("couder", "outward", [10, 61, 2, 42, 82])]
    passes.append(m.Pass("couder", "inward", [m.Full(13, 82), 42, 2, 61, m.Full(12, 10)]))
    book.sessions.append(m.Session(datetime.date(2026, 11, 30), "2 minutes on the edge", passes, 100))
    m.save(book, "tmp/eight-inch.txt")

A notebook that was loaded keeps every comment when it's saved, ahead of its own line, even if
that's edited or moved. A mask is known by its name. A session or a pass is known as itself, or if
it's gone, by a copy such as `copy.deepcopy` or `dataclasses.replace` makes. Where copies make it
impossible to tell which line is which, **the first that still reads the same gets the comments, or
else the first.** A pass is looked for in its own session before the others.

A deleted line's comments go ahead of the next line that's left, unless a new line takes its place:
one that reads the same, or for a mask, any new mask. Comments that ended the file stay there, ahead
of any new session.

Saving tidies spacing and blank lines, and follows a link. Saves from several threads or programs at
once all succeed, and leave all of one version.

Saving keeps the file's mode, group and access list, and its owner too where the saver is allowed
to. Otherwise the saver becomes the owner. If the mode, the group or the list can't be kept, it
raises `OSError`, and leaves the file as it was. The list is the one that `getfacl` shows on Linux.

## Warnings

The program can't tell when these give you a wrong shape:

- **An `expect` line is always believed,** if there's no pinned pass. The shape can be wrong if the
  line puts a step between rings about half a turn or more from the real one. With no line, it can
  be if a real step is that far from both a sphere's and a parabola's. Nothing warns of a shape
  that's far from its `expect` line.
- **A full reading is always believed,** even from a misread barrel. `-0:24` is the same as `0:24`,
  since the sign belongs to the turns alone.
- **A lumpy mirror can fool a pass with only its ends in full,** since its guide expects a smooth
  curve. Write one whole pass in full, and leave the others short, since a pass with only its ends
  in full still goes by its own guide, and still counts in the average.
- **A dial that runs backward gives a wrong shape.**
- **A reading belongs midway between its ring's edges.** A perfect 400 mm parabola that's read where
  each ring's area is halved can show 67 nm.
- **A few wide rings can hide a fault,** and the fit by area is approximate.

There are other limits too:

- **Dates are believed,** so a mistyped year puts a session out of order. An `expect` line belongs
  to the session above it, and only a newline ends a line.
- **Polish by the advice, and not by the marks.** A ring can be marked `high` in a shape that's in
  doubt.
- **`readings` and `check` don't say when turns were only assumed.** The report does.
- **Saving overwrites whatever changed since loading,** and parts a hard link, so the file's other
  name keeps the old text. It goes ahead where it can't see an access list, as on macOS, Windows or
  NFSv4, and that list is lost.
- **The chart's numbers can crowd on very narrow rings.** The picture also asks for the viewer's own
  sans-serif font, and one that's wider than DejaVu Sans may not fit.

## What's proved

The program is written in Stet, whose compiler proves claims about the code. What's *proved* holds
for every notebook, while what's *only tested* has been tried on examples and on random inputs. To
run both, use `stet prove --thorough` and then `stet test --thorough --scripts`.

The statements below hold for any run that doesn't stop with an internal error. They begin with the
notebook and the goal as they were read, and end before the output is laid out.

Three pieces of arithmetic in between are only tested:

- The first works out the step that's expected between two rings, and rounds it to a whole division.
  That includes where a guide puts the rings between full readings, and the average of the guides.
- The second averages the passes, and finds how far apart they are and whether they can be lined up.
- The third turns that average into heights, slopes and a percentage of correction.

So it's proved that the advice, the effects and whether the mirror is finished follow from the
heights that were worked out. That those are the heights of the real glass is only tested.

**Offsets.** Adding an offset to every reading, or a different one to each pass, changes nothing
that's found: the shapes, which readings are left out, the doubts and the effects. The offset
carries into the turns of full readings. Only the digits that are quoted for a reading left out can
differ.

**Masks.** Each mask in each session has one section of the report, in order of date. Its shape
comes from that session's passes with that mask, and from no others.

**Full readings.** They're never left out, and any two in one pass are restored just as far apart as
they were written. Where a mask has a pinned pass in a session, no `expect` line changes its shape,
flags or advice there, and it's never in doubt for want of one.

**Turn counts.** A short reading is expected one step on from the last one that was kept.

- A pass's first reading is kept. A later short one goes on the turn that's nearest to where it's
  expected. In an unpinned pass, it's left out just when another turn is as near, to within one
  division.
- A pinned pass is counted that way from both ends, by its own guide. It keeps a reading just when
  both counts keep it on the same turn.
- The readings that are listed as left out are just those that weren't kept.
- A restored position fits the digits, counting from the pass's first reading. It's the real one if
  the full readings are right, and every step to a short one is within half a turn of the expected
  step, with over half a division to spare. In a pinned pass, that has to hold in both directions.
- A shape depends only on the positions that were kept. A ring's `used` counts its readings that
  were kept, apart from any that's the only one left in its pass.
- A ring has an unsure step just when it and a neighbor each have a reading that's used, but no pass
  kept both. So there's no advice to polish or to stop, and no effect, unless every two neighboring
  rings were kept together in some pass.
- With no pinned pass, turn counts are in doubt just when there's no `expect` line, and a sphere and
  a parabola disagree on some reading. With neither the line nor the doubt, both give the very same
  shape.

**Advice.** A ring's height is that of its higher edge above the lowest glass. A ring is in doubt
just when it's unmeasured, has an unsure step, or its passes differ by over a quarter of a turn.

- The advice's words are proved in every case, and each section of the report ends with them. If
  there's no shape, it's to measure again. If rings are in doubt, it's to measure just those.
  Failing that, if turn counts are in doubt, it's to add an `expect` line. Otherwise it's to polish
  just the rings that are too high, or, if there are none, that the goal is met.
- A ring is to be polished whole only if both of its edges miss the goal. Otherwise the advice names
  the side that misses, and never the one that meets it.
- A ring's row is marked `high` just when it's too high, and isn't itself in doubt. It's marked even
  if another ring or the turn counts are in doubt.
- In the chart, a ring is gray just when it or the turn counts are in doubt, and otherwise orange
  just when it's too high. That each row and color is put in its ring's place is only tested.

**Effects.** A shape has an effect just when nothing about it is in doubt, and an earlier session
has such a shape with the same mask. The effect is since the last of those, and each change is the
difference in that ring's height. It's called better or worse just when the peak fell or rose.

**Progress.** The list has a line for each section of the report, in the same order, and then the
closing line. How a line's session, date and mask are written is only tested, and so is that each
ending and closing line has the right words.

- A line's nanometers are the peak to valley that its section shows. Its rating is never better than
  those nanometers. From 1 nm up, it's the best one, in tenths, that isn't.
- A line ends in `can't tell` just when there's no shape, or a ring or the turn counts are in doubt.
  Otherwise it says to keep polishing just when the peak misses the goal.
- The mirror is called finished just when the last session uses a mask that spans it, and each mask
  used there has a shape with nothing in doubt and no ring too high. That says nothing of glass
  outside those masks.
- It's only called unfinished if the last session that has passes has a shape that's free of doubt,
  with a ring that's too high.

**Wrapping.** Breaking the chart's text into lines loses, adds and moves nothing. That the lines
fit, and that each is drawn in its place, is only tested.

**Checking.** `check` skips no simple session, and the shape that it compares is the report's. A
session is simple if it uses one mask, and each pass is either all full, or all short with no
reading left out and no crossing of the dial's zero. That goes by the turns as they were counted,
even if those are in doubt. That the two readers agree is only tested, and so is that `check`
notices when they don't.

## What's only tested

Besides the parts that are named above, these are only tested: reading the notebook and the command
line, the `readings` listing, the layout of the report and the chart, the exit codes and the Python
module.

| Part | It's compared with |
|-|-|
| Expected places, and the listing | Where a simulated knife really was |
| Ties | Exact arithmetic on the expected places |
| Guides, and the turns counted by them | A slow model in exact fractions, and simulated smooth and lumpy mirrors |
| Averaging | What a least-squares fit has to achieve, on passes with scatter and gaps |
| Disputes | Exact arithmetic on whole passes, including a tie at a quarter of a turn |
| Heights, slopes and sides | Rays traced off random glass, a sphere's textbook error, a raised zone and the Python reader |
| Saving comments | Where each line really went, after random edits to random notebooks |
| Saving at once | What a reader finds in the file while several threads save |
| Saving permissions | Real files with each mix of owner, group, mode and list. An ordinary user's limits are only simulated. |
| Where the chart's text falls | librsvg's layout in DejaVu Sans, on random notebooks |
| The whole report and chart | Simulated mirrors from a sphere to a parabola |

The largest notebooks in the tests have 3,000 sessions, or 1,000 rings in a mask, or a note of 5 MB.

A module's own tests are beside it in src/, and each command's are in src/commands/. The scripts in
test/ try the built program and the Python module. test/chart.py needs librsvg and DejaVu Sans, and
test/permissions.py needs root on Linux. Without those, they're skipped.
