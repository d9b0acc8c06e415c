# Reviews

## 2027-01-09, at b11fd68

I found one small bug, in the Python module, and none in the command.

Unless it says otherwise, each input follows these lines, and each pass is in a session:

    mirror M
    diameter 200
    radius 2400
    source moving
    dial 100 1
    mask m 0 45 63 77 89 100

### What I tried
- 3,000 random notebooks against a separate model in exact fractions, with several masks, pins,
  ties, lumps and dates out of order. The peaks, advice, counts of readings left out, sessions that
  effects are since, and all of `progress` agreed. `check` passed on the 300 that it was run on.
- 12,000 notebooks with odd characters put in. Both readers took the same ones, every chart was
  well-formed XML, and saving lost no comment.
- The ends of the ranges, 20,000 sessions, 20,000 masks and 1,000 rings. Nothing panicked, and the
  slowest large run took 1.1 s. `check` differed only for rings 0.0001 mm wide on a mirror 1 km across.
- A file that's empty, cut short, doubled, linked or piped, a full disk, and edits from Python.

### Bug: saving can put a comment on the wrong session, mask or pass
Input:

    # cold room, don't trust
    session 2027-01-04
    pass m outward 10 60 2 43 86
    # steady air
    session 2027-01-05
    pass m outward 11 61 3 44 87

Both dates are a day early, so mend them:

    book = m.load(path)
    for session in book.sessions:
        session.date += datetime.timedelta(1)
    m.save(book, path)

**Right answer:** each comment stays ahead of its own session. NOTES.md says that "a comment goes
with its line, even if that's moved or changed", and README.md says "ahead of the same line". (The
owner's ticket left a changed line's comment free to move, so it's those pages that rule this out.)

**What it did:** with no warning, the session that's not to be trusted is now headed "steady air".
No comment is lost, and no shape changes.

    # steady air
    session 2027-01-05
    # cold room, don't trust
    pass m outward 10 60 2 43 86

    session 2027-01-06
    pass m outward 11 61 3 44 87

I saw the same in three other edits:
- Change a session's date, and append a new session with its old date. The comment goes to the new one.
- Change a reading in a pass, and append a pass with its old readings. The comment goes to the new one.
- With `# cardboard, warped` ahead of mask `a` and `# brass` ahead of the next mask, `m`, delete `a`
  and change one edge of `m`. Then `m` is headed "cardboard, warped", and "brass" heads a session.

### Gaps for the owner to decide
None of these is counted as a bug, but each can mislead or lose something with no warning.

1. **A mask that covers part of the glass can finish the mirror.** Add `mask c 0 30 60`, and measure
   a sphere with `expect 0`: `pass m outward 30 30 30 30 30`, and then, in a second session on the
   same day, `pass c outward 30 30`. `progress` says "231 nm, 1/1.1 wave, keep polishing", then
   "26 nm, 1/10.5 wave, meets the goal", and "The mirror is finished." Mask `c` covers 36% of the
   glass. This is part of an open question in NOTES.md.
2. **Polishing that wasn't measured doesn't unfinish it.** After a session that meets the goal, add
   `session 2027-01-05 30 more minutes` with no passes. It's still "The mirror is finished."
3. **`-0:24` is read as `0:24`.** A parabola written `pass m outward -0:24 0:26 0:68 1:09 1:52`, by
   someone who means 24 below zero, gets "Polish rings 1 (inner side), 5 (outer side)." With `-1:76`
   it meets the goal. A `-0:` could be refused.
4. **A misread barrel is believed.** `pass m outward 1:10 1:60 2:02 2:43 3:86` is a parabola but for
   its last turn, and gets advice to polish all five rings.
5. **Pinned ends can hide a lump.** `pass m outward 1:10 60 2 43 2:86` is 1 nm and meets the goal. If
   ring 3 was really at `1:02`, the mirror is 122 nm out.
6. **A file that's cut inside its last number is read.** With `expect 100`,
   `pass m outward 10 60 2 43 86` meets the goal. Without its last digit, it's to polish rings 4 and 5.
7. **Saving overwrites what changed since loading.** Load a notebook, add a session to the file by
   hand, and save. That session and its comment are gone. So are all the comments, if a `Notebook`
   that's built afresh from the loaded sessions is saved over the file.
8. **`readings` and `check` don't say when turns were only assumed.** Take `diameter 150`,
   `source fixed`, `dial 25 0.635` and `mask m 0 40 57 67 75`, and a sphere with no `expect` line:
   `pass m outward 5 5 5 5`. `readings` lists turns 0, 1, 2 and 3, and `check` skips the session
   "since the dial passed zero", though it never moved. The report does warn.

The owner has already settled these three, and they still behave as described:
- A wrong `expect` line is believed. With `expect 100`, the sphere in 8 is finished, and not 77 nm out.
- A dial that runs backward turns a parabola, `expect 100` and `pass m outward 90 40 98 57 14`, into
  advice to polish all five rings.
- With `expect 100`, `pass m outward 12 62 91 21 63` and `pass m outward 88 38 91 45 87` each miss the
  goal alone, and together finish the mirror.

## 2027-01-09, a second review, at a48a5ae

I looked where the first review didn't, and found three small bugs: two in saving from Python, and
one in the chart's layout. I found no wrong number or advice. The code hasn't changed since that
review, so its bug is still open. Inputs follow the same six lines, unless they say otherwise.

### What I tried
- The chart as a picture, drawn by librsvg in DejaVu Sans. The example notebook's is right and clear.
- The optics, without the program's formulas: five spheres through seven masks each against the
  textbook error, and 6,000 random shapes against an exact fit by area. See gaps 9 to 11.
- Saving from two threads and two processes, through a hard link, over a file with another group or
  an access list, and after pickling. Two processes never damaged the file.
- Odd command lines, file names and dates, other line breaks, and notes with emoji, right-to-left
  text and terminal escapes. The two readers agreed on every date and line break.
- `check` through a link, from a pipe, with no environment, beside a decoy module, and 16 at once.
- 100,000 passes in a session, 50,000 sessions in doubt, 30,000 comments and a 5 MB note. The slowest
  command took 2.4 s, and loading and then writing out the text from Python took 3.5 s.

### Bug 1: two threads that save at once can leave a notebook that won't load
Input, where `path` is a copy of examples/eight-inch.txt:

    a, b = m.load(path), m.load(path)
    a.sessions[0].note = "Polished out, at long last"
    threads = [threading.Thread(target=m.save, args=(book, path)) for book in (a, b)]
    for thread in threads: thread.start()
    for thread in threads: thread.join()

**Right answer:** the file is all of `a` or all of `b`, as it is with two processes. `save` says that
it "replaces the file in one step", so that it can't leave half a notebook.

**What it did:** in 121 runs of 200, the file was a mixture of the two, and the good one was gone.
One ended like this, and `progress` refused it with "line 31: expected mask, session, expect or pass":

    pass couder inward 44 21 83 43 91
    4 21 83 43 91

In most runs, one of the two saves also raised `FileNotFoundError`. It takes a caller with threads,
such as an editor that saves in the background.

### Bug 2: saving can change who may read and write the notebook
Input: a notebook with mode 640, whose group isn't the saver's own. Or one with the access list
`user::rw-, user:1234:rw-, group::---, mask::rw-, other::---`. Then `m.save(m.load(path), path)`.

**Right answer:** the same people can use the file as before. README.md says that saving "keeps the
file's permissions".

**What it did:** with no warning, the first file went from 1234:1234 to the saver's user and group,
still with mode 640, which shuts its old group out. (I saved as root.) The second lost its list and
was left with mode 660. So user 1234 lost access, and the group, which had none, can read and write it.

### Bug 3: the chart cuts off long notes and advice
Input, with `diameter 400`, `radius 3600` and `mask m 0 63 89 110 126 141 155 167 179 190 200`:

    session 2027-01-04 20 minutes of wide W strokes with the 60% lap, then 5 minutes on the 70% zone; mirror was still warm, don't trust
    pass m outward -1:84 1:10 1:8 2:23 2:18 3:34 3:30 4:46 4:43 5:58

**Right answer:** the picture shows the whole note, and all of the advice, which ends "9 (outer side),
10 (inner side)." README.md calls the chart "the same as a picture", and the owner's ticket about
sides says that it "gives the same words".

**What it did:** both run off the right edge. The note stops at "70% zone; mirror", so its warning
can't be seen. The advice stops at "9 (outer", so ring 10 is orange with no word of which side to
spare. The last edges' labels also run together, as `155167179190200`. The SVG's text is all there,
and just where it's cut depends on the font. Any note of over about 85 characters is cut, but the
advice needs a mirror with many ridges.

### More gaps for the owner to decide
None of these is counted as a bug, and none gives a warning.

9. **A wide ring can hide a fault, even if the mask covers all the glass.** With `diameter 150`,
   `mask m 0 25 75` and `expect 0`, the sphere `pass m outward 30 30` is "26 nm", and "The mirror is
   finished." It's really 72 nm out. Masks of equal areas gave 73 to 86 nm.
10. **It matters where in a ring the knife is judged.** NOTES.md puts a reading midway between the
    edges, but README.md doesn't tell the user so. With `diameter 400`, `radius 3600` and
    `mask m 0 89 126 155 179 200`, a perfect parabola that's read where each ring's area is halved
    gives `pass m outward 0:55 1:65 2:77 3:89 5:0`. That's "67 nm, 1/4.1 wave, keep polishing".
11. **The fit by area is approximate.** With `expect 100`, `pass m outward 5 70 19 66 81` is 33 nm and
    finished. An exact fit by area gives 36 nm, which misses the goal. They never differed by over 5 nm.
12. **A mistyped year can finish the mirror.** After a session on 2027-01-04 that meets the goal, add
    `session 2026-01-09`, `expect 100` and `pass m outward 10 60 2 43 20`, which is 55 nm out. It's
    sorted first, so the harm is reported as "better", and "The mirror is finished."
13. **An `expect` line above its `session` line goes to the session before,** if that has none. Put
    `expect 100` just ahead of a new session that follows the sphere in 8, and the sphere goes from
    "can't tell" to "meets the goal".
14. **A note can swallow a whole session.** If a pasted session's lines are parted by a lone carriage
    return or by U+2028, its `expect` and `pass` lines become part of its note. It then has no passes,
    so it isn't shown, and the session before can still finish the mirror. Saving from Python turns
    those carriage returns into spaces.
15. **Saving parts a hard link.** The name that's saved gets the new session, and the other doesn't.
