# Reviews

## 2027-01-09, at b11fd68

I found one small bug, in the Python module, and none in the command.

Unless it says otherwise, each input follows these lines, and each pass is in a session:

    mirror M
    diameter 200
    radius 2400
    source moving
    dial 100 1
    mask m 0 45 63 77 89 100

### What I tried
- 3,000 random notebooks against a separate model in exact fractions, with several masks, pins,
  ties, lumps and dates out of order. The peaks, advice, counts of readings left out, sessions that
  effects are since, and all of `progress` agreed. `check` passed on the 300 that it was run on.
- 12,000 notebooks with odd characters put in. Both readers took the same ones, every chart was
  well-formed XML, and saving lost no comment.
- The ends of the ranges, 20,000 sessions, 20,000 masks and 1,000 rings. Nothing panicked, and the
  slowest large run took 1.1 s. `check` differed only for rings 0.0001 mm wide on a mirror 1 km across.
- A file that's empty, cut short, doubled, linked or piped, a full disk, and edits from Python.

### Bug: saving can put a comment on the wrong session, mask or pass
Input:

    # cold room, don't trust
    session 2027-01-04
    pass m outward 10 60 2 43 86
    # steady air
    session 2027-01-05
    pass m outward 11 61 3 44 87

Both dates are a day early, so mend them:

    book = m.load(path)
    for session in book.sessions:
        session.date += datetime.timedelta(1)
    m.save(book, path)

**Right answer:** each comment stays ahead of its own session. NOTES.md says that "a comment goes
with its line, even if that's moved or changed", and README.md says "ahead of the same line". (The
owner's ticket left a changed line's comment free to move, so it's those pages that rule this out.)

**What it did:** with no warning, the session that's not to be trusted is now headed "steady air".
No comment is lost, and no shape changes.

    # steady air
    session 2027-01-05
    # cold room, don't trust
    pass m outward 10 60 2 43 86

    session 2027-01-06
    pass m outward 11 61 3 44 87

I saw the same in three other edits:
- Change a session's date, and append a new session with its old date. The comment goes to the new one.
- Change a reading in a pass, and append a pass with its old readings. The comment goes to the new one.
- With `# cardboard, warped` ahead of mask `a` and `# brass` ahead of the next mask, `m`, delete `a`
  and change one edge of `m`. Then `m` is headed "cardboard, warped", and "brass" heads a session.

### Gaps for the owner to decide
None of these is counted as a bug, but each can mislead or lose something with no warning.

1. **A mask that covers part of the glass can finish the mirror.** Add `mask c 0 30 60`, and measure
   a sphere with `expect 0`: `pass m outward 30 30 30 30 30`, and then, in a second session on the
   same day, `pass c outward 30 30`. `progress` says "231 nm, 1/1.1 wave, keep polishing", then
   "26 nm, 1/10.5 wave, meets the goal", and "The mirror is finished." Mask `c` covers 36% of the
   glass. This is part of an open question in NOTES.md.
2. **Polishing that wasn't measured doesn't unfinish it.** After a session that meets the goal, add
   `session 2027-01-05 30 more minutes` with no passes. It's still "The mirror is finished."
3. **`-0:24` is read as `0:24`.** A parabola written `pass m outward -0:24 0:26 0:68 1:09 1:52`, by
   someone who means 24 below zero, gets "Polish rings 1 (inner side), 5 (outer side)." With `-1:76`
   it meets the goal. A `-0:` could be refused.
4. **A misread barrel is believed.** `pass m outward 1:10 1:60 2:02 2:43 3:86` is a parabola but for
   its last turn, and gets advice to polish all five rings.
5. **Pinned ends can hide a lump.** `pass m outward 1:10 60 2 43 2:86` is 1 nm and meets the goal. If
   ring 3 was really at `1:02`, the mirror is 122 nm out.
6. **A file that's cut inside its last number is read.** With `expect 100`,
   `pass m outward 10 60 2 43 86` meets the goal. Without its last digit, it's to polish rings 4 and 5.
7. **Saving overwrites what changed since loading.** Load a notebook, add a session to the file by
   hand, and save. That session and its comment are gone. So are all the comments, if a `Notebook`
   that's built afresh from the loaded sessions is saved over the file.
8. **`readings` and `check` don't say when turns were only assumed.** Take `diameter 150`,
   `source fixed`, `dial 25 0.635` and `mask m 0 40 57 67 75`, and a sphere with no `expect` line:
   `pass m outward 5 5 5 5`. `readings` lists turns 0, 1, 2 and 3, and `check` skips the session
   "since the dial passed zero", though it never moved. The report does warn.

The owner has already settled these three, and they still behave as described:
- A wrong `expect` line is believed. With `expect 100`, the sphere in 8 is finished, and not 77 nm out.
- A dial that runs backward turns a parabola, `expect 100` and `pass m outward 90 40 98 57 14`, into
  advice to polish all five rings.
- With `expect 100`, `pass m outward 12 62 91 21 63` and `pass m outward 88 38 91 45 87` each miss the
  goal alone, and together finish the mirror.
