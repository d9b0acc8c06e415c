#!/usr/bin/env python3
"""Compares the turns that the built program, $PROGRAM, counts from full readings with a slow model.

The model follows README.md's words in exact fractions, so it notices if rounding hides a tie.
"""

import datetime
import itertools
import math
import random
import unittest
from fractions import Fraction

from support import old, run

HALF = Fraction(1, 2)


def foci(book, mask):
    middles = [Fraction(inner + outer, 2) for inner, outer in itertools.pairwise(book.masks[mask])]
    if book.source == "moving":
        return [r**2 / (2 * book.radius) for r in middles]
    return [r**2 / book.radius + r**4 / (2 * book.radius**3) for r in middles]


def by_ring(taken):
    """Maps each ring to its reading, in the order taken."""
    rings = range(len(taken.readings))
    return dict(zip(rings if taken.direction == "outward" else reversed(rings), taken.readings))


def pins_of(book, taken):
    full = {ring: each for ring, each in by_ring(taken).items() if isinstance(each, old.Full)}
    return {ring: each.turns * book.divisions + each.digits for ring, each in full.items()}


def pins_around(pins, ring):
    return max(at for at in pins if at < ring), min(at for at in pins if at > ring)


def guide(book, taken):
    focus, pins = foci(book, taken.mask), pins_of(book, taken)

    def between(ring, inner, outer):
        fraction = (focus[ring] - focus[inner]) / (focus[outer] - focus[inner])
        return pins[inner] + fraction * (pins[outer] - pins[inner])

    return [pins[at] if at in pins else between(at, *pins_around(pins, at)) for at in range(len(focus))]


def count(book, taken, places, start, position, end):
    """Counts from the position of one ring to another ring, and returns that one's, or None."""
    readings, way = by_ring(taken), 1 if end > start else -1
    for ring in range(start + way, end + way, way):
        step = places[ring] - places[start]
        guess = position + math.floor(abs(step) + HALF) * (1 if step > 0 else -1)
        fits = [readings[ring] + (guess // book.divisions + turns) * book.divisions for turns in range(-2, 3)]
        best, second, *_ = sorted(fits, key=lambda fit: abs(fit - guess))
        if abs(second - guess) - abs(best - guess) > 1:
            start, position = ring, best
    return position if start == end else None


def positions(book, session, taken):
    """Returns the position of each reading in the order taken, or None if it's left out."""
    rings = list(by_ring(taken))
    if pins := pins_of(book, taken):
        places = guide(book, taken)

        def both_ways(ring):
            one, other = (count(book, taken, places, at, pins[at], ring) for at in pins_around(pins, ring))
            return one if one == other else None

        return [pins[ring] if ring in pins else both_ways(ring) for ring in rings]

    guides = [guide(book, each) for each in session.passes if each.mask == taken.mask and pins_of(book, each)]
    if guides:
        places = [Fraction(sum(column), len(guides)) for column in zip(*guides)]
    else:
        share = Fraction(100 if session.expect is None else session.expect, 100)
        places = [focus * share * book.divisions / book.turn for focus in foci(book, taken.mask)]
    return [count(book, taken, places, rings[0], taken.readings[0], ring) for ring in rings]


def draw_pass(rng, book):
    """Its readings are random, so the two counts often differ, and coarse dials give many ties."""
    mask = rng.choice(list(book.masks))
    readings = [rng.randrange(book.divisions) for _ in book.masks[mask][1:]]
    if rng.random() < 0.5:
        share, reach = rng.choice([0, 0.3, 1]), rng.choice([1, 5, 999])
        for at, digits in enumerate(readings):
            if at in (0, len(readings) - 1) or rng.random() < share:
                readings[at] = old.Full(rng.randint(-reach, reach), digits)
    return old.Pass(mask, rng.choice(["inward", "outward"]), readings)


def draw_notebook(rng, source, divisions):
    masks = {"two": [0, 60, 100], "even": [10, 30, 50, 70, 90], "drawn": sorted(rng.sample(range(101), 8))}
    book = old.Notebook("M", 200, rng.randint(100, 3000), source, divisions, 1, masks)
    for _ in range(150):
        passes = [draw_pass(rng, book) for _ in range(rng.randrange(8))]
        expect = rng.choice([None, rng.randint(-1000, 1000)])
        book.sessions.append(old.Session(datetime.date(2027, 1, 4), "", passes, expect))
    return book


class Drawn(unittest.TestCase):
    def notebooks(self):
        rng = random.Random(1)
        for source, divisions in itertools.product(["fixed", "moving"], [2, 3, 4, 7, 12, 25, 100, 100_000]):
            yield draw_notebook(rng, source, divisions)

    def test_the_listing_has_the_turns_that_the_model_counts(self):
        for book in self.notebooks():
            passes = [(session, taken) for session in book.sessions for taken in session.passes]
            blocks = run("readings", old.dumps(book)).split("\n\n")
            for (session, taken), block in zip(passes, blocks, strict=True):
                rows = block.splitlines()[2:]
                for row, reading, position in zip(rows, taken.readings, positions(book, session, taken), strict=True):
                    turns, digits = ("?", reading) if position is None else divmod(position, book.divisions)
                    self.assertEqual(row.split()[1:3], [str(digits), str(turns)], session)
                    self.assertEqual(row.endswith(" full"), isinstance(reading, old.Full), session)

    def test_the_report_leaves_out_what_the_model_does(self):
        for book in self.notebooks():
            expected = [
                f"Left out: {reading} for ring {ring + 1}"
                for session in book.sessions
                for mask in dict.fromkeys(taken.mask for taken in session.passes)
                for taken in session.passes
                if taken.mask == mask
                for (ring, reading), position in zip(by_ring(taken).items(), positions(book, session, taken))
                if position is None
            ]
            lines = run("report", old.dumps(book)).splitlines()
            self.assertEqual([line.split(" on line")[0] for line in lines if line.startswith("Left out")], expected)


unittest.main()
