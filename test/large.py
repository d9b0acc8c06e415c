#!/usr/bin/env python3
"""Saves large notebooks with the Python module, and reads them with the built program, $PROGRAM."""

import datetime
import random
import re
import unittest
from pathlib import Path

from support import old, run


def saved_history(rings, corrections, turn, lowest_zero, highest_zero, is_pinned=False):
    """Simulates a session for each correction, with a micron to a division and a new zero each pass.

    If the sessions are pinned, each has a wild guess, and its second pass has its ends in full.
    Returns the text that was saved.
    """
    rng = random.Random(1)
    edges = [round(150 * (at / rings) ** 0.5, 2) for at in range(rings + 1)]
    ideal = [((inner + outer) / 2) ** 2 / (2 * 3000) for inner, outer in zip(edges, edges[1:])]
    notebook = old.Notebook("Twelve inch", 300, 3000, "moving", turn * 1000, turn, {"m": edges})
    for day, percent in enumerate(corrections):
        # The maker's guess is only roughly right.
        session = old.Session(datetime.date(2020, 1, 1) + datetime.timedelta(day))
        session.expect = -1000 if is_pinned else percent + rng.randint(-20, 20)
        for at, (direction, order) in enumerate([("outward", 1), ("inward", -1)] * 3):
            zero = rng.randint(lowest_zero, highest_zero)
            positions = [zero + round(focus * percent * 10) for focus in ideal]
            readings = [position % notebook.divisions for position in positions]
            if is_pinned and at == 1:
                for end in (0, -1):
                    readings[end] = old.Full(*divmod(positions[end], notebook.divisions))
            session.passes.append(old.Pass("m", direction, readings[::order]))
        notebook.sessions.append(session)
    old.save(notebook, "history")
    return Path("history").read_text()


def corrections_in(report):
    return [int(percent) for percent in re.findall(r"(-?\d+)% corrected", report)]


class Large(unittest.TestCase):
    def test_thousands_of_sessions_that_pass_zero(self):
        corrections = [day % 121 for day in range(3000)]
        book = saved_history(12, corrections, turn=1, lowest_zero=0, highest_zero=999)
        report = run("report", book)
        self.assertEqual(corrections_in(report), corrections)
        peaks = re.findall(r"(\d+) nm peak to valley\n", report)
        self.assertEqual(re.findall(r"(\d+) nm", run("progress", book)), peaks)
        self.assertEqual(run("chart", book).count("<polyline"), 2999)
        self.assertEqual(run("readings", book).count("with mask m"), 18000)

    def test_thousands_of_simple_sessions_agree(self):
        book = saved_history(12, [day % 121 for day in range(3000)], 25, 0, 20000)
        self.assertIn("3000 agreed, 0 differed, 0 skipped", run("check", book))

    def test_a_mask_with_a_thousand_rings(self):
        book = saved_history(1000, [0, 100], turn=1, lowest_zero=0, highest_zero=999)
        report = run("report", book)
        self.assertEqual(corrections_in(report), [0, 100])
        self.assertTrue(report.endswith("Every ring of this mask meets the goal.\n"))
        self.assertTrue(run("progress", book).endswith("\nThe mirror is finished.\n"))

    def test_large_notebooks_with_pinned_passes(self):
        for rings, corrections in [(12, [day % 121 for day in range(3000)]), (1000, [0, 100])]:
            book = saved_history(rings, corrections, 1, -900_000, 900_000, is_pinned=True)
            self.assertEqual(corrections_in(run("report", book)), corrections)
            self.assertEqual(run("chart", book).count("6 passes, 1 pinned"), len(corrections))
            self.assertEqual(run("readings", book).count(" full\n"), 2 * len(corrections))
            self.assertEqual(run("check", book).count("both full and short"), len(corrections))


unittest.main()
