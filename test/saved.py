#!/usr/bin/env python3
"""Saves large notebooks with the Python module, and reads them with the built program, $PROGRAM."""

import datetime
import os
import random
import re
import subprocess
import sys
import unittest
from pathlib import Path

sys.path.insert(0, str(Path(__file__).resolve().parent.parent / "legacy"))
import mirror_notebook as old


def save_history(path, rings, corrections, turn, lowest_zero, highest_zero):
    """Simulates a session for each correction, with a micron to a division and a new zero each pass."""
    rng = random.Random(1)
    edges = [round(150 * (at / rings) ** 0.5, 2) for at in range(rings + 1)]
    ideal = [((inner + outer) / 2) ** 2 / (2 * 3000) for inner, outer in zip(edges, edges[1:])]
    notebook = old.Notebook("Twelve inch", 300, 3000, "moving", turn * 1000, turn, {"m": edges})
    for day, percent in enumerate(corrections):
        # The maker's guess is only roughly right.
        session = old.Session(datetime.date(2020, 1, 1) + datetime.timedelta(day))
        session.expect = percent + rng.randint(-20, 20)
        for direction, order in [("outward", 1), ("inward", -1)] * 3:
            zero = rng.randint(lowest_zero, highest_zero)
            digits = [(zero + round(focus * percent * 10)) % notebook.divisions for focus in ideal]
            session.passes.append(old.Pass("m", direction, digits[::order]))
        notebook.sessions.append(session)
    old.save(notebook, path)


def run(*arguments):
    command = [os.environ["PROGRAM"], *arguments]
    return subprocess.run(command, check=True, capture_output=True, text=True).stdout


def corrections_in(report):
    return [int(percent) for percent in re.findall(r"(-?\d+)% corrected", report)]


class Saved(unittest.TestCase):
    def test_thousands_of_sessions_that_pass_zero(self):
        corrections = [day % 121 for day in range(3000)]
        save_history("long", 12, corrections, turn=1, lowest_zero=0, highest_zero=999)
        self.assertEqual(corrections_in(run("report", "long")), corrections)
        self.assertEqual(run("chart", "long").count("<polyline"), 2999)
        self.assertEqual(run("readings", "long").count("with mask m"), 18000)

    def test_thousands_of_simple_sessions_agree(self):
        save_history("simple", 12, [day % 121 for day in range(3000)], 25, 0, 20000)
        self.assertIn("3000 agreed, 0 differed, 0 skipped", run("check", "simple"))

    def test_a_mask_with_a_thousand_rings(self):
        save_history("wide", 1000, [0, 100], turn=1, lowest_zero=0, highest_zero=999)
        report = run("report", "wide")
        self.assertEqual(corrections_in(report), [0, 100])
        self.assertTrue(report.endswith("Every ring of this mask meets the goal.\n"))


unittest.main()
