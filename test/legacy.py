#!/usr/bin/env python3
"""Tests how the Python module reads a notebook, and its optics. comments.py and saving.py have its other jobs."""

import unittest

from support import HEADER, old, sample


class Reading(unittest.TestCase):
    def test_passes_are_averaged_ring_by_ring(self):
        notebook = sample(old.Pass("a", "outward", [10, 20, 50]), old.Pass("a", "inward", [75, 35, 15]))
        self.assertEqual(old.focus_positions(notebook, notebook.sessions[0]), [0, 0.15, 0.5])

    def test_a_parabola_is_level(self):
        # The rings' middles are at 10, 40 and 80 mm, and focus at 0.025, 0.4 and 1.6 mm.
        notebook = sample(old.Pass("a", "outward", [2, 40, 160]), old.Pass("a", "outward", [3, 40, 160]))
        self.assertLess(max(old.surface_heights(notebook, notebook.sessions[0])), 1e-9)

    def test_two_masks_are_refused(self):
        notebook = sample(old.Pass("a", "inward", [1, 2, 3]), old.Pass("b", "outward", [1, 2]))
        self.assertRaises(old.NotebookError, old.focus_positions, notebook, notebook.sessions[0])


class FullReadings(unittest.TestCase):
    def test_they_are_loaded_and_saved_with_their_comments(self):
        notebook = old.loads(HEADER + "session 2026-11-02\n# barrel\npass m inward +999:07 -999:99")
        passes = notebook.sessions[0].passes
        self.assertEqual(passes[0].readings, [old.Full(999, 7), old.Full(-999, 99)])
        passes.insert(0, old.Pass("m", "outward", [old.Full(0, 0), old.Full(-1, 76)]))
        expected = "pass m outward 0:0 -1:76\n# barrel\npass m inward 999:7 -999:99\n"
        self.assertEqual(old.dumps(notebook), HEADER + "\nsession 2026-11-02\n" + expected)

    def test_a_pinned_pass_may_have_short_ones_between(self):
        notebook = sample(old.Pass("a", "inward", [old.Full(3, 0), 500, old.Full(2, 0)]))
        self.assertEqual(old.loads(old.dumps(notebook)), notebook)

    def test_a_malformed_one_is_refused_with_its_line(self):
        for word in ["1:", ":1", ":", "1:2:3", "1000:0", "-1000:0", "1:100", "1:-1", "1.5:0"]:
            with self.assertRaisesRegex(old.NotebookError, "^line 8: "):
                old.loads(HEADER + f"session 2026-11-02\npass m inward 0:0 {word}")

    def test_one_in_a_pass_that_is_not_pinned_is_not_saved(self):
        full = old.Full(1, 2)
        for readings in [[full, 2, 3], [1, full, 3], [1, 2, full], [full, full, 3], [1, full, full]]:
            with self.assertRaisesRegex(old.NotebookError, "begin and end"):
                old.dumps(sample(old.Pass("a", "inward", readings)))

    def test_they_are_taken_at_face_value(self):
        full = old.Pass("a", "outward", [old.Full(-1, 760), old.Full(0, 0), old.Full(2, 260)])
        notebook = sample(full, old.Pass("a", "inward", [500, 260, 0]))
        self.assertEqual(old.focus_positions(notebook, notebook.sessions[0]), [0, 2.5, 15])


unittest.main()
