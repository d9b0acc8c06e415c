#!/usr/bin/env python3
"""Tests the Python module by itself. It runs in an empty folder."""

import copy
import dataclasses
import datetime
import itertools
import unittest
from pathlib import Path

from support import HEADER, PROJECT, old, sample


class Comments(unittest.TestCase):
    def test_the_example_keeps_its_first_line(self):
        example = PROJECT / "examples/eight-inch.txt"
        notebook = old.load(example)
        notebook.sessions.append(old.Session(datetime.date(2026, 11, 30)))
        old.save(notebook, "example.txt")
        tidied = example.read_text().replace(" 02 ", " 2 ").replace(" 05 ", " 5 ")
        self.assertEqual(Path("example.txt").read_text(), tidied + "\nsession 2026-11-30\n")

    def test_a_comment_moves_with_a_line_that_is_tidied(self):
        text = "session 2026-11-02\n# cold\npass m inward 07  1\n#a guess\n\nexpect +5\n # new\nmask n 0 1 2.0"
        tidied = " # new\nmask n 0 1 2\n\nsession 2026-11-02\n#a guess\nexpect 5\n# cold\npass m inward 7 1\n"
        self.assertEqual(old.dumps(old.loads(HEADER + text)), HEADER + tidied)

    def test_the_last_comments_stay_ahead_of_a_new_session(self):
        notebook = old.loads(HEADER + "session 2026-11-02\n# next, the edge")
        notebook.sessions[0].passes.append(old.Pass("m", "inward", [1, 2]))
        notebook.sessions.append(old.Session(datetime.date(2026, 11, 9)))
        expected = "\nsession 2026-11-02\npass m inward 1 2\n\n# next, the edge\nsession 2026-11-09\n"
        self.assertEqual(old.dumps(notebook), HEADER + expected)

    def test_a_notebook_can_be_read_without_them(self):
        notebook = old.loads("# first\n" + HEADER + "# last", keep_comments=False)
        self.assertEqual(old.dumps(notebook), HEADER)

    def test_a_comment_outlives_its_line(self):
        passes = "# first\npass m inward 1 2\n# second\npass m inward 1 2\n"
        notebook = old.loads(HEADER + "session 2026-11-02\n" + passes)
        del notebook.sessions[0].passes[0]
        expected = "\nsession 2026-11-02\n# first\n# second\npass m inward 1 2\n"
        self.assertEqual(old.dumps(notebook), HEADER + expected)
        notebook.sessions.clear()
        self.assertEqual(old.dumps(notebook), HEADER + "# first\n# second\n")


class CommentsOfEditedLines(unittest.TestCase):
    def test_two_sessions_that_each_move_a_day_later(self):
        text = "\n# cold room, don't trust\nsession 2027-01-0{}\npass m outward 10 60\n"
        text += "\n# steady air\nsession 2027-01-0{}\npass m outward 11 61\n"
        notebook = old.loads(HEADER + text.format(4, 5))
        for session in notebook.sessions:
            session.date += datetime.timedelta(1)
        self.assertEqual(old.dumps(notebook), HEADER + text.format(5, 6))

    def test_a_session_whose_old_date_goes_to_a_new_one(self):
        notebook = old.loads(HEADER + "# cold\nsession 2027-01-04")
        notebook.sessions[0].date = datetime.date(2027, 1, 3)
        notebook.sessions.append(old.Session(datetime.date(2027, 1, 4)))
        self.assertEqual(old.dumps(notebook), HEADER + "\n# cold\nsession 2027-01-03\n\nsession 2027-01-04\n")

    def test_a_pass_whose_old_readings_go_to_a_new_one(self):
        notebook = old.loads(HEADER + "session 2027-01-04\n# bumped\npass m outward 10 60")
        notebook.sessions[0].passes[0].readings[1] = 61
        notebook.sessions[0].passes.append(old.Pass("m", "outward", [10, 60]))
        expected = "\nsession 2027-01-04\n# bumped\npass m outward 10 61\npass m outward 10 60\n"
        self.assertEqual(old.dumps(notebook), HEADER + expected)

    def test_a_mask_that_follows_a_deleted_one(self):
        notebook = old.loads(HEADER + "# cardboard\nmask a 0 1 2\n# brass\nmask b 0 1 3\nsession 2027-01-04")
        del notebook.masks["a"]
        notebook.masks["b"][2] = 4
        self.assertEqual(old.dumps(notebook), HEADER + "# cardboard\n# brass\nmask b 0 1 4\n\nsession 2027-01-04\n")


class CommentsOfOtherLines(unittest.TestCase):
    def cold(self):
        notebook = old.loads(HEADER + "# cold\nsession 2027-01-04\n# bumped\npass m outward 10 60")
        return notebook, notebook.sessions[0]

    def commented(self, notebook):
        """Returns the line that follows each comment, with its session's number."""
        blocks = enumerate(old.dumps(notebook).split("\n\n"))
        pairs = [(at, pair) for at, block in blocks for pair in itertools.pairwise(block.split("\n"))]
        return [(at, line) for at, (comment, line) in pairs if comment.startswith("#")]

    def test_of_several_copies_the_first_that_reads_the_same_gets_them_or_else_the_first(self):
        for notes, at, title in [(["a", "", ""], 2, "session 2027-01-04"), (["a", "b"], 1, "session 2027-01-04 a")]:
            notebook, session = self.cold()
            notebook.sessions = [dataclasses.replace(copy.deepcopy(session), note=note) for note in notes]
            self.assertEqual(self.commented(notebook), [(at, title), (at, "pass m outward 10 60")])

    def test_a_line_that_is_rebuilt_around_its_contents_keeps_them(self):
        notebook, session = self.cold()
        session.passes[0] = old.Pass("m", "inward", session.passes[0].readings)
        notebook.sessions = [old.Session(session.date), old.Session(session.date, "a", list(session.passes))]
        self.assertEqual(self.commented(notebook), [(2, "session 2027-01-04 a"), (2, "pass m inward 10 60")])

    def test_a_line_from_another_notebook_is_a_new_one(self):
        notebook, session = self.cold()
        other = old.loads(HEADER + "# warm\nsession 2020-01-01\npass m inward 1 2")
        notebook.sessions = [*other.sessions, dataclasses.replace(copy.deepcopy(session), note="a")]
        self.assertEqual(self.commented(notebook), [(2, "session 2027-01-04 a"), (2, "pass m outward 10 60")])

    def test_a_new_line_takes_the_place_of_a_deleted_one_that_read_the_same(self):
        notebook, session = self.cold()
        notebook.sessions = [old.Session(session.date, note, [old.Pass("m", "outward", [10, 60])]) for note in ["a", ""]]
        self.assertEqual(self.commented(notebook), [(2, "session 2027-01-04"), (2, "pass m outward 10 60")])

    def test_a_new_mask_takes_the_place_of_a_deleted_one(self):
        notebook = old.loads(HEADER + "# brass\nmask a 0 1 2\nsession 2027-01-04")
        notebook.masks["b"] = notebook.masks.pop("a")
        self.assertEqual(self.commented(notebook), [(0, "mask b 0 1 2")])


class Reading(unittest.TestCase):
    def test_passes_are_averaged_ring_by_ring(self):
        notebook = sample(old.Pass("a", "outward", [10, 20, 50]), old.Pass("a", "inward", [75, 35, 15]))
        self.assertEqual(old.focus_positions(notebook, notebook.sessions[0]), [0, 0.15, 0.5])

    def test_a_parabola_is_level(self):
        # The rings' middles are at 10, 40 and 80 mm, and focus at 0.025, 0.4 and 1.6 mm.
        notebook = sample(old.Pass("a", "outward", [2, 40, 160]), old.Pass("a", "outward", [3, 40, 160]))
        self.assertLess(max(old.surface_heights(notebook, notebook.sessions[0])), 1e-9)

    def test_two_masks_are_refused(self):
        notebook = sample(old.Pass("a", "inward", [1, 2, 3]), old.Pass("b", "outward", [1, 2]))
        self.assertRaises(old.NotebookError, old.focus_positions, notebook, notebook.sessions[0])


class FullReadings(unittest.TestCase):
    def test_they_are_loaded_and_saved_with_their_comments(self):
        notebook = old.loads(HEADER + "session 2026-11-02\n# barrel\npass m inward +999:07 -999:99")
        passes = notebook.sessions[0].passes
        self.assertEqual(passes[0].readings, [old.Full(999, 7), old.Full(-999, 99)])
        passes.insert(0, old.Pass("m", "outward", [old.Full(0, 0), old.Full(-1, 76)]))
        expected = "pass m outward 0:0 -1:76\n# barrel\npass m inward 999:7 -999:99\n"
        self.assertEqual(old.dumps(notebook), HEADER + "\nsession 2026-11-02\n" + expected)

    def test_a_pinned_pass_may_have_short_ones_between(self):
        notebook = sample(old.Pass("a", "inward", [old.Full(3, 0), 500, old.Full(2, 0)]))
        self.assertEqual(old.loads(old.dumps(notebook)), notebook)

    def test_a_malformed_one_is_refused_with_its_line(self):
        for word in ["1:", ":1", ":", "1:2:3", "1000:0", "-1000:0", "1:100", "1:-1", "1.5:0"]:
            with self.assertRaisesRegex(old.NotebookError, "^line 8: "):
                old.loads(HEADER + f"session 2026-11-02\npass m inward 0:0 {word}")

    def test_one_in_a_pass_that_is_not_pinned_is_not_saved(self):
        full = old.Full(1, 2)
        for readings in [[full, 2, 3], [1, full, 3], [1, 2, full], [full, full, 3], [1, full, full]]:
            with self.assertRaisesRegex(old.NotebookError, "begin and end"):
                old.dumps(sample(old.Pass("a", "inward", readings)))

    def test_they_are_taken_at_face_value(self):
        full = old.Pass("a", "outward", [old.Full(-1, 760), old.Full(0, 0), old.Full(2, 260)])
        notebook = sample(full, old.Pass("a", "inward", [500, 260, 0]))
        self.assertEqual(old.focus_positions(notebook, notebook.sessions[0]), [0, 2.5, 15])


unittest.main()
