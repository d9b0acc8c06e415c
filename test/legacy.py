#!/usr/bin/env python3
"""Tests the Python module by itself. It runs in an empty folder."""

import datetime
import errno
import itertools
import os
import sys
import tempfile
import unittest
from pathlib import Path
from unittest import mock

sys.path.insert(0, str(Path(__file__).resolve().parent.parent / "legacy"))
import mirror_notebook as old


def sample(*passes, note="first light #1"):
    session = old.Session(datetime.date(2026, 11, 2), note, list(passes), expect=0)
    masks = {"a": [0, 20, 60, 100], "b": [10, 50.5, 100]}
    return old.Notebook("Eight inch", 200, 2000, "moving", 1000, 10, masks, [session])


class Saving(unittest.TestCase):
    def test_a_saved_notebook_reads_back(self):
        notebook = sample(old.Pass("a", "inward", [3, 999, 0]), old.Pass("b", "outward", [1, 2]))
        old.save(notebook, "saved.txt")
        self.assertEqual(old.load("saved.txt"), notebook)

    def test_a_notebook_that_would_not_read_back_is_not_saved(self):
        for notebook in [
            sample(old.Pass("a", "inward", [1, 2])),
            sample(old.Pass("a", "inward", [1, 2, 1000])),
            sample(old.Pass("c", "inward", [1, 2, 3])),
            sample(note="two lines\npass b inward 1 2"),
        ]:
            self.assertRaises(old.NotebookError, old.save, notebook, "refused.txt")
            self.assertFalse(os.path.exists("refused.txt"))

    def test_saving_through_a_link_changes_the_notebook_that_it_names(self):
        old.save(sample(note="before"), "real.txt")
        os.symlink("real.txt", "link.txt")
        old.save(sample(note="after"), "link.txt")
        self.assertEqual(old.load("real.txt"), sample(note="after"))

    def test_a_private_notebook_stays_private(self):
        old.save(sample(), "private.txt")
        os.chmod("private.txt", 0o600)
        old.save(sample(), "private.txt")
        self.assertEqual(os.stat("private.txt").st_mode & 0o777, 0o600)


def snapshot(top):
    """Returns each link's target, and each file's permissions and text."""
    found = {}
    for path in top.rglob("*"):
        if path.is_symlink():
            found[path] = os.readlink(path)
        elif path.is_file():
            found[path] = (path.stat().st_mode & 0o777, path.read_text())
    return found


class WhatSavingChanges(unittest.TestCase):
    def notebooks(self):
        """Yields a folder, the notebook in it, and one of the names that lead to it."""
        names = ["shelf/book", "absolute", "relative", "chain", "folder/book", "shelf/back"]
        for name, mode in itertools.product(names, [0o600, 0o640, 0o644, 0o664]):
            top = Path(tempfile.mkdtemp(dir=".")).absolute()
            book = top / "shelf/book"
            book.parent.mkdir()
            book.write_text(old.dumps(sample(note="before")))
            book.chmod(mode)
            (top / "absolute").symlink_to(book)
            (top / "relative").symlink_to("shelf/book")
            (top / "chain").symlink_to("relative")
            (top / "folder").symlink_to("shelf")
            (top / "shelf/back").symlink_to("../chain")
            yield top, book, top / name

    def test_a_save_changes_the_text_and_nothing_else(self):
        for top, book, name in self.notebooks():
            expected = snapshot(top)
            expected[book] = (expected[book][0], old.dumps(sample(note="after")))
            old.save(sample(note="after"), name)
            self.assertEqual(snapshot(top), expected, name)

    def test_a_save_that_fails_changes_nothing(self):
        full = OSError(errno.ENOSPC, "the disk is full")
        for call, error in itertools.product(["os.fsync", "os.replace"], [full, KeyboardInterrupt()]):
            for top, _, name in self.notebooks():
                expected = snapshot(top)
                with mock.patch(call, side_effect=error), self.assertRaises(type(error)):
                    old.save(sample(note="after"), name)
                self.assertEqual(snapshot(top), expected, name)


class Reading(unittest.TestCase):
    def test_passes_are_averaged_ring_by_ring(self):
        notebook = sample(old.Pass("a", "outward", [10, 20, 50]), old.Pass("a", "inward", [75, 35, 15]))
        self.assertEqual(old.focus_positions(notebook, notebook.sessions[0]), [0, 0.15, 0.5])

    def test_a_parabola_is_level(self):
        # The rings' middles are at 10, 40 and 80 mm, and focus at 0.025, 0.4 and 1.6 mm.
        notebook = sample(old.Pass("a", "outward", [2, 40, 160]), old.Pass("a", "outward", [3, 40, 160]))
        self.assertLess(max(old.surface_heights(notebook, notebook.sessions[0])), 1e-9)

    def test_two_masks_are_refused(self):
        notebook = sample(old.Pass("a", "inward", [1, 2, 3]), old.Pass("b", "outward", [1, 2]))
        self.assertRaises(old.NotebookError, old.focus_positions, notebook, notebook.sessions[0])


unittest.main()
