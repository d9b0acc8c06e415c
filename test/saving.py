#!/usr/bin/env python3
"""Saves notebooks with the Python module, and looks at the files. permissions.py tests who may use them."""

import errno
import itertools
import os
import random
import sys
import tempfile
import threading
import unittest
from concurrent.futures import ThreadPoolExecutor
from pathlib import Path
from unittest import mock

from support import old, sample


class Saving(unittest.TestCase):
    def test_a_saved_notebook_reads_back(self):
        notebook = sample(old.Pass("a", "inward", [3, 999, 0]), old.Pass("b", "outward", [1, 2]))
        old.save(notebook, "saved.txt")
        self.assertEqual(old.load("saved.txt"), notebook)

    def test_a_notebook_that_would_not_read_back_is_not_saved(self):
        for notebook in [
            sample(old.Pass("a", "inward", [1, 2])),
            sample(old.Pass("a", "inward", [1, 2, 1000])),
            sample(old.Pass("c", "inward", [1, 2, 3])),
            sample(note="two lines\npass b inward 1 2"),
        ]:
            self.assertRaises(old.NotebookError, old.save, notebook, "refused.txt")
            self.assertFalse(os.path.exists("refused.txt"))

    def test_saving_through_a_link_changes_the_notebook_that_it_names(self):
        old.save(sample(note="before"), "real.txt")
        os.symlink("real.txt", "link.txt")
        old.save(sample(note="after"), "link.txt")
        self.assertEqual(old.load("real.txt"), sample(note="after"))

    def test_a_private_notebook_stays_private(self):
        old.save(sample(), "private.txt")
        os.chmod("private.txt", 0o600)
        old.save(sample(), "private.txt")
        self.assertEqual(os.stat("private.txt").st_mode & 0o777, 0o600)


def snapshot(top):
    """Returns each link's target, and each file's permissions and text."""
    found = {}
    for path in top.rglob("*"):
        if path.is_symlink():
            found[path] = os.readlink(path)
        elif path.is_file():
            found[path] = (path.stat().st_mode & 0o777, path.read_text())
    return found


class WhatSavingChanges(unittest.TestCase):
    def notebooks(self):
        """Yields a folder, the notebook in it, and one of the names that lead to it."""
        names = ["shelf/book", "absolute", "relative", "chain", "folder/book", "shelf/back"]
        for name, mode in itertools.product(names, [0o600, 0o640, 0o644, 0o664]):
            top = Path(tempfile.mkdtemp(dir=".")).absolute()
            book = top / "shelf/book"
            book.parent.mkdir()
            book.write_text(old.dumps(sample(note="before")))
            book.chmod(mode)
            (top / "absolute").symlink_to(book)
            (top / "relative").symlink_to("shelf/book")
            (top / "chain").symlink_to("relative")
            (top / "folder").symlink_to("shelf")
            (top / "shelf/back").symlink_to("../chain")
            yield top, book, top / name

    def test_a_save_changes_the_text_and_nothing_else(self):
        for top, book, name in self.notebooks():
            expected = snapshot(top)
            expected[book] = (expected[book][0], old.dumps(sample(note="after")))
            old.save(sample(note="after"), name)
            self.assertEqual(snapshot(top), expected, name)

    def test_a_save_that_fails_changes_nothing(self):
        full = OSError(errno.ENOSPC, "the disk is full")
        for call, error in itertools.product(["os.fsync", "os.replace"], [full, KeyboardInterrupt()]):
            for top, _, name in self.notebooks():
                expected = snapshot(top)
                with mock.patch(call, side_effect=error), self.assertRaises(type(error)):
                    old.save(sample(note="after"), name)
                self.assertEqual(snapshot(top), expected, name)


class SavingAtOnce(unittest.TestCase):
    def test_two_threads_both_succeed(self):
        top = Path(tempfile.mkdtemp(dir="."))
        versions = [sample(note="short"), sample(note="Polished out, at long last")]

        # Neither save replaces the file until both have written their text.
        both_written = threading.Barrier(2, timeout=30)
        with mock.patch("os.fsync", lambda _: both_written.wait()), ThreadPoolExecutor(2) as pool:
            list(pool.map(old.save, versions, [top / "book"] * 2))
        self.assertIn((top / "book").read_text(), map(old.dumps, versions))
        self.assertEqual(os.listdir(top), ["book"])

    def test_the_file_is_always_one_whole_version_however_saves_overlap(self):
        for seed in range(60):
            rng, top = random.Random(seed), Path(tempfile.mkdtemp(dir=".")).absolute()
            book, link = top / "book", top / "link"
            link.symlink_to("book")
            versions = [sample(note=f"{at}" * rng.choice([1, 50, 20_000])) for at in range(rng.randint(3, 7))]
            texts = [old.dumps(version) for version in versions]
            if seed % 2:
                old.save(versions[0], book)

            # Each save is held up at drawn calls, and a reader looks at the file at each of those.
            def dawdle(_frame, event, _argument):
                if event == "c_return" and rng.random() < 0.05 and book.exists():
                    seen.add(book.read_text())

            def save(version):
                start.wait()
                sys.setprofile(dawdle)
                old.save(version, rng.choice([book, link]))

            seen, start = set(), threading.Barrier(len(versions) - 1, timeout=30)
            with ThreadPoolExecutor(start.parties) as pool:
                list(pool.map(save, versions[1:]))
            self.assertTrue(seen.issubset(texts), seed)
            self.assertTrue(book.read_text() in texts[1:], seed)
            self.assertCountEqual(os.listdir(top), ["book", "link"], seed)

    def test_a_save_that_fails_leaves_the_other_one_alone(self):
        top = Path(tempfile.mkdtemp(dir="."))

        def fail_another_save(_):
            with mock.patch("os.fsync", side_effect=OSError(errno.ENOSPC, "the disk is full")):
                self.assertRaises(OSError, old.save, sample(note="lost"), top / "book")

        with mock.patch("os.fsync", fail_another_save):
            old.save(sample(note="kept"), top / "book")
        self.assertEqual(old.load(top / "book"), sample(note="kept"))
        self.assertEqual(os.listdir(top), ["book"])


unittest.main()
