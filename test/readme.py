#!/usr/bin/env python3
"""Checks that README.md's first notebook and its report are the real ones."""

import textwrap
import unittest

from support import PROJECT, run


class FirstReport(unittest.TestCase):
    def test_it_runs_as_shown(self):
        readme, book = (PROJECT / "README.md").read_text(), (PROJECT / "examples/first-test.txt").read_text()
        for shown in [book, run("report", book)]:
            self.assertIn(f"\n\n{textwrap.indent(shown, '    ')}\n", readme)


unittest.main()
