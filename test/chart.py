#!/usr/bin/env python3
"""Has librsvg lay out the charts of the built program, $PROGRAM, and looks at where the text falls."""

import ctypes
import ctypes.util
import functools
import itertools
import random
import re
import shutil
import time
import unittest
from typing import NamedTuple
from xml.etree import ElementTree

from support import output, run, skip

LIBRARY = ctypes.util.find_library("rsvg-2")
if not LIBRARY or not shutil.which("fc-match") or output("fc-match", "-f%{family}", "DejaVu Sans") != "DejaVu Sans":
    skip("it needs librsvg and DejaVu Sans")
rsvg = ctypes.CDLL(LIBRARY)
rsvg.rsvg_handle_new_from_data.restype = ctypes.c_void_p
ElementTree.register_namespace("", "http://www.w3.org/2000/svg")


class Box(NamedTuple):
    left: float
    top: float
    right: float
    bottom: float
    text: str

    def meets(self, other):
        return self.left < other.right and other.left < self.right and self.top < other.bottom and other.top < self.bottom


class Picture:
    """Has a box around the ink of each line of prose, each plot, and each plot's edge labels."""

    def __init__(self, svg):
        root = ElementTree.fromstring(svg)
        root.set("font-family", "DejaVu Sans")
        for at, element in enumerate(root.iter()):
            element.set("id", f"e{at}")
        data = ElementTree.tostring(root)
        self.handle = ctypes.c_void_p(rsvg.rsvg_handle_new_from_data(data, ctypes.c_size_t(len(data)), None))
        self.width, self.height = float(root.get("width")), float(root.get("height"))

        plots = root.findall("{*}g/{*}g")
        self.prose = [self.box(each) for each in root.findall("{*}text") + root.findall("{*}g/{*}text")]
        self.plots = [self.plot_box(plot) for plot in plots]
        self.edges = [[self.box(each) for each in plot.findall("{*}text[@y='254.0']")] for plot in plots]

    def box(self, element):
        page, ink, logical = ((ctypes.c_double * 4)(0, 0, self.width, self.height) for _ in range(3))
        name = f"#{element.get('id')}".encode()
        assert rsvg.rsvg_handle_get_geometry_for_layer(self.handle, name, page, ink, logical, None)
        return Box(ink[0], ink[1], ink[0] + ink[2], ink[1] + ink[3], element.text or "")

    def plot_box(self, plot):
        """librsvg stretches a straight line's box up to its origin, so the top is the highest label's."""
        return self.box(plot)._replace(top=min(self.box(each).top for each in plot.findall("{*}text")))

    def visible_words(self):
        return " ".join(line.text for line in self.prose if line.right <= self.width)


NOTE = "20 minutes of wide W strokes with the 60% lap, then 5 minutes on the 70% zone; mirror was still warm, don't trust"
RIDGES = f"""mirror M
diameter 400
radius 3600
source moving
dial 100 1
mask m 0 63 89 110 126 141 155 167 179 190 200
session 2027-01-04 {NOTE}
pass m outward -1:84 1:10 1:8 2:23 2:18 3:34 3:30 4:46 4:43 5:58
"""


class Ridges(unittest.TestCase):
    def setUp(self):
        self.picture = Picture(run("chart", RIDGES))

    def test_the_whole_note_is_shown(self):
        self.assertIn(NOTE, self.picture.visible_words())

    def test_all_of_the_advice_is_shown(self):
        self.assertIn("8 (inner side), 9 (outer side), 10 (inner side).", self.picture.visible_words())

    def test_the_labels_of_the_edges_stand_apart(self):
        labels = self.picture.edges[0]
        self.assertEqual(" ".join(label.text for label in labels), "0 63 89 110 126 141 155 179 200")
        for label, after in itertools.pairwise(labels):
            self.assertGreater(after.left - label.right, 3)


class Accents(unittest.TestCase):
    def test_a_stack_of_them_is_clear_of_the_lines_around_it(self):
        for accent, count in itertools.product("\u0301\u0323", [2, 4, 30]):
            note = "Jog " * 40 + "E" + accent * count + " Jog" * 40
            picture = Picture(run("chart", RIDGES.replace(NOTE, note)))
            self.assertFalse(any(one.meets(other) for one, other in itertools.combinations(picture.prose, 2)), count)


class Large(unittest.TestCase):
    def test_a_note_of_megabytes_is_wrapped_whole_and_soon(self):
        for piece in ["word ", "w", "\U0001f1eb\U0001f1f7", "\u20d7"]:
            note, start = piece * (5_000_000 // len(piece.encode())), time.monotonic()
            lines = re.findall("font-size='15'[^>]*>([^<]*)<", run("chart", RIDGES.replace(NOTE, note)))
            self.assertLess(time.monotonic() - start, 30, piece)
            self.assertTrue("".join(lines).replace(" ", "") == "Session1:2027-01-04" + note.replace(" ", ""), piece)


# These have the font's widest and narrowest letters, pairs that it spreads apart, and what's escaped
# or replaced on the way out.
ALPHABETS = ["etaoin,", "W@m%", "il.'", "A", "-J", "<&>\"", "ЩЖшыѸ", "e\u0301öǄ", "\x01\v\x85", "‱ᙱ’—\xa0", "😴😀"]


def draw_words(rng, most):
    letters = rng.choice([*ALPHABETS, "".join(ALPHABETS)])
    sizes = [rng.choice([1, 3, 5, 8, 20, rng.randrange(250)]) for _ in range(rng.randint(1, most))]
    return " ".join("x" + "".join(rng.choices(letters, k=size)) for size in sizes)


def draw_notebook(rng):
    """Returns its text and its mask's edges. Some sessions have no shape, and some are in doubt."""
    rim, places = rng.choice([75, 200, 1250]), rng.choice([0, 1, 4])
    low, high = rng.choice([(0, 1), (0, 1), (0.3, 0.95), (0.9, 1), (0.96, 1)])
    drawn = [rng.uniform(low, high) * rim for _ in range(rng.choice([1, 4, 10, 30]))]
    edges = sorted({round(edge, places) for edge in [low * rim, (low + high) / 2 * rim, high * rim - 0.0001, *drawn]})
    edges, mask = [f"{edge:.4f}".rstrip("0").rstrip(".") for edge in edges], draw_words(rng, 1)
    lines = [f"mirror {draw_words(rng, 6)}", f"diameter {2 * rim}", f"radius {rng.choice([12, 18]) * rim}"]
    lines += ["source moving", "dial 100 1", f"mask {mask} {' '.join(edges)}"]
    for _ in range(3):
        turns = rng.choice(["", "0:", "0:"])
        lines.append(f"session 2027-01-04 {draw_words(rng, 12)}")
        lines.append(f"pass {mask} outward {' '.join(f'{turns}{rng.randrange(100)}' for _ in edges[1:])}")
    return "\n".join(lines), edges


@functools.cache
def drawn():
    """Returns each notebook's seed, mask edges, report and picture."""
    books = [draw_notebook(random.Random(seed)) for seed in range(40)]
    return [(seed, edges, run("report", book), Picture(run("chart", book))) for seed, (book, edges) in enumerate(books)]


class Drawn(unittest.TestCase):
    def test_all_prose_is_inside_the_picture_and_clear_of_everything_else(self):
        for seed, _, _, picture in drawn():
            for at, line in enumerate(picture.prose):
                self.assertTrue(0 < line.left < line.right < picture.width, (seed, line))
                self.assertTrue(0 < line.top < line.bottom < picture.height, (seed, line))
                self.assertEqual([each for each in picture.prose[:at] + picture.plots if each.meets(line)], [], (seed, line))
            self.assertTrue(all(plot.bottom < picture.height for plot in picture.plots), seed)

    def test_the_words_are_the_reports_and_only_long_ones_are_broken(self):
        for seed, _, report, picture in drawn():
            lines = report.split("\n")
            wanted = [line for line in lines if re.match("Session|Mask|Since|Polish|Measure|Add|Every|The turn", line)]
            shown = picture.visible_words()
            for line in [lines[0].rpartition(": ")[0], *wanted]:
                self.assertIn(line.replace(" ", ""), shown.replace(" ", ""), seed)
                self.assertLessEqual({word for word in line.split(" ") if len(word) <= 21}, set(shown.split(" ")), seed)

    def test_the_labels_of_edges_are_inside_the_picture_and_apart(self):
        for seed, _, _, picture in drawn():
            for label, after in itertools.pairwise(label for labels in picture.edges for label in labels):
                if abs(after.top - label.top) < 10:
                    self.assertGreater(after.left - label.right, 3, (seed, label, after))
            self.assertTrue(all(0 < each.left < each.right < picture.width for each in sum(picture.edges, [])), seed)

    def test_the_first_and_last_edges_have_labels_where_both_fit(self):
        for seed, edges, _, picture in drawn():
            # The last edge is near the rim, which is 400 pixels out. No digit is 8 pixels wide.
            room = 380 * (1 - float(edges[0]) / float(edges[-1])) - 4 * len(edges[0]) - 8 * len(edges[-1])
            for labels in picture.edges:
                self.assertEqual(labels[0].text, edges[0], seed)
                if room > 4:
                    self.assertEqual(labels[-1].text, edges[-1], seed)


unittest.main()
