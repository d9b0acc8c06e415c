#!/usr/bin/env python3
"""Loads notebooks with the Python module, edits and saves them, and looks for their comments.

The first tests are single cases, and the rest draw their notebooks and edits at random. Each line of a
drawn notebook has a tag, which the tests carry along on its session or its pass. So they know where
every line went, without asking the module.
"""

import copy
import dataclasses
import datetime
import itertools
import pickle
import random
import unittest
from enum import Enum, auto
from pathlib import Path

from support import HEADER, PROJECT, old


class Comments(unittest.TestCase):
    def test_the_example_keeps_its_first_line(self):
        example = PROJECT / "examples/eight-inch.txt"
        notebook = old.load(example)
        notebook.sessions.append(old.Session(datetime.date(2026, 11, 30)))
        old.save(notebook, "example.txt")
        tidied = example.read_text().replace(" 02 ", " 2 ").replace(" 05 ", " 5 ")
        self.assertEqual(Path("example.txt").read_text(), tidied + "\nsession 2026-11-30\n")

    def test_a_comment_moves_with_a_line_that_is_tidied(self):
        text = "session 2026-11-02\n# cold\npass m inward 07  1\n#a guess\n\nexpect +5\n # new\nmask n 0 1 2.0"
        tidied = " # new\nmask n 0 1 2\n\nsession 2026-11-02\n#a guess\nexpect 5\n# cold\npass m inward 7 1\n"
        self.assertEqual(old.dumps(old.loads(HEADER + text)), HEADER + tidied)

    def test_the_last_comments_stay_ahead_of_a_new_session(self):
        notebook = old.loads(HEADER + "session 2026-11-02\n# next, the edge")
        notebook.sessions[0].passes.append(old.Pass("m", "inward", [1, 2]))
        notebook.sessions.append(old.Session(datetime.date(2026, 11, 9)))
        expected = "\nsession 2026-11-02\npass m inward 1 2\n\n# next, the edge\nsession 2026-11-09\n"
        self.assertEqual(old.dumps(notebook), HEADER + expected)

    def test_a_notebook_can_be_read_without_them(self):
        notebook = old.loads("# first\n" + HEADER + "# last", keep_comments=False)
        self.assertEqual(old.dumps(notebook), HEADER)

    def test_a_comment_outlives_its_line(self):
        passes = "# first\npass m inward 1 2\n# second\npass m inward 1 2\n"
        notebook = old.loads(HEADER + "session 2026-11-02\n" + passes)
        del notebook.sessions[0].passes[0]
        expected = "\nsession 2026-11-02\n# first\n# second\npass m inward 1 2\n"
        self.assertEqual(old.dumps(notebook), HEADER + expected)
        notebook.sessions.clear()
        self.assertEqual(old.dumps(notebook), HEADER + "# first\n# second\n")


class CommentsOfEditedLines(unittest.TestCase):
    def test_two_sessions_that_each_move_a_day_later(self):
        text = "\n# cold room, don't trust\nsession 2027-01-0{}\npass m outward 10 60\n"
        text += "\n# steady air\nsession 2027-01-0{}\npass m outward 11 61\n"
        notebook = old.loads(HEADER + text.format(4, 5))
        for session in notebook.sessions:
            session.date += datetime.timedelta(1)
        self.assertEqual(old.dumps(notebook), HEADER + text.format(5, 6))

    def test_a_session_whose_old_date_goes_to_a_new_one(self):
        notebook = old.loads(HEADER + "# cold\nsession 2027-01-04")
        notebook.sessions[0].date = datetime.date(2027, 1, 3)
        notebook.sessions.append(old.Session(datetime.date(2027, 1, 4)))
        self.assertEqual(old.dumps(notebook), HEADER + "\n# cold\nsession 2027-01-03\n\nsession 2027-01-04\n")

    def test_a_pass_whose_old_readings_go_to_a_new_one(self):
        notebook = old.loads(HEADER + "session 2027-01-04\n# bumped\npass m outward 10 60")
        notebook.sessions[0].passes[0].readings[1] = 61
        notebook.sessions[0].passes.append(old.Pass("m", "outward", [10, 60]))
        expected = "\nsession 2027-01-04\n# bumped\npass m outward 10 61\npass m outward 10 60\n"
        self.assertEqual(old.dumps(notebook), HEADER + expected)

    def test_a_mask_that_follows_a_deleted_one(self):
        notebook = old.loads(HEADER + "# cardboard\nmask a 0 1 2\n# brass\nmask b 0 1 3\nsession 2027-01-04")
        del notebook.masks["a"]
        notebook.masks["b"][2] = 4
        self.assertEqual(old.dumps(notebook), HEADER + "# cardboard\n# brass\nmask b 0 1 4\n\nsession 2027-01-04\n")


class CommentsOfOtherLines(unittest.TestCase):
    def cold(self):
        notebook = old.loads(HEADER + "# cold\nsession 2027-01-04\n# bumped\npass m outward 10 60")
        return notebook, notebook.sessions[0]

    def commented(self, notebook):
        """Returns the line that follows each comment, with its session's number."""
        blocks = enumerate(old.dumps(notebook).split("\n\n"))
        pairs = [(at, pair) for at, block in blocks for pair in itertools.pairwise(block.split("\n"))]
        return [(at, line) for at, (comment, line) in pairs if comment.startswith("#")]

    def test_of_several_copies_the_first_that_reads_the_same_gets_them_or_else_the_first(self):
        for notes, at, title in [(["a", "", ""], 2, "session 2027-01-04"), (["a", "b"], 1, "session 2027-01-04 a")]:
            notebook, session = self.cold()
            notebook.sessions = [dataclasses.replace(copy.deepcopy(session), note=note) for note in notes]
            self.assertEqual(self.commented(notebook), [(at, title), (at, "pass m outward 10 60")])

    def test_a_line_that_is_rebuilt_around_its_contents_keeps_them(self):
        notebook, session = self.cold()
        session.passes[0] = old.Pass("m", "inward", session.passes[0].readings)
        notebook.sessions = [old.Session(session.date), old.Session(session.date, "a", list(session.passes))]
        self.assertEqual(self.commented(notebook), [(2, "session 2027-01-04 a"), (2, "pass m inward 10 60")])

    def test_a_line_from_another_notebook_is_a_new_one(self):
        notebook, session = self.cold()
        other = old.loads(HEADER + "# warm\nsession 2020-01-01\npass m inward 1 2")
        notebook.sessions = [*other.sessions, dataclasses.replace(copy.deepcopy(session), note="a")]
        self.assertEqual(self.commented(notebook), [(2, "session 2027-01-04 a"), (2, "pass m outward 10 60")])

    def test_a_new_line_takes_the_place_of_a_deleted_one_that_read_the_same(self):
        notebook, session = self.cold()
        notebook.sessions = [old.Session(session.date, note, [old.Pass("m", "outward", [10, 60])]) for note in ["a", ""]]
        self.assertEqual(self.commented(notebook), [(2, "session 2027-01-04"), (2, "pass m outward 10 60")])

    def test_a_new_mask_takes_the_place_of_a_deleted_one(self):
        notebook = old.loads(HEADER + "# brass\nmask a 0 1 2\nsession 2027-01-04")
        notebook.masks["b"] = notebook.masks.pop("a")
        self.assertEqual(self.commented(notebook), [(0, "mask b 0 1 2")])


DRAWN_HEADER = ["mirror M #1", "diameter 200", "radius 2000", "source fixed", "dial 1000 1"]
REMARKS = ["", " two  spaces ", "# pass m inward 1 2", " 18\xb0C\u2028\x85\v", "\rsession 2026-01-01"]
COPIERS = [copy.copy, copy.deepcopy, lambda value: pickle.loads(pickle.dumps(value))]


def draw_lines(rng, are_alike):
    """Returns each line's tag and text. Either all the lines differ, or many are the same."""
    numbers = itertools.repeat(1) if are_alike else itertools.count(1)
    lines = [(text, text) for text in DRAWN_HEADER] + [("m", "mask m 0 50 100")]
    for at in range(rng.randrange(4)):
        passes = [((at, each), f"pass m inward 0 {next(numbers)}") for each in range(rng.randrange(4))]
        for line in [((at, "expect"), f"expect {next(numbers)}"), (f"n{at}", f"mask n{at} 0 1 2")]:
            if rng.random() < 0.5:
                passes.insert(rng.randint(0, len(passes)), line)
        lines += [((at, "session"), f"session 2026-11-02 {next(numbers)}"), *passes]
    return lines


def write_untidily(rng, lines, path):
    """Returns the comments that it put ahead of each tag, and of "end"."""
    comments, written, numbers = {}, [], itertools.count()
    for tag, text in [*lines, ("end", "")]:
        remarks = rng.choices(REMARKS, k=rng.randrange(3))
        comments[tag] = [f"{rng.choice(['', ' '])}#{next(numbers)}{remark}" for remark in remarks]
        for line in [*comments[tag], text.replace(" 0 ", rng.choice([" 0 ", "\t00  "]))]:
            written += [line, *rng.choice([[], [""], ["\xa0"]])]
    path.write_bytes((rng.choice(["", "\ufeff"]) + rng.choice(["\n", "\r\n"]).join(written)).encode())
    return comments


def tagged(value, tag):
    value.tag = tag
    return value


class Edit(Enum):
    ADD_SESSION = auto()
    ADD_PASS = auto()
    DELETE_SESSION = auto()
    DELETE_PASS = auto()
    SHUFFLE = auto()
    CHANGE_SESSION = auto()
    CHANGE_READING = auto()
    CHANGE_MASKS = auto()
    COPY_NOTEBOOK = auto()
    MOVE_PASS = auto()
    COPY_SESSIONS = auto()
    REBUILD_PASSES = auto()
    REPLACE_SESSIONS = auto()


def edit(rng, notebook, are_alike):
    """Makes one change."""
    sessions = notebook.sessions
    session = rng.choice(sessions) if sessions else old.Session(datetime.date(2026, 1, 1))
    passes, at = session.passes, rng.randrange(len(session.passes) or 1)

    # A pass that's rebuilt from a copy is known only by how it reads, so twins aren't rebuilt.
    left_out = [Edit.REBUILD_PASSES] if are_alike else []
    match rng.choice([kind for kind in Edit if kind not in left_out]):
        case Edit.ADD_SESSION:
            sessions.append(tagged(old.Session(datetime.date(2027, 1, 1), expect=0), "new"))
        case Edit.ADD_PASS:
            passes.insert(at, tagged(old.Pass("m", "inward", [0, 1 if are_alike else 999]), "new"))
        case Edit.DELETE_SESSION:
            notebook.sessions = [each for each in sessions if each is not session]
        case Edit.DELETE_PASS:
            del passes[at : at + 1]
        case Edit.SHUFFLE:
            rng.shuffle(rng.choice([sessions, passes]))
        case Edit.CHANGE_SESSION:
            session.note, session.expect = "changed", rng.choice([session.expect, None, -1])
        case Edit.CHANGE_READING if passes:
            passes[at].readings[0] += 1
        case Edit.CHANGE_MASKS:
            notebook.masks = {"added": [0, 1, 2], **notebook.masks}
            notebook.masks.pop(f"n{rng.randrange(3)}", None)
        case Edit.COPY_NOTEBOOK:
            return dataclasses.replace(copy.deepcopy(notebook), radius=2001)
        case Edit.MOVE_PASS if passes:
            rng.choice(sessions).passes.append(passes.pop(at))
        case Edit.COPY_SESSIONS:
            notebook.sessions = copy.deepcopy(sessions)
        case Edit.REBUILD_PASSES:
            session.passes = [tagged(old.Pass(p.mask, p.direction, p.readings), p.tag) for p in passes]
        case Edit.REPLACE_SESSIONS:
            notebook.sessions = [tagged(dataclasses.replace(each), each.tag) for each in sessions]
    return notebook


class Rewrite(Enum):
    NOTE = auto()
    EXPECT = auto()
    READINGS = auto()
    INSERT_SESSION = auto()
    INSERT_PASS = auto()
    MASKS = auto()
    COPY_SESSIONS = auto()
    PLAIN_EDIT = auto()


REWRITE_WEIGHTS = {Rewrite.NOTE: 2, Rewrite.READINGS: 2, Rewrite.PLAIN_EDIT: 3}  # The rest have 1.


def rewrite(rng, notebook, _are_alike):
    """Makes one change that often leaves a line reading as another used to. Nothing is rebuilt afresh."""

    def change(items, new_fields):
        at = rng.randrange(len(items))
        if rng.random() < 0.5:
            items[at] = tagged(dataclasses.replace(items[at], **new_fields(items[at])), items[at].tag)
        else:
            vars(items[at]).update(new_fields(items[at]))

    sessions, number = notebook.sessions, rng.randint(1, 4)
    passes = rng.choice(sessions).passes if sessions else []
    match rng.choice([kind for kind in Rewrite for _ in range(REWRITE_WEIGHTS.get(kind, 1))]):
        case Rewrite.NOTE if sessions:
            change(sessions, lambda session: {"note": str(number), "passes": rng.choice(COPIERS)(session.passes)})
        case Rewrite.EXPECT if sessions:
            change(sessions, lambda _: {"expect": number})
        case Rewrite.READINGS if passes:
            change(passes, lambda _: {"readings": [0, number]})
        case Rewrite.INSERT_SESSION:
            sessions.insert(number - 1, tagged(old.Session(datetime.date(2026, 11, 2), str(number), [], number), "new"))
        case Rewrite.INSERT_PASS:
            passes.insert(number - 1, tagged(old.Pass("m", "inward", [0, number]), "new"))
        case Rewrite.MASKS:
            names = rng.sample(list(notebook.masks), len(notebook.masks))
            notebook.masks = {name: [0, 1, rng.randint(2, 3)] for name in names if name == "m" or rng.random() < 0.7}
        case Rewrite.COPY_SESSIONS:
            notebook.sessions = rng.choice(COPIERS)(sessions)
        case _:  # It's a plain edit, or there's no line to rewrite.
            return edit(rng, notebook, are_alike=True)
    return notebook


def saved_tags(notebook):
    tags = DRAWN_HEADER + list(notebook.masks)
    for session in notebook.sessions:
        tags += [(session.tag, "session")] + [(session.tag, "expect")] * (session.expect is not None)
        tags += [each.tag for each in session.passes]
    return tags + ["end"]


def read_lines(path):
    """Returns each line's text, with the comments ahead of it. The file's end counts as a line."""
    lines, comments = [], []
    for text in filter(None, path.read_bytes().decode().split("\n")):
        if text.lstrip().startswith("#"):
            comments.append(text)
        else:
            lines.append((text, comments))
            comments = []
    return lines + [("", comments)]


class Drawn(unittest.TestCase):
    def saves(self, edit=edit, most_edits=4):
        """Yields a seed, the lines and comments that were drawn, and the edited notebook's lines."""
        path = Path("drawn.txt")
        for seed in range(1500):
            rng, are_alike = random.Random(seed), seed % 2 == 0
            lines = draw_lines(rng, are_alike)
            comments = write_untidily(rng, lines, path)
            notebook = old.load(path)
            for at, session in enumerate(notebook.sessions):
                for number, each in enumerate(tagged(session, at).passes):
                    tagged(each, (at, number))
            texts = {tag: dict(lines)[tag] for tag in saved_tags(notebook)[:-1]}
            for _ in range(rng.randrange(most_edits + 1)):
                notebook = edit(rng, notebook, are_alike)
            path.write_bytes(old.dumps(notebook).encode())
            self.assertEqual(old.load(path), notebook, seed)
            yield seed, texts, comments, list(zip(saved_tags(notebook), read_lines(path), strict=True))

    def test_every_comment_is_saved_once_and_word_for_word(self):
        for seed, _, comments, saved in itertools.chain(self.saves(), self.saves(rewrite, 10)):
            found = [comment for _, (_, ahead) in saved for comment in ahead]
            self.assertCountEqual(found, sum(comments.values(), []), seed)

    def test_a_line_that_is_unchanged_keeps_its_comments(self):
        for seed, lines, comments, saved in self.saves():
            for tag, (text, ahead) in saved:
                if lines.get(tag) == text:
                    self.assertEqual([each for each in ahead if each in comments[tag]], comments[tag], seed)

    def test_a_line_keeps_its_comments_however_it_and_others_are_edited(self):
        for seed, lines, comments, saved in self.saves(rewrite, 10):
            for tag, (_, ahead) in saved:
                if tag in lines:
                    self.assertEqual(ahead[len(ahead) - len(comments[tag]) :], comments[tag], seed)

    def test_with_no_new_line_those_of_a_deleted_one_go_to_the_next_that_is_left(self):
        for seed, lines, comments, saved in self.saves(rewrite, 10):
            found, waiting = {tag: ahead for tag, (_, ahead) in saved}, []
            if found.keys() <= comments.keys():
                for tag in [*lines, "end"]:
                    waiting += comments[tag]
                    if tag in found:
                        self.assertEqual(found[tag], waiting, seed)
                        waiting = []

    def test_a_copy_never_takes_the_comments_of_a_line_that_is_still_there(self):
        def add_copies(rng, notebook, _are_alike):
            for items in [*(session.passes for session in notebook.sessions), notebook.sessions]:
                for original in [each for each in items if each.tag != "new" and rng.random() < 0.5]:
                    twin = tagged(rng.choice([*COPIERS, dataclasses.replace])(original), "new")
                    items.insert(rng.randint(0, len(items)), twin)
                    if rng.random() < 0.5:
                        vars(original).update({"note": "changed"} if items is notebook.sessions else {"readings": [9, 9]})
            return notebook

        for seed, lines, comments, saved in self.saves(add_copies, 1):
            session = None
            for tag, (text, ahead) in saved:
                session = tag[0] if text.startswith("session") else session
                if tag in lines and session != "new":
                    self.assertEqual(ahead, comments[tag], seed)

    def test_the_last_comments_follow_the_old_sessions(self):
        for seed, lines, comments, saved in self.saves():
            starts = [(tag, *line) for tag, line in saved if tag == "end" or tag[1:] == ("session",)]
            past_old = max((at + 1 for at, (tag, _, _) in enumerate(starts) if tag in lines), default=0)
            _, _, ahead = starts[past_old]
            self.assertEqual(ahead[len(ahead) - len(comments["end"]) :], comments["end"], seed)


unittest.main()
