#!/usr/bin/env python3
"""Loads drawn notebooks with the Python module, edits and saves them, and looks for their comments.

Each line of a drawn notebook has a tag, which the tests carry along on its session or its pass. So
they know where every line went, without asking the module.
"""

import copy
import dataclasses
import datetime
import itertools
import pickle
import random
import unittest
from pathlib import Path

from support import old

HEADER = ["mirror M #1", "diameter 200", "radius 2000", "source fixed", "dial 1000 1"]
REMARKS = ["", " two  spaces ", "# pass m inward 1 2", " 18\xb0C\u2028\x85\v", "\rsession 2026-01-01"]
COPIERS = [copy.copy, copy.deepcopy, lambda value: pickle.loads(pickle.dumps(value))]


def draw_lines(rng, are_alike):
    """Returns each line's tag and text. Either all the lines differ, or many are the same."""
    numbers = itertools.repeat(1) if are_alike else itertools.count(1)
    lines = [(text, text) for text in HEADER] + [("m", "mask m 0 50 100")]
    for at in range(rng.randrange(4)):
        passes = [((at, each), f"pass m inward 0 {next(numbers)}") for each in range(rng.randrange(4))]
        for line in [((at, "expect"), f"expect {next(numbers)}"), (f"n{at}", f"mask n{at} 0 1 2")]:
            if rng.random() < 0.5:
                passes.insert(rng.randint(0, len(passes)), line)
        lines += [((at, "session"), f"session 2026-11-02 {next(numbers)}"), *passes]
    return lines


def write_untidily(rng, lines, path):
    """Returns the comments that it put ahead of each tag, and of "end"."""
    comments, written, numbers = {}, [], itertools.count()
    for tag, text in [*lines, ("end", "")]:
        remarks = rng.choices(REMARKS, k=rng.randrange(3))
        comments[tag] = [f"{rng.choice(['', ' '])}#{next(numbers)}{remark}" for remark in remarks]
        for line in [*comments[tag], text.replace(" 0 ", rng.choice([" 0 ", "\t00  "]))]:
            written += [line, *rng.choice([[], [""], ["\xa0"]])]
    path.write_bytes((rng.choice(["", "\ufeff"]) + rng.choice(["\n", "\r\n"]).join(written)).encode())
    return comments


def tagged(value, tag):
    value.tag = tag
    return value


def edit(rng, notebook, are_alike):
    """Makes one change. Only lines that differ are copied, since nobody could tell twins' copies apart."""
    sessions = notebook.sessions
    session = rng.choice(sessions) if sessions else old.Session(datetime.date(2026, 1, 1))
    passes, at = session.passes, rng.randrange(len(session.passes) or 1)
    match rng.randrange(10 if are_alike else 13):
        case 0:
            sessions.append(tagged(old.Session(datetime.date(2027, 1, 1), expect=0), "new"))
        case 1:
            passes.insert(at, tagged(old.Pass("m", "inward", [0, 1 if are_alike else 999]), "new"))
        case 2:
            notebook.sessions = [each for each in sessions if each is not session]
        case 3:
            del passes[at : at + 1]
        case 4:
            rng.shuffle(rng.choice([sessions, passes]))
        case 5:
            session.note, session.expect = "changed", rng.choice([session.expect, None, -1])
        case 6 if passes:
            passes[at].readings[0] += 1
        case 7:
            notebook.masks = {"added": [0, 1, 2], **notebook.masks}
            notebook.masks.pop(f"n{rng.randrange(3)}", None)
        case 8:
            return dataclasses.replace(copy.deepcopy(notebook), radius=2001)
        case 9 if passes:
            rng.choice(sessions).passes.append(passes.pop(at))
        case 10:
            notebook.sessions = copy.deepcopy(sessions)
        case 11:
            session.passes = [tagged(old.Pass(p.mask, p.direction, p.readings), p.tag) for p in passes]
        case 12:
            notebook.sessions = [tagged(dataclasses.replace(each), each.tag) for each in sessions]
    return notebook


def rewrite(rng, notebook, _are_alike):
    """Makes one change that often leaves a line reading as another used to. Nothing is rebuilt afresh."""

    def change(items, new_fields):
        at = rng.randrange(len(items))
        if rng.random() < 0.5:
            items[at] = tagged(dataclasses.replace(items[at], **new_fields(items[at])), items[at].tag)
        else:
            vars(items[at]).update(new_fields(items[at]))

    sessions, number = notebook.sessions, rng.randint(1, 4)
    passes = rng.choice(sessions).passes if sessions else []
    match rng.randrange(12):
        case 0 | 1 if sessions:
            change(sessions, lambda session: {"note": str(number), "passes": rng.choice(COPIERS)(session.passes)})
        case 2 if sessions:
            change(sessions, lambda _: {"expect": number})
        case 3 | 4 if passes:
            change(passes, lambda _: {"readings": [0, number]})
        case 5:
            sessions.insert(number - 1, tagged(old.Session(datetime.date(2026, 11, 2), str(number), [], number), "new"))
        case 6:
            passes.insert(number - 1, tagged(old.Pass("m", "inward", [0, number]), "new"))
        case 7:
            names = rng.sample(list(notebook.masks), len(notebook.masks))
            notebook.masks = {name: [0, 1, rng.randint(2, 3)] for name in names if name == "m" or rng.random() < 0.7}
        case 8:
            notebook.sessions = rng.choice(COPIERS)(sessions)
        case _:
            return edit(rng, notebook, are_alike=True)
    return notebook


def saved_tags(notebook):
    tags = HEADER + list(notebook.masks)
    for session in notebook.sessions:
        tags += [(session.tag, "session")] + [(session.tag, "expect")] * (session.expect is not None)
        tags += [each.tag for each in session.passes]
    return tags + ["end"]


def read_lines(path):
    """Returns each line's text, with the comments ahead of it. The file's end counts as a line."""
    lines, comments = [], []
    for text in filter(None, path.read_bytes().decode().split("\n")):
        if text.lstrip().startswith("#"):
            comments.append(text)
        else:
            lines.append((text, comments))
            comments = []
    return lines + [("", comments)]


class Drawn(unittest.TestCase):
    def saves(self, edit=edit, most_edits=4):
        """Yields a seed, the lines and comments that were drawn, and the edited notebook's lines."""
        path = Path("drawn.txt")
        for seed in range(1500):
            rng, are_alike = random.Random(seed), seed % 2 == 0
            lines = draw_lines(rng, are_alike)
            comments = write_untidily(rng, lines, path)
            notebook = old.load(path)
            for at, session in enumerate(notebook.sessions):
                for number, each in enumerate(tagged(session, at).passes):
                    tagged(each, (at, number))
            texts = {tag: dict(lines)[tag] for tag in saved_tags(notebook)[:-1]}
            for _ in range(rng.randrange(most_edits + 1)):
                notebook = edit(rng, notebook, are_alike)
            path.write_bytes(old.dumps(notebook).encode())
            self.assertEqual(old.load(path), notebook, seed)
            yield seed, texts, comments, list(zip(saved_tags(notebook), read_lines(path), strict=True))

    def test_every_comment_is_saved_once_and_word_for_word(self):
        for seed, _, comments, saved in itertools.chain(self.saves(), self.saves(rewrite, 10)):
            found = [comment for _, (_, ahead) in saved for comment in ahead]
            self.assertCountEqual(found, sum(comments.values(), []), seed)

    def test_a_line_that_is_unchanged_keeps_its_comments(self):
        for seed, lines, comments, saved in self.saves():
            for tag, (text, ahead) in saved:
                if lines.get(tag) == text:
                    self.assertEqual([each for each in ahead if each in comments[tag]], comments[tag], seed)

    def test_a_line_keeps_its_comments_however_it_and_others_are_edited(self):
        for seed, lines, comments, saved in self.saves(rewrite, 10):
            for tag, (_, ahead) in saved:
                if tag in lines:
                    self.assertEqual(ahead[len(ahead) - len(comments[tag]) :], comments[tag], seed)

    def test_with_no_new_line_those_of_a_deleted_one_go_to_the_next_that_is_left(self):
        for seed, lines, comments, saved in self.saves(rewrite, 10):
            found, waiting = {tag: ahead for tag, (_, ahead) in saved}, []
            if found.keys() <= comments.keys():
                for tag in [*lines, "end"]:
                    waiting += comments[tag]
                    if tag in found:
                        self.assertEqual(found[tag], waiting, seed)
                        waiting = []

    def test_a_copy_never_takes_the_comments_of_a_line_that_is_still_there(self):
        def add_copies(rng, notebook, _are_alike):
            for items in [*(session.passes for session in notebook.sessions), notebook.sessions]:
                for original in [each for each in items if each.tag != "new" and rng.random() < 0.5]:
                    twin = tagged(rng.choice([*COPIERS, dataclasses.replace])(original), "new")
                    items.insert(rng.randint(0, len(items)), twin)
                    if rng.random() < 0.5:
                        vars(original).update({"note": "changed"} if items is notebook.sessions else {"readings": [9, 9]})
            return notebook

        for seed, lines, comments, saved in self.saves(add_copies, 1):
            session = None
            for tag, (text, ahead) in saved:
                session = tag[0] if text.startswith("session") else session
                if tag in lines and session != "new":
                    self.assertEqual(ahead, comments[tag], seed)

    def test_the_last_comments_follow_the_old_sessions(self):
        for seed, lines, comments, saved in self.saves():
            starts = [(tag, *line) for tag, line in saved if tag == "end" or tag[1:] == ("session",)]
            past_old = max((at + 1 for at, (tag, _, _) in enumerate(starts) if tag in lines), default=0)
            past_same = max((at + 1 for at, (tag, text, _) in enumerate(starts) if lines.get(tag) == text), default=0)

            # A session that was both copied and given another title can't be told from a new one.
            endings = [ahead[len(ahead) - len(comments["end"]) :] for _, _, ahead in starts]
            self.assertIn(comments["end"], endings[past_same : past_old + 1], seed)


unittest.main()
