"""Saves and reads notebooks of Foucault tests. README.md describes the format.

Run it with a notebook's name to get the old report. The old reader takes readings at face value,
turns included. So it's only right about a session that uses one mask, where each pass is either all
full, or all short and never passes the dial's zero.

After the notebook's types, there's a section for each of its four jobs: the format, comments, safe
saving and optics. They share this one file so that a script can still copy it, or load it by its path.
"""

import datetime
import errno
import itertools
import os
import re
import stat
import sys
from collections import defaultdict, deque
from dataclasses import dataclass, field


class NotebookError(ValueError):
    pass


@dataclass(frozen=True, slots=True)
class Full:
    """A reading with its whole turns, which is written TURNS:DIGITS."""

    turns: int
    digits: int

    def __str__(self):
        return f"{self.turns}:{self.digits}"


@dataclass
class _Marked:
    # Says which loaded line this is. It's a field so that copies have it too.
    _mark: str | None = field(default=None, compare=False, repr=False, kw_only=True)


@dataclass
class Pass(_Marked):
    mask: str
    direction: str  # "outward" runs from the center to the edge, and "inward" runs back.
    readings: list[int | Full]  # In the order in which they were taken.


@dataclass
class Session(_Marked):
    date: datetime.date
    note: str = ""
    passes: list[Pass] = field(default_factory=list)
    expect: int | None = None  # A percentage of a parabola's correction.


@dataclass
class Notebook:
    """All lengths are in millimeters."""

    name: str
    diameter: float
    radius: float
    source: str  # "fixed", or "moving" if the light travels with the knife.
    divisions: int
    turn: float
    masks: dict[str, list[float]] = field(default_factory=dict)
    sessions: list[Session] = field(default_factory=list)

    # Each line that was loaded, and then _END, with the comments that were ahead of it. They're all
    # held here, so that removing a session or a pass can't remove a comment.
    _loaded: tuple = field(default=(), compare=False, repr=False, kw_only=True)


# --------------------------------------------------------------------------------------------------
# The format: reading a notebook's text, and writing it
# --------------------------------------------------------------------------------------------------

# A line that only looks empty is blank too. These are the characters of Stet's is_blank.
_BLANK = re.compile(r"[\t-\r \x85\xa0\u1680\u2000-\u200d\u2028\u2029\u202f\u205f\u2060\u3000\ufeff]*")
_WORD = re.compile(r"[^ \t\r\f]+")
_INTEGER = re.compile(r"[+-]?[0-9]+")


def load(path):
    with open(path, encoding="utf-8", newline="") as file:
        return loads(file.read())


def loads(text, *, keep_comments=True):
    """Returns the notebook. A caller that won't save it can skip the work of keeping its comments."""
    lines, comments = _split(text)
    notebook = _parse(lines)

    # With no comments to put back, saving has no need to know which line was which.
    if keep_comments and comments:
        _remember_comments(notebook, lines, comments)
    return notebook


def _split(text):
    """Returns the number and words of each line that's neither blank nor a comment, and the comments.

    Those are keyed by the index of the line that they're ahead of. The file's end has the next index.
    """
    lines, comments = [], defaultdict(list)
    for number, line in enumerate(text.removeprefix("\ufeff").split("\n"), 1):
        if _BLANK.fullmatch(line):
            continue
        words = _WORD.findall(line)
        if words[0].startswith("#"):
            comments[len(lines)].append(line.rstrip("\r"))
        else:
            lines.append((number, words))
    return lines, comments


def _parse(lines):
    match [words for _, words in lines[:5]]:
        case [
            ["mirror", *name],
            ["diameter", diameter],
            ["radius", radius],
            ["source", "fixed" | "moving" as source],
            ["dial", divisions, turn],
        ] if name:
            notebook = Notebook(
                " ".join(name), _length(diameter), _length(radius), source,
                _integer(divisions, 2, 100_000), _length(turn),
            )
        case _:
            raise NotebookError("a notebook begins with mirror, diameter, radius, source and dial")
    if not 0 < notebook.diameter <= 2 * notebook.radius or notebook.turn == 0:
        raise NotebookError("the mirror or the dial has an impossible size")

    for number, words in lines[5:]:
        try:
            _add_line(notebook, words)
        except ValueError as error:
            raise NotebookError(f"line {number}: {error}") from None
    return notebook


def _add_line(notebook, words):
    session = notebook.sessions[-1] if notebook.sessions else None
    match words:
        case ["mask", name, *edges] if name not in notebook.masks:
            edges = [_length(edge) for edge in edges]
            if len(edges) < 3 or edges != sorted(set(edges)) or edges[-1] > notebook.diameter / 2:
                raise NotebookError("a mask needs three or more rising edges, all on the mirror")
            notebook.masks[name] = edges
        case ["session", date, *note] if re.fullmatch(r"\d{4}-\d\d-\d\d", date):
            notebook.sessions.append(Session(datetime.date.fromisoformat(date), " ".join(note)))
        case ["expect", percent] if session and session.expect is None:
            session.expect = _integer(percent, -1000, 1000)
        case ["pass", mask, "inward" | "outward" as direction, *readings] if session:
            if mask not in notebook.masks or len(readings) != len(notebook.masks[mask]) - 1:
                raise NotebookError("a pass needs a known mask, and one reading for each ring")
            session.passes.append(Pass(mask, direction, _readings(readings, notebook.divisions)))
        case _:
            raise NotebookError("this line is malformed, repeated or out of place")


def _readings(words, divisions):
    if ":" in "".join(words) and not (":" in words[0] and ":" in words[-1]):
        raise NotebookError("a pass with a full reading has to begin and end with one")
    return [_full(word, divisions) if ":" in word else _integer(word, 0, divisions - 1) for word in words]


def _full(word, divisions):
    turns, _, digits = word.partition(":")
    return Full(_integer(turns, -999, 999), _integer(digits, 0, divisions - 1))


def _integer(word, low, high):
    if not _INTEGER.fullmatch(word) or not low <= int(word) <= high:
        raise NotebookError(f"{word!r} isn't a whole number from {low} to {high}")
    return int(word)


def _length(word):
    if not re.fullmatch(r"[0-9]+\.?|[0-9]*\.[0-9]{1,4}0*", word) or float(word) > 1_000_000:
        raise NotebookError(f"{word!r} isn't a length in millimeters")
    return float(word)


@dataclass(slots=True)
class _Line:
    """A line as it's saved, with the object that it comes from and the index of its session's line."""

    text: str
    source: Session | Pass | None = None
    session_at: int | None = None

    @property
    def keyword(self):
        return self.text.partition(" ")[0]

    @property
    def identity(self):
        if self.source is not None:
            return id(self.source)
        return self.text.split(" ")[1] if self.keyword == "mask" else self.keyword

    @property
    def contents(self):
        """Identifies the very passes or readings that it holds, which a new object may be built around."""
        if isinstance(self.source, Session):
            return tuple(map(id, self.source.passes)) or id(self.source.passes)
        return self.source and id(self.source.readings)


_END = _Line("")  # This is what follows the file's last newline.


def dumps(notebook):
    """Returns the notebook's text. Refuses a notebook that wouldn't read back the same."""
    lines, written = _lines(notebook), []
    for line, comments in zip(lines, _place_comments(notebook._loaded, lines)):
        if line.keyword == "session":
            written.append("")
        written += [*comments, line.text]

    text = "\n".join(written)
    if loads(text, keep_comments=False) != notebook:
        raise NotebookError("a name, a note or a length can't be saved exactly")
    return text


def _lines(notebook):
    lines = [
        _Line(f"mirror {notebook.name}"),
        _Line(f"diameter {_format_length(notebook.diameter)}"),
        _Line(f"radius {_format_length(notebook.radius)}"),
        _Line(f"source {notebook.source}"),
        _Line(f"dial {notebook.divisions} {_format_length(notebook.turn)}"),
    ]
    for name, edges in notebook.masks.items():
        lines.append(_Line(" ".join(["mask", name, *map(_format_length, edges)])))
    for session in notebook.sessions:
        session_at = len(lines)
        lines.append(_Line(f"session {session.date} {session.note}".rstrip(" "), session))
        if session.expect is not None:
            lines.append(_Line(f"expect {session.expect}", session, session_at))
        for each in session.passes:
            text = " ".join(["pass", each.mask, each.direction, *map(str, each.readings)])
            lines.append(_Line(text, each, session_at))
    return lines + [_END]


def _format_length(length):
    return f"{length:.4f}".rstrip("0").rstrip(".")


# --------------------------------------------------------------------------------------------------
# Comments: keeping each one ahead of its own line, however the notebook is edited
# --------------------------------------------------------------------------------------------------

# The ways to tell that a line is one that was loaded, surest first. None says nothing.
_LIKENESSES = [
    lambda line: line.identity,  # It's the line itself, even if it was changed or moved.
    lambda line: line.source and line.source._mark,  # It's a copy.
    lambda line: line.contents,  # It was rebuilt.
    lambda line: line.text,  # It's new, and takes the place of one that read the same.
    lambda line: line.keyword == "mask" or None,  # It's a new mask, in place of a deleted one.
]

# Several lines may be alike, as copies are. These say what else a pair has to share, strictest first.
_PREFERENCES = [
    lambda session_at, text: (session_at, text),  # It's in the same session, and reads the same.
    lambda session_at, text: session_at,  # It's in the same session.
    lambda session_at, text: text,  # It reads the same.
    lambda session_at, text: None,  # Any will do.
]


def _remember_comments(notebook, lines, comments):
    """Notes each line of a notebook that was just read, with its comments. It takes what `_split` gave."""
    # Saving may put masks and expect lines earlier, but lines with one keyword stay in order.
    keywords, ahead = [words[0] for _, words in lines] + [_END.keyword], defaultdict(deque)
    for at, keyword in enumerate(keywords):
        ahead[keyword].append(tuple(comments.get(at, ())))
    notebook._loaded = tuple((line, ahead[line.keyword].popleft()) for line in _lines(notebook))

    # The prefix tells these lines from those of another notebook, which may be added to this one.
    prefix = os.urandom(8).hex()
    for at, (line, _) in enumerate(notebook._loaded):
        if line.source is not None:
            line.source._mark = f"{prefix}-{at}"


def _place_comments(loaded, lines):
    """Returns the comments to write ahead of each line."""
    ahead = [()] * len(lines)
    if not loaded:
        return ahead
    places = _find_loaded(loaded, lines)

    # The loaded file ends where the new sessions at the end of this one begin.
    taken = set(places.values())
    for at in reversed(range(len(lines))):
        if lines[at].keyword == "session":
            if at in taken:
                break
            places[len(loaded) - 1] = at

    # If a line is gone, its comments wait for the next one that's left.
    waiting = []
    for was, (_, comments) in enumerate(loaded):
        waiting += comments
        if waiting and was in places:
            ahead[places[was]], waiting = waiting, []
    return ahead


def _find_loaded(loaded, lines):
    """Maps the index of each loaded line that's still there to its index in `lines`."""
    lost, free, places = defaultdict(dict), defaultdict(dict), {}
    for was, (line, _) in enumerate(loaded):
        lost[line.keyword][was] = line
    for at, line in enumerate(lines):
        free[line.keyword][at] = line

    # Sessions are found ahead of their own lines, since they were loaded ahead of them.
    for keyword, likeness in itertools.product(lost, _LIKENESSES):
        if lost[keyword]:
            _pair_off(lost[keyword], free[keyword], likeness, places)
    return places


def _pair_off(lost, free, likeness, places):
    """Moves lines that are alike out of `lost` and `free`, and notes each pair in `places`.

    `lost` has the loaded lines that aren't found yet, and `free` the lines to save that aren't taken,
    each by its index. Where there's a choice, it goes by `_PREFERENCES`, and then takes the first.
    """
    wanted = {was: key for was, line in lost.items() if (key := likeness(line)) is not None}
    keys = set(wanted.values())
    offered = {at: key for at, line in free.items() if (key := likeness(line)) in keys}
    for preference in _PREFERENCES:
        candidates = defaultdict(list)  # Each list is backward, so that `pop` gives the first.
        for at, key in reversed(offered.items()):
            line = free[at]
            candidates[key, preference(line.session_at, line.text)].append(at)
        for was, key in list(wanted.items()):
            line = lost[was]
            session_at = places.get(line.session_at)  # This is where its session is now.
            if found := candidates.get((key, preference(session_at, line.text))):
                at = places[was] = found.pop()
                del lost[was], wanted[was], free[at], offered[at]


# --------------------------------------------------------------------------------------------------
# Safe saving: replacing the file in one step, and keeping who may use it
# --------------------------------------------------------------------------------------------------

_ACCESS_LIST = "system.posix_acl_access"


def save(notebook, path):
    """Replaces the file in one step, so that neither a crash nor another save can leave half a notebook.

    Raises OSError, and leaves the file as it was, if its mode, group or access list can't be kept.
    """
    text = dumps(notebook)
    path = os.path.realpath(path)  # Replacing a link would leave the real notebook as it was.
    try:
        owner, access = os.stat(path).st_uid, _Access.of(path)
    except FileNotFoundError:
        owner, access = None, None

    # Whoever opens a file can go on using it, so it's private until it has the old one's permissions.
    mode = 0o600 if access else 0o666
    temporary = os.path.join(os.path.dirname(path), f"notebook.{os.urandom(8).hex()}.new")
    try:
        with open(temporary, "x", encoding="utf-8", opener=lambda *how: os.open(*how, mode)) as file:
            file.write(text)
            file.flush()
            if access:
                _give_if_allowed(file.fileno(), owner)
                access.apply(file.fileno(), path)
            os.fsync(file.fileno())
        os.replace(temporary, path)
    finally:
        if os.path.exists(temporary):
            os.remove(temporary)


def _give_if_allowed(descriptor, owner):
    try:
        if os.stat(descriptor).st_uid != owner:
            os.chown(descriptor, owner, -1)
    except OSError as error:
        # EINVAL is for an owner that a container has no number for.
        if error.errno not in (errno.EPERM, errno.EACCES, errno.EINVAL, errno.ENOTSUP):
            raise


@dataclass
class _Access:
    """What decides who may use a file, apart from its owner."""

    group: int
    access_list: bytes | None
    mode: int

    @staticmethod
    def of(file):
        status = os.stat(file)
        return _Access(status.st_gid, _access_list(file), stat.S_IMODE(status.st_mode))

    def apply(self, descriptor, path):
        """The mode comes last, since the others change it, and it would let the wrong group in."""
        refusal = "it wasn't saved, since its mode, group or access list can't be kept"
        try:
            if os.stat(descriptor).st_gid != self.group:
                os.chown(descriptor, -1, self.group)
            if self.access_list is not None:
                os.setxattr(descriptor, _ACCESS_LIST, self.access_list)
            elif _access_list(descriptor) is not None:  # It came from the folder.
                os.removexattr(descriptor, _ACCESS_LIST)
            if stat.S_IMODE(os.stat(descriptor).st_mode) != self.mode:
                os.chmod(descriptor, self.mode)
        except OSError as error:
            raise OSError(error.errno, f"{refusal} ({error.strerror})", path) from error

        # Some file systems ignore what they can't do.
        if _Access.of(descriptor) != self:
            raise PermissionError(errno.EPERM, refusal, path)


def _access_list(file):
    if not hasattr(os, "getxattr"):  # Python can only see them on Linux.
        return None
    try:
        return os.getxattr(file, _ACCESS_LIST)
    except OSError as error:
        if error.errno not in (errno.ENODATA, errno.ENOTSUP):
            raise
        return None


# --------------------------------------------------------------------------------------------------
# Optics: the old reader. `check` compares the command with it, so the two share no code
# --------------------------------------------------------------------------------------------------


def _face_values(readings, divisions):
    return [each.turns * divisions + each.digits if isinstance(each, Full) else each for each in readings]


def focus_positions(notebook, session):
    """Returns how far beyond the innermost ring each ring focuses, in millimeters."""
    if len({each.mask for each in session.passes}) != 1:
        raise NotebookError("a session has to use exactly one mask")
    rows = [each.readings[:: 1 if each.direction == "outward" else -1] for each in session.passes]
    totals = [sum(column) for column in zip(*(_face_values(row, notebook.divisions) for row in rows))]
    return [(total - totals[0]) / len(rows) * notebook.turn / notebook.divisions for total in totals]


def surface_heights(notebook, session):
    """Returns the height of each ring's edges above the best parabola, in nanometers.

    The lowest edge is at 0.
    """
    positions = focus_positions(notebook, session)
    edges, radius = notebook.masks[session.passes[0].mask], notebook.radius
    heights, weights = [0.0], [0.0]
    for inner, outer, position in zip(edges, edges[1:], positions):
        middle, area = (inner + outer) / 2, outer**2 - inner**2
        if notebook.source == "moving":
            error = position - middle**2 / (2 * radius)
        else:
            error = (position - middle**2 / radius - middle**4 / (2 * radius**3)) / 2
        heights.append(heights[-1] - error * area / (2 * radius**2) * 1e6)
        weights[-1] += area
        weights.append(area)

    # Refocusing adds a multiple of r squared, so take out the multiple that fits best.
    squares = [edge**2 for edge in edges]
    center = sum(w * s for w, s in zip(weights, squares)) / sum(weights)
    spread = sum(w * (s - center) ** 2 for w, s in zip(weights, squares))
    refocus = sum(w * (s - center) * h for w, s, h in zip(weights, squares, heights)) / spread
    heights = [h - refocus * s for h, s in zip(heights, squares)]
    lowest = min(heights)
    return [height - lowest for height in heights]


def main(path):
    notebook = load(path)
    for session in notebook.sessions:
        print(session.date, session.note)
        try:
            print("  focus mm: ", *(f"{x:.3f}" for x in focus_positions(notebook, session)))
            print("  height nm:", *(f"{x:.0f}" for x in surface_heights(notebook, session)))
        except NotebookError as error:
            print(f"  skipped: {error}")


if __name__ == "__main__":
    if len(sys.argv) != 2:
        sys.exit("usage: mirror_notebook.py NOTEBOOK")
    try:
        main(sys.argv[1])
    except (OSError, ValueError) as error:
        sys.exit(f"mirror_notebook.py: {error}")
