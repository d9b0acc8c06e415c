"""What the test scripts share. It has no #! line, so it isn't run as one of them."""

import datetime
import os
import subprocess
import sys
from pathlib import Path

PROJECT = Path(__file__).resolve().parent.parent

# The scripts take the Python module from here, as `old`.
sys.path.insert(0, str(PROJECT / "legacy"))
import mirror_notebook as old

HEADER = "mirror M\ndiameter 200\nradius 2000\nsource moving\ndial 100 1\nmask m 0 50 100\n"


def sample(*passes, note="first light #1"):
    session = old.Session(datetime.date(2026, 11, 2), note, list(passes), expect=0)
    masks = {"a": [0, 20, 60, 100], "b": [10, 50.5, 100]}
    return old.Notebook("Eight inch", 200, 2000, "moving", 1000, 10, masks, [session])


def output(*command):
    return subprocess.run(command, check=True, capture_output=True).stdout.decode()


def run(command, book):
    """Returns what the built program, $PROGRAM, prints for a notebook with this text."""
    Path("book").write_bytes(book.encode())
    return output(os.environ["PROGRAM"], command, "book")


def skip(reason):
    """Ends a script that can't run on this machine."""
    Path(os.environ["SKIP_FILE"]).write_text(reason)
    sys.exit()
