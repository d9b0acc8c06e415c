"""What the test scripts share. It has no #! line, so it isn't run as one of them."""

import os
import subprocess
import sys
from pathlib import Path

PROJECT = Path(__file__).resolve().parent.parent

# The scripts take the Python module from here, as `old`.
sys.path.insert(0, str(PROJECT / "legacy"))
import mirror_notebook as old


def output(*command):
    return subprocess.run(command, check=True, capture_output=True).stdout.decode()


def run(command, book):
    """Returns what the built program, $PROGRAM, prints for a notebook with this text."""
    Path("book").write_bytes(book.encode())
    return output(os.environ["PROGRAM"], command, "book")


def skip(reason):
    """Ends a script that can't run on this machine."""
    Path(os.environ["SKIP_FILE"]).write_text(reason)
    sys.exit()
