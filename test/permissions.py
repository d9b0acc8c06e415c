#!/usr/bin/env python3
"""Saves over notebooks with the Python module, and looks at who may use them afterward.

It gives files away, so it needs root, and a Linux file system that has access lists.
"""

import errno
import os
import struct
import sys
import tempfile
import unittest
from pathlib import Path

sys.path.insert(0, str(Path(__file__).resolve().parent.parent / "legacy"))
import mirror_notebook as old

BEFORE, AFTER = (old.Notebook(name, 200, 2000, "moving", 100, 1) for name in ["Before", "After"])
LIST = "system.posix_acl_access"


def access_list(user, group_rights=0):
    """Returns user::rw-, user:USER:rw-, mask::rw- and other::---, with the group's rights."""
    entries = [(1, 6, -1), (2, 6, user), (4, group_rights, -1), (16, 6, -1), (32, 0, -1)]
    return struct.pack("<I", 2) + b"".join(struct.pack("<HHi", *entry) for entry in entries)


def access(file):
    found = os.stat(file)
    listed = os.getxattr(file, LIST) if LIST in os.listxattr(file) else None
    return {"owner": found.st_uid, "group": found.st_gid, "mode": found.st_mode & 0o7777, "list": listed}


def new_book(owner=0, group=0, mode=0o640, listed=None):
    """Returns a notebook's file, in a folder of its own."""
    book = Path(tempfile.mkdtemp(dir=".")) / "book"
    book.write_text(old.dumps(BEFORE))
    os.chown(book, owner, group)
    if listed:
        os.setxattr(book, LIST, listed)
    book.chmod(mode)
    return book


class Kept(unittest.TestCase):
    def test_the_owner_and_the_group(self):
        book = new_book(1234, 1234, 0o640)
        old.save(AFTER, book)
        self.assertEqual(access(book), {"owner": 1234, "group": 1234, "mode": 0o640, "list": None})

    def test_the_access_list(self):
        book = new_book(mode=0o660, listed=access_list(1234))
        old.save(AFTER, book)
        self.assertEqual(access(book), {"owner": 0, "group": 0, "mode": 0o660, "list": access_list(1234)})


if sys.platform != "linux" or os.geteuid() != 0:
    Path(os.environ["SKIP_FILE"]).write_text("it needs root on Linux")
    sys.exit()
try:
    new_book(1234, 1234, listed=access_list(1234))
except OSError as error:
    if error.errno not in (errno.EPERM, errno.EINVAL, errno.ENOTSUP):
        raise
    Path(os.environ["SKIP_FILE"]).write_text("files here can't have other owners and access lists")
    sys.exit()
unittest.main()
