#!/usr/bin/env python3
"""Saves over notebooks with the Python module, and looks at who may use them afterward.

It gives files away, so it needs root, and a Linux file system that has access lists.
"""

import errno
import itertools
import os
import struct
import sys
import tempfile
import unittest
from contextlib import nullcontext
from pathlib import Path
from unittest import mock

from support import old, skip

BEFORE, AFTER = (old.Notebook(name, 200, 2000, "moving", 100, 1) for name in ["Before", "After"])
LIST, FOLDER_LIST = "system.posix_acl_access", "system.posix_acl_default"


def access_list(user, group_rights=0):
    """Returns user::rw-, user:USER:rw-, mask::rw- and other::---, with the group's rights."""
    entries = [(1, 6, -1), (2, 6, user), (4, group_rights, -1), (16, 6, -1), (32, 0, -1)]
    return struct.pack("<I", 2) + b"".join(struct.pack("<HHi", *entry) for entry in entries)


def access(file):
    found = os.stat(file)
    listed = os.getxattr(file, LIST) if LIST in os.listxattr(file) else None
    return {"owner": found.st_uid, "group": found.st_gid, "mode": found.st_mode & 0o7777, "list": listed}


def new_book(owner=0, group=0, mode=0o640, listed=None):
    """Returns a notebook's file, in a folder of its own."""
    book = Path(tempfile.mkdtemp(dir=".")) / "book"
    book.write_text(old.dumps(BEFORE))
    os.chown(book, owner, group)
    if listed:
        os.setxattr(book, LIST, listed)
    book.chmod(mode)
    return book


class Kept(unittest.TestCase):
    def test_the_owner_and_the_group(self):
        book = new_book(1234, 1234, 0o640)
        old.save(AFTER, book)
        self.assertEqual(access(book), {"owner": 1234, "group": 1234, "mode": 0o640, "list": None})

    def test_the_access_list(self):
        book = new_book(mode=0o660, listed=access_list(1234))
        old.save(AFTER, book)
        self.assertEqual(access(book), {"owner": 0, "group": 0, "mode": 0o660, "list": access_list(1234)})


def books():
    """Yields files of every kind, in folders that pass a group or a list on to new files, or don't."""
    modes, lists = [0o600, 0o640, 0o664, 0o444, 0o6770], [None, access_list(1234), access_list(99, 4)]
    for *permissions, heirloom in itertools.product([0, 1234], [0, 4321], modes, lists, ["", "group", "list"]):
        book = new_book(*permissions)
        if heirloom == "group":
            os.chown(book.parent, 0, 777)
            book.parent.chmod(0o2775)
        elif heirloom == "list":
            os.setxattr(book.parent, FOLDER_LIST, access_list(777, 6))
        yield book


def what_a_new_file_gets(folder):
    (folder / "plain").write_text("")
    found = access(folder / "plain")
    (folder / "plain").unlink()
    return found


def refusing(code):
    return mock.Mock(side_effect=OSError(code, os.strerror(code)))


def as_ordinary_saver(groups):
    """Has chown refuse what it refuses a user who's in just these groups."""
    real = os.chown

    def chown(file, owner, group):
        found = os.stat(file)
        if owner not in (-1, found.st_uid) or group not in (-1, found.st_gid, *groups):
            raise PermissionError(errno.EPERM, os.strerror(errno.EPERM))
        real(file, owner, group)

    return mock.patch.multiple(os, chown=chown, fchown=chown)


class EveryKindOfFile(unittest.TestCase):
    def check(self, book, saver, is_refused=False, **changes):
        expected = access(book) | changes
        with saver:
            if is_refused:
                self.assertRaises(OSError, old.save, AFTER, book)
            else:
                old.save(AFTER, book)
        self.assertEqual(access(book), expected)
        self.assertEqual(old.load(book), BEFORE if is_refused else AFTER)
        self.assertEqual(os.listdir(book.parent), ["book"])

    def test_root_keeps_everything(self):
        for book in books():
            self.check(book, nullcontext())

    def test_a_member_of_the_group_keeps_all_but_the_owner(self):
        for book in books():
            self.check(book, as_ordinary_saver([0, 4321]), owner=0)

    def test_a_group_that_cannot_be_kept_refuses_the_save(self):
        # Some file systems take a new group without complaint, and ignore it.
        for saver in [as_ordinary_saver([]), mock.patch.multiple(os, chown=mock.Mock(), fchown=mock.Mock())]:
            for book in books():
                if access(book)["group"] == what_a_new_file_gets(book.parent)["group"]:
                    self.check(book, saver, owner=0)
                else:
                    self.check(book, saver, is_refused=True)

    def test_a_list_that_cannot_be_kept_refuses_the_save(self):
        for call in [refusing(errno.EPERM), refusing(errno.ENOTSUP), refusing(errno.ENOSPC), mock.Mock()]:
            for book in books():
                has_list = bool(access(book)["list"] or what_a_new_file_gets(book.parent)["list"])
                self.check(book, mock.patch.multiple(os, setxattr=call, removexattr=call), has_list)

    def test_a_list_that_cannot_be_read_refuses_the_save(self):
        book = new_book(listed=access_list(1234))
        self.check(book, mock.patch.multiple(os, getxattr=refusing(errno.EIO)), is_refused=True)

    def test_a_file_system_with_no_lists_is_no_obstacle(self):
        calls = dict.fromkeys(["listxattr", "getxattr", "setxattr", "removexattr"], refusing(errno.ENOTSUP))
        self.check(new_book(1234, 4321), mock.patch.multiple(os, **calls))

    def test_nobody_else_can_open_the_new_file_before_it_has_the_old_permissions(self):
        def watch(_frame, event, call):
            if event == "c_return" and call.__module__ in ("posix", "io", "_io"):
                seen.extend(access(file) for file in book.parent.iterdir())

        for book in books():
            expected, seen = access(book), []
            sys.setprofile(watch)
            try:
                old.save(AFTER, book)
            finally:
                sys.setprofile(None)
            for found in seen:
                if found["mode"] & 0o077:
                    self.assertEqual((found["group"], found["list"]), (expected["group"], expected["list"]))
                    self.assertEqual(found["mode"] & 0o777, expected["mode"] & 0o777)

    def test_a_first_save_makes_a_file_like_any_other(self):
        for book in books():
            book.unlink()
            old.save(AFTER, book)
            self.assertEqual(access(book), what_a_new_file_gets(book.parent))


if sys.platform != "linux" or os.geteuid() != 0:
    skip("it needs root on Linux")
try:
    new_book(1234, 1234, listed=access_list(1234))
except OSError as error:
    if error.errno not in (errno.EPERM, errno.EINVAL, errno.ENOTSUP):
        raise
    skip("files here can't have other owners and access lists")
unittest.main()
