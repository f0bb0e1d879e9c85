#!/usr/bin/env -S python3 -B
"""Checks that the built program, $PROGRAM, makes a replaced export as private as a new one."""

import itertools
import os
import pathlib
import stat
import struct
import tempfile

import harness

OWNER, USER, OWN_GROUP, GROUP, MASK, OTHERS = 1, 2, 4, 8, 16, 32
NO_ID = 0xFFFFFFFF

# Each entry of a default access list is whom it's for, their rights and their id.
DEFAULT_LISTS = {
    "none": [],
    "everyone": [(OWNER, 7, NO_ID), (OWN_GROUP, 7, NO_ID), (OTHERS, 7, NO_ID)],
    "one reader": [
        (OWNER, 7, NO_ID), (USER, 5, 1234), (OWN_GROUP, 0, NO_ID), (MASK, 5, NO_ID), (OTHERS, 0, NO_ID)
    ],
    "one group": [
        (OWNER, 7, NO_ID), (OWN_GROUP, 0, NO_ID), (GROUP, 7, 1234), (MASK, 7, NO_ID), (OTHERS, 5, NO_ID)
    ],
}


def access_to(path):
    return stat.filemode(path.stat().st_mode), {key: os.getxattr(path, key) for key in os.listxattr(path)}


def access_in(folder):
    return {name: access_to(folder / name) for name in [".", *os.listdir(folder)]}


def check(desk, default_list, desk_mode, has_leftover):
    desk.chmod(desk_mode)
    if default_list:
        entries = b"".join(struct.pack("<HHI", *entry) for entry in default_list)
        os.setxattr(desk, "system.posix_acl_default", struct.pack("<I", 2) + entries)

    out = desk / "export"
    result = harness.run(out)
    assert result.returncode == 1, result
    assert out.stat().st_mode & 0o777 == 0o700
    when_new = access_in(out)

    # A partial folder that was opened up is kept, and the new export is written deeper inside it.
    if has_leftover:
        partial = desk / ".partial-tree-of-export"
        partial.mkdir()
        partial.chmod(partial.stat().st_mode | 0o055)
        left = partial / f".partial-tree-{partial.stat().st_ino}"
        left.mkdir()
        (left / "contacts.json").write_text("Private.")

    for mode in [0o700, 0o750, 0o705, 0o777]:
        for path in [out, *out.iterdir()]:
            path.chmod(mode)
        result = harness.run(out, "--replace")
        assert result.returncode == 1, result
        assert access_in(out) == when_new, f"{mode:o} became {access_to(out)[0]}"


harness.write_sample()
for name, desk_mode, has_leftover in itertools.product(DEFAULT_LISTS, [0o755, 0o2775], [False, True]):
    try:
        with tempfile.TemporaryDirectory(dir=".") as desk:
            check(pathlib.Path(desk), DEFAULT_LISTS[name], desk_mode, has_leftover)
    except AssertionError as error:
        error.add_note(f"with the list {name!r}, desk mode {desk_mode:o} and leftover {has_leftover}")
        raise
