#!/usr/bin/env python3
"""Runs the built program, $PROGRAM, on large files, both sound and as damaged as they can be."""

import json
import os
import pathlib
import struct
import subprocess
import sys

sys.dont_write_bytecode = True
sys.path.insert(0, str(pathlib.Path(__file__).resolve().parent.parent / "legacy"))

from contact_store import Contact
from interruptions import Desk

CONTACT_COUNT = 50_000
LONGEST_NOTE = "€" * 21_845  # 65,535 bytes, in 538 blocks


def note_for(slot):
    return LONGEST_NOTE if slot % 1000 == 0 else f"Call {slot} café\r\n" * (slot % 50)


def export(name, contacts, notes, exit_code, options=()):
    pathlib.Path("contacts").write_bytes(contacts)
    pathlib.Path("notes").write_bytes(notes)
    command = [os.environ["PROGRAM"], "contacts", "notes", "--out", name, *options]
    result = subprocess.run(command, capture_output=True, timeout=120)
    assert result.returncode == exit_code, result
    return {file.stem: json.loads(file.read_bytes()) for file in pathlib.Path(name).glob("*.json")}


desk = Desk()
for slot in range(CONTACT_COUNT):
    desk.store.add(Contact(f"Person {slot}", note=note_for(slot)))
contacts, notes = desk.contacts.getvalue(), desk.notes.getvalue()
header, first_slot = contacts[:8], contacts[8:208]
all_notes = [note_for(slot) for slot in range(CONTACT_COUNT)]
all_blocks = list(range((len(notes) - 12) // 128))

sound = export("sound", contacts, notes, exit_code=0)
assert [row["note"] for row in sound["contacts"]] == all_notes
assert sound["audit"]["used"] == all_blocks

# These notes are already in slot order, so a repair changes nothing.
assert export("repaired", contacts, notes, exit_code=0, options=["--repair"])["repairs"] == []
assert pathlib.Path("repaired/contacts.dat").read_bytes() == contacts
assert pathlib.Path("repaired/notes.dat").read_bytes() == notes

# With every slot lost, each note is set aside whole.
orphaned = export("orphaned", header, notes, exit_code=1)
assert [piece["text"] for piece in orphaned["set-aside"]] == [note for note in all_notes if note]

# Every contact claims the longest note.
crossed = export("crossed", header + first_slot * CONTACT_COUNT, notes, exit_code=1)
assert all(row["note_damage"] == "disputed" for row in crossed["contacts"])
assert crossed["set-aside"][0]["claimed_by"] == list(range(CONTACT_COUNT))
assert crossed["audit"]["disputed"] == list(range(538))

# Each that's named gets a copy of it.
options = ["--repair", "--restore", ",".join(map(str, range(500)))]
rows = export("restored", header + first_slot * 5000, notes, exit_code=1, options=options)["repairs"]
assert [row["action"] for row in rows] == ["restored"] * 500 + ["removed"] * 4500
assert all(row["restorable"] and row["blocks"] == list(range(538)) for row in rows)
assert pathlib.Path("restored/notes.dat").stat().st_size == 12 + 128 * (500 * 538 + 4500)

# The free list is one loop through every block.
ring = b"".join(struct.pack("<IH122x", (block + 1) % len(all_blocks), 0) for block in all_blocks)
looped = export("looped", header, b"NOTEBLK1\0\0\0\0" + ring, exit_code=1)
assert looped["audit"]["free"] == all_blocks and looped["audit"]["free_list_ending"] == "loops"
