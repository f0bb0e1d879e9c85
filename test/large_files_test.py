#!/usr/bin/env -S python3 -B
"""Runs the built program, $PROGRAM, on large files, both sound and as damaged as they can be."""

import struct

import harness
from contact_store import Contact
from interruptions import Desk

CONTACT_COUNT = 50_000
LONGEST_NOTE = "€" * 21_845  # 65,535 bytes, in 538 blocks


def note_for(slot):
    return LONGEST_NOTE if slot % 1000 == 0 else f"Call {slot} café\r\n" * (slot % 50)


def expect_exit(exit_code, contacts, notes, *options):
    result = harness.export((contacts, notes), *options, timeout=120)
    assert result.exit_code == exit_code, result
    return result


desk = Desk()
for slot in range(CONTACT_COUNT):
    desk.store.add(Contact(f"Person {slot}", note=note_for(slot)))
contacts, notes = desk.contacts.getvalue(), desk.notes.getvalue()
header, first_slot = contacts[:8], contacts[8:208]
all_notes = [note_for(slot) for slot in range(CONTACT_COUNT)]
all_blocks = list(range((len(notes) - 12) // 128))

sound = expect_exit(0, contacts, notes).json
assert [row["note"] for row in sound["contacts"]] == all_notes
assert sound["audit"]["used"] == all_blocks

# These notes are already in slot order, so a repair changes nothing.
repaired = expect_exit(0, contacts, notes, "--repair")
assert repaired.json["repairs"] == []
assert repaired.files["contacts.dat"] == contacts
assert repaired.files["notes.dat"] == notes

# With every slot lost, each note is set aside whole.
orphaned = expect_exit(1, header, notes).json
assert [piece["text"] for piece in orphaned["set-aside"]] == [note for note in all_notes if note]

# Every contact claims the longest note.
crossed = expect_exit(1, header + first_slot * CONTACT_COUNT, notes).json
assert all(row["note_damage"] == "disputed" for row in crossed["contacts"])
assert crossed["set-aside"][0]["claimed_by"] == list(range(CONTACT_COUNT))
assert crossed["audit"]["disputed"] == list(range(538))

# Each that's named gets a copy of it.
options = ["--repair", "--restore", ",".join(map(str, range(500)))]
restored = expect_exit(1, header + first_slot * 5000, notes, *options)
rows = restored.json["repairs"]
assert [row["action"] for row in rows] == ["restored"] * 500 + ["removed"] * 4500
assert all(row["restorable"] and row["blocks"] == list(range(538)) for row in rows)
assert len(restored.files["notes.dat"]) == 12 + 128 * (500 * 538 + 4500)

# The free list is one loop through every block.
ring = b"".join(struct.pack("<IH122x", (block + 1) % len(all_blocks), 0) for block in all_blocks)
looped = expect_exit(1, header, b"NOTEBLK1\0\0\0\0" + ring).json
assert looped["audit"]["free"] == all_blocks and looped["audit"]["free_list_ending"] == "loops"
