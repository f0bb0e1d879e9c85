#!/usr/bin/env python3
"""Runs the built program, $PROGRAM, on files left by random histories of interrupted saves."""

import collections
import json
import os
import pathlib
import random
import subprocess
import sys
import tempfile

sys.dont_write_bytecode = True
sys.path.insert(0, str(pathlib.Path(__file__).resolve().parent.parent / "legacy"))

from contact_store import Contact
from interruptions import Desk

CLASSES = ["used", "free", "orphaned", "disputed"]


class History:
    """Makes random saves, and remembers what the people at the desk would."""

    def __init__(self, rng, interruption_rate):
        self.rng, self.interruption_rate = rng, interruption_rate
        self.desk = Desk()
        self.names = {}  # of the live contacts, by slot
        self.deleted = []
        self.notes = {}  # for each name, its last finished save's note, and any attempted since
        for step in range(rng.randrange(1, 40)):
            self.take_step(f"<person {step}>")

    def new_note(self):
        # There are few sizes, so that a stale chain is often refilled with a note of the same size.
        start = "".join(self.rng.sample('aé€😀\r\n"\0', 8))
        return self.rng.choice(["", start, start + "x" * 108, start * 20, start * 30])

    def attempt(self, save):
        if self.rng.random() >= self.interruption_rate:
            save()
            return True
        return self.desk.interrupt(self.rng.randrange(self.rng.choice([12, 300, 800])), save)

    def take_step(self, new_name):
        store, note = self.desk.store, self.new_note()
        action = self.rng.choice(["add", "add", "update", "update", "delete"])
        if action == "add" or not self.names:
            if self.attempt(lambda: store.add(Contact(new_name, note=note))):
                [slot] = set(store.live_slots()) - set(self.names)
                self.names[slot], self.notes[new_name] = new_name, [note]
            return

        slot, name = self.rng.choice(list(self.names.items()))
        if action == "update":
            finished = self.attempt(lambda: store.update(slot, Contact(name, note=note)))
            self.notes[name] = [note] if finished else self.notes[name] + [note]
        else:
            self.attempt(lambda: store.delete(slot))
            if slot not in store.live_slots():
                self.deleted.append(self.names.pop(slot))


def model_classes(contacts, notes):
    """Classes the blocks slowly, from the format's description alone."""
    blocks = [notes[at : at + 128] for at in range(12, len(notes), 128)]

    def reached(link, steps):
        found = set()
        for _ in range(steps):
            block = int.from_bytes(link, "little")
            if block >= len(blocks):
                break
            found.add(block)
            if len(blocks[block]) < 6:
                break
            link = blocks[block][:4]
        return found

    slots = [contacts[at : at + 200] for at in range(8, len(contacts), 200)]
    chains = [
        reached(slot[189:193], (int.from_bytes(slot[193:195], "little") + 121) // 122)
        for slot in slots
        if slot[199:] == b"L"
    ]
    free = reached(notes[8:12], len(blocks))

    classes = {name: [] for name in CLASSES}
    for block in range(len(blocks)):
        claims = ["used" for chain in chains if block in chain] + ["free"] * (block in free)
        classes["disputed" if len(claims) > 1 else claims[0] if claims else "orphaned"].append(block)
    return classes


def model_free_list_ending(notes):
    link, seen = notes[8:12], set()
    while link != b"\xff" * 4:
        if link in seen:
            return "loops"
        seen.add(link)
        block = notes[12 + 128 * int.from_bytes(link, "little") :]
        if len(block) < 6:
            return "missing_block"
        link = block[:4]
    return "end_mark"


def check_no_byte_is_lost(notes, piece):
    """Whatever their headers say, a piece has all that its blocks hold, apart from padding."""

    def exact(text_key, hex_key):
        if hex_key in piece:
            return bytes.fromhex(piece[hex_key])
        return piece.get(text_key, "").encode()

    held = b"".join(notes[12 + 128 * block :][6:128] for block in piece["blocks"])
    kept = exact("text", "hex") + exact("leftover", "leftover_hex")
    assert kept.rstrip(b"\0") == held.rstrip(b"\0"), "some of a block's text wasn't set aside"


def export(desk):
    with tempfile.TemporaryDirectory(dir=".") as name:
        folder = pathlib.Path(name)
        desk.write_files(folder / "contacts", folder / "notes")
        command = [os.environ["PROGRAM"], "contacts", "notes", "--out", "export"]
        result = subprocess.run(command, cwd=folder, capture_output=True, timeout=60)
        assert result.stderr == b"", result.stderr
        assert (folder / "contacts").read_bytes() == desk.contacts.getvalue()
        assert (folder / "notes").read_bytes() == desk.notes.getvalue()
        files = {file.stem: json.loads(file.read_bytes()) for file in (folder / "export").iterdir()}
        return result.returncode, files


def check(history, seen):
    exit_code, files = export(history.desk)
    rows, audit = files["contacts"], files["audit"]

    classes = model_classes(history.desk.contacts.getvalue(), history.desk.notes.getvalue())
    assert {name: audit[name] for name in CLASSES} == classes
    assert audit["free_list_ending"] == model_free_list_ending(history.desk.notes.getvalue())
    assert [(row["slot"], row["name"]) for row in rows] == sorted(history.names.items())
    assert not any(name in json.dumps(files) for name in history.deleted)

    seen["free list " + audit["free_list_ending"]] += 1
    exported_blocks = 0
    for row in rows:
        seen[row["note_damage"]] += 1
        if row["note"] is not None:
            assert row["note"] in history.notes[row["name"]], "it isn't this contact's latest note"
            assert row["note"] == history.desk.store.read(row["slot"]).note
            exported_blocks += (len(row["note"].encode()) + 121) // 122

    set_aside = {name: [] for name in CLASSES}
    for piece in files["set-aside"]:
        set_aside[piece["class"]] += piece["blocks"]
        check_no_byte_is_lost(history.desk.notes.getvalue(), piece)
        seen["leftover"] += "leftover" in piece
    assert sorted(set_aside["orphaned"]) == classes["orphaned"]
    assert sorted(set_aside["disputed"]) == classes["disputed"]
    assert len(set_aside["used"]) + exported_blocks == len(classes["used"])
    assert set_aside["free"] == []

    is_damaged = (
        files["set-aside"]
        or audit["unreadable_slots"]
        or audit["free_list_ending"] != "end_mark"
        or any(row["note"] is None for row in rows)
    )
    assert exit_code == (1 if is_damaged else 0)
    assert history.interruption_rate > 0 or not is_damaged


def check_with_cut_free_block(history, seen):
    """Cuts the notes file near the start of a free block, where its link is."""
    desk, rng = history.desk, history.rng
    if free := model_classes(desk.contacts.getvalue(), desk.notes.getvalue())["free"]:
        desk.notes.truncate(12 + 128 * rng.choice(free) + rng.randrange(8))
        check(history, seen)


def main(history_count):
    seen = collections.Counter()
    for seed in range(history_count):
        try:
            history = History(random.Random(seed), interruption_rate=[0, 0.1, 0.3, 0.6][seed % 4])
            check(history, seen)
            if history.interruption_rate > 0:
                check_with_cut_free_block(history, seen)
        except AssertionError as error:
            error.add_note(f"with seed {seed}")
            raise

    # The histories have to reach real damage, or they would show little. Their loops come from
    # freeing a note twice, so those are on the free list, and a note that enters one is disputed.
    assert set(seen) >= {None, "disputed", "cut_short", "overwritten", "free list loops"}, seen
    assert seen["leftover"] and seen["free list missing_block"], seen


if __name__ == "__main__":
    main(int(sys.argv[1]) if len(sys.argv) > 1 else 200)
