#!/usr/bin/env -S python3 -B
"""Runs the built program, $PROGRAM, on files left by random histories of interrupted saves."""

import collections
import json
import random
import sys

import harness
from histories import History
from models import CLASSES, model_classes, model_free_list_ending


def check_no_byte_is_lost(notes, piece):
    """Whatever their headers say, a piece has all that its blocks hold, apart from padding."""

    def exact(text_key, hex_key):
        if hex_key in piece:
            return bytes.fromhex(piece[hex_key])
        return piece.get(text_key, "").encode()

    held = b"".join(notes[12 + 128 * block :][6:128] for block in piece["blocks"])
    kept = exact("text", "hex") + exact("leftover", "leftover_hex")
    assert kept.rstrip(b"\0") == held.rstrip(b"\0"), "some of a block's text wasn't set aside"


def check(history, seen):
    contacts, notes = history.desk.contacts.getvalue(), history.desk.notes.getvalue()
    result = harness.export((contacts, notes))
    assert result.stderr == "", result
    files = result.json
    rows, audit = files["contacts"], files["audit"]

    classes = model_classes(contacts, notes)
    assert {name: audit[name] for name in CLASSES} == classes
    assert audit["free_list_ending"] == model_free_list_ending(notes)
    assert [(row["slot"], row["name"]) for row in rows] == sorted(history.names.items())
    assert not any(name in json.dumps(files) for name in history.deleted)

    seen["free list " + audit["free_list_ending"]] += 1
    exported_blocks = 0
    for row in rows:
        seen[row["note_damage"]] += 1
        if row["note"] is not None:
            assert row["note"] in history.notes[row["name"]], "it isn't this contact's latest note"
            assert row["note"] == history.desk.store.read(row["slot"]).note
            exported_blocks += (len(row["note"].encode()) + 121) // 122

    set_aside = {name: [] for name in CLASSES}
    for piece in files["set-aside"]:
        set_aside[piece["class"]] += piece["blocks"]
        check_no_byte_is_lost(notes, piece)
        seen["leftover"] += "leftover" in piece
    assert sorted(set_aside["orphaned"]) == classes["orphaned"]
    assert sorted(set_aside["disputed"]) == classes["disputed"]
    assert len(set_aside["used"]) + exported_blocks == len(classes["used"])
    assert set_aside["free"] == []

    is_damaged = (
        files["set-aside"]
        or audit["unreadable_slots"]
        or audit["free_list_ending"] != "end_mark"
        or any(row["note"] is None for row in rows)
    )
    assert result.exit_code == (1 if is_damaged else 0)
    assert history.interruption_rate > 0 or not is_damaged


def check_with_cut_free_block(history, seen):
    """Cuts the notes file near the start of a free block, where its link is."""
    desk, rng = history.desk, history.rng
    if free := model_classes(desk.contacts.getvalue(), desk.notes.getvalue())["free"]:
        desk.notes.truncate(12 + 128 * rng.choice(free) + rng.randrange(8))
        check(history, seen)


def main(history_count):
    seen = collections.Counter()
    for seed in range(history_count):
        try:
            history = History(random.Random(seed), interruption_rate=[0, 0.1, 0.3, 0.6][seed % 4])
            check(history, seen)
            if history.interruption_rate > 0:
                check_with_cut_free_block(history, seen)
        except AssertionError as error:
            error.add_note(f"with seed {seed}")
            raise

    # The histories have to reach real damage, or they would show little. Their loops come from
    # freeing a note twice, so those are on the free list, and a note that enters one is disputed.
    assert set(seen) >= {None, "disputed", "cut_short", "overwritten", "free list loops"}, seen
    assert seen["leftover"] and seen["free list missing_block"], seen


if __name__ == "__main__":
    main(int(sys.argv[1]) if len(sys.argv) > 1 else 200)
