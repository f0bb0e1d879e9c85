#!/usr/bin/env python3
"""Has the built program, $PROGRAM, repair randomly damaged files, and compares it with a model."""

import collections
import io
import json
import os
import pathlib
import random
import subprocess
import sys
import tempfile
import zlib

sys.dont_write_bytecode = True
sys.path.insert(0, str(pathlib.Path(__file__).resolve().parent.parent / "legacy"))

from contact_store import Contact, ContactStore
from interrupted_saves_test import History, model_classes
from interruptions import Desk

NOTICE = "[Note removed by repair]"
USUAL_FILES = ["audit.json", "contacts.json", "set-aside.json"]


def damaged_files(rng):
    """Adds harm that no interrupted save does: stray bytes, copied slots and a lost end."""
    desk = History(rng, interruption_rate=rng.choice([0.1, 0.5])).desk
    contacts, notes = bytearray(desk.contacts.getvalue()), bytearray(desk.notes.getvalue())
    if len(contacts) >= 208 and rng.random() < 0.5:
        contacts[8:8] = contacts[8 + 200 * rng.randrange(len(contacts) // 200) :][:200]
    for file, header_size in [(contacts, 8), (notes, 12)]:
        while len(file) > header_size and rng.random() < 0.5:
            file[rng.randrange(header_size, len(file))] = rng.choice([0, 1, 0xFF])
        if rng.random() < 0.2:
            del file[max(header_size, len(file) - rng.randrange(200)) :]
    return bytes(contacts), bytes(notes)


def model_note(slot, notes):
    """Returns a live slot's chain, and its text if that's what was saved."""
    blocks = [notes[at : at + 128] for at in range(12, len(notes), 128)]
    link, size, checksum = (
        int.from_bytes(field, "little") for field in [slot[189:193], slot[193:195], slot[195:199]]
    )
    chain, text = [], b""
    while len(chain) * 122 < size and link < len(blocks) and link not in chain:
        chain.append(link)
        block = blocks[link]
        text += block[6:][: int.from_bytes(block[4:6], "little")]
        link = int.from_bytes(block[:4], "little") if len(block) >= 6 else 0xFFFFFFFF

    is_valid = text.decode(errors="ignore").encode() == text
    fits = is_valid and (len(text), zlib.crc32(text)) == (size, checksum)
    return chain, text.decode() if fits else None


def model_repair(contacts, notes, named):
    """Returns the repaired pair and the rows of repairs.json. The old module saves the notes."""
    disputed = set(model_classes(contacts, notes)["disputed"])
    desk, repaired, rows = Desk(), b"CONTACT1", []
    for number, at in enumerate(range(8, len(contacts), 200)):
        slot = contacts[at : at + 200]
        if slot[199:] != b"L":
            repaired += bytes(199) + b"D"
            if slot[199:] != b"D":
                rows.append(dict(slot=number, name=None, action="cleared", restorable=False, blocks=[]))
            continue

        chain, text = model_note(slot, notes)
        if text is None or disputed & set(chain):
            name = slot[:50].rstrip(b"\0").decode(errors="replace")
            action, fits = "restored" if number in named else "removed", text is not None
            rows.append(dict(slot=number, name=name, action=action, restorable=fits, blocks=chain))
            text = text if number in named else NOTICE
        desk.store.add(Contact("", note=text))
        repaired += slot[:189] + desk.contacts.getvalue()[-11:]
    return (repaired, desk.notes.getvalue()), rows


def run(pair, *options):
    """Returns the command's result, and the files that it saved."""
    with tempfile.TemporaryDirectory(dir=".") as name:
        folder = pathlib.Path(name)
        given = [folder / "contacts", folder / "notes"]
        for path, contents in zip(given, pair):
            path.write_bytes(contents)
        command = [os.environ["PROGRAM"], "contacts", "notes", "--out", "export", *options]
        result = subprocess.run(command, cwd=folder, capture_output=True, text=True, timeout=60)
        assert tuple(path.read_bytes() for path in given) == pair
        return result, {file.name: file.read_bytes() for file in folder.glob("export/*")}


def check_desk_can_go_on(pair):
    """After a repair, the old manager's saves must leave everyone else's note alone."""
    store = ContactStore(*map(io.BytesIO, pair))
    expected = {slot: store.read(slot) for slot in store.live_slots()}
    for slot in list(expected)[::2]:
        expected[slot] = Contact("Updated", note=f"{slot} " * 100)
        store.update(slot, expected[slot])
        added = Contact("Added", note=f"after {slot}")
        expected[store.add(added)] = added
    assert {slot: store.read(slot) for slot in store.live_slots()} == expected


def check(rng, seen):
    given = damaged_files(rng)
    _, rows = model_repair(*given, named=[])
    restorable = [row["slot"] for row in rows if row["restorable"]]
    named = rng.choices(restorable, k=rng.randrange(len(restorable) + 1))
    pair, rows = model_repair(*given, named)
    seen.update((row["action"], row["restorable"]) for row in rows)

    plain, plain_files = run(given)
    restore = ["--restore", ",".join(map(str, named))] if named else []
    result, files = run(given, "--repair", *restore)
    assert (result.returncode, result.stderr) == (plain.returncode, ""), result
    assert {name: files[name] for name in USUAL_FILES} == plain_files
    assert (files["contacts.dat"], files["notes.dat"]) == pair
    assert json.loads(files["repairs.json"]) == rows

    count = collections.Counter(row["action"] for row in rows)
    kept = sum(row["note"] is not None for row in json.loads(files["contacts.json"]))
    assert result.stdout == plain.stdout + (
        f"Repair:    {kept} kept, {count['restored']} restored, {count['removed']} removed"
        f" ({len(set(restorable) - set(named))} restorable), {count['cleared']} cleared\n"
    )

    # Only garbled details can still be reported in a repaired pair.
    result, again = run(pair, "--repair")
    garbled = json.loads(files["audit.json"])["garbled_slots"]
    assert result.returncode == (1 if garbled else 0), result
    assert (again["contacts.dat"], again["notes.dat"], again["repairs.json"]) == (*pair, b"[]\n")
    seen["garbled"] += len(garbled)
    check_desk_can_go_on(pair)

    other = rng.choice([slot for slot in range(len(pair[0]) // 200 + 1) if slot not in restorable])
    result, files = run(given, "--repair", "--restore", ",".join(map(str, named + [other, 999])))
    refusal = f"contact-notes: slot {other} can't be restored\n"
    assert (result.returncode, result.stdout, result.stderr, files) == (2, "", refusal, {}), result


def main(history_count):
    seen = collections.Counter()
    for seed in range(history_count):
        try:
            check(random.Random(seed), seen)
        except AssertionError as error:
            error.add_note(f"with seed {seed}")
            raise

    kinds = [("restored", True), ("removed", True), ("removed", False), ("cleared", False), "garbled"]
    assert all(seen[kind] for kind in kinds), seen


if __name__ == "__main__":
    main(int(sys.argv[1]) if len(sys.argv) > 1 else 50)
