#!/usr/bin/env -S python3 -B
"""Has the built program, $PROGRAM, repair randomly damaged files, and compares it with a model."""

import collections
import io
import random
import sys

import harness
from contact_store import Contact, ContactStore
from histories import History
from models import model_repair

USUAL_FILES = ["audit.json", "contacts.json", "set-aside.json"]


def damaged_files(rng):
    """Adds harm that no interrupted save does: stray bytes, copied slots and a lost end."""
    desk = History(rng, interruption_rate=rng.choice([0.1, 0.5])).desk
    contacts, notes = bytearray(desk.contacts.getvalue()), bytearray(desk.notes.getvalue())
    if len(contacts) >= 208 and rng.random() < 0.5:
        contacts[8:8] = contacts[8 + 200 * rng.randrange(len(contacts) // 200) :][:200]
    for file, header_size in [(contacts, 8), (notes, 12)]:
        while len(file) > header_size and rng.random() < 0.5:
            file[rng.randrange(header_size, len(file))] = rng.choice([0, 1, 0xFF])
        if rng.random() < 0.2:
            del file[max(header_size, len(file) - rng.randrange(200)) :]
    return bytes(contacts), bytes(notes)


def check_desk_can_go_on(pair):
    """After a repair, the old manager's saves must leave everyone else's note alone."""
    store = ContactStore(*map(io.BytesIO, pair))
    expected = {slot: store.read(slot) for slot in store.live_slots()}
    for slot in list(expected)[::2]:
        expected[slot] = Contact("Updated", note=f"{slot} " * 100)
        store.update(slot, expected[slot])
        added = Contact("Added", note=f"after {slot}")
        expected[store.add(added)] = added
    assert {slot: store.read(slot) for slot in store.live_slots()} == expected


def check(rng, seen):
    given = damaged_files(rng)
    _, rows = model_repair(*given, named=[])
    restorable = [row["slot"] for row in rows if row["restorable"]]
    named = rng.choices(restorable, k=rng.randrange(len(restorable) + 1))
    pair, rows = model_repair(*given, named)
    seen.update((row["action"], row["restorable"]) for row in rows)

    plain = harness.export(given)
    restore = ["--restore", ",".join(map(str, named))] if named else []
    result = harness.export(given, "--repair", *restore)
    assert (result.exit_code, result.stderr) == (plain.exit_code, ""), result
    assert {name: result.files[name] for name in USUAL_FILES} == plain.files
    assert (result.files["contacts.dat"], result.files["notes.dat"]) == pair
    assert result.json["repairs"] == rows

    count = collections.Counter(row["action"] for row in rows)
    kept = sum(row["note"] is not None for row in result.json["contacts"])
    assert result.stdout == plain.stdout + (
        f"Repair:    {kept} kept, {count['restored']} restored, {count['removed']} removed"
        f" ({len(set(restorable) - set(named))} restorable), {count['cleared']} cleared\n"
    )

    # Only garbled details can still be reported in a repaired pair.
    again = harness.export(pair, "--repair")
    garbled = result.json["audit"]["garbled_slots"]
    assert again.exit_code == (1 if garbled else 0), again
    assert (again.files["contacts.dat"], again.files["notes.dat"]) == pair
    assert again.files["repairs.json"] == b"[]\n"
    seen["garbled"] += len(garbled)
    check_desk_can_go_on(pair)

    other = rng.choice([slot for slot in range(len(pair[0]) // 200 + 1) if slot not in restorable])
    result = harness.export(given, "--repair", "--restore", ",".join(map(str, named + [other, 999])))
    refusal = f"contact-notes: slot {other} can't be restored\n"
    assert (result.exit_code, result.stdout, result.stderr, result.files) == (2, "", refusal, {}), result


def main(history_count):
    seen = collections.Counter()
    for seed in range(history_count):
        try:
            check(random.Random(seed), seen)
        except AssertionError as error:
            error.add_note(f"with seed {seed}")
            raise

    kinds = [("restored", True), ("removed", True), ("removed", False), ("cleared", False), "garbled"]
    assert all(seen[kind] for kind in kinds), seen


if __name__ == "__main__":
    main(int(sys.argv[1]) if len(sys.argv) > 1 else 50)
