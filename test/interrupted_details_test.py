#!/usr/bin/env -S python3 -B
"""Runs the built program, $PROGRAM, on slots whose updates were stopped at every byte."""

import random

import harness
from contact_store import CONTACTS_MAGIC, FIELD_SIZES, SLOT, Contact
from interruptions import Desk


def random_contact(rng):
    def field(size):
        # Someone may really save U+FFFD, so that alone isn't damage.
        text = "".join(rng.choices("ab é€😀\ufffd", k=rng.randrange(size)))
        return text.encode()[:size].decode(errors="ignore")

    return Contact(*map(field, FIELD_SIZES.values()))


def interrupted_update(old, new, after_bytes):
    desk = Desk()
    slot = desk.store.add(old)
    desk.interrupt(after_bytes, lambda: desk.store.update(slot, new))
    return desk


def could_be_saved(desk):
    """Says whether a finished save of what the old reader shows would leave the same slot."""
    other = Desk()
    try:
        other.store.add(desk.store.read(0))
    except ValueError:
        return False
    return other.contacts.getvalue() == desk.contacts.getvalue()


def report_on(desks):
    """Exports the desks' slots together. Returns the exit code and the slots that are reported."""
    slots = [desk.contacts.getvalue().removeprefix(CONTACTS_MAGIC) for desk in desks]
    result = harness.export((CONTACTS_MAGIC + b"".join(slots), Desk().notes.getvalue()))
    assert result.exit_code in (0, 1), result

    shown = [Contact(*(row[field] for field in FIELD_SIZES)) for row in result.json["contacts"]]
    assert shown == [desk.store.read(0) for desk in desks]
    return result.exit_code, result.json["audit"]["garbled_slots"]


rng = random.Random(1)
updates = [(random_contact(rng), random_contact(rng)) for _ in range(20)]
desks = [interrupted_update(old, new, at) for old, new in updates for at in range(SLOT.size + 1)]
garbled = [slot for slot, desk in enumerate(desks) if not could_be_saved(desk)]
assert garbled, "the updates have to reach real damage"

exit_code, reported = report_on(desks)
assert (exit_code, reported) == (1, garbled), f"{len(reported)} of {len(garbled)} were reported"
assert report_on(list(filter(could_be_saved, desks))) == (0, [])
