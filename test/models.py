"""Slow models of the audit and the repair. They share nothing with the program that they check."""

import zlib

from contact_store import Contact
from interruptions import Desk

CLASSES = ["used", "free", "orphaned", "disputed"]
NOTICE = "[Note removed by repair]"


def model_classes(contacts, notes):
    """Classes the blocks slowly, from the format's description alone."""
    blocks = [notes[at : at + 128] for at in range(12, len(notes), 128)]

    def reached(link, steps):
        found = set()
        for _ in range(steps):
            block = int.from_bytes(link, "little")
            if block >= len(blocks):
                break
            found.add(block)
            if len(blocks[block]) < 6:
                break
            link = blocks[block][:4]
        return found

    slots = [contacts[at : at + 200] for at in range(8, len(contacts), 200)]
    chains = [
        reached(slot[189:193], (int.from_bytes(slot[193:195], "little") + 121) // 122)
        for slot in slots
        if slot[199:] == b"L"
    ]
    free = reached(notes[8:12], len(blocks))

    classes = {name: [] for name in CLASSES}
    for block in range(len(blocks)):
        claims = ["used" for chain in chains if block in chain] + ["free"] * (block in free)
        classes["disputed" if len(claims) > 1 else claims[0] if claims else "orphaned"].append(block)
    return classes


def model_free_list_ending(notes):
    link, seen = notes[8:12], set()
    while link != b"\xff" * 4:
        if link in seen:
            return "loops"
        seen.add(link)
        block = notes[12 + 128 * int.from_bytes(link, "little") :]
        if len(block) < 6:
            return "missing_block"
        link = block[:4]
    return "end_mark"


def model_note(slot, notes):
    """Returns a live slot's chain, and its text if that's what was saved."""
    blocks = [notes[at : at + 128] for at in range(12, len(notes), 128)]
    link, size, checksum = (
        int.from_bytes(field, "little") for field in [slot[189:193], slot[193:195], slot[195:199]]
    )
    chain, text = [], b""
    while len(chain) * 122 < size and link < len(blocks) and link not in chain:
        chain.append(link)
        block = blocks[link]
        text += block[6:][: int.from_bytes(block[4:6], "little")]
        link = int.from_bytes(block[:4], "little") if len(block) >= 6 else 0xFFFFFFFF

    is_valid = text.decode(errors="ignore").encode() == text
    fits = is_valid and (len(text), zlib.crc32(text)) == (size, checksum)
    return chain, text.decode() if fits else None


def model_repair(contacts, notes, named):
    """Returns the repaired pair and the rows of repairs.json. The old module saves the notes."""
    disputed = set(model_classes(contacts, notes)["disputed"])
    desk, repaired, rows = Desk(), b"CONTACT1", []
    for number, at in enumerate(range(8, len(contacts), 200)):
        slot = contacts[at : at + 200]
        if slot[199:] != b"L":
            repaired += bytes(199) + b"D"
            if slot[199:] != b"D":
                rows.append(dict(slot=number, name=None, action="cleared", restorable=False, blocks=[]))
            continue

        chain, text = model_note(slot, notes)
        if text is None or disputed & set(chain):
            name = slot[:50].rstrip(b"\0").decode(errors="replace")
            action, fits = "restored" if number in named else "removed", text is not None
            rows.append(dict(slot=number, name=name, action=action, restorable=fits, blocks=chain))
            text = text if number in named else NOTICE
        desk.store.add(Contact("", note=text))
        repaired += slot[:189] + desk.contacts.getvalue()[-11:]
    return (repaired, desk.notes.getvalue()), rows
