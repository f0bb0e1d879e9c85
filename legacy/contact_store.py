"""The old contact manager's storage: fixed slots in one file, and chains of blocks in another.

Numbers are little-endian, and text is UTF-8. Slots and blocks are numbered from 0.

The contacts file is "CONTACT1", followed by slots of 200 bytes:

    name 50, company 50, phone 25, email 64    each padded with zero bytes
    first block 4, note size 2, note CRC-32 4
    status 1                                   "L" if live, "D" if deleted

The notes file is "NOTEBLK1" and the first free block (4), followed by blocks of 128 bytes:

    next block 4, text size 2, text 122

A link of 0xFFFFFFFF ends a chain. A note fills every block but its last, so a character may be
split between two. Free blocks form a chain too. Neither they nor deleted slots are wiped.

A save is several writes with no journal, so an interrupted one leaves the files inconsistent. This
module never notices: it stores each note's checksum, but believes whatever chain it finds.
"""

import contextlib
import dataclasses
import io
import struct
import zlib

CONTACTS_MAGIC = b"CONTACT1"
NOTES_MAGIC = b"NOTEBLK1"
FIELD_SIZES = {"name": 50, "company": 50, "phone": 25, "email": 64}
BLOCK_CAPACITY = 122
MAX_NOTE_SIZE = 0xFFFF
NO_BLOCK = 0xFFFFFFFF
LIVE, DELETED = b"L", b"D"

# The status comes last, so that a reused slot stays deleted until all of it has been written.
SLOT = struct.Struct("<" + "".join(f"{size}s" for size in FIELD_SIZES.values()) + "IHIc")
LINK = struct.Struct("<I")
BLOCK_HEADER = struct.Struct("<IH")
BLOCK_SIZE = BLOCK_HEADER.size + BLOCK_CAPACITY
NOTES_HEADER_SIZE = len(NOTES_MAGIC) + LINK.size


@dataclasses.dataclass(frozen=True)
class Contact:
    name: str
    company: str = ""
    phone: str = ""
    email: str = ""
    note: str = ""


@dataclasses.dataclass(frozen=True)
class _Slot:
    fields: list
    first_block: int
    note_size: int
    status: bytes


def _read_at(file, offset, size):
    file.seek(offset)
    return file.read(size)


def _write_at(file, offset, data):
    file.seek(offset)
    file.write(data)
    file.flush()


def _slot_offset(slot):
    return len(CONTACTS_MAGIC) + slot * SLOT.size


def _block_offset(block):
    return NOTES_HEADER_SIZE + block * BLOCK_SIZE


def _blocks_needed(note_size):
    return -(-note_size // BLOCK_CAPACITY)


def _encode(contact):
    """Returns the fields and the note as bytes, or raises ValueError if they don't fit."""
    fields = []
    for name, size in FIELD_SIZES.items():
        field = getattr(contact, name).encode()
        if len(field) > size or b"\0" in field:
            raise ValueError(f"the {name} must fit in {size} bytes, none of them zero")
        fields.append(field)

    note = contact.note.encode()
    if len(note) > MAX_NOTE_SIZE:
        raise ValueError(f"the note must fit in {MAX_NOTE_SIZE} bytes")
    return fields, note


class ContactStore:
    """Keeps contacts in two open binary files."""

    def __init__(self, contacts_file, notes_file):
        if _read_at(contacts_file, 0, len(CONTACTS_MAGIC)) != CONTACTS_MAGIC:
            raise ValueError("not a contacts file")
        header = _read_at(notes_file, 0, NOTES_HEADER_SIZE)
        if len(header) < NOTES_HEADER_SIZE or not header.startswith(NOTES_MAGIC):
            raise ValueError("not a notes file")

        self._contacts = contacts_file
        self._notes = notes_file
        self._search_from = 0  # No slot before this one is deleted.

    @classmethod
    def create(cls, contacts_file, notes_file):
        """Starts a store in two empty files."""
        _write_at(contacts_file, 0, CONTACTS_MAGIC)
        _write_at(notes_file, 0, NOTES_MAGIC + LINK.pack(NO_BLOCK))
        return cls(contacts_file, notes_file)

    def live_slots(self):
        return [slot for slot in range(self._slot_count()) if self._slot(slot).status == LIVE]

    def read(self, slot):
        """Returns the contact in a slot, or raises KeyError if there's none."""
        record = self._live_slot(slot)
        fields = [field.rstrip(b"\0").decode(errors="replace") for field in record.fields]
        chain = self._follow(record.first_block, _blocks_needed(record.note_size))
        note = b"".join(text for _, _, text in chain)
        return Contact(*fields, note.decode(errors="replace"))

    def add(self, contact):
        """Saves a contact in the first deleted slot, or else a new one, and returns its number."""
        fields, note = _encode(contact)
        slot, count = self._search_from, self._slot_count()
        while slot < count and self._slot(slot).status != DELETED:
            slot += 1

        self._search_from = slot
        self._save(slot, fields, note)
        return slot

    def update(self, slot, contact):
        """Replaces a contact. The old note is freed first, so that the new one reuses its blocks."""
        fields, note = _encode(contact)
        self._free_note(self._live_slot(slot))
        self._save(slot, fields, note)

    def delete(self, slot):
        """Marks a contact as deleted, and then frees its note."""
        record = self._live_slot(slot)
        self._search_from = min(self._search_from, slot)
        _write_at(self._contacts, _slot_offset(slot + 1) - len(DELETED), DELETED)
        self._free_note(record)

    def _slot_count(self):
        return (self._contacts.seek(0, io.SEEK_END) - len(CONTACTS_MAGIC)) // SLOT.size

    def _slot(self, slot):
        data = _read_at(self._contacts, _slot_offset(slot), SLOT.size)
        *fields, first_block, note_size, _checksum, status = SLOT.unpack(data)
        return _Slot(fields, first_block, note_size, status)

    def _live_slot(self, slot):
        if 0 <= slot < self._slot_count() and (record := self._slot(slot)).status == LIVE:
            return record
        raise KeyError(slot)

    def _follow(self, block, limit):
        """Returns (number, next block, text) for up to `limit` blocks of a chain."""
        chain = []
        while block != NO_BLOCK and len(chain) < limit:
            data = _read_at(self._notes, _block_offset(block), BLOCK_SIZE)
            if len(data) < BLOCK_HEADER.size:
                break
            next_block, size = BLOCK_HEADER.unpack_from(data)
            chain.append((block, next_block, data[BLOCK_HEADER.size :][:size]))
            block = next_block
        return chain

    def _first_free(self):
        return LINK.unpack(_read_at(self._notes, len(NOTES_MAGIC), LINK.size))[0]

    def _set_first_free(self, block):
        _write_at(self._notes, len(NOTES_MAGIC), LINK.pack(block))

    def _free_note(self, record):
        """Puts a note's whole chain at the front of the free list."""
        chain = self._follow(record.first_block, _blocks_needed(record.note_size))
        if chain:
            last_block, _, _ = chain[-1]
            _write_at(self._notes, _block_offset(last_block), LINK.pack(self._first_free()))
            self._set_first_free(record.first_block)

    def _allocate(self, count):
        """Takes blocks from the free list, and then from beyond the end of the file."""
        reused = self._follow(self._first_free(), count)
        if reused:
            _, next_free, _ = reused[-1]
            self._set_first_free(next_free)

        end = -(-(self._notes.seek(0, io.SEEK_END) - NOTES_HEADER_SIZE) // BLOCK_SIZE)
        return [block for block, _, _ in reused] + list(range(end, end + count - len(reused)))

    def _save(self, slot, fields, note):
        links = self._allocate(_blocks_needed(len(note))) + [NO_BLOCK]
        for index, block in enumerate(links[:-1]):
            text = note[index * BLOCK_CAPACITY : (index + 1) * BLOCK_CAPACITY]
            data = BLOCK_HEADER.pack(links[index + 1], len(text)) + text
            _write_at(self._notes, _block_offset(block), data.ljust(BLOCK_SIZE, b"\0"))

        record = SLOT.pack(*fields, links[0], len(note), zlib.crc32(note), LIVE)
        _write_at(self._contacts, _slot_offset(slot), record)


@contextlib.contextmanager
def open_store(contacts_path, notes_path, create=False):
    """Opens a pair of files, or with `create` makes a pair that mustn't exist yet."""
    mode = "x+b" if create else "r+b"
    with open(contacts_path, mode) as contacts_file, open(notes_path, mode) as notes_file:
        yield (ContactStore.create if create else ContactStore)(contacts_file, notes_file)
