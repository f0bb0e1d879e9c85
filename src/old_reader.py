"""The Python side of old_reader.stet."""

import io

from contact_store import ContactStore
from stet import OldEntry


def read(contacts_file, notes_file, slots):
    store = ContactStore(io.BytesIO(contacts_file), io.BytesIO(notes_file))
    return [_read_entry(store, slot) for slot in slots]


def live_slots(contacts_file, notes_file):
    return ContactStore(io.BytesIO(contacts_file), io.BytesIO(notes_file)).live_slots()


def _read_entry(store, slot):
    try:
        contact = store.read(slot)
    except KeyError:
        return None
    return OldEntry(contact.name, contact.company, contact.phone, contact.email, contact.note)
