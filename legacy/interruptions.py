"""Interrupts the old storage module's saves, to make damaged files for tests and the sample."""

import io
import math
import pathlib

from contact_store import ContactStore


class _Interrupted(Exception):
    pass


class _File(io.BytesIO):
    def __init__(self, desk):
        super().__init__()
        self._desk = desk

    def write(self, data):
        if len(data) > self._desk.bytes_left:
            super().write(data[: self._desk.bytes_left])
            raise _Interrupted
        self._desk.bytes_left -= len(data)
        return super().write(data)


class Desk:
    """A store in memory, whose saves can be stopped at any byte."""

    def __init__(self):
        self.bytes_left = math.inf
        self.contacts, self.notes = _File(self), _File(self)
        self.store = ContactStore.create(self.contacts, self.notes)

    def interrupt(self, after_bytes, save):
        """Calls `save`, and stops it after that many bytes. Returns whether it finished first."""
        self.bytes_left = after_bytes
        try:
            save()
            return True
        except _Interrupted:
            return False
        finally:
            self.bytes_left = math.inf

    def write_files(self, contacts_path, notes_path):
        pathlib.Path(contacts_path).write_bytes(self.contacts.getvalue())
        pathlib.Path(notes_path).write_bytes(self.notes.getvalue())
