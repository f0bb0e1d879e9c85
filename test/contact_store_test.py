#!/usr/bin/env -S python3 -B
"""Tests the old storage module by itself."""

import io
import random
import tempfile
import unittest

import harness  # only to put legacy/ on the path
from contact_store import Contact, ContactStore, open_store


class ContactStoreTest(unittest.TestCase):
    def setUp(self):
        self.contacts, self.notes = io.BytesIO(), io.BytesIO()
        self.store = ContactStore.create(self.contacts, self.notes)

    def files(self):
        return self.contacts.getvalue(), self.notes.getvalue()

    def block_count(self):
        return (len(self.notes.getvalue()) - 12) // 128

    def test_the_layout_is_as_documented(self):
        self.store.add(Contact("Ann", "Acme", "555", "a@b", "123456789"))
        fields = b"Ann".ljust(50, b"\0") + b"Acme".ljust(50, b"\0")
        fields += b"555".ljust(25, b"\0") + b"a@b".ljust(64, b"\0")
        slot = fields + bytes.fromhex("00000000 0900 2639f4cb") + b"L"
        block = bytes.fromhex("ffffffff 0900") + b"123456789".ljust(122, b"\0")
        self.assertEqual(self.files(), (b"CONTACT1" + slot, b"NOTEBLK1\xff\xff\xff\xff" + block))

    def test_notes_read_back_exactly(self):
        for note in ["", "x" * 122, "x" * 123, "x" * 121 + "€", " a\r\n\0 ", "x" * 65535]:
            contact = Contact("Zoë ", note=note)
            self.assertEqual(self.store.read(self.store.add(contact)), contact)

    def test_a_deleted_contact_is_gone(self):
        self.store.delete(self.store.add(Contact("Ann", note="hello")))
        self.assertEqual(self.store.live_slots(), [])
        for slot in [-1, 0, 1]:
            self.assertRaises(KeyError, self.store.read, slot)
            self.assertRaises(KeyError, self.store.delete, slot)
            self.assertRaises(KeyError, self.store.update, slot, Contact("Bob"))

    def test_slots_and_blocks_are_reused(self):
        ann = self.store.add(Contact("Ann", note="a" * 300))
        self.store.add(Contact("Bob", note="b"))
        self.store.delete(ann)
        self.assertEqual(self.store.add(Contact("Cy", note="c" * 200)), ann)
        self.assertEqual(self.block_count(), 4)
        self.store.update(ann, Contact("Cy", note="c" * 400))
        self.assertEqual(self.block_count(), 5)

    def test_what_does_not_fit_changes_nothing(self):
        slot = self.store.add(Contact("Ann", note="hello"))
        before = self.files()
        for contact in [Contact("é" * 26), Contact("a\0"), Contact("Ann", note="x" * 65536)]:
            self.assertRaises(ValueError, self.store.add, contact)
            self.assertRaises(ValueError, self.store.update, slot, contact)
        self.assertEqual(self.files(), before)

    def test_other_files_are_refused(self):
        self.assertRaises(ValueError, ContactStore, self.notes, self.contacts)
        self.assertRaises(ValueError, ContactStore, self.contacts, io.BytesIO(b"NOTEBLK1"))

    def test_files_can_be_reopened_but_not_created_twice(self):
        with tempfile.TemporaryDirectory(dir=".") as folder:
            paths = f"{folder}/contacts", f"{folder}/notes"
            with open_store(*paths, create=True) as store:
                store.add(Contact("Ann", note="hello"))
            with self.assertRaises(FileExistsError), open_store(*paths, create=True):
                pass
            with open_store(*paths) as store:
                self.assertEqual(store.read(0), Contact("Ann", note="hello"))

    def test_it_agrees_with_a_dictionary_and_leaks_no_block(self):
        rng, model, most_blocks = random.Random(1), {}, 0
        for step in range(1000):
            contact = Contact(f"n{step}", note="".join(rng.choices("aé€\n", k=rng.randrange(300))))
            action = rng.choice(["add", "update", "delete"]) if model else "add"
            if action == "add":
                model[self.store.add(contact)] = contact
            elif action == "update":
                slot = rng.choice(list(model))
                self.store.update(slot, contact)
                model[slot] = contact
            else:
                slot = rng.choice(list(model))
                self.store.delete(slot)
                del model[slot]

            blocks = sum((len(each.note.encode()) + 121) // 122 for each in model.values())
            most_blocks = max(most_blocks, blocks)
            self.assertEqual(self.block_count(), most_blocks)
            self.assertEqual({slot: self.store.read(slot) for slot in self.store.live_slots()}, model)


if __name__ == "__main__":
    unittest.main()
