# contact-notes

Reads the two files of the sales desk's old contact manager: contacts in fixed slots, and notes in
chains of reusable blocks. It audits the chains against each other and the free list, exports the
contacts, and sets aside the text that can't be trusted as anyone's note. Before it writes anything,
it compares every undamaged entry with the old Python reader's.

The old storage module is `legacy/contact_store.py`, which also describes the file format.

## Running it

Building needs Python 3.11 or later and a C compiler. Keep the folder `contact-notes.foreign`, which
holds the old reader, beside the program.

    stet build -o tmp/contact-notes
    python3 legacy/make_sample.py tmp/contacts.dat tmp/notes.dat
    tmp/contact-notes tmp/contacts.dat tmp/notes.dat --out tmp/export

The sample has had two saves interrupted, so that prints:

    Contacts:  3 exported, 1 deleted, 0 unreadable
    Notes:     1 match the old reader's, 2 withheld
    Blocks:    1 used, 1 free, 1 orphaned, 1 disputed
    Free list: ends properly

| Class | The block is |
|-|-|
| used | in one live contact's chain, and not on the free list |
| free | on the free list, and in no live contact's chain |
| orphaned | in neither |
| disputed | in several live contacts' chains, or in one and on the free list |

The `--out` folder mustn't exist yet. It gets three files, which only you can read:

- `contacts.json` has each live contact. A damaged note is null, and `note_damage` says why:
  `disputed`, `loops`, `cut_short`, or `overwritten` if it isn't the text that was saved.
- `set-aside.json` has the text of orphaned and disputed blocks, and of the used blocks of damaged
  notes. `claimed_by` lists the slots whose chains lead there, but the text may be someone else's.
- `audit.json` lists the blocks of each class, how the free list ends, and the unreadable slots.

| Exit code | Meaning |
|-|-|
| 0 | Exported, and no damage was found |
| 1 | Exported, and damage was found |
| 2 | The command line is wrong, a file can't be read or is of the wrong kind, or Python can't start |
| 3 | The old reader disagreed, failed or crashed, so nothing was exported |
| 4 | The export couldn't be saved, or its summary couldn't be printed |

It works in memory. 50,000 contacts with 30 MB of notes take a second and 240 MB.

## What's proved, checked and tested

**Proved,** for any slots and blocks, however damaged:

- The audit ends, and gives every block exactly one class, as in the table above.
- A note is released for export exactly when no other live contact's chain, nor the free list, has
  any of its blocks, and they hold valid text of the saved size and checksum. It's then exactly that
  text.
- Each slot whose status byte says it's live is listed for export once, and no other slot is.
- Every block that's neither free nor in a released note is in exactly one piece that's set aside,
  and no other block is in any.

**Checked on every run:** each undamaged entry equals the old reader's, character for character.
It's proved that nothing is saved before that check has passed. The program can read only the two
files, and write only the `--out` folder. The Python runs in a sandbox, and is given only their bytes.

**Only tested:** decoding the fields, links and text from the files' bytes, which kind of damage is
named, the order, labels and text of the pieces that are set aside, turning the results into JSON,
the summary and exit codes, that an export is whole or absent after a crash, and all of the Python.
One test interrupts the old module's saves at random bytes, compares the classes with a separate
model's, and checks that nobody gets another's note and that no deleted contact comes back.
