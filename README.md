# contact-notes

Reads the two files of the sales desk's old contact manager: contacts in fixed slots, and notes in
chains of reusable blocks. It audits the chains against each other and the free list, exports the
contacts, and sets aside the text that can't be trusted as anyone's note. Before it writes anything,
it compares every undamaged entry with the old Python reader's. With `--repair`, it also writes a
sound pair of files that the desk can go on using.

The old storage module is `legacy/contact_store.py`, which also describes the file format.

## Running it

Building needs Python 3.11 or later and a C compiler. Keep the folder `contact-notes.foreign`, which
holds the old reader, beside the program. Close the old contact manager first, since a save between
the reading of the two files looks like damage.

    stet build -o tmp/contact-notes
    python3 legacy/make_sample.py tmp/contacts.dat tmp/notes.dat
    tmp/contact-notes tmp/contacts.dat tmp/notes.dat --out tmp/export

The sample has had two saves interrupted, so that prints:

    Contacts:  3 exported, 1 deleted, 0 unreadable
    Notes:     1 match the old reader's, 2 withheld
    Blocks:    1 used, 1 free, 1 orphaned, 1 disputed
    Free list: ends properly

| Class | The block is |
|-|-|
| used | in one live contact's chain, and not on the free list |
| free | on the free list, and in no live contact's chain |
| orphaned | in neither |
| disputed | in several live contacts' chains, or in one and on the free list |

Without `--replace`, the `--out` folder mustn't exist yet. Its own name can have at most 238 bytes, and
a longer one is refused with exit code 2. It gets three files, which only you can read:

- `contacts.json` has each live contact. A damaged note is null, and `note_damage` says why:
  `disputed`, `loops`, `cut_short`, or `overwritten` if it isn't the text that was saved.
- `set-aside.json` has the text of orphaned and disputed blocks, and of the used blocks of damaged
  notes. `claimed_by` lists the slots whose chains lead there, but the text may be someone else's.
  If a save stopped before it had wiped the rest of a block, `leftover` has that older text.
- `audit.json` lists the blocks of each class, how the free list ends, and the slots that are
  unreadable or garbled. A garbled contact is exported, but needs checking by hand: one of its details
  has a broken character or a zero byte inside it, which only an unfinished save leaves.

| Exit code | Meaning |
|-|-|
| 0 | Exported, and no damage was found |
| 1 | Exported, and damage was found |
| 2 | The command line is wrong, a file can't be read, is of the wrong kind or would be removed by the run, a slot can't be restored, or Python can't start |
| 3 | The old reader disagreed, failed or crashed, so nothing was exported |
| 4 | `--out` is in the way, the export couldn't be saved, a replacement couldn't be made private, or its summary couldn't be printed |

Exit code 0 doesn't vouch for a contact's details, which have no checksum. An update that stopped
partway may leave a plausible mix of old and new, such as half of each phone number.

The export is written in a private folder beside `--out`, `.partial-tree-of-NAME`, and then moved. A
run that's killed may leave files there, which the next run with the same `--out` usually removes.
So a run refuses, with exit code 2, to be given a file that's in there.

They stay if that folder has been copied or opened up to others, if an export was put back by hand
while `--out` was missing, or if the disk fails to remove them. Every run that saves its export then
says so on standard error, with its usual summary and exit code:

    contact-notes: d/.partial-tree-of-export was left behind, and may hold private notes

**Remove that folder by hand when you see this line,** once no run is saving to that `--out`, and you've
copied out anything that you still need. Don't remove it while `--out` is missing, since it may then
have the only copy of the earlier export.

It works in memory. 50,000 contacts with 30 MB of notes take a second or two, and 280 MB.
With `--repair` they take about twice as long, and 360 MB.

## Repairing

    tmp/contact-notes tmp/contacts.dat tmp/notes.dat --out tmp/mended --repair

This adds `contacts.dat`, `notes.dat` and `repairs.json` to the folder, and a line to the summary:

    Repair:    1 kept, 0 restored, 2 removed (1 restorable), 0 cleared

The given files never change. The usual three files, the other four lines and exit codes 0 and 1
still describe them, and not the repaired pair. All six files appear together or not at all.

**Move the repaired pair out of the export before the desk uses it.** A later `--replace` would remove
it without a warning, along with all that the desk had saved in it.

| Action | It's for | In the repaired pair |
|-|-|-|
| kept | an undamaged note, even an empty one | the same note |
| restored | a restorable note that `--restore` names | that text, in blocks of its own |
| removed | any other withheld note | the note `[Note removed by repair]` |
| cleared | an unreadable slot | a deleted slot |

Every slot keeps its number. Live contacts keep their details, so a garbled one is still reported
afterward, and deleted slots are wiped. Notes are stored in slot order, with no other blocks and an
empty free list. Text that was set aside isn't carried over unless it's restored, so keep
`set-aside.json`.

`repairs.json` has a row for each slot that was removed, restored or cleared. Its `blocks` are the
contact's chain in the given files, in order, for finding and joining the pieces in `set-aside.json`.

    {"slot":3,"name":"Cy Tanaka","action":"removed","restorable":true,"blocks":[1]}

A note is *restorable* if it's withheld as disputed, yet its chain holds valid text of exactly the
saved size and checksum. Once you've read that text and agree, repair the original files again, and
name the slots, with commas between them:

    tmp/contact-notes tmp/contacts.dat tmp/notes.dat --out tmp/settled --repair --restore 3

If a named slot has no restorable note, nothing is written. `contacts.json` still withholds a
restored note. To get it there, export the repaired pair.

## Replacing an earlier export

    tmp/contact-notes tmp/contacts.dat tmp/notes.dat --out tmp/export --replace

With `--replace`, you can use one folder every time, with or without `--repair` and `--restore`. The
new export takes the earlier one's place once it's complete, and has just the files that a new folder
would. It's as private (mode 700), even if you had opened up the earlier one, and whatever default
access list the folder above has. Where that can't be done, as on most exFAT and many SMB disks, the
run exits with 4 and leaves the earlier export as it was.

**No copy of the earlier export is kept,** unless the run warns of one. Its `set-aside.json` and any
repaired pair are gone, so first copy out what you still need. A run that's given a file in there is
refused with exit code 2.

An *earlier export* is a folder that has the three usual files, may have any of a repair's three, and
has nothing else. All must be ordinary files, but their contents aren't checked. Anything else at
`--out`, even an empty folder or a symbolic link, is refused with exit code 4.

- Don't save into the folder during a run. It's checked once the new files are written, but a file
  that's added after that, while they're being synced, is removed with the earlier export.
- If a run is killed or the disk fails just after the swap, the folder has the whole new export, and
  the earlier one may stay in the partial folder, as above. A message that ends "it may or may not
  have been done" means that the folder has one or the other.
- On a disk that can't swap two folders, such as NFS, SMB or exFAT, `--out` is missing for a moment.
  If a run is killed then, the next one puts the earlier export back first.
- An earlier export is left as it was, with exit code 4, if it's another user's, is read-only, is
  shared with another group, or is the working folder. Name it as `export`, and not as `export/.`.
- Being read-only doesn't protect an export from root.

## What's proved, checked and tested

Here a contact's *chain* is the blocks that its links lead to, up to as many as its note's size needs.

**Proved,** for any two files, however damaged:

- Each slot's status, details and note link, and each block's link, text and leftover, come from the
  bytes that the format gives them. A block that has only one to five bytes has no link.
- The free list is said to end properly exactly when the last link that it reaches is an end mark in
  the notes file's own bytes. If it reaches a block that has only one to five bytes, it's said to lead
  to a block that doesn't exist.
- The audit ends, and gives every block exactly one class, as in the table above. `audit.json` lists
  each block once, under that class, and has the free list's true ending and exactly the slots that
  are unreadable or garbled.
- `contacts.json` has one row for each slot whose status byte says it's live, and for no other slot.
  The row has that slot's details.
- A row has a note exactly when none of its chain's blocks is disputed, and they hold valid text of
  the saved size and checksum. The note is then exactly that text.
  Otherwise the note is null, and `note_damage` names the right kind of damage.
- Every block that's neither free nor in an exported note is in `set-aside.json` exactly once, and no
  other block is there. A piece has its blocks' text, in the order of their links, and any leftover
  after it, with the exact bytes in hex if those aren't UTF-8. Its `class` is that of each of its
  blocks, and `claimed_by` has exactly the slots whose chains include them.
- An export is just those three files, or six with `--repair`. It's made from the two files that you
  name, and only once their undamaged entries have matched the old reader's.
- A saved export is judged clean only if no slot was unreadable or garbled, no note was withheld, the
  free list ends properly, and every block is free or in an exported note. That nothing else exits
  with 0 is only tested.

**Proved of a repair,** for any two files, however damaged:

- Each slot gets the action in the table above. A note is restored exactly when the command line
  names its slot and it's restorable, and it's then exactly its chain's text. The check of
  `--restore` passes exactly when every named slot is restorable.
- Read back, the repaired pair has only used blocks, an empty free list, no withheld note and no
  unreadable slot. It has every undamaged note character for character, and any other note is the
  notice or a restored one.
- The same slots are live in it, with their details byte for byte. Every other slot is deleted, and
  has only zero bytes before its status.
- `repairs.json` has a row for just the slots that were removed, restored or cleared, in order, with
  the right name, action, `restorable` and chain, and nothing else.
- The pair in the export is the very one that the old reader confirmed.

**Proved of a replacement:**

- Nothing is replaced without `--replace`.
- With it, the run looks at `--out`, and puts the new export there only if it found nothing or an
  earlier export. Anything that's saved into the folder after that look isn't protected.

**Proved of the partial folder:** after a save that succeeds, the run prints a line on standard error,
unless it has looked in that folder and found no file. Finding the files there is only tested, and so
is what the line says.

**Where the proofs stop:**

- They say what an export has if one is saved. Nothing is exported if either file's header is
  damaged. That other damage never stops an export is only tested.
- Each row is proved to be one line of JSON with the right values, and the lines to be joined by
  commas between brackets. The names of the keys, and that the whole file parses, are only tested.
- They cover what the files hold, and that the only thing written is one folder at `--out`, apart
  from a change of mode that gives others no access. That the files get there, whole or not at all,
  and that the folder is private, is only tested.
- That the two given files are never removed is only tested. It depends on noticing that one is in the
  earlier export or in the partial folder.
- They take the format from the old module's description, and CRC-32 and UTF-8 from Stet's library.
  Other text with the same size and checksum would pass for a note.

**Checked on every run:** each undamaged entry equals the old reader's, character for character. In a
repaired pair, the old reader finds exactly the intended contacts and notes. Before a replacement is
put in place, its mode is read from the disk, and must give others no access. The program can write
only the `--out` folder and its partial folder, and read only those and the two given files. The Python
runs in a sandbox, and is given only the bytes of the two files, or of the repaired pair.

**Also only tested:** the order of the pieces that are set aside, and that they aren't split more than
they need be; the summary, the messages and the exit codes, including those for an old reader that
raises an exception, crashes or can't start; that sound files are called clean; and all of the Python.
One test interrupts the old module's saves at random bytes, and cuts free blocks short. It compares the
classes and the free list's ending with a separate model's, and checks that nobody gets another's note
and that no deleted contact comes back. Another stops updates at every byte of a slot, and asks the old
module which results it could have saved.

**Of a repair, these are only tested:** that its notes are in slot order, byte for byte as the old
module would save them; that repairing it again gives the same bytes; which lists `--restore` calls
malformed; and that a refusal stops the run, and which slot it names. One test repairs randomly
damaged files, compares the result with a separate model's, and has the old module go on saving into it.

**Of a replacement, these are only tested:** that an earlier export is accepted; that no copy of it
is left without a warning; that the new folder is as private as any new export, under several default
access lists; and that the folder has one run's files after a kill, a power cut, a failing disk or two
runs at once.
