# contact-notes

This command gets the sales desk's contacts out of its old contact manager, and saves them as JSON.

The old manager keeps contacts in one file and their notes in another. Interrupted saves have cut
some notes short and mixed others up, and it never notices. This command exports each note that it
can trust, and sets the other text aside for a person to read. It can also write a repaired pair of
files for the desk to go on using. It never changes the two files that you give it.

## Exporting the contacts

You need Stet, Python 3.11 or later, and a C compiler. From this folder, build the program, make a
small damaged sample, and export it:

    stet build -o tmp/contact-notes
    python3 legacy/make_sample.py tmp/contacts.dat tmp/notes.dat
    tmp/contact-notes tmp/contacts.dat tmp/notes.dat --out tmp/export

The last command prints this summary, and exits with 1 because it found damage:

    Contacts:  3 exported, 1 deleted, 0 unreadable
    Notes:     1 match the old reader's, 2 withheld
    Blocks:    1 used, 1 free, 1 orphaned, 1 disputed
    Free list: ends properly

Close the old manager before you export the desk's real files, since a save during the run looks
like damage. If you move the program, keep the folder `contact-notes.foreign` beside it. That holds
the old Python reader, with which every undamaged entry is compared before anything is saved.

Each contact has a numbered *slot*. Its note is stored in a *chain* of small *blocks*, and spare
blocks are on a *free list*. Every block gets one of four classes.

| Class | The block is |
|-|-|
| used | in one contact's chain, and not on the free list |
| free | on the free list, and in no contact's chain |
| orphaned | in neither |
| disputed | in several contacts' chains, or in one and on the free list |

The `--out` folder mustn't exist yet, and its own name can have at most 238 bytes. It gets three
files, which only you can read.

- `contacts.json` has each contact that isn't deleted or unreadable. A damaged note is withheld, and
  `note_damage` says whether it is `disputed`, `loops`, is `cut_short` or was `overwritten`.
- `set-aside.json` has the text of damaged notes and orphaned blocks. `claimed_by` lists the slots
  whose chains lead there, but the text may be someone else's. `leftover` has any older text that a
  save didn't get to wipe.
- `audit.json` lists the blocks of each class, how the free list ends, and the slots that are
  unreadable or garbled. Check a garbled contact by hand, since one of its details was half saved.

| Exit code | Meaning |
|-|-|
| 0 | The export is saved, and no damage was found. |
| 1 | The export is saved, and damage was found. |
| 2 | The command line or a given file is wrong, the run would remove a given file, a slot can't be restored, or Python can't start. |
| 3 | The old reader disagreed, failed or crashed, so nothing was exported. |
| 4 | Something is in the way at `--out`, the export couldn't be saved, or its summary couldn't be printed. |

Exit code 0 doesn't vouch for a contact's details, which have no checksum. An interrupted update may
leave a plausible mix of old and new, such as half of each phone number.

The program works in memory. It takes a second or two and 280 MB for 50,000 contacts with 30 MB of
notes, and a repair takes about twice as long and 360 MB.

## Repairing the files

    tmp/contact-notes tmp/contacts.dat tmp/notes.dat --out tmp/mended --repair

This adds a sound `contacts.dat` and `notes.dat` to the export, and `repairs.json`, which lists the
slots to follow up and their blocks in `set-aside.json`. The summary gains the line below, while the
other lines, the usual three files and the exit code still describe the given files.

    Repair:    1 kept, 0 restored, 2 removed (1 restorable), 0 cleared

Every contact keeps its slot and its details, even garbled ones. An undamaged note is *kept*. A
withheld note is *removed*, and `[Note removed by repair]` takes its place. An unreadable slot is
*cleared*, which makes it a deleted one, and deleted slots are wiped.

A disputed note is *restorable* if its chain still holds valid text of the saved size and checksum.
Once you've read that text and agree, repair the original files again, and name the slots with
commas between them. If one of them isn't restorable, nothing is written.

    tmp/contact-notes tmp/contacts.dat tmp/notes.dat --out tmp/settled --repair --restore 3

A *restored* note is in the repaired pair. To get it into `contacts.json`, export that pair.

- **Keep `set-aside.json`.** Its text isn't in the repaired pair unless you restored it.
- **Move the repaired pair out of the export before the desk uses it.** A later `--replace` would
  remove it without a warning, along with all that the desk had saved in it.

## Replacing an earlier export

    tmp/contact-notes tmp/contacts.dat tmp/notes.dat --out tmp/export --replace

With `--replace`, the new export takes the earlier one's place once it's complete. An *earlier export*
is a folder that has the three usual files, may have a repair's, and has nothing else. Anything else
at `--out` is refused with exit code 4. The new folder is private even if you had opened up the
earlier one. On a disk that can't make it private, such as most exFAT and many SMB disks, the run
exits with 4 and leaves the earlier export as it was.

- **No copy of the earlier export is kept,** so first copy out what you still need. A run that's
  given a file in there is refused with exit code 2.
- **Don't save into the folder during a run.** A file that's added late is removed with it.
- **Being read-only doesn't protect an export from root.**

## If a run is interrupted

An export is written in a hidden *partial folder* beside `--out`, and then moved into place. A run
that's killed may leave files there, which the next run with the same `--out` usually removes. So a
run refuses to be given a file that's in there. If files stay, every run that saves its export prints
a line like this on standard error:

    contact-notes: tmp/.partial-tree-of-export was left behind, and may hold private notes

**Remove that folder by hand when you see this line,** once no run is saving to that `--out`, and
you've copied out anything that you still need.

**Don't remove it while `--out` is missing,** since it may then have the only copy of the earlier
export. That can happen if a replacement is killed on a disk that can't swap two folders, such as NFS,
SMB or exFAT. The next run puts the earlier export back first.

## What is proved

These hold for any two files, however damaged, whenever an export is saved. The proofs take the format
from the old module's description, and CRC-32 and UTF-8 from Stet's library. Other text with the same
size and checksum would pass for a note.

- Every slot and block is read from the bytes that the format gives it.
- The audit ends, and gives every block exactly one class, as in the table above. `audit.json` has
  those classes, the free list's true ending, and exactly the slots that are unreadable or garbled.
- `contacts.json` has one row, with the right details, for each slot that's marked as live, and no
  other row. So deleted contacts stay deleted.
- A note is exported exactly when none of its blocks is disputed, and they hold valid text of the
  saved size and checksum. It's then exactly that text. Otherwise `note_damage` is right.
- No text is lost: `set-aside.json` has each block that's neither free nor in an exported note, once,
  with all its text and the right labels. It has no other block.
- An export is made from the two files that you name, and only after the old reader has agreed.
- An export is judged clean only if no slot is unreadable or garbled, no note is withheld, the free
  list ends properly, and every block is free or in an exported note.
- A repaired pair has only used blocks, and no withheld note or unreadable slot. It has the same
  contacts, with their details and undamaged notes unchanged, and deleted slots are wiped.
- A note is restored exactly when you name its slot and it's restorable. Any other withheld note
  becomes the notice, and `repairs.json` lists just the slots that were removed, restored or cleared.
- The program saves only a folder at `--out`, and never changes a mode to give others access.
- Nothing is replaced without `--replace`. With it, the run goes on only if it finds nothing or an
  earlier export at `--out`. Anything that's saved there after that look isn't protected.
- A save that succeeds is followed by a line on standard error, unless the run has looked in the
  partial folder and found no file.

Nothing is proved of the Python, so its agreement is **checked on every run**, character for character,
and for a repaired pair too. It runs in a sandbox, and is given only the files' bytes. Each replacement
also reads the new folder's mode back from the disk, to check that it's private.

## What is only tested

- That the two given files are never removed is only tested, since it depends on noticing them in an
  earlier export or a partial folder. So is finding the files that the warning is about.
- Tests show that an export is private, and whole or absent after a kill, a power cut, a failing disk
  or two runs at once. They also show that an earlier export is accepted, and no copy is silently left.
- Tests show that no damage but a wrong header stops an export, and that sound files are called clean.
- The summary, the messages, the exit codes and the syntax of `--restore` are only tested. So are the
  names of the JSON keys, that each file parses, and how set-aside text is split and ordered.
- The old module is only tested. Its saves are interrupted at random bytes, and the exports and repairs
  are compared with separate models. That shows that a repaired pair is just what the old module would
  save, that it can go on saving there, and that a second repair changes nothing.

**NFS, SMB, exFAT and disks that ignore case were only simulated.** No real one has been tried.

## Working on it

Start at `run` in `src/main.stet`. `legacy/contact_store.py` is the old storage module, and describes
the file format. NOTES.md has the rules that must always hold, and the finer points of behavior. The
tests in `src/scenes/` run the whole program on a simulated machine, and those in `test/` run the built
one. A change has to pass both of these commands:

    stet prove --thorough
    stet test --thorough --scripts
