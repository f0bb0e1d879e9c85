# Notes

## Rules that must always hold

1. Every block is classed as exactly one of used, free, orphaned or disputed.
2. Disputed text is never exported as someone's note. It enters a repaired pair only for a slot that
   a person named, and whose own size and checksum it fits.
3. Deleted contacts stay deleted, and every other readable contact is exported once.
4. Undamaged notes match the old reader's, character for character, in a repaired pair too.
5. No text is lost: each block that isn't free is in one exported note, or is set aside once.
6. The free list is said to end properly only if the notes file really has its end mark.
7. However damaged the given files, a repaired pair has only used blocks, no withheld note and no
   unreadable slot.
8. The two given files are never changed or removed, wherever they are.
9. An export appears whole or not at all, and never has a mix of two runs' files. A run that doesn't
   save its export leaves the earlier one as it was.
10. Nothing but an earlier export is ever replaced, and only with `--replace`.
11. A run that saves its export never silently leaves another copy of the notes in its partial folder.

## Other rules

### The audit

- A contact claims only as many blocks as its note's size needs, and a deleted or unreadable slot
  claims none. A whole note is exported even if its last block links onward, and that isn't damage.
- No part of a damaged note is exported with its contact. If two contacts share a block, both notes
  are withheld, even if the checksum fits one of them.
- A slot is unreadable if the file ends inside it, or its status is neither live nor deleted. It's
  reported by number, and is neither exported nor set aside, since it may have been deleted.
- A block that the file ends inside still counts, with as much of its text as is there. With only one
  to five bytes it has no link, so a free list that reaches it "leads to a block that doesn't exist".
- A detail is garbled if it has a broken character or a zero byte inside it. It's exported as the old
  reader shows it, with U+FFFD for a broken character, and the contact keeps its note.
- The summary counts an empty note as one that matches, and garbled contacts only if there are any.

### Text that's set aside

- It may come from a deleted contact's note, if its blocks aren't classed as free. Nothing says whose
  it was.
- A piece ends at a block that isn't full, or where the class or the claimants change. If it isn't
  valid UTF-8, its `text` has U+FFFD there, and `hex` has the exact bytes. Its `leftover` has
  `leftover_hex` in the same way.
- A leftover is never part of a note, so one in an exported note's block isn't exported.

### The old module

- It refuses a field or a note that the format can't hold, and never truncates it. A note can have
  65,535 bytes.
- Its reader has no time limit, since one could refuse a large, sound file on a slow machine.

### Repairs

- Each note is judged by the given files alone. So restoring one note never frees another, and the
  notice that an earlier repair left is an ordinary note, which counts as kept.
- A repaired pair has its notes in slot order, each in blocks of its own, and an empty free list. A
  row's `blocks` in `repairs.json` are the contact's chain in the given files, in order.
- A number in `--restore` may have leading zeros, which a message leaves out. However large it is,
  it's a slot that's beyond the file, and not a malformed list. An empty list is malformed, and
  several lists are joined.

### Saving and replacing

- Refusals come in this order: the command line, the given files and `--restore` (exit code 2), the
  old reader's verdict (3), something in the way at `--out` (4), and last a given file in the earlier
  export (2).
- An earlier export's files must all be ordinary ones, but their contents aren't checked. An empty
  folder or a symbolic link isn't an earlier export.
- An earlier export is left as it was, with exit code 4, if it's another user's, is read-only, is
  shared with another group, is the working folder, or is named as `export/.`.
- After a failure that ends "it may or may not have been done", `--out` has either the earlier export
  or the new one.
- A given file is in a folder that the run would remove even if it's named through a symbolic link. A
  hard link elsewhere isn't, since it outlasts the folder.
- A given file is also refused if it's in a partial folder of the same name in another place, or in
  one that's named by a hash, as earlier versions made for a very long `--out`.
- Files stay in the partial folder if it has been copied or opened up to others, if an export was put
  back by hand while `--out` was missing, or if the disk fails to remove them.
- The warning about the partial folder is for anything in it but folders, even an empty file or a link.
  It's also given if that folder can't be examined, if the summary is then lost, and before a
  failure that says the save "may or may not have been done". Other failures don't give it.
- A replaced folder has mode 700, whatever default access list the folder above has. It keeps a
  set-group-ID bit that it inherits, as a new one does.
- On a disk that ignores modes, only replacing an earlier export is refused, with exit code 4. A new
  export is saved there, with or without `--replace`, and with a warning.
