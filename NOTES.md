# Notes

## Open questions

- Should `--replace` work on a disk that ignores modes, such as exFAT or many SMB mounts? No folder can
  have mode 700 there, and the ticket says to refuse where that can't be done. So for now an earlier
  export there is left as it was, with exit code 4, though a new folder would be just as open.

## Rules that must always hold

1. Every block is classed as exactly one of used, free, orphaned or disputed.
2. Disputed text is never exported as someone's note. It enters a repaired pair only for a slot that
   a person named, and whose own size and checksum it fits.
3. Deleted contacts stay deleted, and every other readable contact is exported once.
4. Undamaged notes match the old reader's, character for character.
5. No text is lost: each block that isn't free is in one exported note, or is set aside once.
6. The two given files are never changed or removed, wherever they are, and an export appears whole or
   not at all.
7. However damaged the given files, a repaired pair has only used blocks, no withheld note and no
   unreadable slot, and has every undamaged note character for character.
8. Nothing but an earlier export is ever replaced, and only with `--replace`.
9. A run that doesn't save its export leaves the earlier one as it was. The folder never has a mix of
   two runs' files.
10. The free list is said to end properly only if the notes file really has its end mark.
11. A run that saves its export never silently leaves another copy of the notes in its partial folder.

## Other rules

- The storage module's format is the one to support, and no backup is assumed.
- No part of a damaged note is exported with its contact, since the checksum can't vouch for a part.
- The old reader has no time limit, since one could refuse a large, sound file on a slow machine.
- A contact claims only as many blocks as its note's size needs. A note that's whole is exported even
  if its last block links onward, and that isn't reported as damage.
- If two contacts share a block, both notes are withheld, even if the checksum fits one of them.
- Deleted and unreadable slots claim no blocks.
- A slot is unreadable if the file ends inside it, or its status is neither live nor deleted. It's
  reported by number, and is neither exported nor set aside, since it may have been deleted.
- Text that's set aside may come from a deleted contact's note, if its blocks aren't classed as free.
  Nothing says whose it was.
- A block that the file ends inside still counts, with as much of its text as is there. With only one
  to five bytes, whatever they are, it has no link, so a free list that reaches it "leads to a block
  that doesn't exist".
- Garbled details are exported as the old reader shows them, with U+FFFD for a broken character, and
  the contact keeps its note. The summary counts garbled contacts only if there are any.
- A piece that's set aside ends at a block that isn't full, or where the class or the claimants
  change. If it isn't valid UTF-8, its `text` has U+FFFD there, and `hex` has the exact bytes. Its
  `leftover` has `leftover_hex` in the same way.
- A leftover is never part of a note, so one in an exported note's block isn't exported.
- The summary counts an empty note as one that matches.
- The storage module refuses a field or a note that the format can't hold, and never truncates it.
  A note can have 65,535 bytes.
- A repair judges each note by the given files alone, so restoring one note never frees another.
- A number in `--restore` may have leading zeros, which a message leaves out. However large it is,
  it's a slot that's beyond the file, and not a malformed list. An empty list is malformed.
- If `--restore` is given more than once, its lists are joined.
- `--restore` is checked before the old reader is asked, so exit code 2 comes before 3.
- A note that an earlier repair removed is an ordinary note in that pair, and counts as kept.
- A given file that's inside `--out`'s partial folder is refused with exit code 2, since the run would
  remove it. A killed repair can leave a pair there. So is one in a partial folder of the same name in
  another place, or in one that's named by a hash, as earlier versions made for a very long `--out`.
- The warning about the partial folder is for anything in it but folders, even an empty file or a link.
  It's also given if that folder can't be examined, if the summary is then lost, and before a
  failure that says the save "may or may not have been done". Other failures don't give it.
- With `--replace`, what's at `--out` is judged last. So the refusal of a given file in an earlier
  export (2) comes after the old reader's verdict (3), and a folder that isn't an earlier export gets
  4 even if a given file is in it.
- A given file is in an earlier export even if it's named through a symbolic link. A hard link
  elsewhere isn't, since it outlasts the replacement.
- A replaced folder is private even if the earlier one had been opened to other users. It keeps a
  set-group-ID bit that it inherits, as a new one does.
- A new export is saved even on a disk that can't make it private, with or without `--replace`, and
  with a warning.
