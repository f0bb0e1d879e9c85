# Notes

## Open questions

- **Is this the real file format?** The spec gives none and came with no sample files, so the
  storage module defines one. If the desk's files differ, `src/slots.stet` and `src/blocks.stet`
  have to follow. The format's note checksum matters most. Without one, no reader could tell that a
  chain which looks sound has been refilled with someone else's text of the same length.
- **Should a deleted contact's leftover note be set aside?** An interrupted deletion leaves its
  blocks orphaned, and so does an interrupted save that was reusing them, even long after a proper
  deletion. The spec asks both that orphaned text is set aside and that deleted contacts stay deleted.
  For now the text is set aside, with nothing that says whose it was. The files don't record that, so
  the alternative is to set aside no text, and list only the blocks' numbers.
- **Should what survives of a damaged note be exported with its contact?** For now it isn't, since
  the checksum can't vouch for part of a note. It's set aside for a person to read.
- **Is there a backup to check details against?** Slots have no checksum. An update from 555-0101 to
  555-0999 that stops partway can leave 555-0901, which is exported and called clean. Likewise, a
  stale chain that's refilled with other text of the same size and CRC-32 passes for the note, which
  by accident is one case in four billion. No reader of these two files could tell either.
- **Should an unreadable slot's details be set aside?** An add that stops at its last byte leaves a
  whole contact with no status. For now only the slot's number is reported, so that a deleted contact
  whose status was damaged can't come back.
- **Should contacts be exported when the notes file is empty or its header is damaged?** For now the
  files are refused, as the old reader refuses them. The alternative is to export the contacts,
  uncompared and with every note withheld.
- **Should the old reader have a time limit?** It has none, so if it hung, the command would too. No
  file is known to make it hang, and a limit could refuse a large, sound one on a slow machine.

## Rules that must always hold

1. Every block is classed as exactly one of used, free, orphaned or disputed.
2. Disputed text is never exported as someone's note.
3. Deleted contacts stay deleted, and every other readable contact is exported once.
4. Undamaged notes match the old reader's, character for character.
5. No text is lost: each block that isn't free is in one exported note, or is set aside once.
6. The two files that are read never change, and an export appears whole or not at all.

## Other rules

- A contact claims only as many blocks as its note's size needs. A note that's whole is exported even
  if its last block links onward, and that isn't reported as damage.
- If two contacts share a block, both notes are withheld, even if the checksum fits one of them.
- Deleted and unreadable slots claim no blocks.
- A slot is unreadable if the file ends inside it, or its status is neither live nor deleted. It's
  reported by number and not exported, since it may have been deleted.
- Text that's set aside may come from a deleted contact's note, if its blocks aren't classed as free.
- A block that the file ends inside still counts, with as much of its text as is there.
- Garbled details are exported as the old reader shows them, with U+FFFD for a broken character, and
  the contact keeps its note. The summary counts garbled contacts only if there are any.
- A piece that's set aside ends at a block that isn't full, or where the class or the claimants
  change. If it isn't valid UTF-8, its `text` has U+FFFD there, and `hex` has the exact bytes. Its
  `leftover` has `leftover_hex` in the same way.
- A leftover is never part of a note, so one in an exported note's block isn't exported.
- The summary counts an empty note as one that matches.
- The storage module refuses a field or a note that the format can't hold, and never truncates it.
  A note can have 65,535 bytes.
