# Reviews

Bugs 1 to 5 below have since been fixed, and the owner has settled questions 1 to 8. README.md and
NOTES.md say what holds today.

## 2027-01-07, of e560dcd

I found two bugs, both in how the export's folder is kept, and none in the audit, the notes or the
repair. Everything was tried on the built program, on Linux, as root. Below, `c` and `n` are the
files that `legacy/make_sample.py` writes.

**Tried:**

- 2,000 random histories against a separate model, with `--repair`, `--restore` and `--replace`. They
  had interrupted saves, changed bytes, files cut short, notes at a block's edge, and odd text such as
  zero bytes, U+FEFF, U+FFFD, JSON, the files' headers and the repair's notice.
- Odd names and spellings of `--out`, links, pipes, one export inside another, other owners, groups
  and access lists, closed or full output, and three runs at once.
- Signals and disk errors while writing, syncing, swapping and removing, and kills on a disk that
  can't swap folders (all by `strace -e inject`). The folder never had a mix of two runs' files.
- Size: 300,000 contacts with `--repair` took 6 s. 1.2 GB of the longest notes took 22 s and 8 GB.

### Bug 1: a replaced folder stays open to others, if its parent has a default access list

That's a usual way to set up a team's shared folder. The second line gives `desk` a default list
that allows everyone everything, as `setfacl -d -m u::rwx,g::rwx,o::rwx desk` would.

    mkdir desk
    python3 -c 'import os; os.setxattr("desk", "system.posix_acl_default", bytes.fromhex("02000000 01000700ffffffff 04000700ffffffff 20000700ffffffff"))'
    contact-notes c n --out desk/export              # drwx------
    chmod 777 desk/export
    contact-notes c n --out desk/export --replace
    ls -ld desk/export

**Right:** `drwx------`, as a new folder gets in the same place. The ticket says "just as private",
README.md says "even if you had opened up the earlier one", and NOTES.md has the same rule.

**Seen:** `drwxrwxrwx`, with exit code 1 and no warning, and again after the next replacement. The
files are still `-rw-------`, but that mode lets anyone list them, delete them or put others in their
place. Likewise, with a default list that lets one user read, `chmod -R g+rX` and a replacement
leave 750, and that user's access.

### Bug 2: a killed run's copy of the notes is kept for good, once it's been copied or opened up

    mkdir d
    contact-notes c n --out d/export --repair
    strace -f -o /dev/null -e inject=renameat2:signal=INT \
      contact-notes c n --out d/export --replace     # Ctrl-C at the swap
    chmod -R a+rX d                                  # or: cp -a d d2, and go on in d2
    contact-notes c n --out d/export --replace
    ls -lAR d

**Right:** only `export` is left, or else the run says that it kept something. README.md says that
what a killed run leaves stays "until the next run with the same `--out` removes it", and the ticket
says "No copy of the earlier export is kept".

**Seen:** this run and the next exit with 1 and give no warning. All six of the earlier export's files
stay in the hidden `d/.partial-tree-of-export`, where everyone can read them after that `chmod`,
though the new export is private again. They stay in the copy too, where no mode was changed.

### For the owner to decide

I tried each of these. All but the last are gaps that README.md or NOTES.md already names.

1. **Should a run replace a repaired pair that the desk has gone on using?** I repaired into `w`, added
   a contact to that pair, and ran `c n --out w --replace`. The pair, with the only copy of that
   contact, was removed without a warning. A run that's *given* that pair is refused (NOTES.md's open
   question), so a pair that's in use is protected only from the runs that read it.
2. **Is it acceptable to lose a file that's saved into the folder late in a run?** I slowed the syncs
   and added `mine.txt` meanwhile. It was removed, and the run said nothing.
3. **Should a run say so if it can't remove the earlier export?** When every removal failed with a
   disk error, it exited with 1 as usual, and all six files stayed hidden until the next run.
4. **Is exit code 0 acceptable for details that nobody saved?** An update from `555-1111` to
   `555-2222` that stopped after 106 bytes was exported as `555-2211`, and called clean.
5. **May a deleted contact's note be set aside?** A deletion that stopped after its first byte put
   "Asked us to erase her." in `set-aside.json`, with nothing to show that it had been deleted.
6. **Should making an export read-only protect it from root too?** README.md says that a read-only
   one is left as it was. After `chmod -R a-w`, root's run replaced it. I tried no other user.

## 2027-01-07, second review, of 3994673

I found three more bugs. Bug 3 is in the audit, and the other two are rare cases in the partial
folder. The code hasn't changed since the review above, so bugs 1 and 2 are still open. Everything was
tried on the built program, on Linux, as root, and `c` and `n` are as above.

**Tried:**

- 3,000 random pairs with interrupted saves, changed links and sizes, or a notes file cut short. The
  old module went on saving into each one that was called clean. Only bug 3 lost a note.
- Every Unicode character in notes, and 194,481 odd byte sequences in details, with `--repair`.
- Strange extra files in an earlier export, a folder that appears or is exchanged during a run, the
  order and spelling of options, a FIFO, and a pipe that's silent for two minutes.
- Starting Python: a hostile or empty environment, lookalike modules in the working folder, ignored
  signals, low limits on open files and file size, and a program that's moved or reached by a link.
- A given file in the partial folder, with odd names for `--out` and its parent. What follows a kill
  on a disk that can't swap folders (by `strace -e inject`, and not on a real one).
- Size, with `--repair`: 50,000 contacts that share the longest chain, a lost free list of 2 million
  blocks, and 50,000 `--restore` options each took 4 s or less. 2.2 million contacts took 65 s and 4 GB.

### Bug 3: a notes file that's cut just inside a free block is called clean

    PYTHONPATH=legacy python3 -c '
    from contact_store import *
    with open_store("c2", "n2", create=True) as s:
        s.add(Contact("Ann", note="Prefers mornings."))
        s.delete(s.add(Contact("Bob", note="x" * 300)))'   # the free list is 1, 2, 3
    truncate -s 272 n2                                     # 4 bytes of block 2 are left
    contact-notes c2 n2 --out e

**Right:** exit code 1, and `Free list: leads to a block that doesn't exist`. The file's last four
bytes are block 2's link, `03 00 00 00`, and there's no block 3. README.md says that `audit.json` has
"the free list's true ending", and that a link comes "from the bytes that the format gives" it. It
calls both proved. Sizes of 268 and 274 get that answer.

**Seen:** exit code 0, `Free list: ends properly` and `"free_list_ending":"end_mark"`, though the list
has no end mark. It's the same for any size from 269 to 273, which leaves 1 to 5 bytes of the block.

The export itself is right, but the desk is told that the pair needs no repair, and then loses text.
I had the old module add Cy with the note `"y" * 200`, and then Dee with `"Dee owes us. " * 10`. Both
saves finished. The last 78 characters of Cy's note had become the end of Dee's, and the next export
withheld both notes. All 377 random pairs that were cut like this and called clean lost a note too.

### Bug 4: a killed replacement's notes are kept for good, if an export is put back by hand

This needs a disk that can't swap folders, as the first `inject` pretends. Unlike in bug 2, the partial
folder isn't copied or opened up.

    mkdir d
    contact-notes c n --out d/export --repair
    cp -a d/export backup
    strace -f -o /dev/null -e inject=renameat2:error=EINVAL -e inject=renameat:signal=KILL:when=2 \
      contact-notes c n --out d/export --replace     # killed while d/export is missing
    cp -a backup d/export                            # someone notices, and puts it back
    contact-notes c n --out d/export --replace
    ls -AR d

**Right:** only `export` is left, or else the run says that it kept something, as in bug 2.

**Seen:** this run and the next exit with 1 and give no warning. The earlier export's six files and
the killed run's three stay in `d/.partial-tree-of-export`.

### Bug 5: the two given files are removed, with a very long `--out` inside a partial folder

A user is unlikely to meet this. `--out`'s name must have at least 239 bytes, and a folder above it
must be named like a partial one.

    mkdir .partial-tree-of-z
    out=.partial-tree-of-z/$(printf 'x%.0s' $(seq 239))
    strace -f -o /dev/null -e inject=renameat2:signal=KILL contact-notes c n --out $out --repair
    contact-notes $(find .partial-tree-of-z -name '*.dat' | sort) --out $out

**Right:** exit code 2, with both files left alone, as under any other parent. NOTES.md says so of a
file in "any partial folder that's named by a hash", and its rule 6 is that the two never change.

**Seen:** exit code 0, and both files are gone.

### For the owner to decide

7. **Should an export that was already replaced come back?** On a disk that can't swap folders, I
   killed a run just after its new export was in place (`when=3` in bug 4), and deleted `d/export`. The
   next run, without `--replace`, put the older export there, and failed with "it already exists".
8. **Should a file in another place's partial folder be refused?** A pair in
   `a/.partial-tree-of-e` with `--out b/e` gets exit code 2 and "which this run would remove", though
   the run wouldn't touch it. Another name for `--out` works.
