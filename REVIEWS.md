# Reviews

## 2027-01-07, of e560dcd

I found two bugs, both in how the export's folder is kept, and none in the audit, the notes or the
repair. Everything was tried on the built program, on Linux, as root. Below, `c` and `n` are the
files that `legacy/make_sample.py` writes.

**Tried:**

- 2,000 random histories against a separate model, with `--repair`, `--restore` and `--replace`. They
  had interrupted saves, changed bytes, files cut short, notes at a block's edge, and odd text such as
  zero bytes, U+FEFF, U+FFFD, JSON, the files' headers and the repair's notice.
- Odd names and spellings of `--out`, links, pipes, one export inside another, other owners, groups
  and access lists, closed or full output, and three runs at once.
- Signals and disk errors while writing, syncing, swapping and removing, and kills on a disk that
  can't swap folders (all by `strace -e inject`). The folder never had a mix of two runs' files.
- Size: 300,000 contacts with `--repair` took 6 s. 1.2 GB of the longest notes took 22 s and 8 GB.

### Bug 1: a replaced folder stays open to others, if its parent has a default access list

That's a usual way to set up a team's shared folder. The second line gives `desk` a default list
that allows everyone everything, as `setfacl -d -m u::rwx,g::rwx,o::rwx desk` would.

    mkdir desk
    python3 -c 'import os; os.setxattr("desk", "system.posix_acl_default", bytes.fromhex("02000000 01000700ffffffff 04000700ffffffff 20000700ffffffff"))'
    contact-notes c n --out desk/export              # drwx------
    chmod 777 desk/export
    contact-notes c n --out desk/export --replace
    ls -ld desk/export

**Right:** `drwx------`, as a new folder gets in the same place. The ticket says "just as private",
README.md says "even if you had opened up the earlier one", and NOTES.md has the same rule.

**Seen:** `drwxrwxrwx`, with exit code 1 and no warning, and again after the next replacement. The
files are still `-rw-------`, but that mode lets anyone list them, delete them or put others in their
place. Likewise, with a default list that lets one user read, `chmod -R g+rX` and a replacement
leave 750, and that user's access.

### Bug 2: a killed run's copy of the notes is kept for good, once it's been copied or opened up

    mkdir d
    contact-notes c n --out d/export --repair
    strace -f -o /dev/null -e inject=renameat2:signal=INT \
      contact-notes c n --out d/export --replace     # Ctrl-C at the swap
    chmod -R a+rX d                                  # or: cp -a d d2, and go on in d2
    contact-notes c n --out d/export --replace
    ls -lAR d

**Right:** only `export` is left, or else the run says that it kept something. README.md says that
what a killed run leaves stays "until the next run with the same `--out` removes it", and the ticket
says "No copy of the earlier export is kept".

**Seen:** this run and the next exit with 1 and give no warning. All six of the earlier export's files
stay in the hidden `d/.partial-tree-of-export`, where everyone can read them after that `chmod`,
though the new export is private again. They stay in the copy too, where no mode was changed.

### For the owner to decide

I tried each of these. All but the last are gaps that README.md or NOTES.md already names.

1. **Should a run replace a repaired pair that the desk has gone on using?** I repaired into `w`, added
   a contact to that pair, and ran `c n --out w --replace`. The pair, with the only copy of that
   contact, was removed without a warning. A run that's *given* that pair is refused (NOTES.md's open
   question), so a pair that's in use is protected only from the runs that read it.
2. **Is it acceptable to lose a file that's saved into the folder late in a run?** I slowed the syncs
   and added `mine.txt` meanwhile. It was removed, and the run said nothing.
3. **Should a run say so if it can't remove the earlier export?** When every removal failed with a
   disk error, it exited with 1 as usual, and all six files stayed hidden until the next run.
4. **Is exit code 0 acceptable for details that nobody saved?** An update from `555-1111` to
   `555-2222` that stopped after 106 bytes was exported as `555-2211`, and called clean.
5. **May a deleted contact's note be set aside?** A deletion that stopped after its first byte put
   "Asked us to erase her." in `set-aside.json`, with nothing to show that it had been deleted.
6. **Should making an export read-only protect it from root too?** README.md says that a read-only
   one is left as it was. After `chmod -R a-w`, root's run replaced it. I tried no other user.
