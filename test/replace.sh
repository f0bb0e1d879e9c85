#!/bin/sh
# Tries --replace on the built program, with real modes and links.
. "$(dirname "$0")/helpers.sh"

mkdir desk
exits 1 contacts notes --out fresh
exits 1 contacts notes --out desk/export --replace --repair

# The new export is private even if the earlier one was opened up, and no copy is kept.
chmod -R a+rwX desk/export
exits 1 contacts notes --out desk/export/ --replace
diff -r fresh desk/export
test "$(ls -ld fresh desk/export | grep -c '^drwx------')" = 2
test "$(ls -l desk/export | grep -c '^-rw-------')" = 3
test "$(ls -A desk)" = export

# Anything else is refused, and left as it was.
mkdir desk/empty desk/linked
ln -s ../export/contacts.json ../export/set-aside.json ../export/audit.json desk/linked
ln -s export desk/link
ln -s nowhere desk/dangling
mkfifo desk/pipe
ls -AilR desk > before
for out in empty linked link link/ dangling pipe; do
  exits 4 contacts notes --out desk/$out --replace --repair
  grep -q "desk/$out isn't an earlier export" error
  test ! -s summary
  ls -AilR desk | diff before -
done

# A given file is never removed with the earlier export, however it's named.
exits 1 contacts notes --out desk/export --replace --repair
ln -s desk/export/notes.dat soft
ln desk/export/notes.dat hard
ls -il desk/export > before
for files in "desk/link/contacts.dat notes" "contacts soft" "contacts /dev/stdin"; do
  exits 2 $files --out desk/export --replace --repair < desk/export/notes.dat
  grep -q 'which this run would remove' error
  ls -il desk/export | diff before -
done

# A pipe or a hard link isn't removed with it.
cat desk/export/contacts.dat | exits 0 /dev/stdin hard --out desk/export --replace
test -s hard
