#!/bin/sh
# Tries --replace on the built program, $PROGRAM, with real modes and links.
set -eu
umask 0  # so that only the program can make the export private

# exits CODE ARGUMENT...
exits() {
  wanted=$1
  shift
  code=0
  "$PROGRAM" "$@" > summary 2> error || code=$?
  test "$code" = "$wanted" || { echo "$* exited with $code"; cat error; exit 1; }
}

python3 -B "$(dirname "$0")/../legacy/make_sample.py" contacts notes
mkdir desk
exits 1 contacts notes --out fresh
exits 1 contacts notes --out desk/export --replace --repair

# The new export is private even if the earlier one was opened up, and no copy is kept.
chmod -R a+rwX desk/export
exits 1 contacts notes --out desk/export/ --replace
diff -r fresh desk/export
test "$(ls -ld fresh desk/export | grep -c '^drwx------')" = 2
test "$(ls -l desk/export | grep -c '^-rw-------')" = 3
test "$(ls -A desk)" = export

# That holds where a default access list allows everyone everything, and so overrides the umask.
mkdir team
python3 -c 'import os; os.setxattr("team", "system.posix_acl_default",
  bytes.fromhex("02000000 01000700ffffffff 04000700ffffffff 20000700ffffffff"))'
exits 1 contacts notes --out team/export
chmod 777 team/export
exits 1 contacts notes --out team/export --replace
ls -ld team/export | grep -q '^drwx------' || { ls -ld team/export; exit 1; }

# Anything else is refused, and left as it was.
mkdir desk/empty desk/linked
ln -s ../export/contacts.json ../export/set-aside.json ../export/audit.json desk/linked
ln -s export desk/link
ln -s nowhere desk/dangling
mkfifo desk/pipe
ls -AilR desk > before
for out in empty linked link link/ dangling pipe; do
  exits 4 contacts notes --out desk/$out --replace --repair
  grep -q "desk/$out isn't an earlier export" error
  test ! -s summary
  ls -AilR desk | diff before -
done

# A given file is never removed with the earlier export, however it's named.
exits 1 contacts notes --out desk/export --replace --repair
ln -s desk/export/notes.dat soft
ln desk/export/notes.dat hard
ls -il desk/export > before
for files in "desk/link/contacts.dat notes" "contacts soft" "contacts /dev/stdin"; do
  exits 2 $files --out desk/export --replace --repair < desk/export/notes.dat
  grep -q 'which this run would remove' error
  ls -il desk/export | diff before -
done

# A pipe or a hard link isn't removed with it.
cat desk/export/contacts.dat | exits 0 /dev/stdin hard --out desk/export --replace
test -s hard

# What a killed run left is kept once it's been opened up, and every export then says so in one line.
long=$(printf '%0238d' 0)
for parent in desk "$PWD/$long/$long/$long/$long/$long"; do
  for name in export "$long"; do
    partial=$parent/.partial-tree-of-$name
    mkdir -p "$partial/.partial-tree-123"
    cp fresh/* "$partial/.partial-tree-123"
    exits 1 contacts notes --out "$parent/$name/" --replace
    echo "contact-notes: $partial was left behind, and may hold private notes" | diff - error
    rm "$partial"/.partial-tree-123/*
    exits 1 contacts notes --out "$parent/$name" --replace
    test ! -s error
  done
done
