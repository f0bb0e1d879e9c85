#!/bin/sh
# Tries the built program on the partial folders that killed runs leave beside --out.
. "$(dirname "$0")/helpers.sh"

exits 1 contacts notes --out fresh
exits 1 contacts notes --out mended --repair --restore 3

# A run removes what a killed one left beside its --out, so it refuses to be given a file there.
left=.partial-tree-of-retry/.partial-tree-1234567
(umask 077; mkdir -p $left; touch .partial-tree-of-retry/.partial-tree-lock)
cp mended/contacts.dat mended/notes.dat $left
ln -s $left/notes.dat link
for files in "$left/contacts.dat notes" "contacts link"; do
  exits 2 $files --out ./retry/ --repair
  grep -q 'is in an unfinished export' error
  cmp mended/contacts.dat $left/contacts.dat
  cmp mended/notes.dat $left/notes.dat
done
exits 0 $left/contacts.dat link --out elsewhere

# That folder would be named by a hash if --out's name were any longer than this.
long=$(printf '%0238d' 0)
exits 0 mended/contacts.dat mended/notes.dat --out $long
exits 2 mended/contacts.dat mended/notes.dat --out ${long}0
grep -q 'at most 238 bytes' error

# A file in one that's named by a hash is refused too.
mv .partial-tree-of-retry .partial-tree-12-34
exits 2 .partial-tree-12-34/.partial-tree-1234567/contacts.dat notes --out hashed
grep -q 'unfinished export' error

# What a killed run left is kept once it's been opened up, and every export then says so in one line.
mkdir desk
exits 1 contacts notes --out desk/export
for parent in desk "$PWD/deep/$long/$long/$long/$long/$long"; do
  for name in export "$long"; do
    partial=$parent/.partial-tree-of-$name
    mkdir -p "$partial/.partial-tree-123"
    cp fresh/* "$partial/.partial-tree-123"
    exits 1 contacts notes --out "$parent/$name/" --replace
    echo "contact-notes: $partial was left behind, and may hold private notes" | diff - error
    rm "$partial"/.partial-tree-123/*
    exits 1 contacts notes --out "$parent/$name" --replace
    test ! -s error
  done
done
