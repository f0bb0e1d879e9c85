#!/bin/sh
# Runs the built program, $PROGRAM, on the sample in README.md.
set -eu
umask 0  # so that only the program can make the export private

python3 -B "$(dirname "$0")/../legacy/make_sample.py" contacts notes
code=0
"$PROGRAM" contacts notes --out export > summary || code=$?
test "$code" = 1

diff - summary <<'END'
Contacts:  3 exported, 1 deleted, 0 unreadable
Notes:     1 match the old reader's, 2 withheld
Blocks:    1 used, 1 free, 1 orphaned, 1 disputed
Free list: ends properly
END

diff - export/set-aside.json <<'END'
[
{"class":"disputed","claimed_by":[1,3],"blocks":[1],"text":"Owes us for March."},
{"class":"orphaned","claimed_by":[],"blocks":[3],"text":"Met at the trade fair."}
]
END

grep -qF '"note":"Prefers mornings."' export/contacts.json
test "$(ls -l export | grep -c '^-rw-------')" = 3

code=0
"$PROGRAM" --repair --restore 3 contacts notes --out mended > repair-summary || code=$?
test "$code" = 1
echo 'Repair:    1 kept, 1 restored, 1 removed (0 restorable), 0 cleared' >> summary
diff summary repair-summary
test "$(ls -l mended | grep -c '^-rw-------')" = 6
"$PROGRAM" mended/contacts.dat mended/notes.dat --out mended-export > /dev/null
grep -qF '"note":"Owes us for March."' mended-export/contacts.json

# A run removes what a killed one left beside its --out, so it refuses to be given a file there.
left=.partial-tree-of-retry/.partial-tree-1234567
(umask 077; mkdir -p $left; touch .partial-tree-of-retry/.partial-tree-lock)
cp mended/contacts.dat mended/notes.dat $left
ln -s $left/notes.dat link
for files in "$left/contacts.dat notes" "contacts link"; do
  code=0
  "$PROGRAM" $files --out ./retry/ --repair 2> error || code=$?
  test "$code" = 2
  grep -q 'is in an unfinished export' error
  cmp mended/contacts.dat $left/contacts.dat
  cmp mended/notes.dat $left/notes.dat
done
"$PROGRAM" $left/contacts.dat link --out elsewhere > /dev/null

# That folder would be named by a hash if --out's name were any longer than this.
longest=$(printf '%0238d' 0)
"$PROGRAM" mended/contacts.dat mended/notes.dat --out $longest > /dev/null
code=0
"$PROGRAM" mended/contacts.dat mended/notes.dat --out ${longest}0 2> error || code=$?
test "$code" = 2
grep -q 'at most 238 bytes' error

# A file in one that's named by a hash is refused too.
mv .partial-tree-of-retry .partial-tree-12-34
"$PROGRAM" .partial-tree-12-34/.partial-tree-1234567/contacts.dat notes --out long 2>&1 | grep -q 'unfinished export'

cat mended/notes.dat | "$PROGRAM" mended/contacts.dat /dev/stdin --out piped > /dev/null

"$PROGRAM" --help | grep -q usage
