#!/bin/sh
# Runs the built program on the sample in README.md.
. "$(dirname "$0")/helpers.sh"

cat > expected <<'END'
Contacts:  3 exported, 1 deleted, 0 unreadable
Notes:     1 match the old reader's, 2 withheld
Blocks:    1 used, 1 free, 1 orphaned, 1 disputed
Free list: ends properly
END

exits 1 contacts notes --out export
diff expected summary
diff - export/set-aside.json <<'END'
[
{"class":"disputed","claimed_by":[1,3],"blocks":[1],"text":"Owes us for March."},
{"class":"orphaned","claimed_by":[],"blocks":[3],"text":"Met at the trade fair."}
]
END

grep -qF '"note":"Prefers mornings."' export/contacts.json
test "$(ls -l export | grep -c '^-rw-------')" = 3

exits 1 --repair --restore 3 contacts notes --out mended
echo 'Repair:    1 kept, 1 restored, 1 removed (0 restorable), 0 cleared' >> expected
diff expected summary
test "$(ls -l mended | grep -c '^-rw-------')" = 6

exits 0 mended/contacts.dat mended/notes.dat --out mended-export
grep -qF '"note":"Owes us for March."' mended-export/contacts.json

# A given file may be a pipe.
cat mended/notes.dat | exits 0 mended/contacts.dat /dev/stdin --out piped

exits 0 --help
grep -q usage summary
