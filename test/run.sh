#!/bin/sh
# Runs the built program, $PROGRAM, on files that the old storage module wrote.
set -eu
legacy="$(dirname "$0")/../legacy"

PYTHONPATH="$legacy" python3 -B - <<'PYTHON'
from contact_store import Contact, open_store
with open_store("contacts", "notes", create=True) as store:
    store.add(Contact("Ann", note="Call on Monday."))
PYTHON

"$PROGRAM" contacts notes --out export > summary
grep -qF '1 used, 0 free, 0 orphaned, 0 disputed' summary
grep -qF '"note":"Call on Monday."' export/contacts.json
"$PROGRAM" --help | grep -q usage
