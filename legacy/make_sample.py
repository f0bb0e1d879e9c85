"""Writes a small pair of damaged files to try the command on."""

import sys

from contact_store import BLOCK_SIZE, LINK, Contact
from interruptions import Desk

if len(sys.argv) != 3:
    sys.exit("usage: make_sample.py CONTACTS NOTES")

desk = Desk()
store = desk.store
store.add(Contact("Zoë Adams", "Adams & Co", "555-0101", "zoe@example.com", "Prefers mornings."))
bob = store.add(Contact("Bob Reyes", "Reyes Tools", note="Wants a quote for 40 drills."))
dee = store.add(Contact("Dee Okafor", note="Asked us not to call again."))

# Bob's update stops once his old note is freed, so Cy's note goes into the block that he still has.
desk.interrupt(2 * LINK.size, lambda: store.update(bob, Contact("Bob Reyes", note="Ordered.")))
store.add(Contact("Cy Tanaka", "Tanaka Foods", note="Owes us for March."))

# Eve's note is written, but her slot isn't.
desk.interrupt(BLOCK_SIZE, lambda: store.add(Contact("Eve Lind", note="Met at the trade fair.")))
store.delete(dee)

desk.write_files(sys.argv[1], sys.argv[2])
