"""Random histories of saves by the old module, some of them interrupted."""

from contact_store import Contact
from interruptions import Desk


class History:
    """Makes random saves, and remembers what the people at the desk would."""

    def __init__(self, rng, interruption_rate):
        self.rng, self.interruption_rate = rng, interruption_rate
        self.desk = Desk()
        self.names = {}  # of the live contacts, by slot
        self.deleted = []
        self.notes = {}  # for each name, its last finished save's note, and any attempted since
        for step in range(rng.randrange(1, 40)):
            self.take_step(f"<person {step}>")

    def new_note(self):
        # There are few sizes, so that a stale chain is often refilled with a note of the same size.
        start = "".join(self.rng.sample('aé€😀\r\n"\0', 8))
        return self.rng.choice(["", start, start + "x" * 108, start * 20, start * 30])

    def attempt(self, save):
        if self.rng.random() >= self.interruption_rate:
            save()
            return True
        return self.desk.interrupt(self.rng.randrange(self.rng.choice([12, 300, 800])), save)

    def take_step(self, new_name):
        store, note = self.desk.store, self.new_note()
        action = self.rng.choice(["add", "add", "update", "update", "delete"])
        if action == "add" or not self.names:
            if self.attempt(lambda: store.add(Contact(new_name, note=note))):
                [slot] = set(store.live_slots()) - set(self.names)
                self.names[slot], self.notes[new_name] = new_name, [note]
            return

        slot, name = self.rng.choice(list(self.names.items()))
        if action == "update":
            finished = self.attempt(lambda: store.update(slot, Contact(name, note=note)))
            self.notes[name] = [note] if finished else self.notes[name] + [note]
        else:
            self.attempt(lambda: store.delete(slot))
            if slot not in store.live_slots():
                self.deleted.append(self.names.pop(slot))
