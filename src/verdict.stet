// Decides between exit codes 0 and 1.
import ./audit { Audit }
import ./entries { Entry }
import ./set_aside

pub fn has_damage(audit: Audit, all_entries: [Entry]) -> Bool {
  // **If no damage is reported, nothing was left out of contacts.json, or garbled in it.**
  claim if entries.are_entries_of(audit, all_entries) and not result {
    (every slot in audit.slots { slot is :live(_) | :deleted })
      and (every slot in audit.slots {
        if slot is :live(contact) { not contact.is_garbled }
      })
      and (every entry in all_entries { entry.note is :undamaged(_) })
      and audit.free_list.ending is :end_mark
      and every block, class in audit.classes {
        class is :free or all_entries.any(entry => set_aside.exports(audit, entry, block))
      }
  }

  audit.slots.has(:unreadable)
    or audit.slots.any(slot => slot.is_garbled())
    or audit.free_list.ending is not :end_mark
    or audit.classes.any(class => class is :orphaned | :disputed)
    or all_entries.any(entry => entry.note is :withheld(_))
}
