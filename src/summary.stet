// What a run prints. It has only counts, so that nothing from the files reaches the terminal.
import ./audit { Audit, Class }
import ./entries { Entry }
import ./repair { Action }

pub fn of_audit(audit: Audit, all_entries: [Entry]) -> Text {
  garbled = audit.slots.count(slot => slot.is_garbled())
  exported = "{all_entries.size} exported" + if garbled > 0 { " ({garbled} garbled)" } else { "" }
  deleted = audit.slots.count(slot => slot is :deleted)
  unreadable = audit.slots.count(slot => slot is :unreadable)
  withheld = all_entries.count(entry => entry.note is :withheld(_))
  classes = Class.all.map(class => "{audit.classes.count(other => other == class)} {class.name}")
  free_list = match audit.free_list.ending {
    :end_mark => "ends properly"
    :missing_block => "leads to a block that doesn't exist"
    :loops => "loops"
    :at_limit => panic("the free list's limit is the number of blocks")
  }

  """
    Contacts:  {exported}, {deleted} deleted, {unreadable} unreadable
    Notes:     {all_entries.size - withheld} match the old reader's, {withheld} withheld
    Blocks:    {classes.join(", ")}
    Free list: {free_list}
    """
}

pub fn of_repair(actions: [Action]) -> Text {
  kept = actions.count(action => action is :kept(_))
  restored = actions.count(action => action is :restored(_))
  removed = actions.count(action => action is :removed(_))
  restorable = actions.count(action => action is :removed(true))
  cleared = actions.count(action => action is :cleared)
  notes = "{kept} kept, {restored} restored, {removed} removed ({restorable} restorable)"
  "Repair:    {notes}, {cleared} cleared"
}
