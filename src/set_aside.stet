// Gathers the text that's neither free nor in an exported note, for a person to read.
import ./audit { Audit }
import ./blocks
import ./entries { Entry }

// Block numbers in reading order. A piece's blocks have the same class and the same claimants.
pub data Piece { blocks: List<Size> }

pub fn pieces(audit: Audit, all_entries: [Entry]) -> List<Piece> {
  require every entry in all_entries { entry.slot < audit.slots.size }
  claim are_pieces_of(audit, all_entries, result)

  exported = exported_blocks(audit, all_entries)
  wanted = List.filled_by(audit.classes.size, block => {
    audit.classes[block] is not :free and not exported.has(block)
  })

  continuations = List.filled_by(wanted.size, block => continuation(audit, block))
  found = group(wanted, continuations)
  prove every piece in found { is_one_text(audit, piece.blocks) } by {
    run_has_one_label(audit, piece.blocks)
  }

  found
}

// **No text is lost or repeated,** and what's free or exported isn't set aside.
pub spec fn are_pieces_of(audit: Audit, all_entries: [Entry], found: [Piece]) -> Bool {
  (every piece in found { is_one_text(audit, piece.blocks) })
    and every block, class in audit.classes {
      is_wanted = class is not :free and not all_entries.any(entry => exports(audit, entry, block))
      found.count(piece => piece.blocks.has(block)) == if is_wanted { 1 } else { 0 }
    }
}

// A piece has no block twice, and is in the order of its links. One label is true of all of it.
pub spec fn is_one_text(audit: Audit, piece: [Size]) -> Bool {
  piece.size > 0
    and has_no_repeat(piece)
    and (every block in piece { block < audit.classes.size })
    and (every block in piece { has_same_label(audit, block, piece[0]) })
    and every at in 1..piece.size { leads_to(audit, piece[at - 1], piece[at]) }
}

spec fn has_no_repeat(piece: [Size]) -> Bool {
  every at, block in piece {
    every earlier in 0..at { piece[earlier] != block }
  }
}

spec fn has_same_label(audit: Audit, block: Size, other: Size) -> Bool {
  audit.classes.get(block) == audit.classes.get(other)
    and audit.claimants.get(block) == audit.claimants.get(other)
}

spec fn leads_to(audit: Audit, number: Size, next: Size) -> Bool {
  audit.notes.blocks.get(number) is some(block)
    and block.text.size >= 122
    and block.next is :link(link)
    and link == next
}

pub spec fn exports(audit: Audit, entry: Entry, block: Size) -> Bool {
  entry.note is :undamaged(_)
    and audit.chains.get(entry.slot) is some(chain)
    and chain.blocks.has(block)
}

fn exported_blocks(audit: Audit, all_entries: [Entry]) -> Set<Size> {
  require every entry in all_entries { entry.slot < audit.slots.size }
  claim every block: Size {
    result.has(block) == all_entries.any(entry => exports(audit, entry, block))
  }

  var exported = Set<Size>()
  for entry in all_entries {
    if entry.note is :undamaged(_) { exported.extend(audit.chains[entry.slot].blocks) }
  }

  exported
}

// Returns the block that carries on this one's text, if they belong in one piece. A block that
// isn't full ended a note, whatever it links to now.
fn continuation(audit: Audit, number: Size) -> Size? {
  require number < audit.classes.size
  claim if result is some(next) {
    leads_to(audit, number, next) and has_same_label(audit, number, next)
  }

  block = audit.notes.blocks[number]
  :link(next) = block.next else return none
  if block.text.size < blocks.capacity or next >= audit.classes.size { return none }
  if audit.classes[next] != audit.classes[number] { return none }
  if audit.claimants[next] != audit.claimants[number] { return none }
  next
}

fn group(wanted: [Bool], continuations: [Size?]) -> List<Piece> {
  require continuations.size == wanted.size
  claim every piece in result { is_run(continuations, piece.blocks) }
  claim every block, is_wanted in wanted {
    result.count(piece => piece.blocks.has(block)) == if is_wanted { 1 } else { 0 }
  }

  var continued = Set<Size>()
  for block, next in continuations {
    if wanted[block] and next is some(number) { continued.add(number) }
  }

  // Pieces start where nothing leads in. What's left after those is in loops, and starts anywhere.
  var starts = List.filled_by(wanted.size, block => block).filter(block => not continued.has(block))
  starts.extend(List.filled_by(wanted.size, block => block))

  var pending = copy wanted, found = List<Piece>()
  for at, start in starts {
    invariant every done in starts[..at] { done < pending.size and not pending[done] }
    invariant every block, is_wanted in wanted {
      (is_wanted or not pending[block])
        and found.count(piece => piece.blocks.has(block))
          == if is_wanted and not pending[block] { 1 } else { 0 }
    }

    if pending[start] { found.push(take_piece(edit pending, continuations, start)) }
  }

  found
}

spec fn is_run(continuations: [Size?], run: [Size]) -> Bool {
  run.size > 0
    and has_no_repeat(run)
    and (every block in run { block < continuations.size })
    and every at in 1..run.size { continuations[run[at - 1]] == some(run[at]) }
}

// Follows the text from `start` for as long as its blocks are pending, and ticks them off.
fn take_piece(edit pending: [Bool], continuations: [Size?], start: Size) -> Piece {
  require continuations.size == pending.size and start < pending.size
  claim not pending[start]
  claim if (old pending)[start] { is_run(continuations, result.blocks) }
  claim every block in 0..pending.size {
    if result.blocks.has(block) {
      (old pending)[block] and not pending[block]
    } else {
      pending[block] == (old pending)[block]
    }
  }

  var taken = List<Size>(), next: Size? = start
  while next is some(number) and pending[number] {
    invariant next == start or not pending[start]

    // What's been taken is no longer pending, so links that loop can't give a block twice.
    invariant every block in taken { block < pending.size and not pending[block] }

    pending[number] = false
    taken.push(number)
    next = continuations[number]
  }

  Piece { blocks: taken }
}

proof fn run_has_one_label(audit: Audit, run: [Size]) {
  require every at in 1..run.size { has_same_label(audit, run[at - 1], run[at]) }
  claim every block in run { has_same_label(audit, block, run[0]) }
}
