// Checks every live contact's chain against the others and the free list.
import ./blocks { Block, Chain, NotesFile }
import ./slots { Slot }

pub type Class = used | free | orphaned | disputed

pub type Audit {
  pub readonly slots: List<Slot>,
  pub readonly notes: NotesFile,
  pub readonly free_list: Chain,
  pub readonly chains: List<Chain>,          // one for each slot
  pub readonly claimants: List<List<Size>>,  // for each block, the slots whose chains include it
  pub readonly classes: List<Class>,         // one for each block
}
  claim blocks.is_chain(@notes.blocks, @notes.first_free, @notes.blocks.size, @free_list)
  claim @chains.size == @slots.size
  claim every number, slot in @slots { is_chain_of(slot, @notes.blocks, @chains[number]) }
  claim @claimants.size == @notes.blocks.size
  claim every block, found in @claimants { found == claimants_of(@chains, block) }

  // **Every block has exactly one class,** which depends only on the chains that include it.
  claim @classes.size == @notes.blocks.size
  claim every block, class in @classes {
    fits(class, @chains.count(chain => chain.blocks.has(block)), @free_list.blocks.has(block))
  }

// **The free list ends properly exactly when the file has its end mark.** This looks at the file's
// own bytes, so it would catch a link that was made up as the blocks were read.
pub proof fn free_list_ends_as_in(file: [u8], audit: Audit) {
  require blocks.are_notes_in(file, audit.notes)
  claim match last_free_link(file, audit.free_list.blocks) {
    some(link) => (audit.free_list.ending is :end_mark) == (link == 0xffff_ffff)
    none => audit.free_list.ending is :missing_block
  }
}

// It's none if the list's last block has fewer than six of its bytes.
spec fn last_free_link(file: [u8], free_blocks: [Size]) -> Int? {
  (start, needed) = if free_blocks.last() is some(block) { (12 + block * 128, 6) } else { (8, 4) }
  if start + needed <= file.size { little_endian(file[start..start + 4]) } else { none }
}

spec fn fits(class: Class, owners: Int, is_listed_free: Bool) -> Bool {
  match class {
    :used => owners == 1 and not is_listed_free
    :free => owners == 0 and is_listed_free
    :orphaned => owners == 0 and not is_listed_free
    :disputed => owners >= 2 or (owners >= 1 and is_listed_free)
  }
}

// The slots whose chains include the block, each once and in order.
spec fn claimants_of(chains: [Chain], block: Int) -> [Int] {
  range_list(0, chains.size).filter(slot => includes(chains, slot, block))
}

pub spec fn Audit.claimants_of(self, block: Int) -> [Int] { claimants_of(@chains, block) }

spec fn includes(chains: [Chain], slot: Int, block: Int) -> Bool {
  0 <= slot < chains.size and chains[slot].blocks.has(block)
}

spec fn is_chain_of(slot: Slot, all_blocks: [Block], chain: Chain) -> Bool {
  :live(contact) = slot else return chain.blocks.is_empty()
  blocks.is_chain(all_blocks, contact.note.first_block, (contact.note.size + 121) / 122, chain)
}

pub fn Audit.new(take slots: List<Slot>, take notes: NotesFile) -> Audit {
  claim result.slots == old slots and result.notes == old notes
  claim terminates

  block_count = notes.blocks.size
  free_list = blocks.follow(notes.blocks, notes.first_free, block_count)
  chains = slots.map(slot => chain_of(slot, notes.blocks))
  claimants = find_claimants(chains, block_count)
  listed_free = Set.of(free_list.blocks)
  classes = List.filled_by(block_count, block => {
    classify(claimants[block].size, listed_free.has(block))
  })

  Audit { slots, notes, free_list, chains, claimants, classes }
}

// A contact claims only as many blocks as its note needs. Freeing a note links its last block to
// the free list, so a stale chain that was followed to its end would dispute every free block.
fn chain_of(slot: Slot, all_blocks: [Block]) -> Chain {
  claim is_chain_of(slot, all_blocks, result)

  :live(contact) = slot else return Chain { blocks: [], ending: :end_mark }
  blocks_needed = Int(contact.note.size).ceil_div(blocks.capacity)
  blocks.follow(all_blocks, contact.note.first_block, blocks_needed)
}

fn find_claimants(chains: [Chain], block_count: Size) -> List<List<Size>> {
  proved require every chain in chains {
    every step, block in chain.blocks {
      block < block_count and every earlier in 0..step { chain.blocks[earlier] != block }
    }
  }

  claim result.size == block_count
  claim every block, found in result { found == claimants_of(chains, block) }
  claim every block, found in result {
    found.size == chains.count(chain => chain.blocks.has(block))
  }

  var claimants = List.filled(block_count, List<Size>())
  for slot, chain in chains {
    invariant every block, found in claimants {
      found == range_list(0, slot).filter(earlier => includes(chains, earlier, block))
    }

    spec before = claimants
    for step, claimed in chain.blocks {
      invariant every block, found in claimants {
        found
          == if chain.blocks[..step].has(block) { before[block] + [slot] } else { before[block] }
      }

      claimants[claimed].push(slot)
    }
  }

  claimants
}

table classify(claimant_count: Size, is_listed_free: Bool) -> Class {
  0 | false => :orphaned
  0 | true  => :free
  1 | false => :used
  _ | _     => :disputed
}
