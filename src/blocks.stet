// Reads and writes the notes file, and follows its chains. legacy/contact_store.py describes the
// format.
import ./padding

const magic = "NOTEBLK1"
const header_size = 12
const block_size = 128
const text_offset = 6
const end_mark = 0xffff_ffff  // the link that ends a chain
pub const capacity = 122

pub data NotesFile { first_free: u32, blocks: List<Block> }

pub type Next =
  | link(u32)  // a block's number, or the end mark
  | cut_off    // the file ends inside the block's first six bytes

pub data Block {
  next: Next,
  text: List<u8>,
  leftover: List<u8> = [],  // older text beyond the block's size, which a save didn't get to wipe
}

// Why a chain goes no further.
pub type Ending =
  | end_mark
  | missing_block  // its next block doesn't exist, or its last one is too short to have a link
  | loops
  | at_limit

pub data Chain { blocks: List<Size>, ending: Ending }

pub data NotANotesFile {}

// A last block that the file ends inside is included, with as much of its text as is there.
pub fn parse(file: [u8]) -> NotesFile {
  claim succeeds == (file.starts_with(magic) and file.size >= 12)
  claim if succeeds { are_notes_in(file, result) }

  if not file.starts_with(magic) { fail NotANotesFile {} }
  first_free = file.le32(magic.size) else fail NotANotesFile {}
  blocks = List.filled_by((file.size - header_size).ceil_div(block_size), number => {
    parse_block(file[header_size + number * block_size..].first_items(block_size))
  })

  NotesFile { first_free, blocks }
}

// **Each block is read from its own bytes.** The numbers in these spec functions come from the
// format's description, and not from the constants above, so that a slip there is caught.
pub spec fn are_notes_in(file: [u8], notes: NotesFile) -> Bool {
  file.starts_with("NOTEBLK1")
    and file.size >= 12
    and notes.first_free == little_endian(file[8..12])
    and notes.blocks.size == (file.size - 12).ceil_div(128)
    and every number, block in notes.blocks {
      start = 12 + number * 128
      is_block_in(file[start..min(start + 128, file.size)], block)
    }
}

spec fn is_block_in(bytes: [u8], block: Block) -> Bool {
  if bytes.size < 6 {
    return block.next is :cut_off and block.text.is_empty() and block.leftover.is_empty()
  }

  text_end = min(6 + little_endian(bytes[4..6]), bytes.size)
  block.next is :link(next)
    and next == little_endian(bytes[0..4])
    and block.text == bytes[6..text_end]
    and block.leftover == padding.unpadded(bytes[text_end..])
}

fn parse_block(bytes: [u8]) -> Block {
  claim is_block_in(bytes, result)

  (some(next), some(size)) = (bytes.le32(0), bytes.le16(4))
    else return Block { next: :cut_off, text: [] }

  text = bytes[text_offset..].first_items(size)
  Block {
    next: :link(next),
    text: copy text,
    leftover: copy padding.strip(bytes[text_offset + text.size..]),
  }
}

// Returns the blocks that the links from `first` lead through, each once, and at most `limit`.
pub fn follow(blocks: [Block], first: u32, limit: Size) -> Chain {
  claim is_chain(blocks, first, limit, result)
  claim terminates

  var chain = List<Size>(), seen = Set<Size>(), link = first
  loop {
    invariant is_path(blocks, first, chain) and chain.size <= limit
    invariant link_after(blocks, first, chain) == some(link)
    invariant every number: Size { seen.has(number) == chain.has(number) }
    decreases limit - chain.size

    if link == end_mark { return Chain { blocks: chain, ending: :end_mark } }
    if link >= blocks.size { return Chain { blocks: chain, ending: :missing_block } }
    if seen.has(link) { return Chain { blocks: chain, ending: :loops } }
    if chain.size == limit { return Chain { blocks: chain, ending: :at_limit } }
    seen.add(link)
    chain.push(link)
    :link(next) = blocks[link].next else return Chain { blocks: chain, ending: :missing_block }
    link = next
  }
}

// A chain is a path that stops only when it has to, and gives the true reason.
pub spec fn is_chain(blocks: [Block], first: u32, limit: Int, chain: Chain) -> Bool {
  path = chain.blocks
  if not is_path(blocks, first, path) or path.size > limit { return false }

  link = link_after(blocks, first, path) else return chain.ending is :missing_block
  if link == 0xffff_ffff { return chain.ending is :end_mark }

  match chain.ending {
    :end_mark => false
    :missing_block => link >= blocks.size
    :loops => path.has(link)
    :at_limit => path.size == limit and link < blocks.size and not path.has(link)
  }
}

// A path starts at `first` and follows the links, through blocks that exist, without repeating one.
spec fn is_path(blocks: [Block], first: u32, path: [Size]) -> Bool {
  every step, number in path {
    number < blocks.size
      and (if step == 0 { some(first) } else { link_from(blocks, path[step - 1]) }) is some(link)
      and link == number
      and every earlier in 0..step { path[earlier] != number }
  }
}

spec fn link_after(blocks: [Block], first: u32, path: [Size]) -> u32? {
  if path.is_empty() { first } else { link_from(blocks, path[path.size - 1]) }
}

spec fn link_from(blocks: [Block], number: Int) -> u32? {
  if 0 <= number < blocks.size and blocks[number].next is :link(link) { link } else { none }
}

// Joins bytes and not text, since a character may be split between two blocks.
pub fn joined_text(blocks: [Block], numbers: [Size]) -> List<u8> {
  require every number in numbers { number < blocks.size }
  claim result == text_of(blocks, numbers)

  numbers.flat_map(number => copy blocks[number].text)
}

pub spec fn text_of(blocks: [Block], numbers: [Size]) -> [u8] {
  numbers.flat_map(number => if number < blocks.size { blocks[number].text } else { [] })
}

// Puts a note in new blocks, as the old module does when none is free. Returns the link to them.
pub fn add_note(edit blocks: List<Block>, note: [u8]) -> u32 {
  require blocks.size + note.size.ceil_div(capacity) < end_mark  // Links have 32 bits.
  claim blocks.size == old blocks.size + needed_for(note.size)
  claim blocks[..old blocks.size] == old blocks
  claim note.is_empty() or result == old blocks.size
  claim holds_note(blocks, result, note)
  claim every block in blocks[old blocks.size..] { is_writable(block) }

  first = blocks.size
  count = note.size.ceil_div(capacity)
  for step in 0..count {
    next = if step + 1 < count { u32(first + step + 1) } else { end_mark }
    blocks.push(Block {
      next: :link(next),
      text: copy note[step * capacity..].first_items(capacity),
    })
  }

  if count > 0 { u32(first) } else { end_mark }
}

pub spec fn needed_for(note_size: Int) -> Int { (note_size + 121) / 122 }

// The note is in consecutive blocks from `first`, and fills all but the last.
pub spec fn holds_note(blocks: [Block], first: u32, note: [u8]) -> Bool {
  if note.is_empty() { return first == 0xffff_ffff }

  count = needed_for(note.size)
  first + count <= min(blocks.size, 0xffff_ffff)
    and every step in 0..count { holds_part(blocks[first + step], first, note, step) }
}

spec fn holds_part(block: Block, first: Int, note: [u8], step: Int) -> Bool {
  start = step * 122
  0 <= start < note.size
    and block.text == note[start..min(start + 122, note.size)]
    and block.next is :link(next)
    and next == if start + 122 < note.size { first + step + 1 } else { 0xffff_ffff }
}

// Following a stored note's links gives just its blocks, and they give the note.
pub proof fn note_reads_back(blocks: [Block], first: u32, note: [u8], chain: Chain) {
  require holds_note(blocks, first, note)
  require is_chain(blocks, first, needed_for(note.size), chain)
  claim every block: Size {
    chain.blocks.has(block) == (first <= block < first + needed_for(note.size))
  }

  claim text_of(blocks, chain.blocks) == note

  path_is_consecutive(blocks, first, note, chain.blocks, chain.blocks.size)
}

proof fn path_is_consecutive(blocks: [Block], first: u32, note: [u8], path: [Size], steps: Int) {
  require holds_note(blocks, first, note), is_path(blocks, first, path)
  require 0 <= steps <= path.size <= needed_for(note.size)
  claim every step in 0..steps { path[step] == first + step }
  claim text_of(blocks, path[..steps]) == note[..min(steps * 122, note.size)]
  decreases steps

  if steps > 0 { path_is_consecutive(blocks, first, note, path, steps - 1) }
}

// Returns a file with these blocks and an empty free list.
pub fn encode(blocks: [Block]) -> List<u8> {
  proved require every block in blocks { is_writable(block) }
  claim is_encoding_of(blocks, result)

  var file = copy magic.bytes
  file.put_le32(end_mark)
  for block in blocks { file.extend(encode_block(block)) }

  file
}

// Only a block that was read can be cut off or have a leftover, and those are never written.
pub spec fn is_writable(block: Block) -> Bool {
  block.next is :link(_) and block.leftover.is_empty()
}

pub spec fn is_encoding_of(blocks: [Block], file: [u8]) -> Bool {
  file.size == 12 + blocks.size * 128
    and file.starts_with("NOTEBLK1")
    and little_endian(file[8..12]) == 0xffff_ffff
    and every number, block in blocks {
      is_block_in(file[12 + number * 128..12 + number * 128 + 128], block)
    }
}

pub proof fn file_reads_back(blocks: [Block], file: [u8], notes: NotesFile) {
  require is_encoding_of(blocks, file), are_notes_in(file, notes)
  claim notes.first_free == 0xffff_ffff and notes.blocks == blocks
}

fn encode_block(block: Block) -> List<u8> {
  require block.text.size <= capacity
  proved require is_writable(block)
  claim result.size == 128 and is_block_in(result, block)

  :link(next) = block.next else never
  var bytes = List<u8>()
  bytes.put_le32(next)
  bytes.put_le16(u16(block.text.size))
  bytes.extend(block.text)
  bytes.grow_to(block_size, 0)
  bytes
}
