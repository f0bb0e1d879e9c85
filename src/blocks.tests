import ./samples { block_bytes, notes_file }

fn linked(links: [u32]) -> List<Block> { links.map(next => Block { next, text: [] }) }

test "a block gives its link and the text that's in use" {
  file = notes_file(1, [block_bytes(1, "x".repeat(122)), block_bytes(no_block, "end")])
  notes = parse(file)
  expect notes.first_free == 1
  expect notes.blocks.map(block => block.next) == [1, no_block]
  expect joined_text(notes.blocks, [0, 1]) == concat(["x".repeat(122), "end"])
}

test "a file that ends inside a block keeps what's there" {
  file = notes_file(no_block, [block_bytes(5, "hello")])
  expect parse(file[..21]).blocks == [Block { next: 5, text: copy "hel".bytes }]
  expect parse(file[..each(13..18)]).blocks == [Block { next: none, text: [] }]
}

test "a size that's too large doesn't reach into the next block" {
  var file = notes_file(no_block, [block_bytes(1, "a"), block_bytes(no_block, "b")])
  file[16] = 0xff
  expect parse(file).blocks[0].text.size == 122
}

test "what's beyond a block's size is left over, without the padding" {
  var file = notes_file(no_block, [block_bytes(no_block, "new\0\0 of the old")])
  file[16] = 3
  expect parse(file).blocks
    == [Block { next: no_block, text: copy "new".bytes, leftover: copy "\0\0 of the old".bytes }]
}

test "a chain doesn't end properly at a block that has no link" {
  expect follow([Block { next: none, text: [] }], 0, 1)
    == Chain { blocks: [0], ending: :missing_block }
}

test "a chain says why it ended" {
  blocks = linked([2, 9, no_block, 4, 3])
  expect follow(blocks, 0, 5) == Chain { blocks: [0, 2], ending: :end_mark }
  expect follow(blocks, 0, 2) == Chain { blocks: [0, 2], ending: :end_mark }
  expect follow(blocks, 0, 1) == Chain { blocks: [0], ending: :at_limit }
  expect follow(blocks, 1, 5) == Chain { blocks: [1], ending: :missing_block }
  expect follow(blocks, 3, 5) == Chain { blocks: [3, 4], ending: :loops }
  expect follow(blocks, no_block, 5) == Chain { blocks: [], ending: :end_mark }
}

expect parse("NOTEBLK1\0\0\0") fails NotANotesFile {}
expect parse("CONTACT1\0\0\0\0") fails NotANotesFile {}
