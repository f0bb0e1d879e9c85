import ./samples { block_bytes, notes_file }

fn linked(links: [u32]) -> List<Block> { links.map(next => Block { next: :link(next), text: [] }) }

test "a block gives its link and the text that's in use" {
  file = notes_file(1, [block_bytes(1, "x".repeat(122)), block_bytes(end_mark, "end")])
  notes = parse(file)
  expect notes.first_free == 1
  expect notes.blocks.map(block => block.next) == [:link(1), :link(end_mark)]
  expect joined_text(notes.blocks, [0, 1]) == concat(["x".repeat(122), "end"])
}

test "a file that ends inside a block keeps what's there" {
  file = notes_file(end_mark, [block_bytes(5, "hello")])
  expect parse(file[..21]).blocks == [Block { next: :link(5), text: copy "hel".bytes }]
  expect parse(file[..each(13..18)]).blocks == [Block { next: :cut_off, text: [] }]
}

test "a size that's too large doesn't reach into the next block" {
  var file = notes_file(end_mark, [block_bytes(1, "a"), block_bytes(end_mark, "b")])
  file[16] = 0xff
  expect parse(file).blocks[0].text.size == 122
}

test "what's beyond a block's size is left over, without the padding" {
  var file = notes_file(end_mark, [block_bytes(end_mark, "new\0\0 of the old")])
  file[16] = 3
  expect parse(file).blocks == [
    Block { next: :link(end_mark), text: copy "new".bytes, leftover: copy "\0\0 of the old".bytes },
  ]
}

test "a chain doesn't end properly at a block that has no link" {
  expect follow([Block { next: :cut_off, text: [] }], 0, 1)
    == Chain { blocks: [0], ending: :missing_block }
}

test "a chain says why it ended" {
  blocks = linked([2, 9, end_mark, 4, 3])
  expect follow(blocks, 0, 5) == Chain { blocks: [0, 2], ending: :end_mark }
  expect follow(blocks, 0, 2) == Chain { blocks: [0, 2], ending: :end_mark }
  expect follow(blocks, 0, 1) == Chain { blocks: [0], ending: :at_limit }
  expect follow(blocks, 1, 5) == Chain { blocks: [1], ending: :missing_block }
  expect follow(blocks, 3, 5) == Chain { blocks: [3, 4], ending: :loops }
  expect follow(blocks, end_mark, 5) == Chain { blocks: [], ending: :end_mark }
}

expect parse("NOTEBLK1\0\0\0") fails NotANotesFile {}
expect parse("CONTACT1\0\0\0\0") fails NotANotesFile {}
