// A notes file that ends inside a free block.
import server/scenarios { read_file, run_command }
import /src/main { with_files }
import /src/samples { block_bytes, contacts_file, end_mark, missing_block, notes_file }
import ./helpers { command, printed, repair_command }
import ./sample_pairs {
  ann_and_bob, anns_slot, leads_nowhere, notes_with_freed_blocks, short_note, summary_for_ann,
}

test "a free list that's cut inside a block's first six bytes doesn't end properly" with scenarios {
  with_files(ann_and_bob, notes_with_freed_blocks(each(3, end_mark))[..each(269..=273)], () => {
    expect run_command(command) == printed(1, [summary_for_ann(1, 2, leads_nowhere)])
    expect read_file("export/audit.json") is some(file)
      and file.contains(`"free_list_ending":"missing_block"`)
  })
}

test "the free list's first block may be the one that's cut" with scenarios {
  notes = notes_file(1, [block_bytes(missing_block, short_note), block_bytes(missing_block, "")])
  with_files(contacts_file([anns_slot]), notes[..141], () => {
    expect run_command(command) == printed(1, [summary_for_ann(0, 1, leads_nowhere)])
  })
}

test "a free block that's cut after six bytes still has its link" with scenarios {
  (link, exit_code, free_list) = each((u32(1), u8(1), "loops"), (end_mark, u8(0), "ends properly"))
  with_files(ann_and_bob, notes_with_freed_blocks(link)[..274], () => {
    expect run_command(command) == printed(exit_code, [summary_for_ann(1, 2, free_list)])
  })
}

test "a repair mends a free list that's cut" with scenarios {
  with_files(ann_and_bob, notes_with_freed_blocks(1)[..273], () => {
    expect run_command(repair_command) == printed(1, [
      summary_for_ann(1, 2, leads_nowhere),
      "Repair:    1 kept, 0 restored, 0 removed (0 restorable), 0 cleared",
    ])

    expect run_command("export/contacts.dat export/notes.dat --out check")
      == printed(0, [summary_for_ann(1, 0, "ends properly")])
  })
}
