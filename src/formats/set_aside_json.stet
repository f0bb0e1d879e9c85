// set-aside.json has a row for each piece of text that's neither free nor in an exported note.
import codec
import json { Json }
import /src/audit { Audit }
import /src/blocks
import /src/entries { Entry }
import /src/set_aside { Piece }
import ./lists { is_array_of, one_per_line }

data PieceRow {
  class: Text,
  claimed_by: List<Size>,
  blocks: List<Size>,
  text: Text,
  hex: Text?,       // the exact bytes, if they aren't valid UTF-8
  leftover: Text?,  // the last block's, since the others are full
  leftover_hex: Text?,
}

PieceRow is Json

pub fn encode(audit: Audit, all_entries: [Entry]) -> Text {
  claim lists_pieces(result, audit, all_entries)

  one_per_line(set_aside.pieces(audit, all_entries).map(piece => piece_line(audit, piece)))
}

// The file has a line for each piece, and nothing else.
pub spec fn lists_pieces(file: [u8], audit: Audit, all_entries: [Entry]) -> Bool {
  any pieces: List<Piece> {
    set_aside.are_pieces_of(audit, all_entries, pieces) and any lines: List<Text> {
      is_array_of(file, lines)
        and lines.size == pieces.size
        and every at, line in lines { shows_piece(line, audit, pieces[at]) }
    }
  }
}

// The labels are true of each of the piece's blocks, and none of its bytes is lost.
spec fn shows_piece(line: Str, audit: Audit, piece: Piece) -> Bool {
  bytes = blocks.text_of(audit.notes.blocks, piece.blocks)
  last = piece.blocks.last() else return false
  last_block = audit.notes.blocks.get(last) else return false
  any row: PieceRow {
    json.spells(line, row)
      and row.blocks == piece.blocks
      and (every block in piece.blocks { is_labeled(row, audit, block) })
      and shows_bytes(row.text, row.hex, bytes)
      and match row.leftover {
        none => last_block.leftover.is_empty() and row.leftover_hex is none
        some(text) => shows_bytes(text, row.leftover_hex, last_block.leftover)
      }
  }
}

spec fn shows_bytes(text: Str, hex: Text?, bytes: [u8]) -> Bool {
  text == bytes.utf8_lossy() and match hex {
    none => text.bytes == bytes
    some(digits) => bytes.utf8() is none and codec.hex_decoded(digits) == some(bytes)
  }
}

spec fn is_labeled(row: PieceRow, audit: Audit, block: Size) -> Bool {
  audit.classes.get(block) is some(class)
    and row.class == class.name
    and row.claimed_by == audit.claimants_of(block)
}

fn piece_line(audit: Audit, piece: Piece) -> Text {
  proved require set_aside.is_one_text(audit, piece.blocks)
  claim shows_piece(result, audit, piece)

  json.encode(piece_row(audit, piece))
}

fn piece_row(audit: Audit, piece: Piece) -> PieceRow {
  first = piece.blocks[0]
  bytes = blocks.joined_text(audit.notes.blocks, piece.blocks)
  leftover = audit.notes.blocks[piece.blocks[piece.blocks.size - 1]].leftover
  PieceRow {
    class: audit.classes[first].name,
    claimed_by: audit.claimants[first],
    blocks: piece.blocks,
    text: bytes.utf8_lossy(),
    hex: hex_unless_text(bytes),
    leftover: if leftover.is_empty() { none } else { leftover.utf8_lossy() },
    leftover_hex: hex_unless_text(leftover),
  }
}

fn hex_unless_text(bytes: [u8]) -> Text? {
  if bytes.utf8() is none { codec.hex(bytes) } else { none }
}
