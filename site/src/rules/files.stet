// Reads a board from text, which may have been damaged or edited by hand.
import json
import ./boards { Board }

pub fn read_saved(text: Str) -> Board? {
  claim if result is some(board) { board.has_distinct_ids() }

  board = try json.try_decode<Board>(text)
  if board.has_distinct_ids() { board } else { none }
}
