// Writes a board as text, and reads one from text that may have been damaged or edited by hand.
import json { Json }
import ./boards { Board, are_distinct }
import ./plans { Seat }

pub table Refusal | reason: Str {
  unreadable      | "It can't be read as a board. It may be damaged, or be some other kind of file."
  repeated_id     | "It gives two people, cards or parts the same id."
  in_two_pairs    | "It has someone in two pairs at once."
}

pub fn read_saved(text: Str) -> Board? {
  claim if result is some(board) { board.has_distinct_ids() }

  board = try json.try_decode<Board>(text)
  if board.has_distinct_ids() { board } else { none }
}

// The count of replacements belongs to the browser, so it's left behind.
pub fn write_file(board: Board) -> Text { json.encode(Board { ..board, replacements: 0 }) }

// A board that has been read from a file, and checked.
pub type BoardFile { pub readonly board: Board }
  claim @board.has_distinct_ids()

pub fn read_file(text: Str) -> BoardFile {
  board = json.try_decode<Board>(text) else fail why_unreadable(text)

  // Every field has a default, so most any other JSON would read as an empty board.
  is_empty = board.people.is_empty() and board.cards.is_empty()
  if is_empty and text != json.encode(board) { fail Refusal.unreadable }
  if not board.has_distinct_ids() { fail Refusal.repeated_id }
  BoardFile { board }
}

// A file's sessions, by their saved names. Unlike a Plan's, these seats can be read even if they
// break its rule.
data Outline is Json { sessions: List<SessionOutline> }
data SessionOutline is Json { plan: PlanOutline, before_merges: PlanOutline? = none }
data PlanOutline is Json { seats: List<Seat> }

fn why_unreadable(text: Str) -> Refusal {
  outline = json.try_decode<Outline>(text) else return :unreadable
  outlines =
    outline.sessions.map(it => it.plan) + outline.sessions.filter_map(it => it.before_merges)
  keeps_rule = outlines.all(it => are_distinct(it.seats.map(seat => seat.person)))
  if keeps_rule { :unreadable } else { :in_two_pairs }
}

pub proof fn a_file_gives_back_its_board(board: Board) {
  require board.has_distinct_ids()
  claim read_file(write_file(board)) returns file
    and file.board == Board { ..board, replacements: 0 }
}
