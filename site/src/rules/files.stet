// Writes a board as text, and reads one from text that may have been damaged or edited by hand.
import json { Json }
import ./boards { Board }
import ./cards { Card }
import ./people { Person }
import ./plans { Seat }

pub table Refusal | reason: Str {
  unreadable      | "It can't be read as a board. It may be damaged, or be some other kind of file."
  repeated_id     | "It gives two people, cards or parts the same id."
  in_two_pairs    | "It has someone in two pairs at once."
}

pub fn read_saved(text: Str) -> Board? {
  claim if result is some(board) { board.has_distinct_ids() }

  board = try json.try_decode<Board>(text)
  if board.has_distinct_ids() { board } else { none }
}

// The count of replacements belongs to the browser, so it's left behind.
pub fn write_file(board: Board) -> Text { json.encode(Board { ..board, replacements: 0 }) }

// Every field of a Board has a default, so without these two any JSON at all would open as an empty
// board. Unlike a Plan, these seats can be read even if they break its rule.
data Outline is Json {
  people: List<Person>,
  cards: List<Card>,
  sessions: List<SessionOutline> = [],
}

data SessionOutline is Json { plan: PlanOutline }
data PlanOutline is Json { seats: List<Seat> }

// A board that has been read from a file, and checked.
pub type BoardFile { pub readonly board: Board }
  claim @board.has_distinct_ids()

pub fn read_file(text: Str) -> BoardFile {
  outline = json.try_decode<Outline>(text) else fail Refusal.unreadable
  for session in outline.sessions {
    if not boards.are_distinct(session.plan.seats.map(seat => seat.person)) {
      fail Refusal.in_two_pairs
    }
  }

  board = json.try_decode<Board>(text) else fail Refusal.unreadable
  if not board.has_distinct_ids() { fail Refusal.repeated_id }
  BoardFile { board }
}
