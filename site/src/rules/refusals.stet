// Why a change wasn't made. Each comes of something that happened after a form or a screen was
// drawn, usually in another tab.

pub table ChangeRefusal | reason: Str {
  board_replaced        | "The board has been cleared or replaced, so nothing was saved."
  // The card was removed or merged away, or its adding was undone.
  card_off_the_board    | "That card is no longer on the board, so nothing was saved."
  // A merge asks more of its cards, since one in Done is on the board and still can't be merged.
  cards_not_mergeable   | "One of those cards has been removed, merged away or finished, so nothing was changed."
  // A merge would bring work into Review, and the team hasn't said who built it.
  builders_not_asked    | "One of those cards has just moved, so nothing was changed. Merge them again."
}
