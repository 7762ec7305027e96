// The day that the pairs screen shows, and what can be done to it.
import time { Date }
import widgets/dialog
import widgets/toasts
import ../rules/days
import ../rules/mornings { Morning }
import ../rules/pairings
import ../rules/planner
import ../state

pub type Status = proposed | confirmed

// The day whose pairs are being chosen for a second time.
var pairing_again: Date? = none

pub live date = state.today
pub live morning = Morning(state.board, @date)

live recorded = state.board.plan_on(@date)

pub live is_pairing_again = @pairing_again == @date and @recorded is not none

pub live status: Status = if @recorded is none or @is_pairing_again {
  :proposed
} else {
  :confirmed
}

pub live plan = if @status == :confirmed and @recorded is some(recorded) {
  recorded
} else {
  planner.propose(state.board, @date)
}

// Confirmed pairs are described as they were when they were proposed.
live board_before = if @status == :confirmed {
  days.before_confirming(state.board, @date)
} else {
  state.board
}

pub live pairs = pairings.describe(@board_before, @date, @plan)

pub live is_outdated = @status == :confirmed and not @morning.allows(@plan)

pub fn confirm() {
  (day, chosen) = (@date, copy @plan)
  state.change(board => _ = days.confirm(edit board, day, chosen))
  @pairing_again = none
  if @recorded != chosen {
    toasts.show("The board has just changed, so look over the pairs again.", kind: :warning)
  }
}

pub fn pair_again() { @pairing_again = @date }

pub fn keep_confirmed_pairs() { @pairing_again = none }

pub action take_back() {
  skip if running

  (day, seen) = (@date, copy @recorded)
  detail =
    "They'll no longer count as having built their cards. If they've begun, choose Pair again."
  is_sure = await dialog.confirm("Take back these pairs?", detail: detail, accept: "Take them back")
  if is_sure and state.board.plan_on(day) == seen {
    state.change(board => days.take_back(edit board, day))
  }
}
