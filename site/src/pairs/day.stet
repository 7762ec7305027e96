// The day that the pairs screen shows, and what can be done to it.
import time { Date }
import widgets/dialog
import widgets/toasts
import ../rules/days
import ../rules/mornings { Morning }
import ../rules/pairings
import ../rules/planner
import ../rules/plans { Plan }
import ../state

pub type Status = proposed | confirmed

// A proposal that was changed by hand. It's shown only while the facts that it was checked against
// still hold, so it can't come to break a rule.
type Adjusted { date: Date, morning: Morning, plan: Plan }
  claim @morning.allows(@plan)

var draft: Adjusted? = none

// The day whose pairs are being chosen for a second time.
var pairing_again: Date? = none

pub live date = state.today
pub live morning = Morning(state.board, @date)

live recorded = state.board.plan_on(@date)

pub live is_pairing_again = @pairing_again == @date and @recorded is not none

pub live status: Status = if @recorded is none or @is_pairing_again {
  :proposed
} else {
  :confirmed
}

pub live is_adjusted = @status == :proposed
  and @draft is some(draft)
  and draft.date == @date
  and draft.morning == @morning

pub live plan = if @status == :confirmed and @recorded is some(recorded) {
  recorded
} else if @is_adjusted and @draft is some(draft) {
  draft.plan
} else {
  planner.propose(state.board, @date)
}

// Confirmed pairs are described as they were when they were proposed.
live board_before = if @status == :confirmed {
  days.before_confirming(state.board, @date)
} else {
  state.board
}

pub live pairs = pairings.describe(@board_before, @date, @plan)

pub live is_outdated = @status == :confirmed and not @morning.allows(@plan)

pub fn adjust(wanted: Plan) {
  facts = copy @morning
  if facts.allows(wanted) {
    @draft = Adjusted { date: @date, morning: facts, plan: wanted }
  }
}

pub fn reset() { @draft = none }

pub fn confirm() {
  (day, chosen) = (@date, copy @plan)
  state.change(board => _ = days.confirm(edit board, day, chosen))
  @pairing_again = none
  if @recorded != chosen {
    toasts.show("The board has just changed, so look over the pairs again.", kind: :warning)
  }
}

pub fn pair_again() {
  @pairing_again = @date
  reset()
}

pub fn keep_confirmed_pairs() { @pairing_again = none }

pub action take_back() {
  skip if running

  (day, seen) = (@date, copy @recorded)
  detail =
    "They'll no longer count as having built their cards. If they've begun, choose Pair again."
  is_sure = await dialog.confirm("Take back these pairs?", detail: detail, accept: "Take them back")
  if is_sure and state.board.plan_on(day) == seen {
    state.change(board => days.take_back(edit board, day))
  }
}
