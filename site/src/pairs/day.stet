// The day that the pairs screen shows, and what can be done to it.
import time { Date }
import widgets/dialog
import widgets/toasts
import ../rules/cards { Card, CardId }
import ../rules/costs { costs_of_reserving }
import ../rules/days
import ../rules/drafts { Draft }
import ../rules/mornings { Morning }
import ../rules/pairings
import ../rules/people { PersonId }
import ../rules/planner
import ../rules/plans { Plan }
import ../rules/reviews
import ../shared/words
import ../state

const forecast_days = 7

pub type Status = proposed | confirmed | forecast | unrecorded

var by_hand = Map<Date, Draft>()

// The day whose pairs are being chosen for a second time.
var pairing_again: Date? = none

var chosen_date: Date? = none

// A board that was left on another day comes back to today each morning.
task return_each_morning {
  restart on state.today

  show_today()
}

// On another board, the same ids may stand for other people and cards.
task start_over_on_another_board {
  restart on state.edition

  @by_hand.clear()
  keep_confirmed_pairs()
  show_today()
}

pub live date = @chosen_date else state.today
pub live is_today = @date == state.today
pub live can_look_further = time.days_between(state.today, @date) < forecast_days

live board = if @date > state.today {
  days.forecast(state.board, state.today, @date)
} else {
  state.board
}

live is_confirmed = state.board.is_confirmed(@date)
live recorded = state.board.last_session_on(@date)?.as_confirmed()

pub live morning = Morning(@board, @date)
pub live is_closed = days.is_closed(state.board, @date, state.today)
pub live is_pairing_again = @is_today and @pairing_again == @date and @is_confirmed

pub live status: Status = if @is_confirmed and not @is_pairing_again {
  :confirmed
} else if @date > state.today {
  :forecast
} else if @is_closed {
  :unrecorded
} else {
  :proposed
}

pub live has_draft = @status == :proposed and @by_hand.has(@date)

live adjusted: Plan? = if @has_draft { @by_hand.get(@date)?.plan_for(@morning) } else { none }

pub live is_draft_set_aside = @has_draft and @adjusted is none

pub live plan = if @status == :confirmed and @recorded is some(recorded) {
  recorded
} else if @adjusted is some(adjusted) {
  adjusted
} else if @status == :unrecorded {
  Plan()
} else {
  planner.propose(@board, @date)
}

// Confirmed pairs are described as they were when they were proposed.
live board_before = if @status == :confirmed {
  days.before_confirming(@board, @date)
} else {
  @board
}

pub live pairs = pairings.describe(@board_before, @date, @plan)
pub live withheld = pairings.withheld(@board, @date, @plan)
pub live costs = costs_of_reserving(@board, @date, @morning, @plan)

// The rules' claims end at the values that they're given, so these check what's passed between
// them.
tested claim @status is :confirmed | :unrecorded or Morning(@board, @date).allows(@plan)

tested claim @pairs.sum(pair => pair.members.size) == @plan.seats.size and every pair in @pairs {
  every member in pair.members { @plan.is_on(member.person.id, pair.card.id) }
}

pub live is_outdated = @is_today and @status == :confirmed and not @morning.allows(@plan)

// Whom the card would lose as its last possible reviewers, if these pairs were confirmed.
pub fn last_reviewers(card: Card) -> List<PersonId> {
  if @status == :confirmed { [] } else { reviews.last_reviewers(@board, @plan, card) }
}

// Who's on a card in today's pairs, if those aren't confirmed, whichever day is being shown.
pub fn unconfirmed_crew(card: CardId) -> List<PersonId> {
  today = state.today
  if state.board.is_confirmed(today) and @pairing_again != today { return [] }
  draft = @by_hand.get(today)?.plan_for(Morning(state.board, today))
  (draft else planner.propose(state.board, today)).crew(card)
}

pub fn show_today() { @chosen_date = none }

// Goes a day back or forward, and on past any days that nobody works.
pub fn step(direction: Int) {
  for distance in 1..=7 {
    next = @date.plus_days(direction * distance) else return
    if state.board.working_day(next) == next or state.board.is_confirmed(next) {
      @chosen_date = next
      return
    }
  }
}

pub fn adjust(wanted: Plan) { @by_hand[@date] = Draft(wanted, @morning) }

pub fn reset() { _ = @by_hand.swap_remove(@date) }

pub fn confirm() {
  (day, chosen) = (@date, copy @plan)
  state.change(:confirm(day, chosen))
  @pairing_again = none
  if state.board.last_session_on(day)?.as_merged != chosen {
    toasts.show("The board has just changed, so look over the pairs again.", kind: :warning)
  }
}

pub fn pair_again() {
  @pairing_again = @date
  reset()
}

pub fn keep_confirmed_pairs() { @pairing_again = none }

pub action take_back() {
  skip if running

  (day, seen, edition) = (@date, copy @plan, state.edition)
  detail = "These pairs will no longer count toward what people know, or as having built their cards. Anyone who was ticked on a card, or when it went to Review, stays a builder. If they've begun, choose Pair again."
  is_sure = await dialog.confirm("Take back these pairs?", detail: detail, accept: "Take them back")
  if is_sure { state.submit(:take_back(day, seen), edition) }
}

pub action copy_pairs() {
  skip if running

  lines =
    @pairs.map(pair => "{pair.members.map(it => it.person.name).join(" + ")}: {pair.card.title}")
  is_copied = await Clipboard.write("Pairs for {words.day(@date)}\n{lines.join("\n")}")
  toasts.show(if is_copied { "The pairs are copied." } else { "This browser wouldn't copy them." })
}
