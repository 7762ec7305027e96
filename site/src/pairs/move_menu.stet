// Changes a proposal by hand. A change that would break a rule is listed, with the reason.
import icons { Icon }
import locale
import widgets/menus { Menu, MenuItem }
import ../rules/moves { Move }
import ../rules/people { Person }
import ../rules/plans { Plan }
import ../rules/reviews { newly_used_up }
import ../state
import ./day

pub view MoveMenu(person: Person) {
  live own_card = day.plan.card_of(person.id)

  <Menu class="ghost icon" aria-label="Move {person.name}" data-tip="Swap or move">
    view label() { <Icon name={icons.arrow_left_right}/> }
    for other in day.morning.present if day.plan.card_of(other.id) != @own_card {
      <Choice move={:swap(person.id, other.id)} label="Swap with {other.name}"/>
    }
    for card in state.board.cards if day.morning.is_open(card.id) {
      if card.id != @own_card and day.plan.crew(card.id).size < 2 {
        <Choice move={:place(person.id, card.id)} label="Move to {card.title}"/>
      }
    }
  </Menu>
}

view Choice(move: Move, label: Str) {
  live outcome = move.applied_to(day.plan)
  live remark = remark_on(@outcome)

  <MenuItem
    aria-label={label}
    aria-description={@remark}
    disabled={not day.morning.allows(@outcome)}
    on.click={day.adjust(@outcome)}
  >
    {label}
    if @remark is some(remark) { <small class="end">{remark}</small> }
  </MenuItem>
}

// Why the change is refused, or else what it would cost.
fn remark_on(outcome: Plan) -> Text? {
  if day.morning.reserved.first_where(seat => outcome.seats.has(seat)) is some(seat)
      and state.board.card(seat.card) is some(card) {
    return "{state.board.name_of(seat.person)} is reserved to review {card.title}"
  }

  if not day.morning.keeps_continuity(outcome) { return "nobody would stay from the last pair" }
  if not day.morning.shares_enough_hours(outcome) { return "too few shared hours" }

  titles = newly_used_up(state.board, day.plan, outcome).map(card => card.title)
  if titles.is_empty() { none } else { "would leave {locale.list(titles)} with no reviewer" }
}
