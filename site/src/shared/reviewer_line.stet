import icons { Icon }
import widgets/menus
import ../rules/cards { Card }
import ../rules/people { Person }
import ../rules/reservations { reservation }
import ../rules/reviews { Review, available_reviewers, possible_reviewers }
import ../state
import ./badges { Face }

// Names a card's reviewer, or says why it has none.
pub view ReviewerLine(review: Review) {
  <div class="reviewer">
    match review.reviewer {
      :proposed(id) => if state.board.person(id) is some(person) {
        <Picker review={review} proposed={person}/>
      }
      :others_are_away => <p class="notice">
        "No reviewer today: everyone who didn't build it is away."
      </p>
      :everyone_built_it => <NoReviewer/>
    }
  </div>
}

// Says who's reserved for a card, or why that's void, until the card is done.
pub view ReservationLine(card: Card) {
  found = reservation(state.board, card) else return

  if card.stage == :done or card.is_removed { return }

  name = state.board.name_of(found.person)

  is_in = state.board.person(found.person)?.is_available(state.today) == true

  match found.standing {
    :holds => <p class="reservation">
      <Icon name={icons.bookmark}/>
      if card.stage == :review and not is_in {
        "{name} is reserved to review it, but is away today."
      } else {
        "{name} is reserved to review it."
      }
    </p>
    :has_left => <p class="notice void">"The reservation is void: {name} has left."</p>
    :has_built => <p class="notice void">"The reservation is void: {name} counts as a builder."</p>
  }
}

// Warns that a card that's still to be built is down to one possible reviewer, or to none.
pub view LastReviewer(card: Card) {
  match possible_reviewers(state.board, card) {
    [] => <NoReviewer/>
    [only] => <p class="notice">"Only {state.board.name_of(only)} could review it."</p>
    else => {}
  }
}

view NoReviewer() {
  <p class="notice">
    if state.board.team().is_empty() {
      "No reviewer exists: nobody is on the team."
    } else {
      "No reviewer exists: everyone on the team helped to build it."
    }
  </p>
}

view Picker(review: Review, proposed: Person) {
  <menus.Select class="person-chip" aria-label="Reviewer of {review.card.title}">
    view label() {
      <Face person={proposed}/><span class="name">"{proposed.name} reviews"</span>
    }
    for id in available_reviewers(state.board, state.today, review.card) {
      <menus.Option
        selected={id == proposed.id}
        on.click={state.change(:card(review.card.id, :reserve(id)))}
      >
        {state.board.name_of(id)}
      </menus.Option>
    }
  </menus.Select>
}
