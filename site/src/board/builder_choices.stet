import ../rules/builders
import ../rules/cards { Card }
import ../rules/people { PersonId }
import ../state

// A box for each person. Those whom confirmed pairs have on the card are ticked, and locked.
pub view BuilderChoices(card: read Card?, edit ticks: Map<PersonId, Bool>, reserved: PersonId?) {
  <fieldset class="choices">
    <legend>"Has built some of it, and so can't review it"</legend>
    for person in state.board.team() {
      <label>
        <input
          type="checkbox"
          disabled={is_recorded(card, person.id)}
          checked={is_ticked(card, @ticks, person.id)}
          on.change={@ticks[person.id] = checked}
        />
        {person.name}
      </label>
    }
  </fieldset>
  if reserved is some(id) and is_ticked(card, @ticks, id) {
    <p class="notice" role="status">
      "Counting {state.board.name_of(id)} as a builder voids their reservation to review it."
    </p>
  }
}

fn is_recorded(card: read Card?, person: PersonId) -> Bool {
  card is some(it) and builders.is_recorded(state.board.sessions, person, it.id)
}

pub fn is_ticked(card: read Card?, ticks: Map<PersonId, Bool>, person: PersonId) -> Bool {
  was_ticked = card?.ticked_builders.has(person) == true
  is_recorded(card, person) or (ticks.get(person) else was_ticked)
}
