import ../rules/cards { Card }
import ../rules/people { PersonId }
import ../state

// A box for each person. Those whom confirmed pairs have on the card are ticked, and locked.
pub view BuilderChoices(card: read Card?, edit ticks: Map<PersonId, Bool>) {
  <fieldset class="choices">
    <legend>"Has built some of it, and so can't review it"</legend>
    for person in state.board.team() {
      is_recorded =
        card is some(it) and state.board.has_built(person.id, Card { ..it, other_builders: [] })
      was_ticked = card?.other_builders.has(person.id) == true
      <label>
        <input
          type="checkbox"
          disabled={is_recorded}
          checked={is_recorded or (@ticks.get(person.id) else was_ticked)}
          on.change={@ticks[person.id] = checked}
        />
        {person.name}
      </label>
    }
  </fieldset>
}
