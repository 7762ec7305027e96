import time { Date }
import ../shared/badges { Face }
import ../state

// A button for each person, which marks them as away for the day, or as in after all.
pub view Attendance(date: Date) {
  <div class="people-row" role="group" aria-label="Who's in">
    <span class="muted">"Who's in?"</span>
    for person in state.board.team() {
      is_in = person.is_available(date)
      <button
        class="person-chip"
        class.struck={not is_in}
        aria-label="{person.name} is in"
        aria-pressed={is_in}
        disabled={not person.is_due(date)}
        data-tip={if is_in { "Mark as away" } else { "Mark as in" }}
        on.click={state.change(
          :person(person.id, if is_in { :mark_away(date) } else { :mark_back(date) })
        )}
      >
        <Face person={person}/>
        <span class="name">{person.name}</span>
        if not is_in {
          <small>
            if person.is_due(date) { "away" } else { "day off" }
          </small>
        }
      </button>
    }
  </div>
}
