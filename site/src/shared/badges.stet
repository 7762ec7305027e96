// The small pieces that stand for a person or a part on every screen.
import avatar { Avatar }
import ../rules/cards { Part }
import ../rules/people { Hours, Person, PersonId }

// Steps of the golden angle keep any number of people's colors apart.
pub fn hue_of(id: PersonId) -> Int { (Int(id).floor_mod(360) * 137 + 250) % 360 }

pub view Face(person: Person) {
  <Avatar name={person.name} class="face" style.--hue={hue_of(person.id)} aria-hidden="true"/>
}

pub view PartTags(parts: [Part]) {
  <span class="tags">
    for part in parts { <span class="tag">{part.name}</span> }
  </span>
}

// Draws someone's hours on a track that runs through `scale`.
pub view HoursBar(person: Person, scale: Hours, shared: Hours? = none) {
  fn percent(minutes: Int) -> Int { minutes * 100 / scale.minutes() }

  <span class="hours" style.--hue={hue_of(person.id)} aria-hidden="true">
    <span
      class="own"
      style.left="{percent(person.hours.from - scale.from)}%"
      style.width="{percent(person.hours.minutes())}%"
    ></span>
    if shared is some(both) {
      <span
        class="shared"
        style.left="{percent(both.from - scale.from)}%"
        style.width="{percent(both.minutes())}%"
      ></span>
    }
  </span>
}

// From the earliest start to the latest finish.
pub fn scale_for(team: [Person]) -> Hours {
  Hours {
    from: team.map(person => person.hours.from).min() else 0,
    to: team.map(person => person.hours.to).max() else 1,
  }
}
