import icons { Icon }
import ../rules/pairings { Note, Pairing }
import ../shared/badges { Face, HoursBar, PartTags }
import ../shared/reviewer_line { ReservationLine }
import ../shared/words
import ../state
import ./day
import ./move_menu { MoveMenu }

pub view PairCard(pairing: Pairing) {
  live shared = match pairing.members {
    [one, other] => one.person.hours.shared_with(other.person.hours)
    else => none
  }

  live last_reviewers = day.last_reviewers(pairing.card)

  <article class="pair">
    <header>
      <h3>{pairing.card.title}</h3>
      <PartTags parts={state.board.parts_of(pairing.card)}/>
      if pairing.card.stage == :ready { <span class="tag good">"New from Ready"</span> }
    </header>
    for member in pairing.members key member.person.id {
      <div class="member">
        <Face person={member.person}/>
        <span class="who"><b>{member.person.name}</b>" "<RoleLabel role={member.role}/></span>
        <HoursBar
          person={member.person}
          scale={badges.scale_for(state.board.people)}
          shared={@shared}
        />
        if day.status == :proposed { <MoveMenu person={member.person}/> }
      </div>
    }
    if not day.is_closed and state.board.card(pairing.card.id) is some(card) {
      <ReservationLine card={card}/>
    }
    if not @last_reviewers.is_empty() {
      <p class="notice used-up">
        "This would leave no reviewer: only {words.names(state.board, @last_reviewers)} could still review it."
      </p>
    }
    <ul class="notes">
      for at, note in pairing.notes key at { <NoteLine note={note}/> }
      if @shared is some(hours) {
        <li><Icon name={icons.clock}/>"Together {words.hours(hours)}"</li>
      }
      if pairing.members.size == 1 { <li><Icon name={icons.user}/>"Working alone"</li> }
    </ul>
  </article>
}

view RoleLabel(role: pairings.Role) {
  <small class.anchor={role == :stays}>
    if role == :stays { <Icon name={icons.anchor}/> }
    {role.name}
  </small>
}

view NoteLine(note: Note) {
  match note {
    :spreads(part, teacher, learner) => <li class="spreads">
      <Icon name={icons.sprout}/>"{learner} learns {part}, which only {teacher} knows"
    </li>
    :teaches(part, teacher, learner) => <li>
      <Icon name={icons.book_open}/>"{learner} learns {part} from {teacher}"
    </li>
    :unfamiliar(part) => <li><Icon name={icons.compass}/>"Nobody on this card knows {part} yet"</li>
    :first_time_together => <li><Icon name={icons.sparkles}/>"First time as a pair"</li>
    :last_together(0) => <li><Icon name={icons.repeat}/>"Also paired earlier in the day"</li>
    :last_together(days) => <li>
      <Icon name={icons.repeat}/>"Last paired {days.with_noun("day", "days")} before"
    </li>
  }
}
