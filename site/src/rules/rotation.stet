// Who has paired with whom, and how long each person has been on their card.
import time { Date }
import ./boards { Board, Session }
import ./cards { CardId }
import ./people { PersonId }
import ./plans { Seat }

pub type Rotation {
  // Both maps hold distinct days, oldest first.
  together: Map<(PersonId, PersonId), List<Date>> = Map(),
  streaks: Map<Seat, List<Date>> = Map(),
}

// Counts the sessions up to and including this date.
pub fn Rotation.new(board: Board, date: Date) -> Rotation {
  var rotation = Rotation {}
  sessions = board.sessions.filter(session => session.date <= date)
  for session in sessions.sorted_by(it => it.date.day_number()) {
    rotation.note_partners(session)
    rotation.note_streaks(session)
  }

  rotation
}

// Two pairs whose cards were merged later never sat together, so this goes by the confirmed pairs.
fn Rotation.note_partners(edit self, session: Session) {
  pairs = session.as_confirmed()
  for seat in pairs.seats {
    for partner in pairs.crew(seat.card) {
      if partner == seat.person { continue }
      add_day(edit @together.get_or_insert((seat.person, partner), []), session.date)
    }
  }
}

// Merged cards are one card, so a streak on the one that went carries on to the one that stays. It
// also outlasts a session that had neither the person nor the card, such as a colleague's Saturday.
fn Rotation.note_streaks(edit self, session: Session) {
  plan = session.as_merged
  @streaks.retain((seat, _) => {
    is_untouched = plan.card_of(seat.person) is none and not plan.is_staffed(seat.card)
    is_untouched or plan.seats.has(seat)
  })

  for seat in plan.seats { add_day(edit @streaks.get_or_insert(seat, []), session.date) }
}

fn add_day(edit days: List<Date>, date: Date) {
  if days.last() != date { days.push(date) }
}

pub fn Rotation.days_together(self, one: PersonId, other: PersonId) -> List<Date> {
  @together.get((one, other)) else []
}

// How many recorded days in a row they've been on this card.
pub fn Rotation.streak(self, person: PersonId, card: CardId) -> Int {
  @streaks.get(Seat { person, card })?.size else 0
}
