// Estimates who knows each part of the product, from the days that they've spent on its cards.
import time { Date }
import ./boards { Board, Session, Settings }
import ./cards { Part, PartId }
import ./people { PersonId }

// A head start is worth this many times the days that it takes to know a part.
const head_start_factor = 3

pub type Knowledge { days: Map<(PersonId, PartId), F64>, team: List<PersonId>, settings: Settings }

// What a day's work still counts for, this many days later.
pub fn fading(age: Int, half_life: Int) -> F64 { 0.5.pow(F64(age) / F64(half_life)) }

// What the team knows on a date, counting the sessions up to and including it.
pub fn Knowledge.new(board: Board, date: Date) -> Knowledge {
  claim every id: PersonId {
    result.team.has(id) == any person in board.people { person.id == id and not person.has_left }
  }

  settings = board.settings
  parts_by_card = Map.of(board.cards, card => (card.id, card.parts))
  session_counts = count_sessions(board.sessions)
  var days = Map<(PersonId, PartId), F64>()
  for session in board.sessions {
    if session.date > date { continue }
    worth = fading(time.days_between(session.date, date), settings.half_life)

    // The page doesn't know the hour, so a day's sessions count equally, whoever was in them.
    share = worth / F64(session_counts[session.date])
    for seat in session.as_confirmed().seats {
      parts = parts_by_card.get(seat.card) else continue
      for part in parts { days.get_or_insert((seat.person, part), 0.0) += share }
    }
  }

  for start in board.head_starts {
    if start.date > date { continue }
    worth = fading(time.days_between(start.date, date), settings.half_life)
    days.get_or_insert((start.person, start.part), 0.0) += worth
      * F64(head_start_factor * settings.days_to_know)
  }

  Knowledge { days, team: board.team().map(person => person.id), settings }
}

fn count_sessions(sessions: [Session]) -> Map<Date, Int> {
  var counts = Map<Date, Int>()
  for session in sessions { counts.get_or_insert(session.date, 0) += 1 }
  counts
}

// Faded days, in tenths. Everything goes by this rounded figure, so that the page never shows 3.0
// for someone who falls short of 3.
pub fn Knowledge.tenths(self, person: PersonId, part: PartId) -> Int {
  days = @days.get((person, part)) else 0.0
  (days * 10.0).round().to_int() else panic("days are finite")
}

// How far they are toward knowing the part, from 0 to 100.
pub fn Knowledge.percent(self, person: PersonId, part: PartId) -> Int {
  min(100, @tenths(person, part) * 10 / @settings.days_to_know)
}

pub fn Knowledge.knows(self, person: PersonId, part: PartId) -> Bool {
  @tenths(person, part) >= @settings.days_to_know * 10
}

// The people on the team who know a part.
pub fn Knowledge.holders(self, part: PartId) -> List<PersonId> {
  @team.filter(person => @knows(person, part))
}

// Whether the team knows this part now, and wouldn't if these people left.
pub fn Knowledge.is_lost_without(self, part: PartId, leavers: [PersonId]) -> Bool {
  spec is_known = any person in @team { @knows(person, part) }
  spec stays_known = any person in @team { @knows(person, part) and not leavers.has(person) }
  claim result == (is_known and not stays_known)

  holders = @holders(part)
  not holders.is_empty() and holders.all(person => leavers.has(person))
}

// The parts that are worth listing. Days count even if whoever has them has left, since the team
// should see what it lost.
pub fn Knowledge.parts_in_use(self, board: Board) -> List<Part> {
  board.parts.filter(part => {
    board.cards.any(card => not card.is_removed and card.parts.has(part.id))
      or board.people.any(person => @tenths(person.id, part.id) > 0)
  })
}

// Of those who would stay, the one who has spent longest on the part, if any has.
pub fn Knowledge.runner_up(self, part: PartId, leavers: [PersonId]) -> PersonId? {
  stayers = @team.filter(person => not leavers.has(person) and @tenths(person, part) > 0)
  stayers.max_by(person => @tenths(person, part))
}
