// Everything that a team keeps: its people, its cards, and a record of who built what.
import json { Json }
import time { Date }
import ./cards { Card, CardId, Part, PartId }
import ./people { Person, PersonId }
import ./plans { Plan }

// Pairs that were confirmed. A day has several sessions if the team paired again partway through.
pub data Session is Json {
  date: Date,
  plan: Plan,
  // The cards that it took from Ready, which go back there if it's taken back.
  started: List<CardId> = [],
}

// Someone said on this date that they already knew a part.
pub data HeadStart is Json { person: PersonId, part: PartId, date: Date }

pub type DayCount = Int where 1 <= it <= 999, "Enter from 1 to 999 days."
pub type HourCount = Int where 1 <= it <= 23, "Enter from 1 to 23 hours."

pub data Settings is Json {
  half_life: DayCount = 60,
  days_to_know: DayCount = 3,
  least_shared_hours: HourCount = 3,
}

pub data Board is Json {
  people: List<Person> = [],
  parts: List<Part> = [],
  cards: List<Card> = [],        // The most urgent comes first.
  sessions: List<Session> = [],  // They're in the order in which they were confirmed.
  head_starts: List<HeadStart> = [],
  settings: Settings = Settings {},
  is_sample: Bool = false,
}

pub fn Board.team(self) -> List<Person> { @people.filter(person => not person.has_left) }

pub fn Board.person(self, id: PersonId) -> edit Person? { @people.first_where(it => it.id == id) }

pub fn Board.card(self, id: CardId) -> edit Card? { @cards.first_where(it => it.id == id) }

pub fn Board.name_of(self, id: PersonId) -> Text { @person(id)?.name else "Someone" }

pub fn Board.parts_of(self, card: Card) -> List<Part> {
  @parts.filter(part => card.parts.has(part.id))
}

// The pairs that were confirmed last for this date.
pub fn Board.plan_on(self, date: Date) -> Plan? {
  @sessions.last_where(session => session.date == date)?.plan
}

// Yesterday's pairs are the last that were recorded before this date, so Monday follows Friday.
pub fn Board.session_before(self, date: Date) -> Session? {
  spec today = date.day_number()
  claim (result is none) == every session in @sessions { session.day() >= today }
  claim if result is some(last) {
    @sessions.has(last)
      and last.day() < today
      and every other in @sessions { not (last.day() < other.day() < today) }
  }

  var latest: read Session? = none
  for session in @sessions {
    if session.day() >= date.day_number() { continue }
    if latest is some(found) and session.day() < found.day() { continue }
    latest = session
  }

  latest
}

fn Session.day(self) -> Int { @date.day_number() }

pub fn Board.has_built(self, person: PersonId, card: Card) -> Bool {
  card.other_builders.has(person) or @sessions.any(session => session.plan.is_on(person, card.id))
}

// Today, or else the next day that someone works, so that a weekend shows Monday's pairs.
pub fn Board.working_day(self, today: Date) -> Date {
  for ahead in 0..7 {
    date = today.plus_days(ahead) else break
    if @people.any(person => person.is_due(date)) { return date }
  }

  today
}
