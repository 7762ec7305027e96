// Everything that a team keeps: its people, its cards, and a record of who built what.
import json { Json }
import time { Date }
import ./cards { Card, CardId, Part, PartId }
import ./people { Person, PersonId }
import ./plans { Plan }

// Pairs that were confirmed. A day has several sessions if the team paired again partway through.
//
// A session can be read in two ways, which differ only once one of its cards has been merged away.
// Use `as_merged` to ask who has built a card, as the rules about builders and last pairs do. Use
// `as_confirmed()` to ask what happened that day, as Knowledge and the pairs on the screen do.
pub data Session {
  date: Date,
  // Who counts as having built which card. A merge moves a card's people to the one that stays.
  as_merged: Plan,
  // The cards that it took from Ready, which go back there if it's taken back, unless a later day
  // has built them.
  started: List<CardId> = [],
  // The pairs as they were confirmed, which are only saved apart once a merge has moved anyone.
  before_merges: Plan? = none,
}

// Saved boards and downloaded files have the name that this field began with.
pub Session is Json { as_merged as "plan" }

pub fn Session.new(date: Date, plan: Plan) -> Session { Session { date, as_merged: plan } }

// Who sat with whom, and on which card, whatever has been merged since.
pub fn Session.as_confirmed(self) -> read Plan { @before_merges else @as_merged }

pub fn Session.day(self) -> Int { @date.day_number() }

// Someone said on this date that they already knew a part.
pub data HeadStart is Json { person: PersonId, part: PartId, date: Date }

pub type DayCount = Int where 1 <= it <= 999, "Enter from 1 to 999 days."
pub type HourCount = Int where 1 <= it <= 23, "Enter from 1 to 23 hours."

pub data Settings is Json {
  half_life: DayCount = 60,
  days_to_know: DayCount = 3,
  least_shared_hours: HourCount = 3,
}

pub data Board is Json {
  people: List<Person> = [],
  parts: List<Part> = [],
  cards: List<Card> = [],        // The most urgent comes first.
  sessions: List<Session> = [],  // They're in the order in which they were confirmed.
  head_starts: List<HeadStart> = [],
  settings: Settings = Settings {},
  is_sample: Bool = false,
  // How many times the saved board has been cleared or replaced. Undo adds to it too.
  replacements: Int = 0,
  // The highest id of a person or a card that Undo has taken away. New ones are numbered above it.
  retired_id: Int = 0,
}

// Tells a board from those that were saved before it, on which its ids stood for other things. The
// sample also stands in for a board that's lost, whose count is lost with it.
pub type Edition { replacements: Int, is_sample: Bool }

pub fn Board.edition(self) -> Edition {
  Edition { replacements: @replacements, is_sample: @is_sample }
}

pub fn Board.replace_with(edit self, take other: Board) {
  self = Board { ..other, replacements: @replacements + 1 }
}

// For Undo and Redo within one edition. A form may still be open on a person or a card that goes.
pub fn Board.restore(edit self, take version: Board) {
  lost = @people.filter(it => version.person(it.id) is none).map(it => Int(it.id))
    + @cards.filter(it => version.card(it.id) is none).map(it => Int(it.id))
  retired_id = max(@retired_id, lost.max() else 0)
  self = Board { ..version, replacements: @replacements, retired_id }
}

pub spec fn Board.repeats_no_id(self) -> Bool {
  @people.all_distinct(it => it.id)
    and @cards.all_distinct(it => it.id)
    and @parts.all_distinct(it => it.id)
}

pub fn Board.has_distinct_ids(self) -> Bool {
  claim result == @repeats_no_id()

  are_distinct(@people.map(it => it.id))
    and are_distinct(@cards.map(it => it.id))
    and are_distinct(@parts.map(it => it.id))
}

pub fn are_distinct<Id: Key + Copy>(ids: [Id]) -> Bool { Set.of(ids).size == ids.size }

pub fn Board.team(self) -> List<Person> { @people.filter(person => not person.has_left) }

pub fn Board.person(self, id: PersonId) -> edit Person? { @people.first_where(it => it.id == id) }

pub fn Board.card(self, id: CardId) -> edit Card? { @cards.first_where(it => it.id == id) }

pub fn Board.name_of(self, id: PersonId) -> Text { @person(id)?.name else "Someone" }

pub fn Board.parts_of(self, card: Card) -> List<Part> {
  @parts.filter(part => card.parts.has(part.id))
}

pub fn Board.last_session_on(self, date: Date) -> read Session? {
  @sessions.last_where(session => session.date == date)
}

pub fn Board.is_confirmed(self, date: Date) -> Bool { @last_session_on(date) is not none }

// Whether one position in `sessions` was worked no earlier than another. A forgotten day may be
// confirmed late, so the dates count first.
pub spec fn Board.is_as_recent(self, at: Int, other: Int) -> Bool {
  (day, other_day) = (@sessions[at].day(), @sessions[other].day())
  day > other_day or (day == other_day and at >= other)
}

pub spec fn Board.is_earlier_build(self, at: Int, card: CardId, date: Date) -> Bool {
  0 <= at < @sessions.size
    and @sessions[at].day() < date.day_number()
    and any seat in @sessions[at].as_merged.seats { seat.card == card }
}

// Whether anyone who was on the card at this position in `sessions` is available on the date.
pub spec fn Board.has_someone_in(self, at: Int, card: CardId, date: Date) -> Bool {
  any person in @people {
    @sessions[at].as_merged.is_on(person.id, card) and person.is_available(date)
  }
}

// Whether this position in `sessions` has the card's last pair before the date. If the card had
// several pairs on its last day, that's the last of them that has someone in.
pub spec fn Board.is_last_build(self, at: Int, card: CardId, date: Date) -> Bool {
  @is_earlier_build(at, card, date) and every other in 0..@sessions.size {
    not @is_earlier_build(other, card, date) or @takes_precedence(at, other, card, date)
  }
}

pub spec fn Board.takes_precedence(self, at: Int, other: Int, card: CardId, date: Date) -> Bool {
  is_same_day = @sessions[at].day() == @sessions[other].day()
  if is_same_day and @has_someone_in(at, card, date) != @has_someone_in(other, card, date) {
    @has_someone_in(at, card, date)
  } else {
    @is_as_recent(at, other)
  }
}

pub spec fn Board.was_in_last_pair(self, person: PersonId, card: CardId, date: Date) -> Bool {
  any at in 0..@sessions.size {
    @is_last_build(at, card, date) and @sessions[at].as_merged.is_on(person, card)
  }
}

// Whether both cards were built before the date, and the first no longer ago than the other.
pub spec fn Board.was_built_as_recently(self, card: CardId, other: CardId, date: Date) -> Bool {
  @last_build(card, date) is some(at)
    and @last_build(other, date) is some(other_at)
    and @is_as_recent(at, other_at)
}

// Each card has a yesterday of its own, since a later session may have left it out.
pub fn Board.last_build(self, card: CardId, date: Date) -> Int? {
  claim every at in 0..@sessions.size { (result == at) == @is_last_build(at, card, date) }
  claim if result is some(at) { @is_last_build(at, card, date) }
  claim if result is none {
    every at in 0..@sessions.size { not @is_earlier_build(at, card, date) }
  }

  var latest: Int? = none
  for at, session in reverse @sessions {
    invariant if latest is some(found) { found >= at and @is_earlier_build(found, card, date) }
    invariant every seen in at..@sessions.size {
      if @is_earlier_build(seen, card, date) {
        latest is some(found) and @takes_precedence(found, seen, card, date)
      }
    }

    if latest is some(found) {
      later = @sessions[found]
      if session.date < later.date { continue }
      if session.date == later.date
          and (@could_keep(later.as_merged, card, date)
            or not @could_keep(session.as_merged, card, date)) {
        continue
      }
    }

    if session.date < date and session.as_merged.is_staffed(card) { latest = at }
  }

  latest
}

fn Board.could_keep(self, plan: Plan, card: CardId, date: Date) -> Bool {
  @people.any(person => plan.is_on(person.id, card) and person.is_available(date))
}

pub fn Board.last_pair(self, card: CardId, date: Date) -> List<PersonId> {
  claim every person: PersonId { result.has(person) == @was_in_last_pair(person, card, date) }

  at = @last_build(card, date) else return []
  @sessions[at].as_merged.crew(card)
}

// Today, or else the next day that someone works, so that a weekend shows Monday's pairs.
pub fn Board.working_day(self, today: Date) -> Date {
  for ahead in 0..7 {
    date = today.plus_days(ahead) else break
    if @people.any(person => person.is_due(date)) { return date }
  }

  today
}
