// The programmers, and when each of them works.
import json { Json }
import time { Date }

pub type PersonId = distinct Int

pub type MinuteOfDay = Int where 0 <= it < 24 * 60

// Everyone's hours are on one clock, whichever time zone they live in.
pub data Hours is Json { from: MinuteOfDay, to: MinuteOfDay } where from < to

pub data Absence is Json { first: Date, last: Date }

pub data Person is Json {
  key id: PersonId,
  name: Text,
  hours: Hours = Hours { from: 9 * 60, to: 17 * 60 },
  weekdays: List<Int> = [1, 2, 3, 4, 5],  // Monday is 1.
  absences: List<Absence> = [],
  has_left: Bool = false,
}

pub fn Hours.minutes(self) -> Int { @to - @from }

pub fn Hours.shared_with(self, other: Hours) -> Hours? {
  claim every minute: Int {
    (result is some(both) and both.from <= minute < both.to)
      == (@from <= minute < @to and other.from <= minute < other.to)
  }

  (from, to) = (max(@from, other.from), min(@to, other.to))
  if from < to { Hours { from, to } } else { none }
}

pub fn shared_minutes(one: Person, other: Person) -> Int {
  one.hours.shared_with(other.hours)?.minutes() else 0
}

pub fn Absence.covers(self, date: Date) -> Bool { @first <= date <= @last }

// Whether this is one of the days of the week that they work.
pub fn Person.is_due(self, date: Date) -> Bool { not @has_left and @weekdays.has(date.weekday()) }

pub fn Person.is_available(self, date: Date) -> Bool {
  spec is_off = any absence in @absences { absence.first <= date <= absence.last }
  claim result == (not @has_left and @weekdays.has(date.weekday()) and not is_off)

  @is_due(date) and not @absences.any(absence => absence.covers(date))
}

pub fn Person.mark_away(edit self, date: Date) {
  if @is_available(date) { @absences.push(Absence { first: date, last: date }) }
}

// Takes one day out of their absences, and leaves the days on either side of it.
pub fn Person.mark_back(edit self, date: Date) {
  @absences = @absences.flat_map(absence => absence.without(date))
}

fn Absence.without(self, date: Date) -> List<Absence> {
  if not @covers(date) { return [self] }

  var rest = List<Absence>()
  if @first < date and date.plus_days(-1) is some(last) { rest.push(Absence { ..self, last }) }
  if date < @last and date.plus_days(1) is some(first) { rest.push(Absence { ..self, first }) }
  rest
}
