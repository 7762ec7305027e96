// How dates, hours and lists of names are written.
import locale
import time { Date, TimeOfDay }
import ../rules/boards { Board }
import ../rules/cards { Part }
import ../rules/people { Hours, MinuteOfDay, PersonId }

pub fn clock(minute: MinuteOfDay) -> Text { "{minute / 60}:{(minute % 60).zero_pad(2)}" }

pub fn hours(span: Hours) -> Text { "{clock(span.from)}–{clock(span.to)}" }

pub fn day(date: Date) -> Text {
  "{locale.date(date, :weekday)}, {locale.date(date, :month_and_day)}"
}

pub fn names(board: Board, ids: [PersonId]) -> Text {
  locale.list(ids.sorted_by(id => Int(id)).map(id => board.name_of(id)))
}

pub fn any_of(parts: [Part]) -> Text { locale.list(parts.map(part => part.name), :disjunction) }
