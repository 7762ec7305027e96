// The changes that the page's forms make. Each one changes only what its form shows, so it doesn't
// undo what has happened to the rest since the form was opened.
import time { Date }
import unicode
import ./boards { Board, HeadStart }
import ./cards { Card, CardId, Part, PartId }
import ./people { Person, PersonId }

pub fn is_same_name(one: Str, other: Str) -> Bool {
  unicode.name_key(one) == unicode.name_key(other)
}

// Finds each part by its name, and adds those that are new.
fn parts_named(edit board: Board, names: [Text]) -> List<PartId> {
  var ids = List<PartId>()
  for name in names {
    found = board.parts.first_where(part => is_same_name(part.name, name))?.id
    id = found else PartId(next_number(board.parts.map(part => Int(part.id))))
    if found is none { board.parts.push(Part { id, name: unicode.trim(name) }) }
    if not ids.has(id) { ids.push(id) }
  }

  ids
}

fn next_number(used: [Int]) -> Int { (used.max() else 0) + 1 }

pub fn rename_part(edit board: Board, id: PartId, name: Str) {
  if edit board.parts.first_where(it => it.id == id) is some(part) {
    part.name = unicode.trim(name)
  }
}

pub fn remove_part(edit board: Board, id: PartId) {
  board.parts.retain(part => part.id != id)
  board.head_starts.retain(start => start.part != id)
  for edit card in board.cards { card.parts.retain(part => part != id) }
}

pub data CardEntry {
  title: Text,
  parts: List<Text>,
  // Only the builders' boxes that were clicked, and whether each was left ticked.
  ticks: Map<PersonId, Bool> = Map(),
}

// With no id, this adds a card at the bottom of Ready.
pub fn save_card(edit board: Board, existing: CardId?, entry: CardEntry) {
  id = existing else CardId(next_number(board.cards.map(card => Int(card.id))))
  if board.card(id) is none { board.cards.push(Card { id, title: "" }) }
  parts = parts_named(edit board, entry.parts)
  if edit board.card(id) is some(card) {
    card.title = unicode.trim(entry.title)
    card.parts = parts
    card.other_builders.retain(person => entry.ticks.get(person) != false)
    for person, is_ticked in entry.ticks {
      if is_ticked and not card.other_builders.has(person) { card.other_builders.push(person) }
    }
  }
}

pub data PersonEntry {
  name: Text,
  hours: people.Hours,
  weekdays: List<Int>,
  already_knows: List<Text>,
}

// With no id, this adds someone to the team.
pub fn save_person(edit board: Board, existing: PersonId?, entry: PersonEntry, today: Date) {
  id = existing else PersonId(next_number(board.people.map(person => Int(person.id))))
  if board.person(id) is none { board.people.push(Person { id, name: "" }) }
  if edit board.person(id) is some(person) {
    person.name = unicode.trim(entry.name)
    person.hours = entry.hours
    person.weekdays = entry.weekdays.sorted()
  }

  known = parts_named(edit board, entry.already_knows)
  set_head_starts(edit board.head_starts, id, known, today)
}

// A head start that they already had keeps its date, so that it goes on fading.
fn set_head_starts(edit starts: List<HeadStart>, person: PersonId, parts: [PartId], date: Date) {
  starts.retain(start => start.person != person or parts.has(start.part))
  for part in parts {
    if not starts.any(start => start.person == person and start.part == part) {
      starts.push(HeadStart { person, part, date })
    }
  }
}
