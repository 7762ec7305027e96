// The changes that the page's forms make. Each one changes only what was edited in its form, so it
// doesn't undo what has happened to the rest since the form was opened.
import time { Date }
import unicode
import ./boards { Board, HeadStart }
import ./builders { keeps_tick, save_ticks }
import ./cards { Card, CardId, Part, PartId }
import ./people { Person, PersonId }

pub fn is_same_name(one: Str, other: Str) -> Bool {
  unicode.name_key(one) == unicode.name_key(other)
}

// Finds each part by its name, and adds those that are new.
fn parts_named(edit board: Board, names: [Text]) -> List<PartId> {
  claim if old board.parts.all_distinct(it => it.id) { board.parts.all_distinct(it => it.id) }

  var ids = List<PartId>()
  for name in names {
    found = board.parts.first_where(part => is_same_name(part.name, name))?.id
    id = found else PartId(next_number(board.parts.map(part => Int(part.id))))
    if found is none { board.parts.push(Part { id, name: unicode.trim(name) }) }
    if not ids.has(id) { ids.push(id) }
  }

  ids
}

fn next_number(used: [Int], retired: Int = 0) -> Int { max(used.max() else 0, retired) + 1 }

// The card or the person that a form was opened on, and what the form showed then.
pub data Opened<Id, Entry> { id: Id, shown: Entry }

// Adds what the form added and drops what it dropped, and leaves the rest as it is now.
fn apply_list_edits<T: Equal + Copy + Owned>(edit items: List<T>, shown: [T], entered: [T]) {
  claim every item: T {
    is_untouched = shown.has(item) == entered.has(item)
    items.has(item) == if is_untouched { (old items).has(item) } else { entered.has(item) }
  }

  items.retain(item => entered.has(item) or not shown.has(item))
  items.append(entered.filter(item => not shown.has(item) and not items.has(item)))
}

pub data CardEntry {
  title: Text,
  parts: List<Text>,
  // Only the builders' boxes that were clicked, and whether each was left ticked.
  ticks: Map<PersonId, Bool> = Map(),
  reviewer: PersonId? = none,
}

// If no card was opened, this adds one at the bottom of Ready.
pub fn save_card(edit board: Board, opened: Opened<CardId, CardEntry>?, entry: CardEntry) {
  claim every card in old board.cards {
    any now in board.cards {
      now.id == card.id and every person: PersonId {
        keeps_tick(card, now, person)
          or (opened?.id == card.id and entry.ticks.get(person) == false)
      }
    }
  }

  id = opened?.id else CardId(next_number(board.cards.map(card => Int(card.id)), board.retired_id))
  is_new = board.card(id) is none
  if is_new { board.cards.push(Card { id, title: "" }) }

  shown: read CardEntry? = if is_new { none } else { opened?.shown }
  shown_parts = parts_named(edit board, shown?.parts else [])
  parts = parts_named(edit board, entry.parts)
  if edit board.card(id) is some(card) {
    if entry.title != shown?.title { card.title = unicode.trim(entry.title) }
    apply_list_edits(edit card.parts, shown_parts, parts)
    save_ticks(edit card, entry.ticks)
    if entry.reviewer != shown?.reviewer { card.reserved_reviewer = entry.reviewer }
  }
}

pub data PersonEntry {
  name: Text,
  hours: people.Hours,
  weekdays: List<Int>,
  already_knows: List<Text>,
}

// If nobody was opened, this adds someone to the team.
pub fn save_person(
  edit board: Board,
  opened: Opened<PersonId, PersonEntry>?,
  entry: PersonEntry,
  today: Date,
) {
  claim identical(board.cards, old board.cards)

  id = opened?.id
    else PersonId(next_number(board.people.map(person => Int(person.id)), board.retired_id))
  is_new = board.person(id) is none
  if is_new { board.people.push(Person { id, name: "", weekdays: [] }) }

  shown: read PersonEntry? = if is_new { none } else { opened?.shown }
  if edit board.person(id) is some(person) {
    if entry.name != shown?.name { person.name = unicode.trim(entry.name) }
    if entry.hours != shown?.hours { person.hours = entry.hours }
    apply_list_edits(edit person.weekdays, shown?.weekdays else [], entry.weekdays)
    person.weekdays.sort()
  }

  shown_parts = parts_named(edit board, shown?.already_knows else [])
  parts = parts_named(edit board, entry.already_knows)
  var known = board.head_starts.filter(start => start.person == id).map(start => start.part)
  apply_list_edits(edit known, shown_parts, parts)
  set_head_starts(edit board.head_starts, id, known, today)
}

// A head start that they already had keeps its date, so that it goes on fading.
fn set_head_starts(edit starts: List<HeadStart>, person: PersonId, parts: [PartId], date: Date) {
  starts.retain(start => start.person != person or parts.has(start.part))
  for part in parts {
    if not starts.any(start => start.person == person and start.part == part) {
      starts.push(HeadStart { person, part, date })
    }
  }
}
