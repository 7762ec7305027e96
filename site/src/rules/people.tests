import ./fixtures { march, small_board }

fn ada() -> Person { small_board().people[0] }

fn days_in(person: Person) -> List<Int> {
  List.filled_by(9, index => index + 1).filter(day => person.is_available(march(day)))
}

test "someone is available on their weekdays, outside their absences, until they leave" {
  expect days_in(ada()) == [1, 2, 3, 4, 5, 8, 9]
  expect days_in(Person { ..ada(), weekdays: [2, 7] }) == [2, 7, 9]
  holiday = Absence { first: march(3), last: march(8) }
  expect days_in(Person { ..ada(), absences: [holiday] }) == [1, 2, 9]
  expect days_in(Person { ..ada(), has_left: true }).is_empty()
}

test "coming in for one day of a holiday leaves the rest of it" {
  day = each(2, 3, 4)
  var person = Person { ..ada(), absences: [Absence { first: march(2), last: march(4) }] }
  person.mark_back(march(day))
  expect days_in(person) == [1, day, 5, 8, 9]
}

test "being marked away twice is one absence" {
  var person = ada()
  person.mark_away(march(2))
  person.mark_away(march(2))
  expect person.absences == [Absence { first: march(2), last: march(2) }]
}

test "hours that only touch aren't shared" {
  late = Person { ..ada(), hours: Hours { from: 14 * 60 + 30, to: 22 * 60 } }
  night = Person { ..ada(), hours: Hours { from: 17 * 60, to: 23 * 60 } }
  expect shared_minutes(ada(), late) == 150
  expect shared_minutes(ada(), night) == 0
}
