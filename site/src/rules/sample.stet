// A made-up team, two weeks into building a ferry company's booking site.
import time { Date }
import ./boards { Board, Session }
import ./cards { CardId, Stage }
import ./edits { CardEntry, PersonEntry }
import ./people { Absence, Hours }
import ./plans { Plan }

// Each has a name, the hours at which they start and finish, and the parts that they came knowing.
const team: List<(Text, Int, Int, List<Text>)> = [
  ("Amara", 9, 17, ["Payments", "Booking"]),
  ("Bruno", 9, 17, ["Booking", "Accounts"]),
  ("Chen", 7, 15, ["Timetables", "Accounts"]),
  ("Dalia", 9, 17, ["Mobile app", "Booking"]),
  ("Emeka", 10, 18, ["Emails"]),
  ("Freya", 13, 21, ["Mobile app", "Accounts"]),
  ("Gus", 8, 16, ["Booking"]),
  ("Hana", 9, 17, []),
  ("Ivo", 9, 17, ["Accounts"]),
]

const backlog: List<(Text, Stage, List<Text>)> = [
  ("Sign in with a passkey", :done, ["Accounts"]),
  ("Choose a cabin from the deck plan", :done, ["Booking"]),
  ("Boarding pass in the phone's wallet", :done, ["Mobile app"]),
  ("Reminder on the eve of sailing", :review, ["Emails"]),
  ("Refund part of a booking", :building, ["Payments", "Booking"]),
  ("Shift sailings with the tides", :building, ["Timetables"]),
  ("Show tickets without a signal", :building, ["Mobile app"]),
  ("Warn passengers of storm delays", :ready, ["Emails", "Accounts"]),
  ("Monthly report for the harbor", :ready, ["Reports"]),
  ("Pay with a gift card", :ready, ["Payments"]),
  ("Bring a bicycle or a dog", :ready, ["Booking"]),
]

// Each row is a weekday, and the last is the one before today. "1BI" means that Bruno and Ivo built
// the first card.
const diary: List<Text> = [
  "1BI 2AG 3DF",
  "1IC 2GH 3FE",
  "1CG 2HB 3ED",
  "1GF 2BA 3DH",
  "1FI 2AC 3HB 4EG",
  "2CD 3BF 4GI",
  "2DG 3FA 4IE",
  "4IH 7DF",
  "4IB 5AH 6CE 7FG",
  "4IE 5AB 6CH 7GD",
]

pub fn sample_board(today: Date) -> Board {
  var board = Board { is_sample: true }
  for (name, from, to, already_knows) in team {
    hours = Hours { from: from * 60, to: to * 60 }
    entry = PersonEntry { name, hours, weekdays: [1, 2, 3, 4, 5], already_knows }
    edits.save_person(edit board, none, entry, shifted(today, -35))
  }

  for at, (title, stage, parts) in backlog {
    edits.save_card(edit board, none, CardEntry { title, parts })
    board.cards[at].stage = stage
  }

  var date = board.working_day(today)
  board.people[team.size - 1].absences.push(Absence { first: date, last: shifted(date, 2) })
  for row in diary.reversed() {
    date = shifted(date, if date.weekday() == 1 { -3 } else { -1 })
    board.sessions.insert(0, Session(date, read_row(row)))
  }

  board
}

fn read_row(row: Str) -> Plan {
  var plan = Plan()
  for pair in row.split(' ') {
    for initial in pair.bytes[1..] {
      plan.place(people.PersonId(Int(initial - 'A') + 1), CardId(Int(pair[0] - '0')))
    }
  }

  plan
}

fn shifted(date: Date, days: Int) -> Date {
  date.plus_days(days) else panic("the clock is at the end of the calendar")
}
