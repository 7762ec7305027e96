// The saved board, and the day that the page is planning.
import locale
import storage
import time { Date }
import ./rules/boards { Board }
import ./rules/sample { sample_board }

pub var calendar_day = local_day()

live saved = storage.slot("board", sample_board(@calendar_day))

pub live board = @saved.value

// On a day when nobody works, this is the next day that someone does.
pub live today = @board.working_day(@calendar_day)

// A board is often left open overnight, on a screen by the team's desks.
task follow_the_calendar {
  loop {
    await sleep(30s)
    @calendar_day = local_day()
  }
}

fn local_day() -> Date { locale.local_date(Clock.now()) else time.date(Clock.now()) }

pub fn change(make_change: pure fn(edit Board)) { @saved.change(make_change) }
