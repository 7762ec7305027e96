// The saved board, and the day that the page is planning.
import locale
import storage
import time { Date }
import extra/undo
import ./rules/boards { Board }
import ./rules/changes { Change }
import ./rules/knowledge { Knowledge }
import ./rules/reviews { propose_reviews }
import ./rules/sample { sample_board }

pub var calendar_day = local_day()

var history = undo.History<Board>.new(max_steps: 50)

// Undo would erase what another tab has done, so its changes clear the history.
live saved = storage.slot("board", sample_board(@calendar_day), on.outside_change: @history.clear())

pub live board = @saved.value
pub live is_unreadable = @saved.is_unreadable
pub live can_undo = @history.can_undo()
pub live can_redo = @history.can_redo()

// On a day when nobody works, this is the next day that someone does.
pub live today = @board.working_day(@calendar_day)

pub live known = Knowledge(@board, @today)
pub live parts = @known.parts_in_use(@board)
pub live open_reviews = propose_reviews(@board, @today)

// A board is often left open overnight, on a screen by the team's desks.
task follow_the_calendar {
  loop {
    await sleep(30s)
    check_the_calendar()
  }
}

// Undo and Redo reach only the day's own changes. The task may be late, so they check too.
fn check_the_calendar() {
  day = local_day()
  if day != @calendar_day { @history.clear() }
  @calendar_day = day
}

fn local_day() -> Date { locale.local_date(Clock.now()) else time.date(Clock.now()) }

pub fn change(wanted: Change) {
  check_the_calendar()
  before = @saved.change(newest => {
    unchanged = copy newest
    wanted.apply(edit newest)
    unchanged
  })

  if before != @board { @history.record(before) }
}

pub fn undo_change() {
  check_the_calendar()
  @saved.read_again()
  var restored = copy @board
  if @history.undo(edit restored) { @saved.set(restored) }
}

pub fn redo_change() {
  check_the_calendar()
  @saved.read_again()
  var restored = copy @board
  if @history.redo(edit restored) { @saved.set(restored) }
}
