// The saved board, and the day that the page is planning.
import locale
import storage
import time { Date }
import extra/undo
import widgets/toasts
import ./rules/boards { Board, Edition }
import ./rules/changes { Change }
import ./rules/files
import ./rules/knowledge { Knowledge }
import ./rules/reviews { propose_reviews }
import ./rules/sample { sample_board }

pub var calendar_day = local_day()

// Versions have the same origin unless the board was cleared or replaced between them.
data Version { board: Board, origin: Int }

var history = undo.History<Version>.new(max_steps: 50)
var origin = 0

// Undo would erase what another tab has done, so its changes clear the history.
live saved = storage.slot(
  "board",
  sample_board(@calendar_day),
  from_text: files.read_saved,
  on.outside_change: @history.clear(),
)

pub live board = @saved.value
pub live edition = @board.edition()
pub live is_unreadable = @saved.is_unreadable
pub live can_undo = @history.can_undo()
pub live can_redo = @history.can_redo()

// On a day when nobody works, this is the next day that someone does.
pub live today = @board.working_day(@calendar_day)

pub live known = Knowledge(@board, @today)
pub live parts = @known.parts_in_use(@board)
pub live open_reviews = propose_reviews(@board, @today)

// A board is often left open overnight, on a screen by the team's desks.
task follow_the_calendar {
  loop {
    await sleep(30s)
    check_the_calendar()
  }
}

// Undo and Redo reach only the day's own changes. The task may be late, so they check too.
fn check_the_calendar() {
  day = local_day()
  if day != @calendar_day { @history.clear() }
  @calendar_day = day
}

fn local_day() -> Date { locale.local_date(Clock.now()) else time.date(Clock.now()) }

// For a control that acts at once.
pub fn change(wanted: Change) { submit(wanted, @edition) }

// For a form or a question, which passes the edition that it was opened on.
pub fn submit(wanted: Change, seen: Edition) {
  check_the_calendar()
  before = @saved.change(newest => {
    unchanged = copy newest
    wanted.apply_to_edition(edit newest, seen)
    unchanged
  }) catch refusal {
    @saved.read_again()
    toasts.show(refusal.reason, kind: :warning)
    return
  }

  if before != @board { @history.record(Version { board: before, origin: @origin }) }
  if @edition != seen { @origin += 1 }
}

pub fn undo_change() {
  var version = current_version()
  if @history.undo(edit version) { restore(version) }
}

pub fn redo_change() {
  var version = current_version()
  if @history.redo(edit version) { restore(version) }
}

// Either of these checks may clear the history.
fn current_version() -> Version {
  check_the_calendar()
  @saved.read_again()
  Version { board: @board, origin: @origin }
}

fn restore(version: Version) {
  var restored = copy @board
  if version.origin == @origin {
    restored.restore(version.board)
  } else {
    restored.replace_with(version.board)
  }

  @origin = version.origin
  @saved.set(restored)
}
