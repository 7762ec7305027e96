// The people, with their hours and their time off.
import icons { Icon }
import locale
import messages
import widgets/dialog
import ../rules/people { Absence, Person }
import ../shared/badges { Face, HoursBar }
import ../shared/words
import ../state
import ./person_form { AbsenceForm, PersonForm }

pub view TeamScreen() {
  var is_adding = false

  // The forms are drawn here, so that they stay open if another tab clears the board.
  var editing: Person? = none
  var booking: Person? = none

  <header class="screen-head">
    <hgroup>
      <h1>"The team"</h1>
      <p>
        "Give everyone's hours on one clock. A pair has to share {state.board.settings.least_shared_hours} of them."
      </p>
    </hgroup>
    <button class="primary" on.click={@is_adding = true}>
      <Icon name={icons.plus}/>"Add a person"
    </button>
  </header>
  if state.board.people.is_empty() {
    <p class="empty">"Add your programmers, and then some cards."</p>
  }
  if @is_adding {
    <PersonForm key={0} person={none} on.close={@is_adding = false}/>
  }
  if @editing is some(person) {
    <PersonForm key={person.id} person={person} on.close={@editing = none}/>
  }
  if @booking is some(person) {
    <AbsenceForm key={person.id} person={person} on.close={@booking = none}/>
  }
  <div class="profiles">
    for person in state.board.people.sorted_by(it => it.has_left) {
      <Profile person={person} on.open={@editing = person} on.book={@booking = person}/>
    }
  </div>
}

view Profile(person: Person, on.open, on.book) {
  <article class="profile" class.struck={person.has_left}>
    <header>
      <Face person={person}/>
      <h2 class="name">{person.name}</h2>
      <button class="ghost icon" aria-label="Edit {person.name}" on.click={on.open()}>
        <Icon name={icons.pencil}/>
      </button>
    </header>
    <HoursBar person={person} scale={badges.scale_for(state.board.people)}/>
    <p class="schedule muted">
      "{words.hours(person.hours)} ·"
      for day in 1..=7 if person.weekdays.has(day) { " {locale.weekday_name(day, short: true)}" }
    </p>
    for at, absence in person.absences key at {
      if absence.last < state.today { continue }
      <p class="notice">
        "Away {dates(absence)}"
        <button
          class="link"
          aria-label="Cancel {person.name}'s time off, {dates(absence)}"
          on.click={state.change(:person(person.id, :cancel_absence(absence)))}
        >
          "Cancel"
        </button>
      </p>
    }
    <footer class="row">
      if person.has_left {
        <button
          class="small"
          aria-label="Bring back {person.name}"
          on.click={state.change(:person(person.id, :come_back))}
        >
          "Bring back"
        </button>
      } else {
        <button class="small" aria-label="Add time off for {person.name}" on.click={on.book()}>
          "Add time off"
        </button>
        <button
          class="small ghost"
          aria-label="Remove {person.name} from the team"
          on.click={state.change(:person(person.id, :leave))}
        >
          "Remove from team"
        </button>
      }
    </footer>
  </article>
}

fn dates(absence: Absence) -> Text {
  is_this_year = [absence.first, absence.last].all(date => date.year == state.calendar_day.year)
  style: messages.DateStyle = if is_this_year { :month_and_day } else { :medium }
  first = locale.date(absence.first, style)
  if absence.first == absence.last {
    first
  } else {
    "{first} to {locale.date(absence.last, style)}"
  }
}

pub view SampleNotice() {
  if state.board.is_sample {
    <p class="sample muted">
      "This is a sample team to play with. "
      <button class="link" on.click={clear_sample()}>"Clear it and start your own"</button>
    </p>
  }
}

action clear_sample() {
  skip if running

  edition = state.edition
  detail = "Every person, card and recorded day will go, including any that you've added."
  is_sure = await dialog.confirm(
    "Clear this board?",
    detail: detail,
    accept: "Clear everything",
    is_destructive: true,
  )
  if is_sure { state.submit(:clear_sample, edition) }
}
