import locale
import time { Date }
import unicode
import widgets/dialog
import ../rules/edits { Opened, PersonEntry }
import ../rules/people { Absence, Hours, MinuteOfDay, Person }
import ../shared/parts_field { PartsField }
import ../shared/words
import ../state

// With no person, this is the form for someone new.
pub view PersonForm(person: Person?, on.close) {
  var edition = state.edition
  var opened = person.map(it => Opened { id: it.id, shown: entry_for(it) })
  var name: Text = person?.name else ""
  var from: MinuteOfDay = person?.hours.from else 540
  var to: MinuteOfDay = person?.hours.to else 1020
  var weekdays: List<Int> = person?.weekdays else [1, 2, 3, 4, 5]
  var parts: List<Text> = @opened?.shown.already_knows else []

  live is_taken =
    state.board.people.any(it => it.id != person?.id and edits.is_same_name(it.name, @name))

  fn save() {
    if @from >= @to { return }
    entry = PersonEntry {
      name: @name,
      hours: Hours { from: @from, to: @to },
      weekdays: @weekdays,
      already_knows: @parts,
    }

    state.submit(:save_person(@opened, entry, state.calendar_day), @edition)
    on.close()
  }

  <dialog.AlertDialog aria-label="Person" on.close={on.close()}>
    <form on.submit={save()}>
      <h2>
        if person is none { "New person" } else { "Edit person" }
      </h2>
      <label>"Name" <input value={edit @name} autofocus/></label>
      if @is_taken { <p class="notice">"Someone already has that name."</p> }
      <div class="row">
        <TimeField label="Starts" minute={edit @from}/>
        <TimeField label="Finishes" minute={edit @to}/>
      </div>
      if @from >= @to {
        <p class="notice">"They have to start before they finish."</p>
      }
      <fieldset class="choices">
        <legend>"Works on"</legend>
        for day in 1..=7 {
          <label>
            <input
              type="checkbox"
              checked={@weekdays.has(day)}
              on.change={
                if checked { @weekdays.push(day) } else { @weekdays.retain(it => it != day) }
              }
            />
            {locale.weekday_name(day, short: true)}
          </label>
        }
      </fieldset>
      <PartsField
        label="Already knows"
        hint="Parts that they learned away from this board. That fades too."
        names={edit @parts}
      />
      <footer>
        <button type="button" on.click={on.close()}>"Cancel"</button>
        <button
          class="primary"
          disabled={unicode.trim(@name).is_empty() or @is_taken or @from >= @to}
        >
          "Save"
        </button>
      </footer>
    </form>
  </dialog.AlertDialog>
}

fn entry_for(person: Person) -> PersonEntry {
  starts = state.board.head_starts.filter(start => start.person == person.id)
  known = state.board.parts.filter(part => starts.any(start => start.part == part.id))
  PersonEntry {
    name: person.name,
    hours: person.hours,
    weekdays: person.weekdays,
    already_knows: known.map(part => part.name),
  }
}

view TimeField(label: Str, edit minute: MinuteOfDay) {
  <label>
    {label}
    <select value={edit @minute}>
      for half_hours in 0..48 {
        <option value="{half_hours * 30}">{words.clock(half_hours * 30)}</option>
      }
    </select>
  </label>
}

pub view AbsenceForm(person: Person, on.close) {
  var edition = state.edition
  var first: Date? = state.today
  var last: Date? = state.today

  live absence: Absence? = if @first is some(from) and @last is some(to) and from <= to {
    Absence { first: from, last: to }
  } else {
    none
  }

  fn save() {
    added = @absence else return
    state.submit(:person(person.id, :add_absence(added)), @edition)
    on.close()
  }

  <dialog.AlertDialog aria-label="Time off" on.close={on.close()}>
    <form on.submit={save()}>
      <h2>"Time off for {person.name}"</h2>
      <label>"First day" <input type="date" value={edit @first}/></label>
      <label>"Last day" <input type="date" value={edit @last}/></label>
      if @absence is none {
        <p class="notice">"Choose a first day, and a last one that isn't before it."</p>
      }
      <footer>
        <button type="button" on.click={on.close()}>"Cancel"</button>
        <button class="primary" disabled={@absence is none}>"Save"</button>
      </footer>
    </form>
  </dialog.AlertDialog>
}
