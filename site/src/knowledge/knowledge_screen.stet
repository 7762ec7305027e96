// Who knows each part, and what would be lost if some of them left.
import fields
import extra/data_table
import ../rules/cards { PartId }
import ../rules/people { PersonId }
import ../shared/badges { Face }
import ../shared/words
import ../state

data Row { id: Int, name: Text, holders: Int }
pub Row is fields.Fields

pub view KnowledgeScreen() {
  var picked = List<PersonId>()
  live leavers = state.board.team().map(person => person.id).filter(id => @picked.has(id))
  live settings = state.board.settings

  <header class="screen-head">
    <hgroup>
      <h1>"Who knows what"</h1>
      <p>
        "Days spent on each part, which halve every {@settings.half_life} days. It takes {@settings.days_to_know} to know a part."
      </p>
    </hgroup>
  </header>
  <div class="people-row">
    <span class="muted">"What if they left?"</span>
    for person in state.board.team() {
      is_picked = @picked.has(person.id)
      <button
        class="person-chip"
        class.struck={is_picked}
        aria-label="Without {person.name}"
        aria-pressed={is_picked}
        on.click={
          if is_picked { @picked.retain(id => id != person.id) } else { @picked.push(person.id) }
        }
      >
        <Face person={person}/><span class="name">{person.name}</span>
      </button>
    }
  </div>
  <div class="stack">
    if not @leavers.is_empty() { <Losses leavers={@leavers}/> }
    <Grid leavers={@leavers}/>
  </div>
}

view Losses(leavers: [PersonId]) {
  live lost = state.parts.filter(part => state.known.is_lost_without(part.id, leavers))

  for part in @lost {
    <p class="notice loss">
      "{part.name} would be left unfamiliar. "
      match state.known.runner_up(part.id, leavers) {
        some(id) => "{state.board.name_of(id)} is closest to knowing it."
        none => "Nobody else has any days on it."
      }
    </p>
  }
  if @lost.is_empty() {
    <p class="notice good">"No part would be lost without {words.names(state.board, leavers)}."</p>
  }
}

view Grid(leavers: [PersonId]) {
  live rows = state.parts.map(part => Row {
    id: Int(part.id),
    name: part.name,
    holders: state.known.holders(part.id).count(id => not leavers.has(id)),
  })

  live columns = [data_table.column("name", "Part"), data_table.column("holders", "Known by")]
    + state.board.team().map(
      person => data_table.column("{Int(person.id)}", person.name, width: 100, has_data: false)
    )
  live table = data_table.table(@rows, row => "{row.id}", @columns, is_paged: false)

  <data_table.Table
    table={@table}
    label="Days on each part"
    class="pin-first knowledge"
    style.--people={state.board.team().size}
    cards={false}
    empty="Name some parts on your cards, and they'll appear here."
  >
    view cell(row, field) {
      if field.to_int() is some(id) {
        <Days person={PersonId(id)} part={PartId(row.id)} is_leaving={leavers.has(PersonId(id))}/>
      } else if field == "holders" {
        <span class="tag holders" class.loss={row.holders == 0} class.risk={row.holders == 1}>
          if row.holders == 0 { "nobody" } else { {row.holders.with_noun("person", "people")} }
        </span>
      } else {
        <b>{row.name}</b>
      }
    }
  </data_table.Table>
}

view Days(person: PersonId, part: PartId, is_leaving: Bool) {
  live tenths = state.known.tenths(person, part)

  <span
    class="days"
    class.knows={state.known.knows(person, part)}
    class.leaving={is_leaving}
    style.--filled="{state.known.percent(person, part)}%"
  >
    if @tenths == 0 { "–" } else { "{@tenths / 10}.{@tenths % 10}" }
  </span>
}
