// The day's pairs, as they're proposed or as they were confirmed.
import icons { Icon }
import locale
import widgets/menus { Menu, MenuItem }
import ../shared/words
import ../state
import ./attendance { Attendance }
import ./day
import ./pair_card { PairCard }
import ./panels { Reviews, Risks }

pub view PairsScreen() {
  <header class="screen-head">
    <hgroup>
      <h1>{words.day(day.date)}</h1>
      <p id="day-status">{explain(day.status)}</p>
    </hgroup>
    <div class="row" tabindex="-1"><Buttons/></div>
  </header>
  <Attendance date={day.date}/>
  <div class="morning">
    <section class="stack" aria-label="Pairs">
      <Warnings/>
      <div class="pairs">
        for pairing in day.pairs key pairing.card.id { <PairCard pairing={pairing}/> }
      </div>
      if day.pairs.is_empty() { <p class="empty">{why_there_are_no_pairs()}</p> }
    </section>
    <aside class="panels"><Reviews/><Risks/></aside>
  </div>
}

table explain(status: day.Status) -> Str {
  :proposed  => "These pairs are proposed. Confirm them, and the day counts toward what people know."
  :confirmed => "These pairs are confirmed."
}

fn why_there_are_no_pairs() -> Text {
  if state.board.team().is_empty() {
    return "Add your programmers under Team, and pairs will appear here."
  }

  if day.morning.present.is_empty() { return "Nobody is in on this day." }
  "There's nothing to build. Add a card to Ready on the board."
}

view Buttons() {
  match day.status {
    :proposed => {
      if day.is_pairing_again {
        <button on.click={day.keep_confirmed_pairs()}>"Keep the earlier pairs"</button>
      }
      if day.is_adjusted { <button on.click={day.reset()}>"Drop my changes"</button> }
      <button class="primary" disabled={day.pairs.is_empty()} on.click={day.confirm()}>
        <Icon name={icons.check}/>"Confirm pairs"
      </button>
    }
    :confirmed => <Menu>
      view label() { "Change pairs"<Icon name={icons.chevron_down}/> }
      <MenuItem on.click={day.pair_again()}>"Pair again for the rest of the day"</MenuItem>
      <MenuItem on.click={day.take_back()}>"Take back these pairs"</MenuItem>
    </Menu>
  }
}

view Warnings() {
  live free = day.morning.present.filter(person => day.plan.card_of(person.id) is none)
  live waiting =
    state.board.cards.filter(card => card.is_in(:building) and not day.plan.is_staffed(card.id))

  if day.is_outdated {
    <p class="notice">
      "People or cards have changed since these pairs were confirmed."
      <button class="small" on.click={day.pair_again()}>"Pair again"</button>
    </p>
  }
  if day.pairs.is_empty() { return }
  if not @free.is_empty() {
    <p class="notice">"Without a card: {locale.list(@free.map(person => person.name))}"</p>
  }
  if not @waiting.is_empty() {
    <p class="notice">
      "In Building, with nobody on it: {locale.list(@waiting.map(card => card.title))}"
    </p>
  }
}
