// The day's pairs, as they're proposed or as they were confirmed.
import locale
import ../rules/plans { Seat }
import ../state
import ./attendance { Attendance }
import ./day
import ./day_header { DayHeader }
import ./pair_card { PairCard }
import ./panels { Reviews, Risks }

pub view PairsScreen() {
  <DayHeader/>
  if not day.is_closed { <Attendance date={day.date}/> }
  <div class="morning">
    <section class="stack" aria-label="Pairs">
      if day.is_today or day.status != :confirmed { <Warnings/> }
      <div class="pairs">
        for pairing in day.pairs key pairing.card.id { <PairCard pairing={pairing}/> }
      </div>
      if day.pairs.is_empty() { <p class="empty">{why_there_are_no_pairs()}</p> }
    </section>
    if day.is_today { <aside class="panels"><Reviews/><Risks/></aside> }
  </div>
}

fn why_there_are_no_pairs() -> Text {
  if day.status == :unrecorded { return "No pairs were confirmed on this day." }
  if state.board.team().is_empty() {
    return "Add your programmers under Team, and pairs will appear here."
  }

  if day.morning.present.is_empty() { return "Nobody is in on this day." }
  if not day.costs.cardless.is_empty() {
    return "There's nothing else to build. Add a card to Ready, or release a reviewer."
  }

  "There's nothing to build. Add a card to Ready on the board."
}

view Warnings() {
  live free = day.morning.present.filter(person => {
    day.plan.card_of(person.id) is none and not day.costs.cardless.any(it => it.person == person.id)
  })

  live waiting =
    state.board.cards.filter(card => card.is_in(:building) and not day.plan.is_staffed(card.id))

  if day.is_outdated {
    <p class="notice">
      "People or cards have changed since these pairs were confirmed."
      <button class="small" on.click={day.pair_again()}>"Pair again"</button>
    </p>
  }
  if day.status != :unrecorded { <ReservationCosts/> }
  if day.pairs.is_empty() { return }
  if day.is_draft_set_aside {
    <p class="notice">"Your changes by hand no longer fit the day, so this is a fresh proposal."</p>
  }
  if not @free.is_empty() {
    <p class="notice">"Without a card: {locale.list(@free.map(person => person.name))}"</p>
  }
  if not @waiting.is_empty() {
    <p class="notice">
      "In Building, with nobody on it: {locale.list(@waiting.map(card => card.title))}"
    </p>
  }
  for it in day.withheld key (it.card.id, it.person.id) {
    <p class="notice">
      "{it.card.title} goes without {it.person.name}, "
      if it.kept_by is some(id) and state.board.card(id) is some(other) {
        "who's staying on {other.title}."
      } else {
        "who isn't in these pairs."
      }
    </p>
  }
}

view ReservationCosts() {
  for person in day.morning.present {
    titles = day.costs.cardless.filter(it => it.person == person.id).map(title_of)
    if titles.is_empty() { continue }
    <p class="notice cost">
      "{person.name} has no card because they're reserved to review {locale.list(titles)}."
    </p>
  }
  if not day.costs.pairless.is_empty() {
    kept_off = day.costs.pairless.map(it => "{state.board.name_of(it.person)} off {title_of(it)}")
    <p class="notice cost">
      "There are fewer pairs because reservations keep {locale.list(kept_off)}."
    </p>
  }
}

fn title_of(seat: Seat) -> Text {
  state.board.card(seat.card)?.title else panic("it's an open card")
}
