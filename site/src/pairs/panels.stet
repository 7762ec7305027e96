// What the team should see beside its pairs each morning.
import ../shared/badges { Face }
import ../shared/reviewer_line { ReservationLine, ReviewerLine }
import ../shared/words
import ../state

pub view Reviews() {
  <section class="panel" id="reviews">
    <h2>"Reviews"</h2>
    for review in state.open_reviews key review.card.id {
      <div class="entry">
        <b>{review.card.title}</b>
        <ReservationLine card={review.card}/>
        <ReviewerLine review={review}/>
      </div>
    }
    if state.open_reviews.is_empty() { <p class="muted">"No card is waiting for a review."</p> }
  </section>
}

pub view Risks() {
  live unknown = state.parts.filter(part => state.known.holders(part.id).is_empty())
  live risks = state.board.team().filter_map(person => {
    lost = state.parts.filter(part => state.known.is_lost_without(part.id, [person.id]))
    if lost.is_empty() { none } else { some((person, lost)) }
  })

  <section class="panel" id="risks">
    <h2>"If someone left"</h2>
    for (person, lost) in @risks key person.id {
      <div class="entry with-face">
        <Face person={person}/>
        <p>"Without {person.name}, nobody would know "<b>{words.any_of(lost)}</b>"."</p>
      </div>
    }
    if @risks.is_empty() { <p class="muted">"No part rests on just one person."</p> }
    if not @unknown.is_empty() {
      <p class="entry muted">"Nobody knows {words.any_of(@unknown)} as it is."</p>
    }
  </section>
}
