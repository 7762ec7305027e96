// The dialog that asks "Who built it?" whenever work is about to enter Review.
import extra/sortable
import widgets/dialog
import ../pairs/day
import ../rules/builders { BuildersAnswer, has_built }
import ../rules/cards { Card, CardId }
import ../rules/people { PersonId }
import ../shared/words
import ../state
import ./builder_choices { BuilderChoices }

// Asks the question, and then sends the card to Review with the answer. If it was dragged there,
// `move` says to where.
pub view SendToReview(card: Card, move: sortable.Move<CardId>?, on.close) {
  var edition = state.edition

  fn send(answer: BuildersAnswer) {
    state.submit(:enter_review(answer, move), @edition)
    on.close()
  }

  <BuildersQuestion key={card.id} card={card} on.answer={send(value)} on.cancel={on.close()}/>
}

// Only asks, and leaves its caller to save the answer. If the card is being merged into one that's
// in Review, that one is `kept`.
pub view BuildersQuestion(card: Card, kept: Card? = none, on.answer: BuildersAnswer, on.cancel) {
  var proposed = day.unconfirmed_crew(card.id)
  var ticks = Map.of(card.ticked_builders + @proposed, person => (person, true))

  live unrecorded = @proposed.filter(person => not has_built(state.board, person, card))
  live reserved: PersonId? = if kept?.reserved_reviewer is some(id) {
    id
  } else {
    state.board.card(card.id)?.reserved_reviewer
  }

  <dialog.AlertDialog aria-label="Who built it?" on.close={on.cancel()}>
    <form on.submit={on.answer(BuildersAnswer(state.board, card.id, @ticks))}>
      <h2>"Who built {card.title}?"</h2>
      if kept is some(other) {
        <p>"It's joining “{other.title}”, which is in Review and keeps its own builders."</p>
      }
      <BuilderChoices card={card} ticks={edit @ticks} reserved={@reserved}/>
      if not @unrecorded.is_empty() {
        <p class="notice">
          "Today's pairs aren't confirmed yet, but they have {words.names(state.board, @unrecorded)} on this card. Untick anyone who didn't build it."
        </p>
      }
      <footer>
        <button type="button" on.click={on.cancel()}>"Cancel"</button>
        <button class="primary">
          if kept is none { "Send to Review" } else { "Merge" }
        </button>
      </footer>
    </form>
  </dialog.AlertDialog>
}
