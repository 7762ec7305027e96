import extra/sortable
import widgets/dialog
import ../pairs/day
import ../rules/cards { Card, CardId }
import ../rules/edits { Handover }
import ../shared/words
import ../state
import ./builder_choices { BuilderChoices }

// Asks who built a card before it enters Review. If it was dragged there, `move` says to where.
pub view ReviewQuestion(card: Card, move: sortable.Move<CardId>?, on.close) {
  var edition = state.edition
  var proposed = day.unconfirmed_crew(card.id)
  var ticks = Map.of(card.other_builders + @proposed, person => (person, true))

  live unrecorded = @proposed.filter(person => not state.board.has_built(person, card))

  fn accept() {
    state.submit(:enter_review(Handover(state.board, card.id, @ticks), move), @edition)
    on.close()
  }

  <dialog.AlertDialog aria-label="Who built it?" on.close={on.close()}>
    <form on.submit={accept()}>
      <h2>"Who built {card.title}?"</h2>
      <BuilderChoices
        card={card}
        ticks={edit @ticks}
        reserved={state.board.card(card.id)?.asked_reviewer}
      />
      if not @unrecorded.is_empty() {
        <p class="notice">
          "Today's pairs aren't confirmed yet, but they have {words.names(state.board, @unrecorded)} on this card. Untick anyone who didn't build it."
        </p>
      }
      <footer>
        <button type="button" on.click={on.close()}>"Cancel"</button>
        <button class="primary">"Send to Review"</button>
      </footer>
    </form>
  </dialog.AlertDialog>
}
