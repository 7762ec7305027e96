import unicode
import widgets/dialog
import ../rules/cards { Card }
import ../rules/edits { CardEntry, Opened }
import ../shared/parts_field { PartsField }
import ../state
import ./builder_choices { BuilderChoices }

// With no card, this is the form for a new one. A stray click outside doesn't close it.
pub view CardForm(card: Card?, on.close) {
  var edition = state.edition
  var opened = card.map(it => Opened { id: it.id, shown: entry_for(it) })
  var entry = @opened?.shown else CardEntry { title: "", parts: [] }

  fn save() {
    state.submit(:save_card(@opened, @entry), @edition)
    on.close()
  }

  fn remove(id: cards.CardId) {
    state.submit(:card(id, :remove), @edition)
    on.close()
  }

  <dialog.AlertDialog aria-label="Card" on.close={on.close()}>
    <form on.submit={save()}>
      <h2>
        if card is none { "New card" } else { "Edit card" }
      </h2>
      <label>"Title" <input value={edit @entry.title} autofocus/></label>
      <PartsField
        label="Parts of the product"
        hint="Pick a part, or type a new one and press Enter."
        names={edit @entry.parts}
      />
      <BuilderChoices card={card} ticks={edit @entry.ticks}/>
      <footer>
        if card is some(existing) {
          <button type="button" class="ghost danger" on.click={remove(existing.id)}>
            "Remove card"
          </button>
        }
        <button type="button" class="end" on.click={on.close()}>"Cancel"</button>
        <button class="primary" disabled={unicode.trim(@entry.title).is_empty()}>"Save"</button>
      </footer>
    </form>
  </dialog.AlertDialog>
}

fn entry_for(card: Card) -> CardEntry {
  CardEntry { title: card.title, parts: state.board.parts_of(card).map(part => part.name) }
}
