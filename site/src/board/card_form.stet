import icons { Icon }
import unicode
import widgets/dialog
import widgets/menus { Menu, MenuItem }
import ../rules/builders { BuildersAnswer }
import ../rules/cards { Card }
import ../rules/edits { CardEntry, Opened }
import ../rules/merges { Merge, merge_targets }
import ../rules/people { PersonId }
import ../shared/parts_field { PartsField }
import ../state
import ./builder_choices { BuilderChoices, is_ticked }
import ./builders_question { BuildersQuestion }

// With no card, this is the form for a new one. A stray click outside doesn't close it.
pub view CardForm(card: Card?, on.close) {
  var edition = state.edition
  var opened = card.map(it => Opened { id: it.id, shown: entry_for(it) })
  var entry = @opened?.shown else CardEntry { title: "", parts: [] }
  var asking: (Card, Card)? = none  // The card that goes and the one that stays.
  var answer: BuildersAnswer? = none

  live possible =
    state.board.team().map(it => it.id).filter(id => not is_ticked(card, @entry.ticks, id))

  fn save() {
    state.submit(:save_card(@opened, @entry), @edition)
    on.close()
  }

  fn remove(id: cards.CardId) {
    state.submit(:card(id, :remove), @edition)
    on.close()
  }

  action ask_to_merge(gone: Card, kept: Card) {
    skip if running

    is_sure = await dialog.confirm(
      "Merge “{gone.title}” into “{kept.title}”?",
      detail: "“{kept.title}” stays, and gains the parts and builders of “{gone.title}”, which leaves the board. Edits on this form won't be saved.",
      accept: "Merge",
    )
    if not is_sure { return }
    merge = Merge { gone: gone.id, kept: kept.id }
    if merge.enters_review(state.board) {
      @asking = (state.board.card(gone.id) else gone, state.board.card(kept.id) else kept)
      await until @asking is none
      if @answer is none { return }
    }

    state.submit(:merge_cards(merge, @answer), @edition)
    await on.close()
  }

  <dialog.AlertDialog aria-label="Card" on.close={on.close()}>
    <form on.submit={save()}>
      <h2>
        if card is none { "New card" } else { "Edit card" }
      </h2>
      <label>"Title" <input value={edit @entry.title} autofocus/></label>
      <PartsField
        label="Parts of the product"
        hint="Pick a part, or type a new one and press Enter."
        names={edit @entry.parts}
      />
      <BuilderChoices
        card={card}
        ticks={edit @entry.ticks}
        reserved={if card?.stage == :done { none } else { @entry.reviewer }}
      />
      if card?.is_open() != false {
        <ReviewerField possible={@possible} chosen={edit @entry.reviewer}/>
      }
      if card is some(existing) {
        <MergeMenu card={existing.id} on.pick={ask_to_merge(existing, value)}/>
      }
      <footer>
        if card is some(existing) {
          <button type="button" class="ghost danger" on.click={remove(existing.id)}>
            "Remove card"
          </button>
        }
        <button type="button" class="end" on.click={on.close()}>"Cancel"</button>
        <button class="primary" disabled={unicode.trim(@entry.title).is_empty()}>"Save"</button>
      </footer>
    </form>
  </dialog.AlertDialog>
  if @asking is some((gone, kept)) {
    <BuildersQuestion
      key={gone.id}
      card={gone}
      kept={kept}
      on.answer={(@answer, @asking) = (value, none)}
      on.cancel={@asking = none}
    />
  }
}

// A void reservation is listed while it's chosen, so that it can be left as it is.
view ReviewerField(possible: [PersonId], edit chosen: PersonId?) {
  <div class="field">
    <label for="reviewer">"Reserved reviewer"</label>
    <select id="reviewer" value={edit @chosen}>
      <option value="">"Nobody"</option>
      for id in possible {
        <option value="{Int(id)}">{state.board.name_of(id)}</option>
      }
      if @chosen is some(id) and not possible.has(id) {
        <option value="{Int(id)}">"{state.board.name_of(id)} (void)"</option>
      }
    </select>
    <small class="muted">"They're kept off this card, even if that costs a pair."</small>
  </div>
}

view MergeMenu(card: cards.CardId, on.pick: Card) {
  live targets = merge_targets(state.board, card)

  if @targets.is_empty() { return }
  <div>
    <Menu>
      view label() { <Icon name={icons.merge}/>"Merge into another card" }
      for target in @targets {
        <MenuItem
          aria-label={target.title}
          aria-description={target.stage.title}
          on.click={on.pick(target)}
        >
          {target.title}" "<small class="end">{target.stage.title}</small>
        </MenuItem>
      }
    </Menu>
  </div>
}

fn entry_for(card: Card) -> CardEntry {
  parts = state.board.parts_of(card).map(part => part.name)
  CardEntry { title: card.title, parts, reviewer: card.reserved_reviewer }
}
