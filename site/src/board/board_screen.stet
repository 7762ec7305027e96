// The cards, in a column for each stage.
import icons { Icon }
import extra/sortable
import ../rules/builders { has_built }
import ../rules/cards { Card, CardId, Stage }
import ../shared/badges { Face, PartTags }
import ../shared/reviewer_line { LastReviewer, ReservationLine, ReviewerLine }
import ../shared/words
import ../state
import ./card_form { CardForm }
import ./builders_question { SendToReview }

pub view BoardScreen() {
  var is_adding = false
  var editing: Card? = none
  var entering_review: (Card, sortable.Move<CardId>?)? = none

  live lists = Stage.all.map(stage => state.board.cards.filter(card => card.is_in(stage)))
  live lanes =
    sortable.board(@lists, card => card.id, card => card.title, on.move: move_card(value))

  fn move_card(move: sortable.Move<CardId>) {
    stage = Stage.all[move.to.list]
    card = state.board.card(move.id) else return
    if stage == :review and card.stage != :review {
      @entering_review = (card, move)
    } else {
      state.change(:drag_card(move, stage))
    }
  }

  fn send_card(card: Card, stage: Stage) {
    if stage == :review {
      @entering_review = (card, none)
    } else {
      state.change(:card(card.id, :send_to(stage)))
    }
  }

  <header class="screen-head">
    <hgroup>
      <h1>"The board"</h1>
      <p>"Drag cards from stage to stage. Free pairs take them from the top of Ready."</p>
    </hgroup>
    <button class="primary" on.click={@is_adding = true}>
      <Icon name={icons.plus}/>"Add a card"
    </button>
  </header>
  <div class="lanes" tabindex="-1">
    for at, stage in Stage.all key stage {
      <section class="lane lane-{stage.name}">
        <h2>"{stage.title} "<small>"{@lists[at].size}"</small></h2>
        <sortable.Column board={@lanes} index={at} label={stage.title}>
          view row(card) {
            <Ticket card={card} on.open={@editing = card} on.send={send_card(card, value)}/>
          }
        </sortable.Column>
      </section>
    }
  </div>
  if @is_adding {
    <CardForm key={0} card={none} on.close={@is_adding = false}/>
  }
  if @editing is some(card) {
    <CardForm key={card.id} card={card} on.close={@editing = none}/>
  }
  if @entering_review is some((card, move)) {
    <SendToReview key={card.id} card={card} move={move} on.close={@entering_review = none}/>
  }
}

view Ticket(card: Card, on.open, on.send: Stage) {
  live crew = state.board.last_session_on(state.today)?.as_confirmed().crew(card.id) else []
  live builders = state.board.people.filter(person => has_built(state.board, person.id, card))

  <div class="ticket">
    <h3>{card.title}</h3>
    <PartTags parts={state.board.parts_of(card)}/>
    if card.stage == :building and not @crew.is_empty() {
      <small class="crew">"Today: {words.names(state.board, @crew)}"</small>
    }
    <ReservationLine card={card}/>
    if card.is_open() { <LastReviewer card={card}/> }
    if state.open_reviews.first_where(it => it.card.id == card.id) is some(review) {
      <ReviewerLine review={review}/>
    }
    <footer>
      if not @builders.is_empty() {
        label = "Built by {words.names(state.board, @builders.map(person => person.id))}"
        <span class="builders" role="img" aria-label={label} data-tip={label}>
          for person in @builders { <Face person={person}/> }
        </span>
      }
      <button
        class="ghost icon small"
        aria-label="Edit {card.title}"
        data-tip="Edit"
        on.click={on.open()}
      >
        <Icon name={icons.pencil}/>
      </button>
      if Stage.all.get(Int(card.stage) + 1) is some(next) {
        <button
          class="ghost icon small"
          aria-label="Send {card.title} to {next.title}"
          data-tip="Send to {next.title}"
          on.click={on.send(next)}
        >
          <Icon name={icons.arrow_right}/>
        </button>
      }
    </footer>
  </div>
}
