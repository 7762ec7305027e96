// The day's pairs, as they're proposed or as they were confirmed.
import ../rules/pairings
import ../rules/planner
import ../shared/words
import ../state
import ./pair_card { PairCard }

pub view PairsScreen() {
  live plan = planner.propose(state.board, state.today)

  <header class="screen-head"><h1>{words.day(state.today)}</h1></header>
  <div class="pairs">
    for pairing in pairings.describe(state.board, state.today, @plan) key pairing.card.id {
      <PairCard pairing={pairing}/>
    }
  </div>
}
