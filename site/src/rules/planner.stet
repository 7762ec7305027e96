// Proposes a day's pairs. The search starts from a plan that keeps the rules, and only ever moves
// to a better one that keeps them too.
import time { Date }
import ./anchors { choose_anchors }
import ./boards { Board }
import ./continuity
import ./familiarity { strict_morning }
import ./merit { Merit }
import ./mornings { Morning }
import ./moves { Move, all_moves }
import ./people { PersonId }
import ./plans { Plan, Seat }
import ./seatings

// This keeps the page quick on a morning when some people can't be paired at all.
const max_detours = 40

pub fn propose(board: Board, date: Date) -> Plan {
  claim Morning(board, date).allows(result)
  claim continuity.spares_builders(board, Morning(board, date), result)

  morning = strict_morning(board, date)
  merit = Merit(board, date, morning.present)
  plan = climb(morning, merit)

  // Keeping a reviewer off a card can take a chain of moves, which the search may not find.
  has_reviewers_at_stake =
    not morning.reserved.is_empty() or merit.is_short_of_reviewers(morning.present)
  if not has_reviewers_at_stake or morning.present.size > seatings.max_people { return plan }
  best = seatings.best_plan(morning, merit)
  if merit.rate(best) > merit.rate(plan) and morning.allows(best) { best } else { plan }
}

fn climb(morning: Morning, merit: Merit) -> Plan {
  proved require morning.allows(morning.anchors)
  claim morning.allows(result)

  moves = all_moves(morning.present.map(person => person.id), merit.queue)
    .filter(move => match move {
      :pair_up(one, other, _) => morning.can_pair(one, other)
      else => true
    })

  var plan = copy morning.anchors
  loop {
    // The search never leaves the allowed plans.
    invariant morning.allows(plan)

    if improve(edit plan, moves, morning, merit) { continue }
    plan = with_another_pair(plan, moves, morning, merit) else return plan
  }
}

// Tries each move in turn, and keeps those that help. Returns whether any did.
fn improve(edit plan: Plan, moves: [Move], morning: Morning, merit: Merit) -> Bool {
  proved require morning.allows(plan)
  claim morning.allows(plan)

  first_rating = merit.rate(plan)
  var best = first_rating
  for move in moves {
    candidate = move.applied_to(plan)
    rating = merit.rate(candidate)
    if rating > best and morning.allows(candidate) { (plan, best) = (candidate, rating) }
  }

  best > first_rating
}

// Two people who can't pair with each other may still both get partners, if other pairs are split
// up for them. That takes several moves, none of which helps alone. So this goes through plans that
// leave different people out, until it finds one with more pairs.
fn with_another_pair(plan: Plan, moves: [Move], morning: Morning, merit: Merit) -> Plan? {
  claim if result is some(better) { morning.allows(better) }

  pairs = merit.rate(plan).pairs
  if pairs == morning.ceiling_on_pairs() { return none }

  var detours: List<Plan> = [plan], seen = Set.of([loose_ends(plan, morning)])
  for at in 0..max_detours {
    detour = copy (try detours.get(at))
    left_out = unpaired(detour, morning)
    for move in moves {
      if not move.involves_any(left_out, detour) { continue }
      moved = move.applied_to(detour)
      candidate_pairs = merit.rate(moved).pairs
      if candidate_pairs < pairs or not morning.shares_enough_hours(moved) { continue }
      candidate = with_anchors_restored(moved, morning)
      if not morning.allows(candidate) { continue }
      if candidate_pairs > pairs { return candidate }
      if seen.add(loose_ends(candidate, morning)) { detours.push(candidate) }
    }
  }

  none
}

// Leaves the pairs as they are, and puts the others on the cards that then need an anchor.
fn with_anchors_restored(take plan: Plan, morning: Morning) -> Plan {
  alone = unpaired(plan, morning)
  for person in alone { plan.place(person, none) }
  bare = morning.anchors.seats.map(seat => seat.card).filter(card => not plan.is_staffed(card))
  for seat in choose_anchors(bare, morning.familiar.filter(it => alone.has(it.person))).seats {
    plan.place(seat.person, seat.card)
  }

  plan
}

// Who has no partner, and which cards they anchor. Handing a card to its other possible anchor
// may leave the same people out, and yet free one of them to pair elsewhere.
fn loose_ends(plan: Plan, morning: Morning) -> (List<PersonId>, List<Seat>) {
  alone = unpaired(plan, morning)
  (alone, morning.familiar.filter(seat => alone.has(seat.person) and plan.seats.has(seat)))
}

fn unpaired(plan: Plan, morning: Morning) -> List<PersonId> {
  morning.present.map(person => person.id).filter(person => {
    card = plan.card_of(person) else return true
    plan.crew(card).size == 1
  })
}
