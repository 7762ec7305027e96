// Rates plans, so that the planner can choose among those that the rules allow. These are only
// preferences, and no mistake here can break a rule.
import time { Date }
import ./boards { Board }
import ./cards { Card, CardId, PartId }
import ./knowledge { Knowledge, fading }
import ./people { Person, PersonId, shared_minutes }
import ./plans { Plan }
import ./reservations { reservation_holder }
import ./reviews { possible_reviewers }
import ./rotation { Rotation }

const points_for_not_moving_midday = 5000
const points_for_knowing_the_parts = 400
const points_for_knowing_the_card = 300
const points_per_shared_hour = 15
const penalty_per_day_in_a_row = 80
const penalty_per_day_together = 500
const togetherness_half_life = 5

table points_for_learning(holders: Int) -> Int {
  0 or 1 => 200
  2      => 60
  else   => 15
}

// Ratings compare field by field, so no number of points is worth a pair, a more urgent card or a
// card's last reviewer. `reviewable` goes down by one for each card that's used up.
pub data Rating { pairs: Int = 0, urgency: Int = 0, reviewable: Int = 0, points: Int = 0 }
Rating is Ordered

// A plan's rating is the sum of its cards'.
pub fn Rating.plus(self, other: Rating) -> Rating {
  Rating {
    pairs: @pairs + other.pairs,
    urgency: @urgency + other.urgency,
    reviewable: @reviewable + other.reviewable,
    points: @points + other.points,
  }
}

pub type Merit {
  // The cards that could be built today, with the most urgent first.
  pub readonly queue: List<CardId>,
  // The possible reviewers of each card in the queue.
  reviewers: List<List<PersonId>>,
  // Someone who works alone is listed as their own partner.
  points: Map<(CardId, PersonId, PersonId), Int>,
  earlier_today: Plan,
}

pub fn Merit.new(board: Board, date: Date, present: [Person]) -> Merit {
  queue =
    board.cards.filter(card => card.is_in(:building)) + top_of_ready(board, date, present.size)

  past = Past { knowledge: Knowledge(board, date), rotation: Rotation(board, date), date }
  var points = Map<(CardId, PersonId, PersonId), Int>()
  reviewers = queue.map(card => possible_reviewers(board, card))
  for position, card in queue {
    builders = builders_among(present, reviewers[position])
    for one in present {
      for other in present {
        points[(card.id, one.id, other.id)] = if one.id == other.id {
          past.card_points(card, [one.id], builders)
        } else {
          past.card_points(card, [one.id, other.id], builders) + past.partner_points(one, other)
        }
      }
    }
  }

  Merit {
    queue: queue.map(card => card.id),
    reviewers,
    points,
    earlier_today: board.last_session_on(date)?.as_merged else Plan(),
  }
}

// Everyone who's in is on the team, and so has either built a card or could review it. Going by its
// possible reviewers saves a second search through all the sessions.
fn builders_among(present: [Person], reviewers: [PersonId]) -> List<PersonId> {
  present.map(person => person.id).filter(id => not reviewers.has(id))
}

// Enough of Ready for everyone to have a card, so that a long backlog doesn't slow the search. That
// takes as many cards as there are people, counting only those that a pair is sure to be allowed.
fn top_of_ready(board: Board, date: Date, people: Int) -> List<Card> {
  var top = List<Card>(), fresh = FreshCards {}
  for card in board.cards {
    if not card.is_in(:ready) { continue }
    if fresh.fewest_open_to_a_pair() == people { break }
    top.push(card)

    // One that was built before may have to wait for its last pair, so it isn't counted.
    if board.last_build(card.id, date) is none { fresh.add(reservation_holder(board, card)) }
  }

  top
}

// Counts the cards that have no last pair, and how many of them each person is reserved to review.
type FreshCards { total: Int = 0, reserved: Map<PersonId, Int> = Map() }

fn FreshCards.add(edit self, reviewer: PersonId?) {
  @total += 1
  if reviewer is some(person) { @reserved.get_or_insert(person, 0) += 1 }
}

// A pair can't take a card that either of them is reserved for, so the two people with the most
// reservations have the least choice. If Ada has 3 of 10 cards, Ben 2 and Cy 1, Ada and Ben have 5.
fn FreshCards.fewest_open_to_a_pair(self) -> Int {
  var counts = @reserved.values().sorted()
  most = counts.pop() else 0
  second_most = counts.pop() else 0
  @total - most - second_most
}

pub fn Merit.rate(self, plan: Plan) -> Rating {
  unmoved = plan.seats.count(seat => @earlier_today.seats.has(seat))
  var rating = Rating { points: unmoved * points_for_not_moving_midday }
  for position, card in @queue {
    first = plan.seats.first_where(seat => seat.card == card) else continue
    last = plan.seats.last_where(seat => seat.card == card) else continue
    if first != last { rating.pairs += 1 }
    rating.urgency += @queue.size - position
    if are_last_reviewers(first.person, last.person, @reviewers[position]) {
      rating.reviewable -= 1
    }

    rating.points += @points[(card, first.person, last.person)]
  }

  rating
}

// Whether one pair of these people would be enough to use up some card.
pub fn Merit.is_short_of_reviewers(self, present: [Person]) -> Bool {
  @reviewers.any(ids => 1 <= ids.size <= 2 and ids.all(id => present.any(it => it.id == id)))
}

fn are_last_reviewers(one: PersonId, other: PersonId, reviewers: [PersonId]) -> Bool {
  not reviewers.is_empty() and reviewers.all(id => id == one or id == other)
}

type Past { knowledge: Knowledge, rotation: Rotation, date: Date }

// How well these people suit the card.
fn Past.card_points(self, card: Card, crew: [PersonId], builders: [PersonId]) -> Int {
  var points = card.parts.sum(part => {
    @familiarity_points(part, crew) / card.parts.size + @learning_points(part, crew)
  })

  if crew.any(person => builders.has(person)) { points += points_for_knowing_the_card }
  points - penalty_per_day_in_a_row * crew.sum(person => @rotation.streak(person, card.id))
}

fn Past.familiarity_points(self, part: PartId, crew: [PersonId]) -> Int {
  best = crew.map(person => @knowledge.percent(person, part)).max() else 0
  points_for_knowing_the_parts * best / 100
}

// Learning counts for more if few know the part, if the learner is nearly there, and above all if
// their partner can teach it.
fn Past.learning_points(self, part: PartId, crew: [PersonId]) -> Int {
  learners = crew.filter(person => not @knowledge.knows(person, part))
  progress = learners.map(person => @knowledge.percent(person, part)).max() else return 0
  points = points_for_learning(@knowledge.holders(part).size) * (100 + progress / 2) / 100
  if learners.size < crew.size { 2 * points } else { points }
}

// How well these two suit each other, whatever the card.
fn Past.partner_points(self, one: Person, other: Person) -> Int {
  togetherness = @rotation.days_together(one.id, other.id).sum(day => {
    fading(time.days_between(day, @date), togetherness_half_life)
  })

  penalty =
    (togetherness * F64(penalty_per_day_together)).round().to_int() else panic("it's finite")
  shared_minutes(one, other) * points_per_shared_hour / 60 - penalty
}
