import ./fixtures { ada, ben, cy, di, filters, plan_of, receipts, refunds }

fn seats(pairs: [(PersonId, CardId)]) -> List<Seat> {
  pairs.map(((person, card)) => Seat { person, card })
}

test "a pair that built two cards is split between them" {
  familiar = seats([(ada, receipts), (ben, receipts), (ada, refunds), (ben, refunds)])
  plan = choose_anchors([receipts, refunds], familiar)
  expect plan.crew(receipts).size == 1 and plan.crew(refunds).size == 1
}

test "anchors make way along a chain, so that a card with one choice gets it" {
  familiar = seats([(ada, refunds), (ben, refunds), (ben, filters), (cy, filters), (ada, receipts)])
  plan = choose_anchors([refunds, filters, receipts], familiar)
  expect [ada, ben, cy, di].map(person => plan.card_of(person))
    == [receipts, refunds, filters, none]
}

test "when two cards need the same person, the earlier in the list has them" {
  familiar = seats([(ada, refunds), (ada, filters), (di, receipts)])
  expect choose_anchors([filters, refunds, receipts], familiar)
    == plan_of([(ada, filters), (di, receipts)])
}
