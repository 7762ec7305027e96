import ./fixtures { ada, ben, filters, refunds }

test "placing someone takes them off the card that they had" {
  var plan = Plan()
  plan.place(ada, filters)
  plan.place(ben, filters)
  plan.place(ada, refunds)
  expect plan.crew(filters) == [ben] and plan.crew(refunds) == [ada]
}

test "swapping with someone who's free leaves the first one free" {
  var plan = Plan()
  plan.place(ada, filters)
  plan.swap(ada, ben)
  expect plan.crew(filters) == [ben] and plan.card_of(ada) is none
}

test "a saved plan can't be read if it has someone in two pairs" {
  sound = `{"seats":[{"person":1,"card":1},{"person":2,"card":2}]}`
  expect json.try_decode<Plan>(sound) is not none
  expect json.try_decode<Plan>(sound.replace(`"person":2`, `"person":1`)) is none
}
