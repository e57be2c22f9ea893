test "money left over from one price counts toward the next" {
  offers = [Offer { price: 2, credits: 1 }, Offer { price: 4, credits: 3 }]
  expect credits_due(offers, 8) == [0, 0, 1, 1, 3, 3, 4, 4, 6]
}

test "the best basket needn't have the largest offer" {
  offers = [Offer { price: 3, credits: 5 }, Offer { price: 2, credits: 3 }]
  expect credits_due(offers, 6) == [0, 0, 3, 5, 6, 8, 10]
}

test "with no offers nothing is due" { expect credits_due([], 2) == [0, 0, 0] }
