import ./cabinet { Counter, Settings }

// The coins are a quarter and a two-dollar coin. Each pair is (quarters, credits).
fn card_for(settings: Settings, asked: [(Int, Int)]) -> List<(Int, Int)> {
  offers = asked.map(((price, credits)) => Offer { price, credits })
  price_card(Payouts([1, 8], settings, 40), offers)
    .map(line => (Int(line.price), Int(line.credits)))
}

const two_quarters = Settings { coin_units: [1, 8], units_per_credit: 2, bonuses: [] }

test "offers that are honored are kept, even one that's no bargain" {
  expect card_for(two_quarters, [(2, 1), (4, 2)]) == [(2, 1), (4, 2)]
}

test "a generous cabinet's card promises only what was asked" {
  expect card_for(two_quarters, [(4, 1)]) == [(4, 1)]
}

test "a break that the cabinet doesn't give is left off" {
  expect card_for(two_quarters, [(2, 1), (4, 3)]) == [(2, 1)]
}

test "a break that's partly given promises fewer credits" {
  settings = Settings { ..two_quarters, bonuses: [Counter { threshold: 8, credits: 1 }] }
  expect card_for(settings, [(2, 1), (8, 7)]) == [(2, 1), (8, 5)]
}

test "a price that buys nothing is raised" { expect card_for(two_quarters, [(1, 1)]) == [(2, 1)] }

test "a price has to hold for a player who pays it several times with one coin" {
  // Two quarters buy a credit, but the two-dollar coin buys only three.
  settings = Settings { ..two_quarters, coin_units: [1, 6] }
  expect card_for(settings, [(2, 1)]) == [(3, 1)]
}

test "a cabinet that swallows a coin can promise nothing" {
  expect card_for(Settings { ..two_quarters, coin_units: [0, 8] }, [(2, 1)]) == []
}

test "a raised price gives way to a better line, and the card stays in order" {
  bonus_only = Settings {
    ..two_quarters,
    units_per_credit: 4,
    bonuses: [Counter { threshold: 4, credits: 2 }],
  }

  expect card_for(bonus_only, [(2, 1), (4, 3)]) == [(4, 3)]
  expect card_for(two_quarters, [(1, 2), (2, 5)]) == [(2, 1), (4, 2)]
}
