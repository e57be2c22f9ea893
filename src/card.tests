import ./cabinet { Counter, Settings }
import ./everyday { everyday }
import ./helpers { settings_of }
import ./mixes { Count, Positive }
import ./model { ModelSheet }
import ./printed { check_card }
import ./tiny { Tiny }

fn pairs(card: [Offer]) -> List<(Int, Int)> {
  card.map(line => (Int(line.price), Int(line.credits)))
}

// The coins are a quarter and a two-dollar coin. Each pair is (quarters, credits).
fn card_for(settings: Settings, asked: [(Int, Int)]) -> List<(Int, Int)> {
  offers = asked.map(((price, credits)) => Offer { price, credits })
  pairs(price_card(Payouts([1, 8], settings, 40), offers))
}

const two_quarters = Settings { coin_units: [1, 8], units_per_credit: 2, bonuses: [] }

test "offers that are honored are kept, even one that's no bargain" {
  expect card_for(two_quarters, [(2, 1), (4, 2)]) == [(2, 1), (4, 2)]
}

test "a generous cabinet's card promises only what was asked" {
  expect card_for(two_quarters, [(4, 1)]) == [(4, 1)]
}

test "a break that the cabinet doesn't give is left off" {
  expect card_for(two_quarters, [(2, 1), (4, 3)]) == [(2, 1)]
}

test "a break that's partly given promises fewer credits" {
  settings = Settings { ..two_quarters, bonuses: [Counter { threshold: 8, credits: 1 }] }
  expect card_for(settings, [(2, 1), (8, 7)]) == [(2, 1), (8, 5)]
}

test "a price that buys nothing is raised" { expect card_for(two_quarters, [(1, 1)]) == [(2, 1)] }

test "a price has to hold for a player who pays it several times with one coin" {
  // Two quarters buy a credit, but the two-dollar coin buys only three.
  settings = Settings { ..two_quarters, coin_units: [1, 6] }
  expect card_for(settings, [(2, 1)]) == [(3, 1)]
}

test "a cabinet that swallows a coin can promise nothing" {
  expect card_for(Settings { ..two_quarters, coin_units: [0, 8] }, [(2, 1)]) == []
}

test "a raised price gives way to a better line, and the card stays in order" {
  bonus_only = Settings {
    ..two_quarters,
    units_per_credit: 4,
    bonuses: [Counter { threshold: 4, credits: 2 }],
  }

  expect card_for(bonus_only, [(2, 1), (4, 3)]) == [(4, 3)]
}

test "a raised price is left off when a cheaper line, paid twice, gives as much or more" {
  expect card_for(two_quarters, [(1, 2), (2, 5)]) == [(2, 1)]

  // Every four quarters buy two credits. The first price is raised to 3 for eight quarters.
  in_pairs = Settings {
    ..two_quarters,
    units_per_credit: 4,
    bonuses: [Counter { threshold: 4, credits: 1 }],
  }

  expect card_for(in_pairs, [(1, 3)]) == [(8, 3)]
  expect card_for(in_pairs, [(1, 3), (4, 12)]) == [(4, 2)]
}

test "a price that's raised to one that was asked for is listed once" {
  expect card_for(two_quarters, [(1, 1), (2, 1)]) == [(2, 1)]
}

// A credit takes two units. Coins are (value, units), and lines are (money, credits).
fn each_coin(coins: [(Int, Int)], card: [(Int, Int)], limit: Size = 40) -> List<(Int, Int)> {
  settings = Settings { ..two_quarters, coin_units: coins.map(coin => Count(coin.1)) }
  payouts = Payouts(coins.map(coin => Positive(coin.0)), settings, limit)
  pairs(with_coin_lines(payouts, card.map(((price, credits)) => Offer { price, credits })))
}

test "each coin that buys a credit gets a line, cheapest first, even if it's no bargain" {
  expect each_coin([(20, 20), (1, 1), (4, 4)], [(2, 1), (8, 4)])
    == [(2, 1), (4, 2), (8, 4), (20, 10)]
}

test "a generous coin's line shows all that it buys, unless its amount has a line already" {
  expect each_coin([(1, 2), (4, 8), (8, 16)], [(4, 1)]) == [(1, 1), (4, 1), (8, 8)]
}

test "coins of one value share a line, with the fewest credits that they buy" {
  expect each_coin([(4, 4), (4, 4)], [(2, 1)]) == [(2, 1), (4, 2)]
  expect each_coin([(4, 6), (4, 4), (4, 8)], [(2, 1)]) == [(2, 1), (4, 2)]
  expect each_coin([(4, 2), (4, 1)], [(8, 1)]) == [(8, 1)]
}

test "a card with no prices gets no coins" { expect each_coin([(4, 4)], []) == [] }

test "a coin gets no line that its change, or a larger coin, wouldn't honor" {
  expect each_coin([(1, 1), (4, 6)], [(2, 1)]) == [(2, 1)]
  expect each_coin([(4, 6), (8, 8)], [(2, 1)]) == [(2, 1), (8, 4)]
}

test "a coin gets no line that would promise too much along with a price" {
  // 2 credits for 3 would hold by itself, but with 1 for 2 it promises 3 for the coin of 5.
  expect each_coin([(3, 4), (5, 4)], [(2, 1)], limit: 5) == [(2, 1), (5, 2)]
}

test "of two coins' lines that can't both be honored, the cheaper stays" {
  // Together they would promise 5 credits for the coin of 7, which buys 4.
  expect each_coin([(4, 6), (3, 4), (7, 8)], [(7, 4)], limit: 7) == [(3, 2), (7, 4)]
  expect each_coin([(4, 6), (7, 8)], [(7, 4)], limit: 7) == [(4, 3), (7, 4)]
}

// Far-off settings weaken more lines than the closest do, so this tries some from all over the
// ranges.
fn check_every_card(sheet: ModelSheet, max_cards: Size) {
  offers = sheet.prices.map(((price, credits)) => Offer { price, credits })
  machines = sheet.machines()
  for machine in machines.chunks(machines.size.ceil_div(max_cards)).map(chunk => chunk[0]) {
    payouts =
      Payouts(sheet.coins.map(coin => Positive(coin.value)), settings_of(machine), sheet.limit)
    card = price_card(payouts, offers)
    check_card(sheet, sheet.outcomes(machine), pairs(card))
    expect pairs(with_coin_lines(payouts, card)) == sheet.each_coin_card(machine, pairs(card))
  }
}

test "a tiny sheet's cards keep the rules" (tiny: Tiny) { check_every_card(tiny.sheet(), 50) }

test "an everyday sheet's cards keep the rules" (seed: u32) { check_every_card(everyday(seed), 20) }
