import ./cabinet { Settings }

test "extra credits are counted against what's due for the amount, and the first peak is kept" {
  // For 2, 4, 6, 8 and 10, the coins buy 1, 2, 4, 5 and 6, where 0, 1, 2, 2 and 3 are due.
  payouts = Payouts([2], Settings { coin_units: [4], units_per_credit: 3, bonuses: [] }, 11)
  expect given_away(payouts, [Offer { price: 3, credits: 1 }], [4, 6]) == Giveaway {
    at_prices: [Extra { money: 4, credits: 1 }, Extra { money: 6, credits: 2 }],
    most: Extra { money: 8, credits: 3 },
  }
}
