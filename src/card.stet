// Writes a price card that the cabinet is sure to honor.
part proofs/card

import ./cabinet { bought }
import ./mixes { total }
import ./payouts { Payouts, some_coins_buy_least, spread_covers_every_sequence }
import ./prices { Basket, Offer, affords, credits_due, honors, matches_each }
import ./sheet { Sheet }
import ./terms { is_exact }

// Whatever coins a player drops, up to the limit, they get at least the credits of any combination
// of the card's lines that their money covers.
pub spec fn is_honest(payouts: Payouts, card: [Offer]) -> Bool {
  every coins: List<Size> {
    if total(payouts.values, coins) <= payouts.limit {
      honors(card, total(payouts.values, coins), bought(payouts.settings, coins))
    }
  }
}

pub spec fn is_asked_or_weaker(line: Offer, offers: [Offer]) -> Bool {
  any offer in offers { line.price >= offer.price and line.credits <= offer.credits }
}

// The card has the offer, unless the cabinet couldn't honor it along with the card's lines. It also
// gives as many of the offer's credits, at its price, as the cabinet could honor along with them.
pub spec fn keeps_what_it_can(payouts: Payouts, card: [Offer], offer: Offer) -> Bool {
  (card.has(offer) or not is_honest(payouts, card + [offer])) and every line: Offer {
    if line.price == offer.price
        and line.credits <= offer.credits
        and is_honest(payouts, card + [line]) {
      affords(card, line.price, line.credits)
    }
  }
}

// Keeps each offer that the cabinet honors along with the earlier ones, and otherwise weakens it.
pub fn price_card(payouts: Payouts, offers: [Offer]) -> List<Offer> {
  claim result.is_empty() or is_honest(payouts, result)
  claim every line in result { is_asked_or_weaker(line, offers) }
  claim every offer in offers { keeps_what_it_can(payouts, result, offer) }
  claim if is_honest(payouts, offers) {
    every offer in offers { result.has(offer) }
  }

  var lines = List<Offer>()
  for at, offer in offers {
    invariant every done in offers[..at] { keeps_what_it_can(payouts, lines, done) }
    invariant lines.is_empty() or is_honest(payouts, lines)
    invariant every line in lines { is_asked_or_weaker(line, offers) }

    line = nearest_line(payouts, lines, offer) else continue
    proof prices.affords_each_offer(lines + [line])
    prove every done in offers[..at] { keeps_what_it_can(payouts, lines + [line], done) } by {
      still_keeps(payouts, lines, lines + [line], done)
    }

    lines.push(line)
  }

  card = tidied(lines, offers)
  proof prices.affords_each_offer(lines)
  proof promising_less_is_honest(payouts, card, lines)
  prove every offer in offers { keeps_what_it_can(payouts, card, offer) } by {
    still_keeps(payouts, lines, card, offer)
  }

  prove every offer in offers {
    if is_honest(payouts, offers) { card.has(offer) }
  } by {
    keeps_an_honored_list(payouts, card, offers, offer)
  }

  card
}

// Weakened offers can arrive out of order, and later lines can leave one with nothing to add. An
// offer that's kept as it was asked for stays, even if it's no bargain.
fn tidied(lines: [Offer], offers: [Offer]) -> List<Offer> {
  claim every line in result { lines.has(line) }
  claim every line in lines {
    if offers.has(line) { result.has(line) }
  }

  claim matches_each(result, lines)

  in_order = lines.sorted_by(line => (line.price, -line.credits))
  var card = List<Offer>()
  for at, line in in_order {
    invariant matches_each(card, in_order[..at])

    proof prices.affords_each_offer(card)
    if card.has(line) { continue }
    if offers.has(line) or adds_to(card, line) {
      proof prices.affords_each_offer(card + [line])
      proof prices.matches_every_basket(card + [line], card)
      card.push(line)
    }
  }

  card
}

fn adds_to(card: [Offer], line: Offer) -> Bool {
  claim result == not affords(card, line.price, line.credits)

  line.credits > credits_due(card, line.price)[line.price]
}

// Tries the offer itself, then fewer credits for its price, and then its credits at a higher price.
// Returns none if what's left of it is no better than the lines that the card has already.
fn nearest_line(payouts: Payouts, card: [Offer], offer: Offer) -> Offer? {
  claim if result is some(line) { is_honest(payouts, card + [line]) }
  claim if result is some(line) { line.price >= offer.price and line.credits <= offer.credits }
  claim keeps_what_it_can(payouts, if result is some(line) { card + [line] } else { card }, offer)

  if can_promise(payouts, card + [offer]) {
    proof keeps_after_adding(payouts, card, offer, offer)
    return offer
  }

  fewer = with_fewer_credits(payouts, card, offer)
  if fewer is some(line) and adds_to(card, line) {
    // No more credits than these can be promised at the offer's price.
    proof keeps_after_adding(payouts, card, line, offer)
    return line
  }

  // Any card gives at least no credits.
  proof prices.affords_basket(card, Basket { picks: [] })

  // So this one already gives all that can be promised at the offer's price.
  prove keeps_what_it_can(payouts, card, offer)
  if at_higher_price(payouts, card, offer) is some(line) and adds_to(card, line) {
    proof prices.affords_each_offer(card + [line])
    proof still_keeps(payouts, card, card + [line], offer)
    return line
  }

  none
}

fn with_fewer_credits(payouts: Payouts, card: [Offer], offer: Offer) -> Offer? {
  claim if result is some(line) {
    line.price == offer.price
      and line.credits <= offer.credits
      and is_honest(payouts, card + [line])
  }

  claim none_better(payouts, card, offer, result?.credits else 0)

  // A binary search: the most that can be promised is from `low` to `high`.
  var low = 0, high = offer.credits
  while low < high {
    invariant 0 <= low <= high <= offer.credits

    // `low` can be promised, and nothing above `high` can.
    invariant low == 0 or is_honest(payouts, card + [Offer { ..offer, credits: low }])
    invariant none_better(payouts, card, offer, high)

    middle = Offer { ..offer, credits: high - (high - low) / 2 }
    if can_promise(payouts, card + [middle]) {
      low = middle.credits
    } else {
      proof nor_with_more_credits(payouts, card, middle)
      high = middle.credits - 1
    }
  }

  if low == 0 { none } else { Offer { ..offer, credits: low } }
}

fn at_higher_price(payouts: Payouts, card: [Offer], offer: Offer) -> Offer? {
  claim if result is some(line) {
    line.price >= offer.price
      and line.credits == offer.credits
      and is_honest(payouts, card + [line])
  }

  var lines = List<Offer>()
  for price in max(offer.price + 1, least_price(payouts, offer.credits))..=payouts.limit {
    if payouts.spread(price) is not none { lines.push(Offer { ..offer, price }) }
  }

  // Each try goes up to the limit, and the card's other lines seldom raise the price much further.
  // So this binary search starts with small steps. The first that can be promised is from `low` to
  // `high`.
  var low = 0, high = lines.size, step = 0
  while low < high {
    invariant 0 <= low <= high <= lines.size and step >= 0

    // Only a line that was tried is ever returned.
    invariant high == lines.size or is_honest(payouts, card + [lines[high]])

    middle = low + min(step, (high - low) / 2)
    if can_promise(payouts, card + [lines[middle]]) { high = middle } else { low = middle + 1 }
    step = 2 * step + 1
  }

  lines.get(high)
}

// At any lower price, some amount would pay for these credits more often than it buys them.
fn least_price(payouts: Payouts, credits: Int) -> Int {
  var price = 1
  for money in 1..=payouts.limit {
    spread = payouts.spread(money) else continue
    price = max(price, money / (spread.least / credits + 1) + 1)
  }

  price
}

// The line has one coin's value, and just the credits that it buys in an empty cabinet.
pub spec fn is_coin_line(payouts: Payouts, line: Offer) -> Bool {
  any coin, value in payouts.values {
    line.price == value and line.credits == bought(payouts.settings, [coin])
  }
}

pub spec fn lists_amount(card: [Offer], money: Int) -> Bool {
  any line in card { line.price == money }
}

// The line is for a coin that buys a credit, and whose amount isn't on the card.
pub spec fn lacks_coin_line(payouts: Payouts, card: [Offer], line: Offer) -> Bool {
  is_coin_line(payouts, line) and line.credits > 0 and not lists_amount(card, line.price)
}

// Adds a line for what each coin buys by itself. A line is a promise about any coins of that value,
// so one that the cabinet couldn't honor along with the prices and the cheaper coins is left off.
pub fn with_coin_lines(payouts: Payouts, card: [Offer]) -> List<Offer> {
  proved require card.is_empty() or is_honest(payouts, card)
  claim if card.is_empty() { result.is_empty() } else { is_honest(payouts, result) }
  claim every line in card { result.has(line) }
  claim every line in result { card.has(line) or lacks_coin_line(payouts, card, line) }
  claim card.is_empty() or every line: Offer {
    if lacks_coin_line(payouts, result, line) { not is_honest(payouts, result + [line]) }
  }

  if card.is_empty() { return [] }

  candidates = coin_lines(payouts)
  var lines = copy card
  for at, line in candidates {
    // A line that was passed over is no more use once the card has grown.
    invariant every done in candidates[..at] { is_settled(payouts, lines, done) }

    if line.credits == 0 or lines.any(listed => listed.price == line.price) { continue }

    // A line that the others add up to promises nothing new, which saves trying it up to the limit.
    if not adds_to(lines, line) or can_promise(payouts, (copy lines) + [line]) {
      proof nothing_new_is_honest(payouts, lines, line)
      prove every done in candidates[..at] { is_settled(payouts, lines + [line], done) } by {
        stays_settled(payouts, lines, lines + [line], done)
      }

      lines.push(line)
    }
  }

  spec unsorted = lines
  in_order = lines.sorted_by(line => line.price)
  proof fewer_lines_are_honest(payouts, in_order, unsorted)
  prove every line in candidates { is_settled(payouts, in_order, line) } by {
    stays_settled(payouts, unsorted, in_order, line)
  }

  in_order
}

// What one of each coin buys in an empty cabinet, cheapest first.
fn coin_lines(payouts: Payouts) -> List<Offer> {
  claim every line in result { is_coin_line(payouts, line) }
  claim every line: Offer {
    if is_coin_line(payouts, line) { result.has(line) }
  }

  var lines = List<Offer>()
  for coin, value in payouts.values {
    invariant lines.size == coin
    invariant every done, line in lines {
      line.price == payouts.values[done] and line.credits == bought(payouts.settings, [done])
    }

    lines.push(Offer { price: value, credits: payouts.settings.play([coin]) })
  }

  lines.sorted_by(line => line.price)
}

fn can_promise(payouts: Payouts, card: [Offer]) -> Bool {
  claim result == is_honest(payouts, card)

  promises = credits_due(card, payouts.limit)
  for money, promised in promises {
    if payouts.spread(money) is some(spread) and spread.least < promised {
      proof some_coins_buy_least(payouts, money)
      return false
    }
  }

  prove every coins: List<Size> {
    if total(payouts.values, coins) <= payouts.limit {
      promises.get(total(payouts.values, coins)) is some(promised)
        and promised <= bought(payouts.settings, coins)
    }
  } by {
    spread_covers_every_sequence(payouts, coins)
  }

  true
}

// The harm to the operator: no combination of the card's lines is a better deal than was asked for.
pub proof fn never_a_better_deal(card: [Offer], offers: [Offer]) {
  require every line in card { is_asked_or_weaker(line, offers) }
  claim every basket: Basket {
    affords(offers, prices.basket_price(card, basket), prices.basket_credits(card, basket))
  }

  prices.affords_each_offer(offers)
  prices.matches_every_basket(offers, card)
}
