// Writes a price card that the cabinet is sure to honor.
import ./cabinet { bought }
import ./mixes { total }
import ./payouts { Payouts, spread_covers_every_sequence }
import ./prices { Basket, Offer, affords, credits_due, honors, matches_each }

// Whatever coins a player drops, up to the limit, they get at least the credits of any combination
// of the card's lines that their money covers.
pub spec fn is_honest(payouts: Payouts, card: [Offer]) -> Bool {
  every coins: List<Size> {
    if total(payouts.values, coins) <= payouts.limit {
      honors(card, total(payouts.values, coins), bought(payouts.settings, coins))
    }
  }
}

pub spec fn is_asked_or_weaker(line: Offer, offers: [Offer]) -> Bool {
  any offer in offers { line.price >= offer.price and line.credits <= offer.credits }
}

// Keeps each offer that the cabinet honors along with the earlier ones, and otherwise weakens it.
pub fn price_card(payouts: Payouts, offers: [Offer]) -> List<Offer> {
  claim result.is_empty() or is_honest(payouts, result)
  claim every line in result { is_asked_or_weaker(line, offers) }

  var lines = List<Offer>()
  for offer in offers {
    invariant lines.is_empty() or is_honest(payouts, lines)
    invariant every line in lines { is_asked_or_weaker(line, offers) }

    if nearest_line(payouts, lines, offer) is some(line) { lines.push(line) }
  }

  card = tidied(lines, offers)
  proof prices.affords_each_offer(lines)
  proof promising_less_is_honest(payouts, card, lines)
  card
}

// Weakened offers can arrive out of order, and later lines can leave one with nothing to add. An
// offer that's kept as it was asked for stays, even if it's no bargain.
fn tidied(lines: [Offer], offers: [Offer]) -> List<Offer> {
  claim every line in result { lines.has(line) }

  var card = List<Offer>()
  for line in lines.sorted_by(line => (line.price, -line.credits)) {
    if card.has(line) { continue }
    if offers.has(line) or adds_to(card, line) { card.push(line) }
  }

  card
}

fn adds_to(card: [Offer], line: Offer) -> Bool {
  line.credits > credits_due(card, line.price)[line.price]
}

// Tries the offer itself, then fewer credits for its price, and then its credits at a higher price.
// Returns none if what's left of it is no better than the lines that the card has already.
fn nearest_line(payouts: Payouts, card: [Offer], offer: Offer) -> Offer? {
  claim if result is some(line) { is_honest(payouts, card + [line]) }
  claim if result is some(line) { line.price >= offer.price and line.credits <= offer.credits }

  if can_promise(payouts, card + [offer]) { return offer }
  if with_fewer_credits(payouts, card, offer) is some(line) and adds_to(card, line) { return line }
  if at_higher_price(payouts, card, offer) is some(line) and adds_to(card, line) { return line }
  none
}

fn with_fewer_credits(payouts: Payouts, card: [Offer], offer: Offer) -> Offer? {
  credits = offer.credits.partition_point(
    fewer => can_promise(payouts, card + [Offer { ..offer, credits: fewer + 1 }])
  )

  if credits == 0 { none } else { Offer { ..offer, credits } }
}

fn at_higher_price(payouts: Payouts, card: [Offer], offer: Offer) -> Offer? {
  var lines = List<Offer>()
  for price in offer.price + 1..=payouts.limit {
    if payouts.spread(price) is not none { lines.push(Offer { ..offer, price }) }
  }

  lines.get(lines.partition_point(line => not can_promise(payouts, card + [line])))
}

fn can_promise(payouts: Payouts, card: [Offer]) -> Bool {
  claim if result { is_honest(payouts, card) }

  promises = credits_due(card, payouts.limit)
  for money, promised in promises {
    if payouts.spread(money) is some(spread) and spread.least < promised { return false }
  }

  prove every coins: List<Size> {
    if total(payouts.values, coins) <= payouts.limit {
      promises.get(total(payouts.values, coins)) is some(promised)
        and promised <= bought(payouts.settings, coins)
    }
  } by {
    spread_covers_every_sequence(payouts, coins)
  }

  true
}

// The harm to the operator: no combination of the card's lines is a better deal than was asked for.
pub proof fn never_a_better_deal(card: [Offer], offers: [Offer]) {
  require every line in card { is_asked_or_weaker(line, offers) }
  claim every basket: Basket {
    affords(offers, prices.basket_price(card, basket), prices.basket_credits(card, basket))
  }

  prices.affords_each_offer(offers)
  prices.matches_every_basket(offers, card)
}

proof fn promising_less_is_honest(payouts: Payouts, less: [Offer], more: [Offer]) {
  require matches_each(more, less)
  claim if is_honest(payouts, more) { is_honest(payouts, less) }

  prices.matches_every_basket(more, less)
}
