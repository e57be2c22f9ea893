// Writes a price card that the cabinet is sure to honor.
import ./cabinet { bought }
import ./mixes { total }
import ./payouts { Payouts, spread_covers_every_sequence }
import ./prices { Offer, credits_due, honors }

// Whatever coins a player drops, up to the limit, they get at least the credits of any combination
// of the card's lines that their money covers.
pub spec fn is_honest(payouts: Payouts, card: [Offer]) -> Bool {
  every coins: List<Size> {
    if total(payouts.values, coins) <= payouts.limit {
      honors(card, total(payouts.values, coins), bought(payouts.settings, coins))
    }
  }
}

// Keeps each offer that the cabinet honors along with the earlier ones, and otherwise weakens it.
pub fn price_card(payouts: Payouts, offers: [Offer]) -> List<Offer> {
  claim result.is_empty() or is_honest(payouts, result)

  var lines = List<Offer>()
  for offer in offers {
    if nearest_line(payouts, lines, offer) is some(line) { lines.push(line) }
  }

  tidied(lines, offers)
}

// Weakened offers can arrive out of order, and later lines can leave one with nothing to add. An
// offer that's kept as it was asked for stays, even if it's no bargain.
fn tidied(lines: [Offer], offers: [Offer]) -> List<Offer> {
  var card = List<Offer>()
  for line in lines.sorted_by(line => (line.price, -line.credits)) {
    if card.has(line) { continue }
    if offers.has(line) or adds_to(card, line) { card.push(line) }
  }

  card
}

fn adds_to(card: [Offer], line: Offer) -> Bool {
  line.credits > credits_due(card, line.price)[line.price]
}

// Tries the offer itself, then fewer credits for its price, and then its credits at a higher price.
// Returns none if what's left of it is no better than the lines that the card has already.
fn nearest_line(payouts: Payouts, card: [Offer], offer: Offer) -> Offer? {
  claim if result is some(line) { is_honest(payouts, card + [line]) }

  if can_promise(payouts, card + [offer]) { return offer }
  if with_fewer_credits(payouts, card, offer) is some(line) and adds_to(card, line) { return line }
  if at_higher_price(payouts, card, offer) is some(line) and adds_to(card, line) { return line }
  none
}

fn with_fewer_credits(payouts: Payouts, card: [Offer], offer: Offer) -> Offer? {
  credits = offer.credits.partition_point(
    fewer => can_promise(payouts, card + [Offer { ..offer, credits: fewer + 1 }])
  )

  if credits == 0 { none } else { Offer { ..offer, credits } }
}

fn at_higher_price(payouts: Payouts, card: [Offer], offer: Offer) -> Offer? {
  var lines = List<Offer>()
  for price in offer.price + 1..=payouts.limit {
    if payouts.spread(price) is not none { lines.push(Offer { ..offer, price }) }
  }

  lines.get(lines.partition_point(line => not can_promise(payouts, card + [line])))
}

fn can_promise(payouts: Payouts, card: [Offer]) -> Bool {
  claim if result { is_honest(payouts, card) }

  promises = credits_due(card, payouts.limit)
  for money, promised in promises {
    if payouts.spread(money) is some(spread) and spread.least < promised { return false }
  }

  prove every coins: List<Size> {
    if total(payouts.values, coins) <= payouts.limit {
      promises.get(total(payouts.values, coins)) is some(promised)
        and promised <= bought(payouts.settings, coins)
    }
  } by {
    spread_covers_every_sequence(payouts, coins)
  }

  true
}
