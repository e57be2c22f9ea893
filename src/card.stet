// Writes a price card that the cabinet is sure to honor.
import ./cabinet { bought }
import ./mixes { total }
import ./payouts { Payouts, spread_covers_every_sequence }
import ./prices { Offer, credits_due, honors }

// Whatever coins a player drops, up to the limit, they get at least the credits of any combination
// of the card's lines that their money covers.
pub spec fn is_honest(payouts: Payouts, card: [Offer]) -> Bool {
  every coins: List<Size> {
    if total(payouts.values, coins) <= payouts.limit {
      honors(card, total(payouts.values, coins), bought(payouts.settings, coins))
    }
  }
}

// Keeps each offer that the cabinet honors along with the earlier ones, and otherwise weakens it.
pub fn price_card(payouts: Payouts, offers: [Offer]) -> List<Offer> {
  claim result.is_empty() or is_honest(payouts, result)

  var card = List<Offer>()
  for offer in offers {
    line = nearest_line(payouts, card, offer) else continue
    card = with_line(card, line)
  }

  card
}

// Weakened offers can arrive out of order, or leave an earlier line with nothing to add.
fn with_line(card: [Offer], line: Offer) -> List<Offer> {
  kept = card.filter(other => other.price < line.price or other.credits > line.credits)
  (kept + [line]).sorted_by(offer => offer.price)
}

// Tries the offer itself, then fewer credits for its price, and then its credits at a higher price.
// Returns none if what's left of it is no better than the lines that the card has already.
fn nearest_line(payouts: Payouts, card: [Offer], offer: Offer) -> Offer? {
  claim if result is some(line) { is_honest(payouts, with_line(card, line)) }

  if can_promise(payouts, with_line(card, offer)) { return offer }

  promised = credits_due(card, payouts.limit)
  for proposal in [
    with_fewer_credits(payouts, card, offer),
    at_higher_price(payouts, card, offer),
  ] {
    line = proposal else continue
    if line.credits > promised[line.price] and can_promise(payouts, with_line(card, line)) {
      return line
    }
  }

  none
}

fn with_fewer_credits(payouts: Payouts, card: [Offer], offer: Offer) -> Offer? {
  credits = offer.credits.partition_point(fewer => can_promise(payouts, with_line(card, Offer {
    ..offer,
    credits: fewer + 1,
  })))

  if credits == 0 { none } else { Offer { ..offer, credits } }
}

fn at_higher_price(payouts: Payouts, card: [Offer], offer: Offer) -> Offer? {
  var lines = List<Offer>()
  for price in offer.price + 1..=payouts.limit {
    if payouts.spread(price) is not none { lines.push(Offer { ..offer, price }) }
  }

  lines.get(lines.partition_point(line => not can_promise(payouts, with_line(card, line))))
}

fn can_promise(payouts: Payouts, card: [Offer]) -> Bool {
  claim if result { is_honest(payouts, card) }

  promises = credits_due(card, payouts.limit)
  for money, promised in promises {
    if payouts.spread(money) is some(spread) and spread.least < promised { return false }
  }

  prove every coins: List<Size> {
    if total(payouts.values, coins) <= payouts.limit {
      promises.get(total(payouts.values, coins)) is some(promised)
        and promised <= bought(payouts.settings, coins)
    }
  } by {
    spread_covers_every_sequence(payouts, coins)
  }

  true
}
