// Why the card keeps what it can: promising less never makes an honest card dishonest.
part of card

proof fn promising_less_is_honest(payouts: Payouts, less: [Offer], more: [Offer]) {
  require matches_each(more, less)
  claim if is_honest(payouts, more) { is_honest(payouts, less) }

  prices.matches_every_basket(more, less)
}

// No more than `most` of the offer's credits can be added to the card at its price.
spec fn none_better(payouts: Payouts, card: [Offer], offer: Offer, most: Int) -> Bool {
  every line: Offer {
    if line.price == offer.price and most < line.credits <= offer.credits {
      not is_honest(payouts, card + [line])
    }
  }
}

proof fn weaker_line_is_honest(
  payouts: Payouts,
  less: [Offer],
  weaker: Offer,
  more: [Offer],
  line: Offer,
) {
  require matches_each(more, less)
  require weaker.price >= line.price and weaker.credits <= line.credits
  claim if is_honest(payouts, more + [line]) { is_honest(payouts, less + [weaker]) }

  prices.affords_each_offer(more + [line])
  prices.matches_every_basket(more + [line], more)
  promising_less_is_honest(payouts, less + [weaker], more + [line])
}

// A line that couldn't be added to a card can't be added to one that promises more.
proof fn still_keeps(payouts: Payouts, less: [Offer], more: [Offer], offer: Offer) {
  require keeps_what_it_can(payouts, less, offer) and matches_each(more, less)
  require if less.has(offer) { more.has(offer) }
  claim keeps_what_it_can(payouts, more, offer)

  prices.matches_every_basket(more, less)
  prove every line: Offer {
    if is_honest(payouts, more + [line]) { is_honest(payouts, less + [line]) }
  } by {
    weaker_line_is_honest(payouts, less, line, more, line)
  }
}

proof fn keeps_after_adding(payouts: Payouts, card: [Offer], added: Offer, offer: Offer) {
  require added.price == offer.price and none_better(payouts, card, offer, added.credits)
  require added == offer or not is_honest(payouts, card + [offer])
  claim keeps_what_it_can(payouts, card + [added], offer)

  prices.affords_each_offer(card + [added])
  prove every line: Offer {
    if is_honest(payouts, card + [added] + [line]) { is_honest(payouts, card + [line]) }
  } by {
    weaker_line_is_honest(payouts, card, line, card + [added], line)
  }
}

proof fn nor_with_more_credits(payouts: Payouts, card: [Offer], refused: Offer) {
  require not is_honest(payouts, card + [refused])
  claim every line: Offer {
    if line.price == refused.price and line.credits >= refused.credits {
      not is_honest(payouts, card + [line])
    }
  }
}

proof fn keeps_an_honored_list(payouts: Payouts, card: [Offer], offers: [Offer], offer: Offer) {
  require every line in card { is_asked_or_weaker(line, offers) }
  require offers.has(offer) and keeps_what_it_can(payouts, card, offer)
  claim if is_honest(payouts, offers) { card.has(offer) }

  prices.affords_each_offer(offers)
  promising_less_is_honest(payouts, card + [offer], offers)
}

proof fn fewer_lines_are_honest(payouts: Payouts, fewer: [Offer], more: [Offer]) {
  require every line in fewer { more.has(line) }
  claim if is_honest(payouts, more) { is_honest(payouts, fewer) }

  prices.affords_each_offer(more)
  promising_less_is_honest(payouts, fewer, more)
}

proof fn nothing_new_is_honest(payouts: Payouts, card: [Offer], line: Offer) {
  require is_honest(payouts, card)
  claim if affords(card, line.price, line.credits) { is_honest(payouts, card + [line]) }

  if affords(card, line.price, line.credits) {
    prices.affords_each_offer(card)
    promising_less_is_honest(payouts, card + [line], card)
  }
}

// A coin's line needn't be added to the card, or can't be.
spec fn is_settled(payouts: Payouts, card: [Offer], line: Offer) -> Bool {
  line.credits == 0 or lists_amount(card, line.price) or not is_honest(payouts, card + [line])
}

proof fn stays_settled(payouts: Payouts, fewer: [Offer], more: [Offer], line: Offer) {
  require is_settled(payouts, fewer, line) and every listed in fewer { more.has(listed) }
  claim is_settled(payouts, more, line)

  fewer_lines_are_honest(payouts, fewer + [line], more + [line])
}

// With exact settings, a coin buys just what the prices add up to.
pub proof fn exact_settings_honor_each_coin(sheet: Sheet, payouts: Payouts, card: [Offer]) {
  require payouts.is_for(sheet)

  spec offers = sheet.offers
  spec is_exact_card = is_exact(sheet, payouts.settings)
    and is_honest(payouts, card)
    and every offer in offers { card.has(offer) }
  claim if is_exact_card {
    every line: Offer {
      if is_coin_line(payouts, line) and line.price <= payouts.limit {
        is_honest(payouts, card + [line])
      }
    }
  }

  if is_exact_card {
    prices.affords_each_offer(card)
    prices.matches_every_basket(card, offers)
    prove every line: Offer {
      if is_coin_line(payouts, line) and line.price <= payouts.limit {
        is_honest(payouts, card + [line])
      }
    } by {
      if is_coin_line(payouts, line) and line.price <= payouts.limit {
        prove affords(offers, line.price, line.credits)
        nothing_new_is_honest(payouts, card, line)
      }
    }
  }
}
