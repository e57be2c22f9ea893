// Chooses which optional coins to turn off, so that the rest can have fair settings.
part proofs/fair

import ./audit
import ./distance { Distance }
import ./mixes { is_reachable }
import ./parse
import ./search { Aim, Fair, Found }
import ./sheet { Sheet }
import ./terms { has_exact, has_fair, is_exact, is_fair }

// The settings are for the coins that are left on.
pub data Answer { off: List<Bool>, found: Found }

// Only optional coins are off, and the rest add up to each amount at which a price is judged.
pub spec fn can_turn_off(sheet: Sheet, off: [Bool]) -> Bool {
  off.size == sheet.coins.size
    and (every at, is_off in off { not is_off or sheet.coins[at].is_optional })
    and every offer in sheet.offers {
      every money in 0..sheet.limit + 1 {
        if sheet.judges_at(offer.price, money) {
          is_reachable(sheet.without(off).coin_values(), money)
        }
      }
    }
}

// These coins can be off, and the rest then have some fair settings.
pub spec fn can_be_fair(sheet: Sheet, off: [Bool]) -> Bool {
  can_turn_off(sheet, off) and has_fair(sheet.without(off), sheet.without(off).ranges)
}

pub spec fn count_off(off: [Bool]) -> Int { off.count(is_off => is_off) }

pub spec fn is_answer(sheet: Sheet, aim: Aim, answer: Answer) -> Bool {
  Answer { off, found } = answer
  can_turn_off(sheet, off)
    and sheet.without(off).ranges.allow(found.settings)
    // Coins only go off for the sake of fair settings.
    and (if off.has(true) { aim is :fair and is_fair(sheet.without(off), found.settings) })
    // Exact settings are found if there are any.
    and (if found.is_complete and has_exact(sheet, sheet.ranges) {
      not off.has(true) and is_exact(sheet, found.settings)
    })
    // So are ones that stay exact to ten times the limit, if a sheet can have that limit.
    and (if found.is_complete and parse.tenfold(sheet) is some(far) and has_exact(far, far.ranges) {
      not off.has(true) and is_exact(far, found.settings)
    })
    // So are fair ones, and with the fewest coins off.
    and every other: List<Bool> {
      if aim is :fair and found.is_complete and can_be_fair(sheet, other) {
        is_fair(sheet.without(off), found.settings) and count_off(off) <= count_off(other)
      }
    }
}

data Choice { off: List<Bool>, fair: Fair }

// If the search wasn't complete, there may be a choice, or a better one.
data Chosen { best: Choice?, is_complete: Bool }

// Of choices that turn off as many coins, the lowest is the best. The last two fields are about the
// coins that are off, from the most valuable.
data Rank { extra: Distance, values: List<Int>, places_from_end: List<Int> }

Rank is Ordered

// The best fair settings, if they're the aim and some are found. Otherwise the closest, with every
// coin on. Exact settings are the best of both kinds.
pub fn best_settings(sheet: Sheet, aim: Aim, should_stop: fn() -> Bool) -> Answer {
  claim is_answer(sheet, aim, result)

  Chosen { best, is_complete } = match aim {
    :fair => with_fewest_off(sheet, should_stop)
    :closest => with_exact_settings(sheet, should_stop)
  }

  if best is some(choice) {
    found = Found { settings: choice.fair.settings, is_complete }
    is_all_exact = not choice.off.has(true) and audit.confirms_exact(sheet, found.settings)
    return Answer {
      off: choice.off,
      found: if is_all_exact { lasting(sheet, found, should_stop) } else { found },
    }
  }

  closest = search.closest_settings(sheet, should_stop)
  off = List.filled(sheet.coins.size, false)
  Answer { off, found: Found { ..closest, is_complete: is_complete and closest.is_complete } }
}

// A cabinet soon passes the limit, so exact settings give way to any that stay exact to ten times
// it. If they stay exact themselves, they've already won the same ties.
fn lasting(sheet: Sheet, exact: Found, should_stop: fn() -> Bool) -> Found {
  proved require sheet.ranges.allow(exact.settings) and is_exact(sheet, exact.settings)
  claim sheet.ranges.allow(result.settings) and is_exact(sheet, result.settings)
  claim if result.is_complete and parse.tenfold(sheet) is some(far) and has_exact(far, far.ranges) {
    is_exact(far, result.settings)
  }

  if not exact.is_complete { return exact }
  far = parse.tenfold(sheet) else return exact
  if audit.confirms_exact(far, exact.settings) { return exact }
  found = search.exact_settings(far, should_stop)
  Found { settings: found.best else exact.settings, is_complete: found.is_complete }
}

fn with_exact_settings(sheet: Sheet, should_stop: fn() -> Bool) -> Chosen {
  claim if result.best is some(choice) {
    is_choice(sheet, choice) and is_exact_choice(sheet, choice)
  }

  claim if result.is_complete and has_exact(sheet, sheet.ranges) { result.best is not none }

  off = List.filled(sheet.coins.size, false)
  found = search.exact_settings(sheet, should_stop).as_fair()
  Chosen { best: found.best.map(fair => Choice { off, fair }), is_complete: found.is_complete }
}

fn with_fewest_off(sheet: Sheet, should_stop: fn() -> Bool) -> Chosen {
  claim if result.best is some(choice) { is_choice(sheet, choice) }
  claim every off: List<Bool> {
    if result.is_complete and can_be_fair(sheet, off) {
      result.best is some(choice) and count_off(choice.off) <= count_off(off)
    }
  }

  claim if result.is_complete and has_exact(sheet, sheet.ranges) {
    result.best is some(choice) and is_exact_choice(sheet, choice)
  }

  spec all_on = List.filled(sheet.coins.size, false)
  proof all_can_be_on(sheet, all_on)
  proof terms.exact_is_fair(sheet, sheet.ranges)
  for off_count in 0..sheet.coins.count(coin => coin.is_optional) + 1 {
    // With fewer coins off, nothing is fair.
    invariant every off: List<Bool> {
      if can_be_fair(sheet, off) { count_off(off) >= off_count }
    }

    chosen = with_count_off(sheet, off_count, should_stop)
    if chosen.best is not none or not chosen.is_complete { return chosen }
  }

  Chosen { best: none, is_complete: true }
}

// Tries each way to turn off just this many coins.
fn with_count_off(sheet: Sheet, off_count: Int, should_stop: fn() -> Bool) -> Chosen {
  claim if result.best is some(choice) {
    is_choice(sheet, choice) and count_off(choice.off) == off_count
  }

  claim every off: List<Bool> {
    if result.is_complete and can_be_fair(sheet, off) and count_off(off) == off_count {
      result.best is not none
    }
  }

  claim if result.is_complete and off_count == 0 and has_exact(sheet, sheet.ranges) {
    if result.best is some(choice) { is_exact_choice(sheet, choice) }
  }

  judged = sheet.judged_amounts()
  var best: Choice? = none

  // Each of these says which of the first few coins are off.
  var starts: List<List<Bool>> = [[]]
  loop {
    invariant every start in starts { is_start(sheet, start) }
    invariant if best is some(choice) {
      is_choice(sheet, choice) and count_off(choice.off) == off_count
    }

    invariant if off_count == 0 and has_exact(sheet, sheet.ranges) and best is some(choice) {
      is_exact_choice(sheet, choice)
    }

    // No way to be fair is dropped until one has been found.
    invariant best is not none or every way: List<Bool> {
      if can_be_fair(sheet, way) and count_off(way) == off_count {
        any start in starts { begins(start, way) }
      }
    }

    off = starts.pop() else return Chosen { best, is_complete: true }
    proof where_a_start_leads(sheet, off)
    more_off = off_count - off.count(is_off => is_off)
    if more_off < 0 or more_off > sheet.coins[off.size..].count(coin => coin.is_optional) {
      continue
    }

    if sheet.coins.get(off.size) is some(next) {
      if next.is_optional { starts.push(off + [true]) }
      starts.push(off + [false])
      continue
    }

    if should_stop() { return Chosen { best, is_complete: false } }
    accepted = sheet.without(off)
    if not pays_each(accepted, judged) {
      prove not can_turn_off(sheet, off)
      continue
    }

    prove can_turn_off(sheet, off)

    found = search.fair_settings(accepted, should_stop)
    if found.best is some(fair) {
      choice = Choice { off, fair }
      if best is not some(rival) or choice.rank(sheet) < rival.rank(sheet) { best = choice }
    }

    if not found.is_complete { return Chosen { best, is_complete: false } }
  }
}

fn pays_each(sheet: Sheet, amounts: [Size]) -> Bool {
  proved require every amount in amounts { 1 <= amount <= sheet.limit }
  claim result == every amount in amounts { is_reachable(sheet.coin_values(), amount) }

  payable = sheet.payable_amounts()
  amounts.all(amount => payable.has(amount))
}

fn Choice.rank(self, sheet: Sheet) -> Rank {
  var coins = List<(Int, Int)>()
  for at, coin in sheet.coins {
    if @off[at] { coins.push((coin.value, sheet.coins.size - at)) }
  }

  coins.sort_by(((value, place)) => (-value, place))
  Rank {
    extra: @fair.extra,
    values: coins.map(((value, _)) => value),
    places_from_end: coins.map(((_, place)) => place),
  }
}
