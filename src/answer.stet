// The main job: runs the searches, and chooses the settings to report on.
import ./audit
import ./coins_off { Cost, Ways, can_be_fair, can_turn_off, count_off }
import ./parse
import ./search { Aim, Fair, Found }
import ./sheet { Sheet }
import ./terms { has_exact, has_fair, is_exact, is_fair }

// The settings are for the coins that are left on.
pub data Answer { off: List<Bool>, found: Found }

pub spec fn is_answer(sheet: Sheet, aim: Aim, answer: Answer) -> Bool {
  Answer { off, found } = answer
  can_turn_off(sheet, off)
    and sheet.without(off).ranges.allow(found.settings)
    // Coins only go off for the sake of fair settings.
    and (if off.has(true) { aim is :fair and is_fair(sheet.without(off), found.settings) })
    // Exact settings are found if there are any.
    and (if found.is_complete and has_exact(sheet, sheet.ranges) {
      not off.has(true) and is_exact(sheet, found.settings)
    })
    // So are ones that stay exact to ten times the limit, if a sheet can have that limit.
    and (if found.is_complete and parse.tenfold(sheet) is some(far) and has_exact(far, far.ranges) {
      not off.has(true) and is_exact(far, found.settings)
    })
    // So are fair ones, and with the fewest coins off.
    and every other: List<Bool> {
      if aim is :fair and found.is_complete and can_be_fair(sheet, other) {
        is_fair(sheet.without(off), found.settings) and count_off(off) <= count_off(other)
      }
    }
}

data Choice { off: List<Bool>, fair: Fair }

// If the search wasn't complete, there may be a choice, or a better one.
data Chosen { best: Choice?, is_complete: Bool }

// The best fair settings, if they're the aim and some are found. Otherwise the closest, with every
// coin on. Exact settings are the best of both kinds.
pub fn best_settings(sheet: Sheet, aim: Aim, should_stop: fn() -> Bool) -> Answer {
  claim is_answer(sheet, aim, result)

  Chosen { best, is_complete } = match aim {
    :fair => with_fewest_off(sheet, should_stop)
    :closest => with_exact_settings(sheet, should_stop)
  }

  if best is some(choice) {
    found = Found { settings: choice.fair.settings, is_complete }
    is_all_exact = not choice.off.has(true) and audit.confirms_exact(sheet, found.settings)
    return Answer {
      off: choice.off,
      found: if is_all_exact { lasting(sheet, found, should_stop) } else { found },
    }
  }

  closest = search.closest_settings(sheet, should_stop)
  off = List.filled(sheet.coins.size, false)
  Answer { off, found: Found { ..closest, is_complete: is_complete and closest.is_complete } }
}

// A cabinet soon passes the limit, so exact settings give way to any that stay exact to ten times
// it. If they stay exact themselves, they've already won the same ties.
fn lasting(sheet: Sheet, exact: Found, should_stop: fn() -> Bool) -> Found {
  proved require sheet.ranges.allow(exact.settings) and is_exact(sheet, exact.settings)
  claim sheet.ranges.allow(result.settings) and is_exact(sheet, result.settings)
  claim if result.is_complete and parse.tenfold(sheet) is some(far) and has_exact(far, far.ranges) {
    is_exact(far, result.settings)
  }

  if not exact.is_complete { return exact }
  far = parse.tenfold(sheet) else return exact
  if audit.confirms_exact(far, exact.settings) { return exact }
  found = search.exact_settings(far, should_stop)
  Found { settings: found.best else exact.settings, is_complete: found.is_complete }
}

fn with_exact_settings(sheet: Sheet, should_stop: fn() -> Bool) -> Chosen {
  claim if result.best is some(choice) {
    is_choice(sheet, choice) and is_exact_choice(sheet, choice)
  }

  claim if result.is_complete and has_exact(sheet, sheet.ranges) { result.best is not none }

  off = List.filled(sheet.coins.size, false)
  found = search.exact_settings(sheet, should_stop).as_fair()
  Chosen { best: found.best.map(fair => Choice { off, fair }), is_complete: found.is_complete }
}

fn with_fewest_off(sheet: Sheet, should_stop: fn() -> Bool) -> Chosen {
  claim if result.best is some(choice) { is_choice(sheet, choice) }
  claim every off: List<Bool> {
    if result.is_complete and can_be_fair(sheet, off) {
      result.best is some(choice) and count_off(choice.off) <= count_off(off)
    }
  }

  claim if result.is_complete and has_exact(sheet, sheet.ranges) {
    result.best is some(choice) and is_exact_choice(sheet, choice)
  }

  spec all_on = List.filled(sheet.coins.size, false)
  proof coins_off.all_can_be_on(sheet, all_on)
  proof terms.exact_is_fair(sheet, sheet.ranges)
  for off_count in 0..sheet.coins.count(coin => coin.is_optional) + 1 {
    // With fewer coins off, nothing is fair.
    invariant every off: List<Bool> {
      if can_be_fair(sheet, off) { count_off(off) >= off_count }
    }

    chosen = with_count_off(sheet, off_count, should_stop)
    if chosen.best is not none or not chosen.is_complete { return chosen }
  }

  Chosen { best: none, is_complete: true }
}

// Tries each way to turn off just this many coins.
fn with_count_off(sheet: Sheet, off_count: Int, should_stop: fn() -> Bool) -> Chosen {
  claim if result.best is some(choice) {
    is_choice(sheet, choice) and count_off(choice.off) == off_count
  }

  claim every off: List<Bool> {
    if result.is_complete and can_be_fair(sheet, off) and count_off(off) == off_count {
      result.best is not none
    }
  }

  claim if result.is_complete and off_count == 0 and has_exact(sheet, sheet.ranges) {
    if result.best is some(choice) { is_exact_choice(sheet, choice) }
  }

  judged = sheet.judged_amounts()
  var ways = Ways(sheet, off_count), best: Choice? = none, least: Cost? = none
  while ways.next() is some(off) {
    if should_stop() { return Chosen { best, is_complete: false } }
    if not coins_off.keeps_each_price(sheet, off, judged) { continue }

    accepted = sheet.without(off)
    found = search.fair_settings(accepted, should_stop)
    if found.best is some(fair) {
      cost = Cost(sheet, off, fair.extra)
      if least is not some(rival) or cost < rival {
        best = Choice { off, fair }
        least = cost
      }
    }

    if not found.is_complete { return Chosen { best, is_complete: false } }
  }

  Chosen { best, is_complete: true }
}

spec fn is_choice(sheet: Sheet, choice: Choice) -> Bool {
  can_turn_off(sheet, choice.off)
    and sheet.without(choice.off).ranges.allow(choice.fair.settings)
    and is_fair(sheet.without(choice.off), choice.fair.settings)
}

spec fn is_exact_choice(sheet: Sheet, choice: Choice) -> Bool {
  not choice.off.has(true) and is_exact(sheet, choice.fair.settings)
}
