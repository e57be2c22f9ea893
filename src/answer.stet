// The main job, which is to choose the settings to report on. This file alone decides which
// searches run, and in what order:
// 1. Exact settings with every coin on, and then ones that stay exact to ten times the limit.
// 2. If fair settings are the aim, those with no coin off, then with one off, and so on.
// 3. The closest settings, with every coin on.
import ./audit
import ./cabinet { Settings }
import ./closest { closest_settings }
import ./coins_off { Cost, Ways, can_be_fair, can_turn_off, count_off }
import ./exact { exact_settings }
import ./fair { fair_settings }
import ./parse
import ./ranks { Ranked }
import ./regions { Found }
import ./sheet { Sheet }
import ./terms { has_exact, is_exact, is_fair }

// Whether any settings will do, or only fair ones.
pub type Aim = closest | fair

// The settings are for the coins that are left on.
pub data Choice { off: List<Bool>, settings: Settings }

pub spec fn is_answer(sheet: Sheet, aim: Aim, found: Found<Choice>) -> Bool {
  Choice { off, settings } = found.best
  can_turn_off(sheet, off)
    and sheet.without(off).ranges.allow(settings)
    // Coins only go off for the sake of fair settings.
    and (if off.has(true) { aim is :fair and is_fair(sheet.without(off), settings) })
    // Exact settings are found if there are any.
    and (if found.is_complete and has_exact(sheet, sheet.ranges) {
      not off.has(true) and is_exact(sheet, settings)
    })
    // So are ones that stay exact to ten times the limit, if a sheet can have that limit.
    and (if found.is_complete and parse.tenfold(sheet) is some(far) and has_exact(far, far.ranges) {
      not off.has(true) and is_exact(far, settings)
    })
    // So are fair ones, and with the fewest coins off.
    and every other: List<Bool> {
      if aim is :fair and found.is_complete and can_be_fair(sheet, other) {
        is_fair(sheet.without(off), settings) and count_off(off) <= count_off(other)
      }
    }
}

pub fn best_settings(sheet: Sheet, aim: Aim, should_stop: fn() -> Bool) -> Found<Choice> {
  claim is_answer(sheet, aim, result)

  all_on = List.filled(sheet.coins.size, false)
  exact = exact_settings(sheet, should_stop)
  if exact.best is some(first) {
    var found = Found { best: first.settings, is_complete: false }
    if exact.is_complete { found = lasting(sheet, first.settings, should_stop) }
    return Found {
      best: Choice { off: all_on, settings: found.best },
      is_complete: found.is_complete,
    }
  }

  var is_complete = exact.is_complete
  if aim is :fair and is_complete {
    fair = with_fewest_off(sheet, should_stop)
    is_complete = fair.is_complete
    if fair.best is some(choice) { return Found { best: choice, is_complete } }
  }

  // This runs even if time is up, since a report needs some settings.
  closest = closest_settings(sheet, should_stop)
  Found {
    best: Choice { off: all_on, settings: closest.best },
    is_complete: is_complete and closest.is_complete,
  }
}

// A cabinet soon passes the limit, so exact settings give way to any that stay exact to ten times
// it. If they stay exact themselves, they've already won the same ties.
fn lasting(sheet: Sheet, exact: Settings, should_stop: fn() -> Bool) -> Found<Settings> {
  proved require sheet.ranges.allow(exact) and is_exact(sheet, exact)
  claim sheet.ranges.allow(result.best) and is_exact(sheet, result.best)
  claim if result.is_complete and parse.tenfold(sheet) is some(far) and has_exact(far, far.ranges) {
    is_exact(far, result.best)
  }

  far = parse.tenfold(sheet) else return Found { best: exact, is_complete: true }
  if audit.confirms_exact(far, exact) { return Found { best: exact, is_complete: true } }
  found = exact_settings(far, should_stop)
  Found { best: found.best?.settings else exact, is_complete: found.is_complete }
}

spec fn is_fair_choice(sheet: Sheet, choice: Choice) -> Bool {
  can_turn_off(sheet, choice.off)
    and sheet.without(choice.off).ranges.allow(choice.settings)
    and is_fair(sheet.without(choice.off), choice.settings)
}

fn with_fewest_off(sheet: Sheet, should_stop: fn() -> Bool) -> Found<Choice?> {
  claim if result.best is some(choice) { is_fair_choice(sheet, choice) }
  claim every off: List<Bool> {
    if result.is_complete and can_be_fair(sheet, off) {
      result.best is some(choice) and count_off(choice.off) <= count_off(off)
    }
  }

  for off_count in 0..sheet.coins.count(coin => coin.is_optional) + 1 {
    // With fewer coins off, nothing is fair.
    invariant every off: List<Bool> {
      if can_be_fair(sheet, off) { count_off(off) >= off_count }
    }

    found = with_count_off(sheet, off_count, should_stop)
    if found.best is not none or not found.is_complete { return found }
  }

  Found { best: none, is_complete: true }
}

// Tries each way to turn off just this many coins.
fn with_count_off(sheet: Sheet, off_count: Int, should_stop: fn() -> Bool) -> Found<Choice?> {
  claim if result.best is some(choice) {
    is_fair_choice(sheet, choice) and count_off(choice.off) == off_count
  }

  claim every off: List<Bool> {
    if result.is_complete and can_be_fair(sheet, off) and count_off(off) == off_count {
      result.best is not none
    }
  }

  judged = sheet.judged_amounts()
  var ways = Ways(sheet, off_count), best: Choice? = none, least: Cost? = none
  loop {
    invariant (best is none) == (least is none)

    // No way to be fair is passed over until one has been found.
    invariant best is not none or every way: List<Bool> {
      if can_be_fair(sheet, way) and count_off(way) == off_count { ways.has_left(way) }
    }

    off = ways.next() else return Found { best, is_complete: true }
    if should_stop() { return Found { best, is_complete: false } }
    if not coins_off.keeps_each_price(sheet, off, judged) { continue }

    found = with_coins_off(sheet, off, should_stop)
    if found.best is some(fair) {
      cost = Cost(sheet, off, extra: fair.rank.distance)
      if least is not some(rival) or cost < rival {
        best = Choice { off, settings: fair.settings }
        least = cost
      }
    }

    if not found.is_complete { return Found { best, is_complete: false } }
  }
}

// The best fair settings for the coins that are left on.
fn with_coins_off(sheet: Sheet, off: [Bool], should_stop: fn() -> Bool) -> Found<Ranked?> {
  proved require off.size == sheet.coins.size
  claim if result.best is some(fair) {
    sheet.without(off).ranges.allow(fair.settings) and is_fair(sheet.without(off), fair.settings)
  }

  claim if result.is_complete and can_be_fair(sheet, off) { result.best is not none }

  // Exact settings are the best fair ones, and are far quicker to find by themselves. With every
  // coin on, they've already been looked for.
  accepted = sheet.without(off)
  if off.has(true) {
    exact = exact_settings(accepted, should_stop)
    if exact.best is not none or not exact.is_complete { return exact }
  }

  fair_settings(accepted, should_stop)
}
