// Chooses which optional coins to turn off, so that the rest can have fair settings.
import ./distance { Distance }
import ./search { Aim, Fair, Found }
import ./sheet { Sheet }

// The settings are for the coins that are left on.
pub data Answer { off: List<Bool>, found: Found }

data Choice { off: List<Bool>, fair: Fair }

// If the search wasn't complete, there may be a choice, or a better one.
data Chosen { best: Choice?, is_complete: Bool }

// Of choices that turn off as many coins, the lowest is the best. The last two fields are about the
// coins that are off, from the most valuable.
data Rank { extra: Distance, values: List<Int>, places_from_end: List<Int> }

Rank is Ordered

// The best fair settings, if they're the aim and some are found. Otherwise the closest, with every
// coin on. Exact settings are the best of both kinds.
pub fn best_settings(sheet: Sheet, aim: Aim, should_stop: fn() -> Bool) -> Answer {
  Chosen { best, is_complete } = match aim {
    :fair => with_fewest_off(sheet, should_stop)
    :closest => Chosen { best: none, is_complete: true }
  }

  if best is some(choice) {
    return Answer { off: choice.off, found: Found { settings: choice.fair.settings, is_complete } }
  }

  closest = search.closest_settings(sheet, should_stop)
  Answer {
    off: List.filled(sheet.coins.size, false),
    found: Found { ..closest, is_complete: is_complete and closest.is_complete },
  }
}

fn with_fewest_off(sheet: Sheet, should_stop: fn() -> Bool) -> Chosen {
  for off_count in 0..sheet.coins.count(coin => coin.is_optional) + 1 {
    chosen = with_count_off(sheet, off_count, should_stop)
    if chosen.best is not none or not chosen.is_complete { return chosen }
  }

  Chosen { best: none, is_complete: true }
}

// Tries each way to turn off just this many coins.
fn with_count_off(sheet: Sheet, off_count: Int, should_stop: fn() -> Bool) -> Chosen {
  judged = sheet.judged_amounts()
  var best: Choice? = none

  // Each of these says which of the first few coins are off.
  var starts: List<List<Bool>> = [[]]
  loop {
    off = starts.pop() else return Chosen { best, is_complete: true }
    more_off = off_count - off.count(is_off => is_off)
    if more_off < 0 or more_off > sheet.coins[off.size..].count(coin => coin.is_optional) {
      continue
    }

    if sheet.coins.get(off.size) is some(next) {
      if next.is_optional { starts.push(off + [true]) }
      starts.push(off + [false])
      continue
    }

    if should_stop() { return Chosen { best, is_complete: false } }
    accepted = sheet.without(off)
    payable = accepted.payable_amounts()
    if not judged.all(amount => payable.has(amount)) { continue }

    found = search.fair_settings(accepted, should_stop)
    if found.best is some(fair) {
      choice = Choice { off, fair }
      if best is not some(rival) or choice.rank(sheet) < rival.rank(sheet) { best = choice }
    }

    if not found.is_complete { return Chosen { best, is_complete: false } }
  }
}

fn Choice.rank(self, sheet: Sheet) -> Rank {
  var coins = List<(Int, Int)>()
  for at, coin in sheet.coins {
    if @off[at] { coins.push((coin.value, sheet.coins.size - at)) }
  }

  coins.sort_by(((value, place)) => (-value, place))
  Rank {
    extra: @fair.extra,
    values: coins.map(((value, _)) => value),
    places_from_end: coins.map(((_, place)) => place),
  }
}
