// What README.md means by exact and fair settings. Only claims use these, and the code that tests
// for them is in audit.stet and distance.stet.
import ./cabinet { Settings, bought }
import ./mixes { Positive, total }
import ./prices { honors, is_due }
import ./ranges { Ranges }
import ./sheet { Sheet }

// Every sequence of coins up to the limit buys just what's due.
pub spec fn is_exact(sheet: Sheet, settings: Settings) -> Bool {
  every coins: List<Size> {
    if total(sheet.coin_values(), coins) <= sheet.limit {
      is_due(sheet.offers, total(sheet.coin_values(), coins), bought(settings, coins))
    }
  }
}

// Up to the limit, equal money buys equal credits.
pub spec fn is_equal(values: [Positive], settings: Settings, limit: Int) -> Bool {
  every mine: List<Size> {
    every yours: List<Size> {
      if total(values, mine) == total(values, yours) and total(values, mine) <= limit {
        bought(settings, mine) == bought(settings, yours)
      }
    }
  }
}

// Up to the limit, equal money buys equal credits, and never fewer than are due.
pub spec fn is_fair(sheet: Sheet, settings: Settings) -> Bool {
  is_equal(sheet.coin_values(), settings, sheet.limit) and every coins: List<Size> {
    if total(sheet.coin_values(), coins) <= sheet.limit {
      honors(sheet.offers, total(sheet.coin_values(), coins), bought(settings, coins))
    }
  }
}

pub spec fn has_exact(sheet: Sheet, ranges: Ranges) -> Bool {
  any settings: Settings { ranges.allow(settings) and is_exact(sheet, settings) }
}

pub spec fn has_fair(sheet: Sheet, ranges: Ranges) -> Bool {
  any settings: Settings { ranges.allow(settings) and is_fair(sheet, settings) }
}

// The harm that "exact" rules out, put without the prices.
pub proof fn equal_money_buys_equal_credits(
  sheet: Sheet,
  settings: Settings,
  mine: [Size],
  yours: [Size],
) {
  require is_exact(sheet, settings)
  require mine.size <= Size.max_items() and yours.size <= Size.max_items()
  require total(sheet.coin_values(), mine) == total(sheet.coin_values(), yours)
  require total(sheet.coin_values(), mine) <= sheet.limit
  claim bought(settings, mine) == bought(settings, yours)
}

// Settings that are exact are exact under any lower limit too.
pub proof fn exact_holds_below(sheet: Sheet, limit: Size) {
  require limit <= sheet.limit
  claim every settings: Settings {
    if is_exact(sheet, settings) { is_exact(sheet.up_to(limit), settings) }
  }
}
