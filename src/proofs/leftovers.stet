// Why no exact settings are sifted out.
part of leftovers

spec fn is_exact_with(sheet: Sheet, settings: Settings, coin: Int, units: Int) -> Bool {
  is_exact(sheet, settings)
    and settings.coin_units.size == sheet.coins.size
    and settings.coin_units.get(coin) == units
}

// Whatever the coin's units are in exact settings, the lots earn just `added` more together.
spec fn is_true(lots: Lots, sheet: Sheet, coin: Int) -> Bool {
  every settings: Settings {
    every units: Int {
      if is_exact_with(sheet, settings, coin, units) {
        earned(settings, lots.few * units + lots.many * units)
          == earned(settings, lots.few * units) + earned(settings, lots.many * units) + lots.added
      }
    }
  }
}

// Each threshold's entry is no limit at all, or what's added by some lots whose leftovers reach it.
spec fn is_tabled(most_credits: [Int], lots: [Lots], units: Int) -> Bool {
  every threshold in 1..most_credits.size {
    most_credits[threshold] == Int.max_value() or any pair in lots {
      pair.added == most_credits[threshold]
        and pair.few * units % threshold + pair.many * units % threshold >= threshold
    }
  }
}

spec fn fits(threshold: Int, credits: Int, most_credits: [Int]) -> Bool {
  if most_credits.get(threshold) is some(most) { credits <= most }
}

spec fn all_fit(settings: Settings, most_credits: [Int]) -> Bool {
  fits(settings.units_per_credit, 1, most_credits)
    and every bonus in settings.bonuses { fits(bonus.threshold, bonus.credits, most_credits) }
}

spec fn has(counter: CounterRanges, threshold: Int, credits: Int) -> Bool {
  counter.threshold.low <= threshold <= counter.threshold.high
    and counter.credits.low <= credits <= counter.credits.high
}

spec fn repeated(coin: Size, count: Int) -> [Size] {
  claim result.size == max(count, 0)

  if count <= 0 { [] } else { repeated(coin, count - 1) + [coin] }
}

proof fn repeated_total(values: [Int], coin: Size, count: Int) {
  require coin < values.size and count >= 0
  claim total(values, repeated(coin, count)) == count * values[coin]

  if count > 0 { repeated_total(values, coin, count - 1) }
}

proof fn a_lot_earns_its_due(sheet: Sheet, coin: Size, count: Int, due: Int) {
  require coin < sheet.coins.size and 0 <= count <= 1000
  require count * sheet.coins[coin].value <= sheet.limit
  require is_due(sheet.offers, count * sheet.coins[coin].value, due)
  claim every settings: Settings {
    every units: Int {
      if is_exact_with(sheet, settings, coin, units) { earned(settings, count * units) == due }
    }
  } by {
    if is_exact_with(sheet, settings, coin, units) {
      repeated_total(settings.coin_units, coin, count)
    }
  }
}

proof fn exact_counters_fit(
  sheet: Sheet,
  coin: Int,
  lots: [Lots],
  units: Count,
  most_credits: [Int],
  settings: Settings,
) {
  require every pair in lots { is_true(pair, sheet, coin) }
  require is_tabled(most_credits, lots, units) and is_exact_with(sheet, settings, coin, units)
  claim all_fit(settings, most_credits)

  prove every pair in lots {
    cabinet.awards_at_most(settings, pair.few * units, pair.many * units, pair.added)
  } by {
    cabinet.leftovers_add_awards(settings, pair.few * units, pair.many * units)
  }
}
