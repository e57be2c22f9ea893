// Why settings that give equal money equal credits have no counter that pays out within a gap.
part of equality

spec fn is_safe(threshold: Positive, gaps: [Gap]) -> Bool {
  every gap in gaps { gap.fewer / threshold >= gap.more / threshold }
}

spec fn is_level(settings: Settings, gap: Gap) -> Bool {
  gap.fewer < gap.more and earned(settings, gap.fewer) == earned(settings, gap.more)
}

proof fn gap_is_level(worst: Table, best: Table, settings: Settings, money: Int, gap: Gap) {
  require worst.costs == best.costs and 0 <= money <= worst.limit
  require worst.gain_at(money) == gap.fewer and best.gain_at(money) == gap.more
  require gap.fewer < gap.more and settings.coin_units.size == worst.costs.size
  require every at, units in settings.coin_units { best.gains[at] <= units <= worst.gains[at] }
  require is_equal(worst.costs, settings, worst.limit)
  claim is_level(settings, gap)

  worse = worst.some_mix(money)
  better = best.some_mix(money)
  prove bought(settings, worse) == bought(settings, better)
  cabinet.more_units_never_earn_less(settings, total(settings.coin_units, worse), gap.fewer)
  cabinet.more_units_never_earn_less(settings, gap.fewer, gap.more)
  cabinet.more_units_never_earn_less(settings, gap.more, total(settings.coin_units, better))
}

proof fn multiple_is_within(gap: Gap, lowest: Positive, threshold: Positive) {
  require lowest <= threshold <= gap.more / (gap.fewer / lowest + 1)
  claim gap.fewer / threshold < gap.more / threshold
}
