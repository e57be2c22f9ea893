// Why settings that give equal money equal credits have no counter that pays out within a gap.
part of equality

spec fn is_safe(threshold: Positive, gaps: [Span]) -> Bool {
  every gap in gaps { gap.worst / threshold >= gap.best / threshold }
}

spec fn is_level(settings: Settings, gap: Span) -> Bool {
  gap.worst < gap.best and earned(settings, gap.worst) == earned(settings, gap.best)
}

proof fn gap_is_level(spans: Spans, settings: Settings, money: Int, gap: Span) {
  spec worst = spans.worst
  spec best = spans.best

  require worst.costs == best.costs and 0 <= money <= worst.limit
  require worst.gain_at(money) == gap.worst and best.gain_at(money) == gap.best
  require gap.worst < gap.best and settings.coin_units.size == worst.costs.size
  require every at, units in settings.coin_units { best.gains[at] <= units <= worst.gains[at] }
  require is_equal(worst.costs, settings, worst.limit)

  claim is_level(settings, gap)

  worse = worst.some_mix(money)
  better = best.some_mix(money)
  prove bought(settings, worse) == bought(settings, better)
  cabinet.more_units_never_earn_less(settings, total(settings.coin_units, worse), gap.worst)
  cabinet.more_units_never_earn_less(settings, gap.worst, gap.best)
  cabinet.more_units_never_earn_less(settings, gap.best, total(settings.coin_units, better))
}

proof fn multiple_is_within(gap: Span, lowest: Positive, threshold: Positive) {
  require lowest <= threshold <= gap.best / (gap.worst / lowest + 1)
  claim gap.worst / threshold < gap.best / threshold
}
