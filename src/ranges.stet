// The values that a cabinet's settings can take.
import ./cabinet { Counter, Settings }
import ./mixes { Count }

pub data Range { low: Count, high: Count } where low <= high
pub type PositiveRange = Range where it.low >= 1
pub data CounterRanges { threshold: PositiveRange, credits: Range }

pub data Ranges {
  coin_units: List<Range>,
  units_per_credit: PositiveRange,
  bonuses: List<CounterRanges>,
}

fn Range.has(self, value: Int) -> Bool { @low <= value <= @high }

pub fn Range.is_fixed(self) -> Bool { @low == @high }

fn CounterRanges.allow(self, counter: Counter) -> Bool {
  @threshold.has(counter.threshold) and @credits.has(counter.credits)
}

pub fn Ranges.allow(self, settings: Settings) -> Bool {
  settings.coin_units.size == @coin_units.size
    and settings.bonuses.size == @bonuses.size
    and @units_per_credit.has(settings.units_per_credit)
    and @coin_units.size.all_below(at => @coin_units[at].has(settings.coin_units[at]))
    and @bonuses.size.all_below(at => @bonuses[at].allow(settings.bonuses[at]))
}

// The credit counter counts units just as a bonus counter does, and always awards one credit. So
// whatever is worked out for a bonus can be worked out for it too.
pub fn Ranges.credit_counter(self) -> CounterRanges {
  CounterRanges { threshold: @units_per_credit, credits: Range { low: 1, high: 1 } }
}

// No allowed settings give more credits than these, for any coins.
pub fn Ranges.most_generous(self) -> Settings {
  claim @allow(result)
  claim every other: Settings {
    if @allow(other) { cabinet.is_leaner(other, result) }
  }

  Settings {
    coin_units: @coin_units.map(range => range.high),
    units_per_credit: @units_per_credit.low,
    bonuses: @bonuses.map(bonus => Counter {
      threshold: bonus.threshold.low,
      credits: bonus.credits.high,
    }),
  }
}

// No allowed settings give fewer credits than these, for any coins.
pub fn Ranges.least_generous(self) -> Settings {
  claim @allow(result)
  claim every other: Settings {
    if @allow(other) { cabinet.is_leaner(result, other) }
  }

  Settings {
    coin_units: @coin_units.map(range => range.low),
    units_per_credit: @units_per_credit.high,
    bonuses: @bonuses.map(bonus => Counter {
      threshold: bonus.threshold.high,
      credits: bonus.credits.low,
    }),
  }
}

// The ranges that allow just these settings.
pub fn Ranges.only(settings: Settings) -> Ranges {
  claim result.least_generous() == settings and result.most_generous() == settings

  Ranges {
    coin_units: settings.coin_units.map(units => Range { low: units, high: units }),
    units_per_credit: Range { low: settings.units_per_credit, high: settings.units_per_credit },
    bonuses: settings.bonuses.map(bonus => CounterRanges {
      threshold: Range { low: bonus.threshold, high: bonus.threshold },
      credits: Range { low: bonus.credits, high: bonus.credits },
    }),
  }
}

// The ranges allow just one choice of settings.
pub fn Ranges.is_fixed(self) -> Bool { @least_generous() == @most_generous() }

// Names one setting.
pub type Dial = coin_units(Size) | units_per_credit | bonus_threshold(Size) | bonus_credits(Size)

pub fn Ranges.get(self, dial: Dial) -> Range {
  match dial {
    :coin_units(at) => @coin_units[at]
    :units_per_credit => @units_per_credit
    :bonus_threshold(at) => @bonuses[at].threshold
    :bonus_credits(at) => @bonuses[at].credits
  }
}

pub fn Ranges.set(edit self, dial: Dial, range: Range) {
  match dial {
    :coin_units(at) => @coin_units[at] = range
    :units_per_credit => @units_per_credit = range
    :bonus_threshold(at) => @bonuses[at].threshold = range
    :bonus_credits(at) => @bonuses[at].credits = range
  }
}

pub spec fn names_every_setting(dials: [Dial], ranges: Ranges) -> Bool {
  dials.has(:units_per_credit)
    and (every at in 0..ranges.coin_units.size { dials.has(:coin_units(at)) })
    and every at in 0..ranges.bonuses.size {
      dials.has(:bonus_threshold(at)) and dials.has(:bonus_credits(at))
    }
}

// The dial names a setting that has more than one value left.
pub spec fn is_open(ranges: Ranges, dial: Dial) -> Bool {
  match dial {
    :coin_units(at) => ranges.coin_units.get(at) is some(range) and range.low < range.high
    :units_per_credit => ranges.units_per_credit.low < ranges.units_per_credit.high
    :bonus_threshold(at) =>
      ranges.bonuses.get(at) is some(bonus) and bonus.threshold.low < bonus.threshold.high
    :bonus_credits(at) =>
      ranges.bonuses.get(at) is some(bonus) and bonus.credits.low < bonus.credits.high
  }
}

pub spec fn is_inside(inner: Ranges, outer: Ranges) -> Bool {
  outer.allow(inner.least_generous()) and outer.allow(inner.most_generous())
}

pub proof fn inside_of_inside(inner: Ranges, middle: Ranges, outer: Ranges) {
  require is_inside(inner, middle) and is_inside(middle, outer)
  claim is_inside(inner, outer)
}
