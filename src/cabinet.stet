// How a cabinet turns coins into credits.
import ./mixes { Count, Positive, total }

// Awards `credits` each time that it has counted `threshold` more units.
pub data Counter { threshold: Positive, credits: Count }

pub data Settings {
  coin_units: List<Count>,  // one for each coin or token
  units_per_credit: Positive,
  bonuses: List<Counter>,
}

fn Counter.credits_for(self, units: Count) -> Int { units / @threshold * @credits }

// The credits that coins worth this many units buy in all.
pub fn Settings.credits_for(self, units: Count) -> Int {
  claim result == earned(self, units)

  var credits = units / @units_per_credit
  for bonus in @bonuses { credits += bonus.credits_for(units) }

  credits
}

fn Counter.play(self, coin_units: [Count], coins: [Size]) -> Int {
  claim result == awarded(self, total(coin_units, coins))

  var awards = 0, leftover = 0
  for at, coin in coins {
    invariant awards * @threshold + leftover == total(coin_units, coins[..at])

    leftover += coin_units[coin]
    awards += leftover / @threshold
    leftover %= @threshold
  }

  awards * @credits
}

// Drops the coins into an empty cabinet one at a time, and returns the credits that it awards.
pub fn Settings.play(self, coins: [Size]) -> Int {
  // No leftover is lost: coins buy one at a time just what their units would buy all at once.
  claim result == bought(self, coins)

  var credits = Counter { threshold: @units_per_credit, credits: 1 }.play(@coin_units, coins)
  for bonus in @bonuses { credits += bonus.play(@coin_units, coins) }

  credits
}

spec fn awarded(counter: Counter, units: Int) -> Int { units / counter.threshold * counter.credits }

pub spec fn earned(settings: Settings, units: Int) -> Int {
  units / settings.units_per_credit + settings.bonuses.sum(bonus => awarded(bonus, units))
}

pub spec fn bought(settings: Settings, coins: [Size]) -> Int {
  earned(settings, total(settings.coin_units, coins))
}

pub proof fn order_never_matters(settings: Settings, coins: [Size], reordered: [Size]) {
  require is_permutation(coins, reordered)
  claim bought(settings, coins) == bought(settings, reordered)
}

pub proof fn more_units_never_earn_less(settings: Settings, fewer: Int, more: Int) {
  require 0 <= fewer <= more
  claim earned(settings, fewer) <= earned(settings, more)
}

// The threshold of a bonus that's off makes no difference.
spec fn Counter.is_leaner(self, generous: Counter) -> Bool {
  @credits == 0 or (@threshold >= generous.threshold and @credits <= generous.credits)
}

// Each setting is the same as the other cabinet's, or less generous.
pub spec fn is_leaner(lean: Settings, generous: Settings) -> Bool {
  lean.coin_units.size == generous.coin_units.size
    and lean.bonuses.size == generous.bonuses.size
    and lean.units_per_credit >= generous.units_per_credit
    and (every at, units in lean.coin_units { units <= generous.coin_units[at] })
    and every at, bonus in lean.bonuses { bonus.is_leaner(generous.bonuses[at]) }
}

pub proof fn leaner_never_buys_more(lean: Settings, generous: Settings, coins: [Size]) {
  require is_leaner(lean, generous)
  claim bought(lean, coins) <= bought(generous, coins)

  units = total(lean.coin_units, coins)
  leaner_bonuses_award_less(lean.bonuses, generous.bonuses, units)
  more_units_never_earn_less(generous, units, total(generous.coin_units, coins))
}

proof fn leaner_bonuses_award_less(lean: [Counter], generous: [Counter], units: Int) {
  require lean.size == generous.size and units >= 0
  require every at, bonus in lean { bonus.is_leaner(generous[at]) }
  claim lean.sum(bonus => awarded(bonus, units)) <= generous.sum(bonus => awarded(bonus, units))

  if lean.size > 0 {
    last = lean.size - 1
    leaner_bonuses_award_less(lean[..last], generous[..last], units)
    prove awarded(lean[last], units) <= awarded(generous[last], units)
  }
}

// No counter that the leftovers of these two numbers of units reach awards more than these credits.
pub spec fn awards_at_most(settings: Settings, a: Int, b: Int, credits: Int) -> Bool {
  (if a % settings.units_per_credit + b % settings.units_per_credit >= settings.units_per_credit {
    1 <= credits
  })
    and every bonus in settings.bonuses {
      if a % bonus.threshold + b % bonus.threshold >= bonus.threshold { bonus.credits <= credits }
    }
}

// Units earn together what they earn apart, and an award from each counter that their leftovers
// reach.
pub proof fn leftovers_add_awards(settings: Settings, a: Int, b: Int) {
  require a >= 0 and b >= 0
  claim awards_at_most(
    settings,
    a,
    b,
    earned(settings, a + b) - earned(settings, a) - earned(settings, b),
  )

  leftovers_add_an_award(Counter { threshold: settings.units_per_credit, credits: 1 }, a, b)
  leftovers_add_bonuses(settings.bonuses, a, b)
}

proof fn leftovers_add_an_award(counter: Counter, a: Int, b: Int) {
  require a >= 0 and b >= 0

  spec is_reached = a % counter.threshold + b % counter.threshold >= counter.threshold
  claim awarded(counter, a + b)
    == awarded(counter, a) + awarded(counter, b) + if is_reached { counter.credits } else { 0 }

  prove (a + b) / counter.threshold
    == a / counter.threshold + b / counter.threshold + if is_reached { 1 } else { 0 }
}

proof fn leftovers_add_bonuses(bonuses: [Counter], a: Int, b: Int) {
  require a >= 0 and b >= 0

  spec added = bonuses.sum(bonus => awarded(bonus, a + b))
    - bonuses.sum(bonus => awarded(bonus, a))
    - bonuses.sum(bonus => awarded(bonus, b))
  claim added >= 0
  claim every bonus in bonuses {
    if a % bonus.threshold + b % bonus.threshold >= bonus.threshold { bonus.credits <= added }
  }

  if bonuses.size > 0 {
    leftovers_add_bonuses(bonuses[..bonuses.size - 1], a, b)
    leftovers_add_an_award(bonuses[bonuses.size - 1], a, b)
  }
}
