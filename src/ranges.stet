// The values that a cabinet's settings can take.
import ./cabinet { Counter, Settings }
import ./mixes { Count }

pub data Range { low: Count, high: Count } where low <= high
pub type PositiveRange = Range where it.low >= 1
pub data BonusRanges { threshold: PositiveRange, credits: Range }

pub data Ranges {
  coin_units: List<Range>,
  units_per_credit: PositiveRange,
  bonuses: List<BonusRanges>,
}

fn Range.has(self, value: Int) -> Bool { @low <= value <= @high }

fn BonusRanges.allow(self, bonus: Counter) -> Bool {
  @threshold.has(bonus.threshold) and @credits.has(bonus.credits)
}

pub fn Ranges.allow(self, settings: Settings) -> Bool {
  settings.coin_units.size == @coin_units.size
    and settings.bonuses.size == @bonuses.size
    and @units_per_credit.has(settings.units_per_credit)
    and @coin_units.size.all_below(at => @coin_units[at].has(settings.coin_units[at]))
    and @bonuses.size.all_below(at => @bonuses[at].allow(settings.bonuses[at]))
}
