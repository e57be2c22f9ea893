// What the tests of the searches share.
import ./cabinet { Counter, Settings }
import ./mixes { Count }
import ./model { Machine }

// Time stands still in a test, so this runs out after a number of looks at the clock. The looks
// also measure a search's time on any machine.
pub data Timer { max_looks: Int = Int.max_value(), looks: Int = 0 }

pub fn Timer.is_up(edit self) -> Bool {
  @looks += 1
  @has_run_out()
}

pub fn Timer.has_run_out(self) -> Bool { @looks > @max_looks }

// A sheet's line for each coin. `units` is the rest of the line, such as "1..99 optional".
pub fn coin_lines(values: [Int], units: Str) -> Text {
  values.map(value => "coin c{value} {value} units {units}\n").join("")
}

// A sheet's lines for the credit and for some bonuses, all with thresholds from 1 to `top`.
pub fn counter_lines(top: Int, bonus_count: Size, most_credits: Int) -> Text {
  "credit every 1..{top}\n" + "bonus 0..{most_credits} every 1..{top}\n".repeat(bonus_count)
}

pub fn machine_of(settings: Settings) -> Machine {
  Machine {
    units: settings.coin_units.map(units => Int(units)),
    credit: settings.units_per_credit,
    bonuses: settings.bonuses.map(bonus => (Int(bonus.credits), Int(bonus.threshold))),
  }
}

pub fn settings_of(machine: Machine) -> Settings {
  Settings {
    coin_units: machine.units.map(units => Count(units)),
    units_per_credit: machine.credit,
    bonuses: machine.bonuses.map(((credits, threshold)) => Counter { threshold, credits }),
  }
}
