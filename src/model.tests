// A slow, plain model that tries every setting on every mix of coins, a unit at a time. It calls
// none of the program's code.
pub data ModelCoin { name: Text, value: Int, is_token: Bool = false, is_optional: Bool = false }

// Money is counted in steps. A step of 5 with 2 places is 0.05.
pub data MoneyStyle { step: Int = 1, places: Size = 0, symbol: Text = "" }

pub data ModelSheet {
  coins: List<ModelCoin>,
  prices: List<(Int, Int)>,  // (price, credits), cheapest first
  // (low, high) for each coin, for the credit, and then for each bonus's credits and threshold
  ranges: List<(Int, Int)>,
  limit: Int,
  style: MoneyStyle = MoneyStyle {},
}

// Bonuses are (credits, threshold).
pub data Machine { units: List<Int>, credit: Int, bonuses: List<(Int, Int)> }

pub fn ModelSheet.number(self, steps: Int) -> Text {
  MoneyStyle { step, places, .. } = @style
  if places == 0 { return "{steps * step}" }
  whole = Int(10).pow(places)
  "{steps * step / whole}.{(steps * step % whole).zero_pad(places)}"
}

// The largest amount that divides every coin and price. The limit is rounded down to a multiple.
pub fn ModelSheet.whole_step(self) -> Int {
  var step = 0
  for coin in @coins { step = step.gcd(coin.value) }
  for (price, _) in @prices { step = step.gcd(price) }
  step
}

pub fn ModelSheet.text(self) -> Text {
  ranges = @ranges.map(((low, high)) => "{low}..{high}")
  count = @coins.size
  var text = "limit {@number(@limit)}\ncredit every {ranges[count]}\n"
  for at, coin in @coins {
    kind = if coin.is_token { "token" } else { "coin" }
    optional = if coin.is_optional { " optional" } else { "" }
    text += "{kind} {coin.name} {@number(coin.value)} units {ranges[at]}{optional}\n"
  }

  for (price, credits) in @prices { text += "price {credits} for {@number(price)}\n" }
  for pair in ranges[count + 1..].chunks(2) { text += "bonus {pair[0]} every {pair[1]}\n" }
  if @style.symbol != "" { text += "currency {@style.symbol}\n" }
  text
}

// `row` has a value for each of the ranges.
pub fn ModelSheet.machine(self, row: [Int]) -> Machine {
  count = @coins.size
  Machine {
    units: row[..count],
    credit: row[count],
    bonuses: row[count + 1..].chunks(2).map(pair => (pair[0], pair[1])),
  }
}

pub fn Machine.row(self) -> List<Int> {
  @units + [@credit] + @bonuses.flat_map(((credits, threshold)) => [credits, threshold])
}

pub fn ModelSheet.machines(self) -> List<Machine> {
  var rows: List<List<Int>> = [[]]
  for (low, high) in @ranges {
    rows = rows.flat_map(row => List.filled_by(high - low + 1, above => row + [low + above]))
  }

  rows.map(row => @machine(row))
}

// What the best combination of the prices gives, for each amount up to the limit.
pub fn dues(prices: [(Int, Int)], limit: Int) -> List<Int> {
  var due = List<Int>()
  for money in 0..=limit {
    var most = 0
    for (price, credits) in prices {
      if price <= money { most = max(most, credits + due[money - price]) }
    }

    due.push(most)
  }

  due
}

// The credits that have been awarded after each unit, from none up to `units`.
fn Machine.credits_by_unit(self, units: Int) -> List<Int> {
  var credits = List.filled(units + 1, 0)
  for (award, threshold) in @bonuses + [(1, @credit)] {
    var counted = 0, awarded = 0
    for unit in 1..=units {
      counted += 1
      if counted == threshold {
        counted = 0
        awarded += award
      }

      credits[unit] += awarded
    }
  }

  credits
}

pub fn Machine.credits(self, coins: [Int]) -> Int {
  var credits = 0
  for (award, threshold) in @bonuses + [(1, @credit)] {
    var counted = 0
    for coin in coins {
      for _ in 0..@units[coin] {
        counted += 1
        if counted == threshold {
          counted = 0
          credits += award
        }
      }
    }
  }

  credits
}

// For each amount up to the limit, every number of credits that it can buy, fewest first. There are
// none if no coins add up to it.
pub fn ModelSheet.outcomes(self, machine: Machine) -> List<List<Int>> {
  var totals: List<List<Int>> = [[0]]
  for money in 1..=@limit {
    var found = List<Int>()
    for at, coin in @coins {
      if coin.value > money { continue }
      for units in totals[money - coin.value] { found.push(units + machine.units[at]) }
    }

    totals.push(distinct(found))
  }

  credits = machine.credits_by_unit(totals.filter_map(units => units.max()).max() else 0)
  totals.map(all => distinct(all.map(units => credits[units])))
}

pub fn distinct(take numbers: List<Int>) -> List<Int> {
  numbers.sort()
  numbers.dedup()
  numbers
}

// The credits that players are short in all, if each drops in some of just one kind of coin.
pub fn ModelSheet.short_alone(self, machine: Machine) -> Int {
  due = dues(@prices, @limit)
  var short = 0
  for at, coin in @coins {
    most = @limit / coin.value
    credits = machine.credits_by_unit(most * machine.units[at])
    for count in 1..=most {
      short += max(due[count * coin.value] - credits[count * machine.units[at]], 0)
    }
  }

  short
}

// The closer machine by README.md's rule has the lower rank.
pub fn ModelSheet.rank(self, machine: Machine) -> List<Int> {
  due = dues(@prices, @limit)
  var gaps: List<Int?> = [], short = 0
  for money, bought in @outcomes(machine) {
    least = min(bought.first() else due[money], due[money])
    most = max(bought.last() else due[money], due[money])
    gaps.push(if bought.is_empty() { none } else { most - least })
    short += due[money] - least
  }

  at_prices = @prices.sum(((price, _)) => gaps[price..].filter_map(gap => gap)[0])
  var rank: List<Int> = [at_prices, gaps.filter_map(gap => gap).sum(), short]
  is_proportional = machine.units[0] > 0
    and @coins.size.all_below(
      at => machine.units[at] * @coins[0].value == machine.units[0] * @coins[at].value
    )
  rank.push(if is_proportional { 0 } else { 1 })
  rank.push(@short_alone(machine))
  rank += machine.bonuses.reversed().map(bonus => bonus.0) + [machine.credit]
  rank += machine.bonuses.map(bonus => bonus.1)
  smallest_first = List.filled_by(@coins.size, at => at).sorted_by(at => @coins[at].value)
  rank + smallest_first.map(at => machine.units[at])
}

pub fn ModelSheet.is_exact(self, machine: Machine) -> Bool {
  due = dues(@prices, @limit)
  outcomes = @outcomes(machine)
  outcomes.size.all_below(money => outcomes[money].all(credits => credits == due[money]))
}

pub fn ModelSheet.closest(self) -> Machine {
  ranked = @machines().map(machine => (@rank(machine), machine))
  (ranked.min_by(entry => entry.0) else panic("no range is empty")).1
}

pub fn ModelSheet.tenfold(self) -> ModelSheet {
  ModelSheet { ..self, limit: 10 * (@limit - @limit % @whole_step()) }
}

// What the program chooses without --fair: the first by its ties of the machines that are exact on
// the sheet with ten times the limit, or else the closest.
pub fn ModelSheet.chosen(self) -> Machine {
  far = @tenfold()
  lasting = @machines().filter(machine => @is_exact(machine) and far.is_exact(machine))
  ranked = lasting.map(machine => (far.rank(machine), machine))
  ranked.min_by(entry => entry.0)?.1 else @closest()
}

// Equal money buys equal credits, and never fewer than the prices ask.
pub fn ModelSheet.is_fair(self, machine: Machine) -> Bool {
  due = dues(@prices, @limit)
  outcomes = @outcomes(machine)
  outcomes.size.all_below(
    money => outcomes[money].size <= 1 and outcomes[money].all(credits => credits >= due[money])
  )
}

// With every coin on.
pub fn ModelSheet.closest_fair(self) -> Machine? {
  ranked =
    @machines().filter(machine => @is_fair(machine)).map(machine => (@rank(machine), machine))
  (try ranked.min_by(entry => entry.0)).1
}

pub fn ModelSheet.without(self, off: [Bool]) -> ModelSheet {
  var rest = copy self
  for at in reverse 0..off.size {
    if off[at] {
      _ = rest.coins.remove(at)
      _ = rest.ranges.remove(at)
    }
  }

  rest
}

// For each price, the least amount that pays it, if there's one within the limit.
pub fn ModelSheet.judged(self) -> List<Int?> {
  outcomes = @outcomes(@machine(@ranges.map(range => range.0)))
  @prices.map(((price, _)) => price + try outcomes[price..].find_where(bought => bought != []))
}

// Which coins --fair turns off, and its settings for the rest.
pub fn ModelSheet.fairest(self) -> (List<Bool>, Machine)? {
  var choices: List<List<Bool>> = [[]]
  for coin in @coins {
    choices = choices.map(off => off + [false])
      + choices.filter(_ => coin.is_optional).map(off => off + [true])
  }

  var ranked = List<(List<Int>, List<Bool>, Machine)>()
  for off in choices {
    rest = @without(off)
    if rest.judged() != @judged() { continue }
    machine = rest.closest_fair() else continue
    dearest_first = List
      .filled_by(off.size, at => at)
      .filter(at => off[at])
      .sorted_by(at => (@coins[at].value, at))
      .reversed()
    var rank: List<Int> = [dearest_first.size] + rest.rank(machine)[..2]
    rank += dearest_first.map(at => @coins[at].value) + dearest_first.map(at => -at)
    ranked.push((rank, off, machine))
  }

  (_, off, machine) = try ranked.min_by(entry => entry.0)
  (off, if not off.has(true) and @is_exact(machine) { @chosen() } else { machine })
}

// Whatever coins pay for any combination of the card's lines, they buy at least its credits.
pub fn is_honored(card: [(Int, Int)], outcomes: [List<Int>]) -> Bool {
  promised = dues(card, outcomes.size - 1)
  outcomes.size.all_below(money => outcomes[money].all(credits => credits >= promised[money]))
}

// The card as --each-coin has it. The sheet's coins are those that are accepted.
pub fn ModelSheet.each_coin_card(self, machine: Machine, card: [(Int, Int)]) -> List<(Int, Int)> {
  if card.is_empty() { return [] }

  outcomes = @outcomes(machine)
  var lines = copy card
  for money in 1..=@limit {
    coins = List.filled_by(@coins.size, at => at).filter(at => @coins[at].value == money)
    credits = coins.map(coin => machine.credits([coin])).min() else continue
    is_new = card.all(((price, _)) => price != money)
    if credits > 0 and is_new and is_honored(lines + [(money, credits)], outcomes) {
      lines.push((money, credits))
    }
  }

  lines.sorted()
}
