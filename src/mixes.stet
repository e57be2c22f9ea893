// A mix is a sequence of picks from a few kinds of item, such as coins, each named by its position.

pub type Positive = Int where it >= 1
pub type Count = Int where it >= 0

// What the picks add up to, where `values` has a number for each kind of item.
pub spec fn total(values: [Int], picks: [Int]) -> Int { picks.sum(pick => values.get(pick) else 0) }

// Some mix costs just this much.
pub spec fn is_reachable(costs: [Int], cost: Int) -> Bool {
  any picks: List<Size> { total(costs, picks) == cost }
}

pub proof fn nothing_gains_nothing(costs: [Positive], gains: [Count], picks: [Int]) {
  require costs.size == gains.size
  claim total(costs, picks) >= 0 and total(gains, picks) >= 0
  claim if total(costs, picks) == 0 { total(gains, picks) == 0 }

  if picks.size > 0 { nothing_gains_nothing(costs, gains, picks[..picks.size - 1]) }
}

pub type Goal = least | most

pub spec fn Goal.is_bound(self, bound: Int, gain: Int) -> Bool {
  if self is :least { bound <= gain } else { bound >= gain }
}

// The best mix for one cost: what it gains, and its last pick.
data Entry { gain: Count, last: Size }

// For each total cost up to a limit, the least or the most that any mix of just that cost gains.
// This covers all of the exponentially many sequences, since a best mix without its last pick is a
// best mix too.
pub type Table {
  pub readonly costs: List<Positive>,
  pub readonly gains: List<Count>,
  pub readonly goal: Goal,
  pub readonly limit: Size,
  entries: List<Entry?>,
}
  claim @costs.size == @gains.size and @entries.size == @limit + 1
  claim is_filled(@costs, @gains, @goal, @entries)

pub fn Table.new(costs: [Positive], gains: [Count], goal: Goal, limit: Size) -> Table {
  require costs.size == gains.size
  claim result.costs == costs and result.gains == gains
  claim result.goal == goal and result.limit == limit

  var entries: List<Entry?> = [Entry { gain: 0, last: 0 }]
  entries.reserve(limit)
  while entries.size <= limit {
    entry = next_entry(costs, gains, goal, entries)
    entries.push(entry)
  }

  Table { costs, gains, goal, limit, entries }
}

inline fn next_entry(costs: [Positive], gains: [Count], goal: Goal, entries: [Entry?]) -> Entry? {
  require costs.size == gains.size
  claim every pick in 0..costs.size {
    covers(goal, result, entry_at(entries, entries.size - costs[pick]), gains[pick])
  }

  claim if result is some(entry) { follows(costs, gains, entries, entries.size, entry) }

  var best: Entry? = none
  for pick, cost in costs {
    if cost > entries.size { continue }
    earlier = entries[entries.size - cost] else continue
    gain = earlier.gain + gains[pick]
    if best is some(rival) {
      is_better = match goal {
        :least => gain < rival.gain
        :most => gain > rival.gain
      }

      // Costlier items win ties, which keeps the mixes short.
      if not is_better and not (gain == rival.gain and cost > costs[rival.last]) { continue }
    }

    best = Entry { gain, last: pick }
  }

  best
}

// Returns none if no mix costs just this much.
pub fn Table.gain(self, cost: Size) -> Count? {
  require cost <= @limit
  claim result == @gain_at(cost)

  @entries[cost]?.gain
}

// Returns a mix that has this cost, and the table's gain for it.
pub fn Table.mix(self, cost: Size) -> List<Size> {
  require cost <= @limit
  claim total(@costs, result) == cost
  claim @gain_at(cost) is some(gain) and total(@gains, result) == gain

  var picks = List<Size>(), left = cost
  loop {
    invariant left <= cost and total(@costs, picks) + left == cost
    invariant if @gain_at(left) is some(rest) {
      @gain_at(cost) is some(gain) and total(@gains, picks) + rest == gain
    }

    entry = @entries[left] else panic("no mix has this cost")
    if left == 0 { return picks }
    picks.push(entry.last)
    left -= @costs[entry.last]
  }
}

pub spec fn Table.gain_at(self, cost: Int) -> Count? { entry_at(@entries, cost)?.gain }

// Every gain in the table is that of some mix.
pub spec fn Table.some_mix(self, cost: Int) -> [Size] {
  claim if @gain_at(cost) is some(gain) {
    total(@costs, result) == cost and total(@gains, result) == gain and result.size <= cost
  }

  entry = entry_at(@entries, cost) else return []
  if cost <= 0 { [] } else { @some_mix(cost - @costs[entry.last]) + [entry.last] }
}

// No sequence within the limit escapes the table.
pub proof fn table_bounds_every_mix(table: Table, picks: [Int]) {
  require total(table.costs, picks) <= table.limit
  claim total(table.costs, picks) >= 0 and total(table.gains, picks) >= 0
  claim table.gain_at(total(table.costs, picks)) is some(bound)
    and table.goal.is_bound(bound, total(table.gains, picks))

  if picks.size > 0 { table_bounds_every_mix(table, picks[..picks.size - 1]) }
}

pub proof fn table_has_what_is_reachable(table: Table, cost: Int) {
  require 0 <= cost <= table.limit
  claim (table.gain_at(cost) is not none) == is_reachable(table.costs, cost)

  spec mix = table.some_mix(cost)
  prove if table.gain_at(cost) is not none { total(table.costs, mix) == cost }
  prove every picks: List<Size> {
    if total(table.costs, picks) == cost { table.gain_at(cost) is not none }
  } by {
    table_bounds_every_mix(table, picks)
  }
}

spec fn entry_at(entries: [Entry?], cost: Int) -> Entry? {
  if 0 <= cost < entries.size { entries[cost] } else { none }
}

// The entry is at least as good as an earlier entry with one more pick.
spec fn covers(goal: Goal, entry: Entry?, earlier: Entry?, gain: Int) -> Bool {
  if earlier is some(start) {
    entry is some(end) and goal.is_bound(end.gain, start.gain + gain)
  }
}

// The entry is an earlier entry with one more pick.
spec fn follows(
  costs: [Positive],
  gains: [Count],
  entries: [Entry?],
  cost: Int,
  entry: Entry,
) -> Bool {
  entry.last < costs.size
    and entry.last < gains.size
    and entry_at(entries, cost - costs[entry.last]) is some(earlier)
    and entry.gain == earlier.gain + gains[entry.last]
}

spec fn is_filled(costs: [Positive], gains: [Count], goal: Goal, entries: [Entry?]) -> Bool {
  costs.size == gains.size
    and entry_at(entries, 0)?.gain == 0
    and every cost in 1..entries.size {
      every pick in 0..costs.size {
        covers(goal, entries[cost], entry_at(entries, cost - costs[pick]), gains[pick])
      }
    }
    and every cost in 1..entries.size {
      if entries[cost] is some(entry) { follows(costs, gains, entries, cost, entry) }
    }
}
