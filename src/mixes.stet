// A mix is a sequence of picks from a few kinds of item, such as coins, each named by its position.

pub type Positive = Int where it >= 1
pub type Count = Int where it >= 0

// What the picks add up to, where `values` has a number for each kind of item.
pub spec fn total(values: [Int], picks: [Size]) -> Int {
  picks.sum(pick => values.get(pick) else 0)
}
