// How far apart equal money's units are sure to be, while the coins' units are only known as
// ranges.
import ./mixes { Count, Positive, Table }
import ./ranges { Range }

// Whatever the coins count within their ranges, an amount's worst coins come to `worst` units or
// fewer, and its best coins to `best` or more. Wide ranges can leave `best` below `worst`.
pub data Span { worst: Count, best: Count }

// The worst coins are taken at the top of their ranges, and the best at the bottom.
pub data Spans { worst: Table, best: Table }

pub fn Spans.new(values: [Positive], coin_units: [Range], limit: Size) -> Spans {
  Spans {
    worst: Table(values, coin_units.map(range => range.high), :least, limit),
    best: Table(values, coin_units.map(range => range.low), :most, limit),
  }
}

// Returns none if no coins add up to this money.
pub fn Spans.at(self, money: Size) -> Span? {
  Span { worst: try @worst.gain(money), best: try @best.gain(money) }
}
