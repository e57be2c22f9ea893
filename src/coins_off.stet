// Which optional coins may be turned off, and which way of doing so costs least.
part proofs/coins_off

import ./distance { Distance }
import ./mixes { is_reachable }
import ./sheet { Sheet }
import ./terms { has_fair }

pub spec fn is_optional_only(sheet: Sheet, off: [Bool]) -> Bool {
  off.size == sheet.coins.size
    and every at, is_off in off { not is_off or sheet.coins[at].is_optional }
}

// Only optional coins are off, and the rest add up to each amount at which a price is judged.
pub spec fn can_turn_off(sheet: Sheet, off: [Bool]) -> Bool {
  is_optional_only(sheet, off) and every offer in sheet.offers {
    every money in 0..sheet.limit + 1 {
      if sheet.judges_at(offer.price, money) {
        is_reachable(sheet.without(off).coin_values(), money)
      }
    }
  }
}

// These coins can be off, and the rest then have some fair settings.
pub spec fn can_be_fair(sheet: Sheet, off: [Bool]) -> Bool {
  can_turn_off(sheet, off) and has_fair(sheet.without(off), sheet.without(off).ranges)
}

pub spec fn count_off(off: [Bool]) -> Int { off.count(is_off => is_off) }

// Goes through the ways to turn off just `off_count` optional coins. There can be far too many to
// list.
pub type Ways {
  pub readonly sheet: read Sheet,
  pub readonly off_count: Int,
  starts: List<List<Bool>>,  // Each says which of the first few coins are off.
}
  claim every start in @starts { is_start(@sheet, start) }

// This way is still to come.
pub spec fn Ways.has_left(self, way: [Bool]) -> Bool {
  can_turn_off(@sheet, way)
    and count_off(way) == @off_count
    and any start in @starts { begins(start, way) }
}

pub fn Ways.new(sheet: Sheet, off_count: Int) -> Ways {
  claim result.sheet == sheet and result.off_count == off_count
  claim every way: List<Bool> {
    if can_turn_off(sheet, way) and count_off(way) == off_count { result.has_left(way) }
  }

  Ways { sheet, off_count, starts: [[]] }
}

// The coins that this leaves on may not pay each price, which `keeps_each_price` tests.
pub fn Ways.next(edit self) -> List<Bool>? {
  claim @sheet == old @sheet and @off_count == old @off_count
  claim if result is some(off) {
    is_optional_only(@sheet, off) and count_off(off) == @off_count
  }

  claim every way: List<Bool> {
    if (old self).has_left(way) { result is some(off) and (off == way or @has_left(way)) }
  }

  loop {
    invariant every way: List<Bool> {
      if (old self).has_left(way) {
        any start in @starts { begins(start, way) }
      }
    }

    off = try @starts.pop()
    proof where_a_start_leads(@sheet, off)
    more_off = @off_count - off.count(is_off => is_off)
    if more_off < 0 or more_off > @sheet.coins[off.size..].count(coin => coin.is_optional) {
      continue
    }

    next = @sheet.coins.get(off.size) else return off
    if next.is_optional { @starts.push(off + [true]) }
    @starts.push(off + [false])
  }
}

// Whether the coins left on add up to each of `judged`, which are the whole sheet's judged amounts.
pub fn keeps_each_price(sheet: Sheet, off: [Bool], judged: [Size]) -> Bool {
  proved require is_optional_only(sheet, off) and judged.size == sheet.offers.size
  proved require every at, offer in sheet.offers { sheet.judges_at(offer.price, judged[at]) }
  claim result == can_turn_off(sheet, off)

  payable = sheet.without(off).payable_amounts()
  judged.all(amount => payable.has(amount))
}

// Of ways that turn off as many coins, the lowest is the best. The last two fields are about the
// coins that are off, from the most valuable.
pub data Cost { extra: Distance, values: List<Int>, places_from_end: List<Int> }

pub Cost is Ordered

// `extra` is what the best fair settings give away with these coins off.
pub fn Cost.new(sheet: Sheet, off: [Bool], extra: Distance) -> Cost {
  var coins = List<(Int, Int)>()
  for at, coin in sheet.coins {
    if off[at] { coins.push((coin.value, sheet.coins.size - at)) }
  }

  coins.sort_by(((value, place)) => (-value, place))
  Cost {
    extra,
    values: coins.map(((value, _)) => value),
    places_from_end: coins.map(((_, place)) => place),
  }
}
