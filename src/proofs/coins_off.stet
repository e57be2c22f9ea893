// Why every way to turn coins off is tried.
part of coins_off

spec fn is_start(sheet: Sheet, start: [Bool]) -> Bool {
  start.size <= sheet.coins.size
    and every at, is_off in start { not is_off or sheet.coins[at].is_optional }
}

spec fn begins(start: [Bool], off: [Bool]) -> Bool {
  start.size <= off.size and off[..start.size] == start
}

// A way that begins like this has room for its other coins, and goes on by a next step.
proof fn where_a_start_leads(sheet: Sheet, start: [Bool]) {
  claim every way: List<Bool> {
    if can_turn_off(sheet, way) and begins(start, way) {
      0
          <= count_off(way) - count_off(start)
          <= sheet.coins[start.size..].count(coin => coin.is_optional)
        and if sheet.coins.get(start.size) is some(next) {
          begins(start + [false], way) or (next.is_optional and begins(start + [true], way))
        } else {
          start == way
        }
    }
  }
}
