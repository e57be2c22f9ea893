// Reads a sheet, whose format README.md describes.
import ./mixes { Count, Positive, is_reachable }
import ./money { Amount, Currency }
import ./prices { Offer }
import ./ranges { CounterRanges, PositiveRange, Range, Ranges }
import ./sheet { Coin, Sheet }

// Several tables have an entry for each step up to the limit, so this keeps memory in hand.
const max_steps = 1_000_000

pub data Mistake { line: Int? = none, message: Text }

table Keyword | form: Str                      | repeats: Bool {
  currency    | "currency SYMBOL"              | false
  coin        | "coin NAME MONEY units RANGE"  | true
  token       | "token NAME MONEY units RANGE" | true
  price       | "price CREDITS for MONEY"      | true
  credit      | "credit every RANGE"           | false
  bonus       | "bonus RANGE every RANGE"      | true
  limit       | "limit MONEY"                  | false
}

data CoinLine {
  line: Int,
  name: Text,
  value: Amount,
  is_token: Bool,
  is_optional: Bool,
  units: Range,
}

data PriceLine { line: Int, price: Amount, credits: Positive }

// The lines that have been read so far.
data Draft {
  seen: List<Keyword> = [],
  symbol: Text = "",
  coins: List<CoinLine> = [],
  prices: List<PriceLine> = [],
  units_per_credit: PositiveRange? = none,
  bonuses: List<CounterRanges> = [],
  limit: Amount? = none,
}

pub fn read_sheet(text: Str) -> Sheet {
  // "Exact" can't pass over a coin or a price: each can be paid within the limit.
  claim if succeeds {
    every coin in result.coins { coin.value <= result.limit }
  }

  claim if succeeds {
    every offer in result.offers { can_be_paid(result, offer.price) }
  }

  var draft = Draft {}
  for index, line in text.trim_prefix("\u{feff}").lines() {
    draft.add(index + 1, line.cut('#').0.words().list()) catch mistake {
      fail Mistake { ..mistake, line: index + 1 }
    }
  }

  draft.prices.sort_by(entry => entry.price.ten_thousandths)
  sheet = draft.to_sheet()
  check_size(sheet)
  check_coins(sheet, draft.coins)
  check_prices(sheet, draft.prices)
  sheet
}

// The same sheet with ten times the limit, unless that would be refused.
pub fn tenfold(sheet: Sheet) -> Sheet? {
  claim never panics
  claim terminates
  claim if result is some(far) { far == sheet.up_to(10 * sheet.limit) }

  if sheet.limit > max_steps / 10 { return none }
  far = sheet.up_to(10 * sheet.limit)
  if far.currency.can_write(far.limit) and not may_overflow(far) { far } else { none }
}

spec fn can_be_paid(sheet: Sheet, price: Int) -> Bool {
  any money in price..sheet.limit + 1 { is_reachable(sheet.coin_values(), money) }
}

fn Draft.add(edit self, line: Int, words: [Str]) {
  first = words.first() else return
  keyword = Keyword.from_name(first) else {
    names = Keyword.all.map(known => known.name).join(", ")
    fail Mistake { message: "a line starts with one of {names}, and not '{first}'" }
  }

  if @seen.has(keyword) and not keyword.repeats {
    fail Mistake { message: "there's already a '{first}' line" }
  }

  _ = @seen.push_unique(keyword)
  match (keyword, words[1..]) {
    (:currency, [symbol]) => @symbol = read_name(symbol)
    (:coin | :token, [name, value, "units", units] | [name, value, "units", units, "optional"]) => {
      if @coins.any(coin => coin.name == name) {
        fail Mistake { message: "there's already a coin or token named '{name}'" }
      }

      @coins.push(CoinLine {
        line,
        name: read_name(name),
        value: read_amount(value),
        is_token: keyword is :token,
        is_optional: words.last() == "optional",
        units: read_range(units),
      })
    }
    (:price, [credits, "for", price]) =>
      @prices.push(PriceLine { line, credits: read_credits(credits), price: read_amount(price) })
    (:credit, ["every", threshold]) => @units_per_credit = read_threshold(threshold)
    (:bonus, [credits, "every", threshold]) => @bonuses.push(CounterRanges {
      credits: read_range(credits),
      threshold: read_threshold(threshold),
    })
    (:limit, [limit]) => @limit = read_amount(limit)
    else => fail Mistake { message: "expected '{keyword.form}'" }
  }
}

fn read_name(word: Str) -> Text {
  if word.char_list().any(char => char.is_unsafe_to_print()) {
    fail Mistake { message: "a name can't have control characters" }
  }

  word
}

fn read_amount(word: Str) -> Amount {
  Amount.read(word) else fail Mistake {
    message: "expected money above zero with up to 4 decimal places, such as 0.25, and not '{word}'",
  }
}

fn read_count(word: Str) -> Count? { Count.of(try word.to_u64()) }

fn read_credits(word: Str) -> Positive {
  if read_count(word) is some(credits) and credits >= 1 { return credits }
  fail Mistake { message: "expected a whole number of credits above zero, and not '{word}'" }
}

fn read_range(word: Str) -> Range {
  (first, last) = word.cut_text("..")
  if read_count(first) is some(low) and read_count(last else first) is some(high) and low <= high {
    return Range { low, high }
  }

  fail Mistake {
    message: "expected a whole number or a rising range, such as 1..99, and not '{word}'",
  }
}

fn read_threshold(word: Str) -> PositiveRange {
  PositiveRange.of(read_range(word)) else fail Mistake { message: "a threshold is at least 1 unit" }
}

fn Draft.to_sheet(self) -> Sheet {
  if @coins.is_empty() { fail missing(:coin) }
  if @prices.is_empty() { fail missing(:price) }
  units_per_credit = @units_per_credit else fail missing(:credit)
  limit = @limit else fail missing(:limit)

  currency = Currency(@symbol, @coins.map(coin => coin.value) + @prices.map(entry => entry.price))
  if currency.steps(limit) > max_steps {
    fail Mistake {
      message: "with these coins and prices, the limit can be at most {currency.format(max_steps)}",
    }
  }

  Sheet {
    currency,
    coins: @coins.map(coin => Coin {
      name: coin.name,
      value: currency.steps(coin.value),
      is_token: coin.is_token,
      is_optional: coin.is_optional,
    }),
    offers: @prices.map(entry => Offer {
      price: currency.steps(entry.price),
      credits: entry.credits,
    }),
    limit: currency.steps(limit),
    ranges: Ranges {
      coin_units: @coins.map(coin => coin.units),
      units_per_credit,
      bonuses: @bonuses,
    },
  }
}

fn missing(keyword: Keyword) -> Mistake {
  Mistake { message: "a line is missing: '{keyword.form}'" }
}

// The search adds up credits over every amount.
fn may_overflow(sheet: Sheet) -> Bool {
  steps = F64(sheet.limit)
  var units = 0.0, credits_per_unit = 1.0, credits_due = 0.0
  for range in sheet.ranges.coin_units { units = max(units, steps * F64(range.high)) }
  for bonus in sheet.ranges.bonuses { credits_per_unit += F64(bonus.credits.high) }
  for offer in sheet.offers { credits_due = max(credits_due, steps * F64(offer.credits)) }
  steps * (units * credits_per_unit + credits_due) > F64(Int.max_value() / 2)
}

fn check_size(sheet: Sheet) {
  if may_overflow(sheet) {
    fail Mistake {
      message: "the numbers are too large to count with: lower the ranges, credits or limit",
    }
  }
}

// A coin above the limit would never be tested, so any setting for it would pass as exact.
fn check_coins(sheet: Sheet, lines: [CoinLine]) {
  claim succeeds == every coin in sheet.coins { coin.value <= sheet.limit }

  for at, coin in sheet.coins {
    if coin.value > sheet.limit {
      fail Mistake {
        line: lines[at].line,
        message: "'{coin.name}' is worth more than the limit, so it can't be tested",
      }
    }
  }
}

fn check_prices(sheet: Sheet, lines: [PriceLine]) {
  claim if succeeds {
    every offer in sheet.offers { can_be_paid(sheet, offer.price) }
  }

  most_payable = sheet.payable_amounts().last() else panic("a coin is within the limit")
  due = prices.credits_due(sheet.offers, sheet.limit)
  for at, offer in sheet.offers {
    line = lines[at].line
    price = sheet.currency.format(offer.price)
    if offer.price > most_payable {
      fail Mistake {
        line,
        message: "{price} can't be paid within the limit, so it can't be tested",
      }
    }

    if sheet.offers.get(at + 1)?.price == offer.price {
      fail Mistake { line: lines[at + 1].line, message: "there's already a price for {price}" }
    }

    if due[offer.price] > offer.credits {
      fail Mistake {
        line,
        message: "{price} already buys {due[offer.price]} credits at the lower prices",
      }
    }
  }
}
