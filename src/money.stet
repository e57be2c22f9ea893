// Money as people write it. The rest of the program counts it in whole steps, where a step is the
// largest amount that divides every coin and price.
import unicode
import ./mixes { Positive }

type FourPlaces = Decimal(4)

pub data Amount {
  ten_thousandths: Positive,
  places: Size,  // how many decimal places it was written with
}

// Reads an amount above zero, such as 100 or 0.25.
pub fn Amount.read(text: Str) -> Amount? {
  if not text.bytes.all(byte => byte.is_digit() or byte == '.') { return none }
  places = text.cut('.').1?.size else 0
  if places > 4 { return none }
  value = try FourPlaces.read(text)
  Amount { ten_thousandths: try Positive.of(value.units), places }
}

pub type Currency { symbol: Text, places: Size, step: Positive }

// The currency in which each of these amounts is a whole number of steps.
pub fn Currency.new(symbol: Str, amounts: [Amount]) -> Currency {
  require not amounts.is_empty()

  var step = 0, places = 0
  for amount in amounts {
    step = step.gcd(amount.ten_thousandths)
    places = max(places, amount.places)
  }

  Currency { symbol, places, step }
}

// Rounds down.
pub fn Currency.steps(self, amount: Amount) -> Int { amount.ten_thousandths / @step }

// Whether this many steps are an amount that a sheet can have.
pub fn Currency.can_write(self, steps: Int) -> Bool { steps.checked_mul(@step) is not none }

pub fn Currency.format(self, steps: Int) -> Text {
  digits = FourPlaces.units(steps * @step).text()
  number = digits.first_bytes(digits.size - (4 - @places)).trim_suffix(".")
  is_word = @symbol.char_list().last() is some(last) and unicode.is_letter(last)
  if is_word { "{@symbol} {number}" } else { "{@symbol}{number}" }
}
