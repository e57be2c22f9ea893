fn amount(text: Str) -> Amount { Amount.read(text) else panic("that's an amount") }

test "an amount is plain digits above zero" {
  expect amount("0.25") == Amount { ten_thousandths: 2500, places: 2 }
  expect amount("100") == Amount { ten_thousandths: 1_000_000, places: 0 }
  bad = each(
    "",
    ".",
    "0",
    "0.00",
    "-1",
    "+1",
    "1e3",
    "1,50",
    "$1",
    "1.2.3",
    "1.00000",
    "999999999999999999",
  )
  expect Amount.read(bad) is none
}

test "a step divides every amount" {
  currency = Currency("$", [amount("0.1"), amount("0.25"), amount("1")])
  expect currency.steps(amount("0.25")) == 5
  expect currency.steps(amount("0.29")) == 5
  expect currency.format(20) == "$1.00"
}

test "money is printed with as many places as the sheet uses" {
  expect Currency("¥", [amount("50")]).format(20) == "¥1000"
  expect Currency("KWD", [amount("0.005")]).format(20) == "KWD 0.100"
  expect Currency("", [amount("0.50")]).format(1) == "0.50"
}

test "a symbol that's a word has a space after it, in any alphabet" {
  word = each("kr", "zł", "Kč", "руб")
  expect Currency(word, [amount("0.50")]).format(1) == "{word} 0.50"
}

test "a symbol that ends in a sign has no space after it" {
  sign = each("R$", "€", "₹")
  expect Currency(sign, [amount("0.50")]).format(1) == "{sign}0.50"
}
