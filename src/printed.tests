// Reads a printed report as a manufacturer would, and tries what it says on the model's cabinet.
import ./model { Machine, ModelSheet, dues, is_honored }

pub data Printed { machine: Machine, card: List<(Int, Int)> }

// Fails the test unless all that the report says is true of the settings that it prints. The
// headline's word on other settings is left to the caller.
pub fn check_report(sheet: ModelSheet, report: Str) -> Printed {
  sections = split_sections(report)
  machine = read_settings(sheet, sections[1])
  card = read_card(sheet, sections[2], sheet.coins.map(_ => false))
  if sheet.is_exact(machine) {
    expect sections[0]
      == ["EXACT: every coin sequence up to {limit(sheet)} buys just what the prices ask."]
    expect card == sheet.prices
  } else {
    expect report.starts_with("NOT EXACT: ")
  }

  outcomes = sheet.outcomes(machine)
  check_card(sheet, outcomes, card)
  check_differences(sheet, machine, outcomes, sections[3..])
  Printed { machine, card }
}

// The same for a report that begins with FAIR. Returns which coins are off, and the settings for
// the rest.
pub fn check_fair_report(
  sheet: ModelSheet,
  report: Str,
  is_complete: Bool,
) -> (List<Bool>, Machine) {
  sections = split_sections(report)
  expect sections[0][0]
    == "FAIR: up to {limit(sheet)}, equal money buys equal credits, and never fewer than the prices ask."
  if is_complete {
    expect sections[0].size == 1
  } else {
    expect sections[0][1..] == ["The search ran out of time. Better settings may exist."]
  }

  (off, machine) = read_choice(sheet, sections[1])
  rest = sheet.without(off)
  expect rest.is_fair(machine) and rest.judged() == sheet.judged()
  expect off.has(true) or not sheet.is_exact(machine)
  expect read_card(sheet, sections[2], off) == sheet.prices

  outcomes = rest.outcomes(machine)
  check_giveaway(sheet, outcomes, sections[3])
  check_differences(rest, machine, outcomes, sections[4..])
  (off, machine)
}

// Fails the test unless `report` is the `usual` one, with the model's lines for the coins in its
// card's table.
pub fn check_each_coin_report(sheet: ModelSheet, usual: Str, report: Str) {
  var expected = split_sections(usual)
  (off, machine) = read_choice(sheet, expected[1])
  usual_card = read_card(sheet, expected[2], off)
  card = read_card(sheet, split_sections(report)[2], off)
  accepted = sheet.without(off)
  expect usual_card.all(line => card.has(line))
  expect is_honored(card, accepted.outcomes(machine))
  expect card == accepted.each_coin_card(machine, usual_card)

  width = card.map(((price, _)) => money(sheet, price).char_count()).max() else 0
  rows = card.map(((price, count)) => "  {money(sheet, price).pad_start(width)}  {credits(count)}")
  expected[2] = expected[2][..1] + rows + expected[2][1 + usual_card.size..]
  expect report == expected.map(lines => lines.join("\n") + "\n").join("\n")
}

fn split_sections(report: Str) -> List<List<Text>> {
  report.split_text("\n\n").map(section => section.lines().map(line => "{line}"))
}

fn check_giveaway(sheet: ModelSheet, outcomes: [List<Int>], lines: [Text]) {
  due = dues(sheet.prices, sheet.limit)
  extra = List.filled_by(due.size, at => (outcomes[at].last() else due[at]) - due[at])
  most = extra.max() else panic("there's an amount")
  if most == 0 {
    expect lines == ["Given away", "  Nothing."]
    return
  }

  var expected: List<Text> = ["Given away"]
  for judged in sheet.judged() {
    amount = judged else panic("a price can be paid")
    expected.push("  At {money(sheet, amount)}: {credits(extra[amount])}")
  }

  first = extra.find(most) else panic("some amount has the most")
  expect lines == expected + ["  At most: {credits(most)}, first at {money(sheet, first)}"]
}

// Which coins are off, and the settings for the rest.
fn read_choice(sheet: ModelSheet, lines: [Text]) -> (List<Bool>, Machine) {
  var off = List<Bool>(), settings: List<Text> = [lines[0]]
  for at, coin in sheet.coins {
    line = lines[at + 1]
    off.push(cells(line) == ["{coin.name} ({money(sheet, coin.value)})", "off"])
    if off[at] { expect coin.is_optional } else { settings.push(line) }
  }

  machine = read_settings(sheet.without(off), settings + lines[sheet.coins.size + 1..])
  (off, machine)
}

fn read_settings(sheet: ModelSheet, lines: [Text]) -> Machine {
  expect lines[0] == "Settings"
  var row = List<Int>()
  for at, line in lines[1..] {
    [label, setting] = cells(line) else panic("a setting has two columns")
    numbers = setting.words().filter_map(word => read_count(word))
    if sheet.coins.get(at) is some(coin) {
      expect label == "{coin.name} ({money(sheet, coin.value)})"
      expect setting == units(numbers[0])
    } else if at == sheet.coins.size {
      expect label == "credit" and setting == "every {units(numbers[0])}"
    } else {
      off = if numbers[0] == 0 { " (off)" } else { "" }
      expect label == "bonus {at - sheet.coins.size}"
      expect setting == "{credits(numbers[0])} every {units(numbers[1])}{off}"
    }

    row += numbers
  }

  expect row.size == sheet.ranges.size
  for at, (low, high) in sheet.ranges { expect low <= row[at] <= high }
  sheet.machine(row)
}

fn read_card(sheet: ModelSheet, lines: [Text], off: [Bool]) -> List<(Int, Int)> {
  expect lines[0] == "Price card"
  if lines[1..] == ["  None of these prices can be promised for every mix of coins."] { return [] }

  tokens = sheet.without(off).coins.filter(coin => coin.is_token)
  var footer = tokens.map(coin => "  One token ({coin.name}) counts as {money(sheet, coin.value)}.")
  if off.has(true) {
    names = sheet.without(off.map(is_off => not is_off)).coins.map(coin => coin.name)
    footer.push("  Not accepted: {names.join(", ")}.")
    footer.push("  Good for any other coins, in any order, up to {limit(sheet)}.")
  } else {
    footer.push("  Good for any coins, in any order, up to {limit(sheet)}.")
  }

  expect lines.size > 1 + footer.size and lines.last_items(footer.size) == footer

  var card = List<(Int, Int)>()
  for line in lines[1..lines.size - footer.size] {
    [price, offered] = cells(line) else panic("a card's line has two columns")
    steps = amounts(sheet).first_where(steps => money(sheet, steps) == price)
    count = read_count(offered.cut(' ').0) else panic("credits are a number")
    expect offered == credits(count)
    card.push((steps else panic("a price is within the limit"), count))
  }

  card
}

// Tries the rules for a card in NOTES.md and README.md, by scanning every weaker form of each
// price.
pub fn check_card(sheet: ModelSheet, outcomes: [List<Int>], card: [(Int, Int)]) {
  expect is_honored(card, outcomes)
  promised = dues(card, sheet.limit)
  due = dues(sheet.prices, sheet.limit)
  for at in amounts(sheet) { expect promised[at] <= due[at] }

  for at, (price, offered) in card {
    expect at == 0 or card[at - 1].0 < price
    if sheet.prices.has((price, offered)) { continue }

    // Any other line is one price with fewer credits or raised, and adds to the lines above it.
    expect sheet.prices.any(asked => asked.0 == price and asked.1 > offered)
      or (sheet.prices.any(asked => asked.0 < price and asked.1 == offered)
        and outcomes[price] != [])
    expect offered > dues(card[..at], price)[price]
  }

  // The card can't be improved with any credits up to those asked, at a price that was asked.
  for (price, asked) in sheet.prices {
    for more in promised[price] + 1..=asked {
      expect not is_honored(card + [(price, more)], outcomes)
    }
  }

  // A price that has no credits at all on the card is raised no further than it has to be.
  for (price, asked) in sheet.prices {
    if promised[price] > 0 { continue }
    for raised in price + 1..=sheet.limit {
      if outcomes[raised] != [] and promised[raised] < asked {
        expect not is_honored(card + [(raised, asked)], outcomes)
      }
    }
  }
}

// Each kind of difference that there is has one section, at the smallest amount that has it.
fn check_differences(
  sheet: ModelSheet,
  machine: Machine,
  outcomes: [List<Int>],
  sections: [List<Text>],
) {
  due = dues(sheet.prices, sheet.limit)
  short = amounts(sheet).first_where(at => outcomes[at].any(bought => bought < due[at]))
  unequal = amounts(sheet).first_where(at => outcomes[at].size > 1)
  extra = amounts(sheet).first_where(at => outcomes[at].any(bought => bought > due[at]))
  expect sections.size == [short, unequal, extra].count(amount => amount is not none)

  if short is some(paid) {
    bought = replay(sheet, machine, sections[0][1..], paid)
    expect bought < due[paid]
    expect sections[0][0]
      == "Too few credits: {buys(sheet, paid, bought)}, where the prices ask for {due[paid]}."
  }

  if unequal is some(paid) {
    lines = sections[if short is none { 0 } else { 1 }]
    but = lines.find_where(line => line.starts_with("but ")) else panic("there are two ways")
    worse = replay(sheet, machine, lines[1..but], paid)
    better = replay(sheet, machine, lines[but + 1..], paid)
    expect worse < better
    expect lines[0] == "Equal money, unequal credits: {buys(sheet, paid, worse)},"
    expect lines[but] == "but {buys(sheet, paid, better)}."
  }

  if extra is some(paid) {
    lines = sections[sections.size - 1]
    bought = replay(sheet, machine, lines[1..], paid)
    expect bought > due[paid]
    expect lines[0]
      == "Too many credits: {buys(sheet, paid, bought)}, where the prices ask for {due[paid]}."
  }
}

// Drops in a table's coins, which have to come to `amount`, and checks each row's running totals.
// Returns the credits that they buy.
fn replay(sheet: ModelSheet, machine: Machine, table: [Text], amount: Int) -> Int {
  expect cells(table[0]) == ["insert", "paid", "units", "credits"]
  var coins = List<Int>(), paid = 0, counted = 0
  for line in table[1..] {
    row = cells(line)
    [count, "x", name] = row[0].words().list() else panic("a row starts with its coins")
    coin = sheet.coins.find_where(coin => coin.name == name) else panic("the sheet has that coin")
    for _ in 0..(count.to_int() else panic("a count is a number")) {
      coins.push(coin)
      paid += sheet.coins[coin].value
      counted += machine.units[coin]
    }

    expect row[1..] == [money(sheet, paid), "{counted}", "{machine.credits(coins)}"]
  }

  expect paid == amount
  machine.credits(coins)
}

fn read_count(word: Str) -> Int? { word.replace(",", "").to_int() }

// Columns are at least two spaces apart.
fn cells(line: Str) -> List<Text> {
  line.split_text("  ").map(cell => "{cell.trim()}").filter(cell => cell != "")
}

fn amounts(sheet: ModelSheet) -> List<Int> { List.filled_by(sheet.limit, below => below + 1) }

fn limit(sheet: ModelSheet) -> Text { money(sheet, sheet.limit - sheet.limit % sheet.whole_step()) }

// A symbol that's a word, such as KWD, has a space after it.
fn money(sheet: ModelSheet, steps: Int) -> Text {
  symbol = sheet.style.symbol
  space = if symbol.char_count() > 1 { " " } else { "" }
  "{symbol}{space}{sheet.number(steps)}"
}

fn buys(sheet: ModelSheet, paid: Int, bought: Int) -> Text {
  "{money(sheet, paid)} buys {credits(bought)} this way"
}

fn units(count: Int) -> Text {
  if count == 1 { "1 unit" } else { "{count.with_commas()} units" }
}

fn credits(count: Int) -> Text {
  if count == 1 { "1 credit" } else { "{count.with_commas()} credits" }
}
