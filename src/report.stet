// Words the verdict, the settings, the price card, what's given away and any differences.
import unicode { Align }
import ./answer { Aim, Choice, is_answer }
import ./audit { Difference }
import ./card
import ./coins_off { can_be_fair }
import ./giveaway { Extra, Giveaway }
import ./payouts { Payouts }
import ./prices { Offer }
import ./regions { Found }
import ./sheet { Sheet }
import ./terms { has_exact, is_exact, is_fair }

pub type Verdict = exact | closest | out_of_time | fair | fair_so_far | not_fair

pub type Report {
  pub readonly sheet: Sheet,
  pub readonly aim: Aim,
  pub readonly off: List<Bool>,
  // The sheet without the coins that are off. The payouts and differences are about its coins.
  pub readonly accepted: Sheet,
  pub readonly payouts: Payouts,
  card: List<Offer>,
  differences: List<Difference>,
  giveaway: Giveaway?,  // if fair settings were the aim, and these are fair
  pub readonly is_search_complete: Bool,
}
  claim @off.size == @sheet.coins.size and @accepted == @sheet.without(@off)
  claim @accepted.ranges.allow(@payouts.settings)
  claim is_answer(@sheet, @aim, Found {
    best: Choice { off: @off, settings: @payouts.settings },
    is_complete: @is_search_complete,
  })
  claim @payouts.values == @accepted.coin_values() and @payouts.limit == @sheet.limit
  claim @card.is_empty() or card.is_honest(@payouts, @card)
  claim every line in @card { card.is_asked_or_weaker(line, @sheet.offers) }
  claim every offer in @sheet.offers { card.keeps_what_it_can(@payouts, @card, offer) }
  claim if is_exact(@accepted, @payouts.settings) or is_fair(@accepted, @payouts.settings) {
    every offer in @sheet.offers { @card.has(offer) }
  }
  claim if @differences.is_empty() { is_exact(@accepted, @payouts.settings) }
  claim every difference in @differences { audit.is_real(difference, @payouts, @sheet.offers) }
  claim audit.lists_smallest(@differences, @payouts, @sheet.offers)
  claim audit.has_no_kind_twice(@differences)
  claim (@giveaway is not none) == (@aim is :fair and is_fair(@accepted, @payouts.settings))
  claim if @giveaway is some(given) {
    giveaway.is_true(given, @payouts, @sheet.offers)
      and given.at_prices.size == @sheet.offers.size
      and every at, offer in @sheet.offers {
        @sheet.judges_at(offer.price, given.at_prices[at].money)
      }
  }

// Judges the settings afresh, however they were found.
pub fn Report.new(sheet: Sheet, aim: Aim, found: Found<Choice>) -> Report {
  proved require is_answer(sheet, aim, found)
  claim result.sheet == sheet and result.aim == aim and result.off == found.best.off
  claim result.payouts.settings == found.best.settings
  claim result.is_search_complete == found.is_complete

  accepted = sheet.without(found.best.off)
  payouts = Payouts(accepted.coin_values(), found.best.settings, sheet.limit)
  differences = audit.differences(accepted, payouts)
  var given: Giveaway? = none
  if aim is :fair and audit.confirms_fair(accepted, payouts) {
    given = giveaway.given_away(payouts, sheet.offers, sheet.judged_amounts())
  }

  Report {
    sheet,
    aim,
    off: found.best.off,
    accepted,
    card: card.price_card(payouts, sheet.offers),
    differences,
    giveaway: given,
    payouts,
    is_search_complete: found.is_complete,
  }
}

pub fn Report.verdict(self) -> Verdict {
  claim (result is :exact) == (is_exact(@accepted, @payouts.settings) and not @off.has(true))
  claim (result is :fair | :fair_so_far)
    == (result is not :exact and @aim is :fair and is_fair(@accepted, @payouts.settings))
  claim if result is :closest | :fair | :not_fair {
    @is_search_complete and not has_exact(@sheet, @sheet.ranges)
  }

  claim if result is :out_of_time | :fair_so_far { not @is_search_complete }
  claim if result is :closest { @aim is :closest }
  claim if result is :not_fair {
    @aim is :fair and every off: List<Bool> { not can_be_fair(@sheet, off) }
  }

  claim if result is :closest | :out_of_time | :not_fair {
    not @off.has(true)
      and @differences.first() is some(first)
      and audit.is_real(first, @payouts, @sheet.offers)
  }

  prove if @differences.first() is some(first) { audit.is_real(first, @payouts, @sheet.offers) }
  if @differences.is_empty() and not @off.has(true) { return :exact }
  if @giveaway is not none {
    return if @is_search_complete { :fair } else { :fair_so_far }
  }

  if not @is_search_complete { return :out_of_time }
  match @aim {
    :closest => :closest
    :fair => :not_fair
  }
}

pub fn Report.text(self, shows_each_coin: Bool = false) -> Text {
  var sections: List<Text> = [@headline(), @settings_section(), @card_section(shows_each_coin)]
  if @giveaway is some(given) and @verdict() is not :exact {
    sections.push(@giveaway_section(given))
  }

  for difference in @differences { sections.push(@difference_section(difference)) }
  sections.join("\n")
}

fn Report.headline(self) -> Text {
  limit = @money(@sheet.limit)
  promise =
    "FAIR: up to {limit}, equal money buys equal credits, and never fewer than the prices ask.\n"
  match @verdict() {
    :exact => "EXACT: every coin sequence up to {limit} buys just what the prices ask.\n"
    :closest => "NOT EXACT: no settings in these ranges match the prices. These are the closest.\n"
    :out_of_time => "NOT EXACT: the search ran out of time. Closer or exact settings may exist.\n"
    :fair => promise
    :fair_so_far => promise + "The search ran out of time. Better settings may exist.\n"
    :not_fair => "NOT FAIR: no settings in these ranges are fair. These are the closest.\n"
  }
}

fn Report.settings_section(self) -> Text {
  settings = @payouts.settings
  var rows = List<List<Text>>(), coins_on = 0
  for at, coin in @sheet.coins {
    setting: Text = if @off[at] { "off" } else { units(settings.coin_units[coins_on]) }
    rows.push(["{coin.name} ({@money(coin.value)})", setting])
    if not @off[at] { coins_on += 1 }
  }

  rows.push(["credit", "every {units(settings.units_per_credit)}"])
  for at, bonus in settings.bonuses {
    off = if bonus.credits == 0 { " (off)" } else { "" }
    rows.push(["bonus {at + 1}", "{credits(bonus.credits)} every {units(bonus.threshold)}{off}"])
  }

  "Settings\n" + indented_table(rows, [])
}

fn Report.card_lines(self, shows_each_coin: Bool) -> List<Offer> {
  claim result.is_empty() or card.is_honest(@payouts, result)
  claim if not shows_each_coin or @card.is_empty() { result == @card }
  claim every line in @card { result.has(line) }
  claim every line in result {
    @card.has(line) or card.lacks_coin_line(@payouts, @card, line)
  }

  // A coin goes without its line only if the card would then promise too much.
  claim if shows_each_coin and not @card.is_empty() {
    every line: Offer {
      if card.lacks_coin_line(@payouts, result, line) {
        not card.is_honest(@payouts, result + [line])
      }
    }
  }

  // That never happens with exact settings.
  claim if shows_each_coin and not @card.is_empty() and is_exact(@accepted, @payouts.settings) {
    every line: Offer {
      if line.price <= @sheet.limit { not card.lacks_coin_line(@payouts, result, line) }
    }
  }

  if not shows_each_coin { return @card }

  lines = card.with_coin_lines(@payouts, @card)
  proof card.exact_settings_honor_each_coin(@accepted, @payouts, lines)
  lines
}

fn Report.card_section(self, shows_each_coin: Bool) -> Text {
  if @card.is_empty() {
    return "Price card\n  None of these prices can be promised for every mix of coins.\n"
  }

  var rows = List<List<Text>>()
  for line in @card_lines(shows_each_coin) {
    rows.push([@money(line.price), credits(line.credits)])
  }

  var text = "Price card\n" + indented_table(rows, [:right])
  for coin in @accepted.coins {
    if coin.is_token {
      text += "  One token ({coin.name}) counts as {@money(coin.value)}.\n"
    }
  }

  var rejected = List<Text>()
  for at, coin in @sheet.coins {
    if @off[at] { rejected.push(coin.name) }
  }

  if not rejected.is_empty() { text += "  Not accepted: {rejected.join(", ")}.\n" }
  coins = if rejected.is_empty() { "any coins" } else { "any other coins" }
  text + "  Good for {coins}, in any order, up to {@money(@sheet.limit)}.\n"
}

fn Report.giveaway_section(self, given: Giveaway) -> Text {
  Extra { money, credits: most } = given.most
  if most == 0 { return "Given away\n  Nothing.\n" }

  var text = "Given away\n"
  for extra in given.at_prices {
    text += "  At {@money(extra.money)}: {credits(extra.credits)}\n"
  }

  text + "  At most: {credits(most)}, first at {@money(money)}\n"
}

fn Report.difference_section(self, difference: Difference) -> Text {
  match difference {
    :short(coins, due) => "Too few credits: {@comparison(coins, due)}"
    :extra(coins, due) => "Too many credits: {@comparison(coins, due)}"
    :unequal(worse, better) =>
      "Equal money, unequal credits: {@purchase(worse)} this way,\n{@sequence(worse)}"
        + "but {@purchase(better)} this way.\n{@sequence(better)}"
  }
}

fn Report.comparison(self, coins: [Size], due: Int) -> Text {
  "{@purchase(coins)} this way, where the prices ask for {due}.\n{@sequence(coins)}"
}

fn Report.purchase(self, coins: [Size]) -> Text {
  "{@paid(coins)} buys {credits(@payouts.settings.play(coins))}"
}

// Has a row of running totals after each run of one coin.
fn Report.sequence(self, coins: [Size]) -> Text {
  settings = @payouts.settings
  var rows: List<List<Text>> = [["insert", "paid", "units", "credits"]], count = 0
  for run in coins.chunks_by(coin => coin) {
    count += run.size
    so_far = coins[..count]
    rows.push([
      "{run.size} x {@accepted.coins[run[0]].name}",
      @paid(so_far),
      "{so_far.sum(coin => Int(settings.coin_units[coin]))}",
      "{settings.play(so_far)}",
    ])
  }

  indented_table(rows, [:left, :right, :right, :right])
}

fn Report.paid(self, coins: [Size]) -> Text {
  @money(coins.sum(coin => Int(@accepted.coins[coin].value)))
}

fn Report.money(self, steps: Int) -> Text { @sheet.currency.format(steps) }

fn units(count: Int) -> Text { count.with_noun("unit") }

fn credits(count: Int) -> Text { count.with_noun("credit") }

fn indented_table(rows: [List<Text>], alignments: [Align]) -> Text {
  unicode.format_table(rows, alignments).lines().map(line => "  {line}\n").join("")
}
