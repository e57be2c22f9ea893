# coinage

An arcade cabinet counts each coin as a whole number of units, and awards credits and bonuses when those units reach set thresholds. Settings that look right can still give a player fewer credits for a dollar than for four quarters. This command takes an operator's coins and prices, and searches the cabinet's ranges for settings that give just what the prices ask, whichever coins are used.

It prints those settings and a price card. If there are none, it prints the closest settings, a card that they can honor, and coin sequences that show the difference. With `--fair`, it turns coins off or gives a little away so that nobody is cheated, and says what that costs.

It's proved that settings which are called exact or fair really are, and that the prices on the card never promise too much. That the closest settings are the closest is only tested. The last two sections have the details.

## Running it
You describe the coins, the prices and the cabinet in a text file, which is called a sheet. This one is examples/us.sheet:

```text
currency $
coin  quarter 0.25 units 1..99
coin  dollar  1.00 units 1..99
token brass   0.25 units 1..99

price 1 for 0.50
price 3 for 1.00

credit every 1..99      # units for each credit
bonus 0..9 every 1..99  # bonus credits, and the units that earn them
limit 20.00
```

From the project's folder, build the program and give it the sheet:

    stet build
    tmp/main examples/us.sheet

It prints this report:

```text
EXACT: every coin sequence up to $20.00 buys just what the prices ask.

Settings
  quarter ($0.25)  1 unit
  dollar ($1.00)   4 units
  brass ($0.25)    1 unit
  credit           every 2 units
  bonus 1          1 credit every 4 units

Price card
  $0.50  1 credit
  $1.00  3 credits
  One token (brass) counts as $0.25.
  Good for any coins, in any order, up to $20.00.
```

There are two more sheets to try. examples/uk.sheet has no exact settings, and examples/euro.sheet uses two bonuses. The options `--fair`, `--each-coin` and `--time-limit` are described below, and the exit code gives the verdict.

| Exit code | Meaning |
|-|-|
| 0 | The settings are exact |
| 1 | No settings are exact (or with `--fair`, none are fair), and these are the closest |
| 2 | The sheet or the command line can't be used |
| 3 | The output couldn't be written |
| 4 | `--time-limit` ran out before exact settings were found |
| 5 | With `--fair`: these settings are fair, and none are exact with every coin on |
| 141 | The output was piped to a program that stopped reading it |

## The sheet
Give `-` in place of a file's name to read the sheet from standard input. A sheet's lines can be in any order, and `#` starts a comment. A range is `1..99`, which includes both ends, or one number for a fixed setting.

| Line | Meaning |
|-|-|
| `coin quarter 0.25 units 1..99` | A coin's one-word name, its value, and the units that it may count as |
| `token brass 0.25 units 1..99` | The same for a token, whose value goes on the card |
| `coin five 5.00 units 1..99 optional` | A coin or token that the cabinet can be set to reject. That has no effect without `--fair` |
| `price 3 for 1.00` | A price break, in credits and money |
| `credit every 1..99` | The units that a credit may take |
| `bonus 0..9 every 1..99` | A bonus's credits and the units that earn them. Write one for each bonus counter that the cabinet has, if any |
| `limit 20.00` | Every coin sequence up to this much is checked. Nothing is promised past it |
| `currency $` | What to print before money (optional) |

## Exact and closest settings
The cabinet adds each coin's units to the credit counter and to every bonus counter. A counter pays out each time that it reaches its threshold, and keeps what's left over.

Settings are **exact** if every sequence up to the limit buys just what the best combination of the prices gives for that money.

A cabinet soon passes the limit. So if the same sheet with **ten times the limit** (as rounded down) has exact settings, those are chosen, by that sheet's ties. If it has none, or would be refused, the choice is among the settings that are exact up to the limit itself. The report speaks of your own limit either way. If `--time-limit` runs out, exact settings found so far still exit with 0, and may not stay exact that far. This holds with `--fair` too, but only for EXACT reports.

The **closest** settings are off by the fewest credits at the listed prices, and then over all amounts. A price that no coins add up to, such as 0.30 with only quarters, is judged at the next amount that they do. Each amount counts what its worst coins are short and what its best coins get extra. Ties go to the settings that short players least, then to units in proportion to money, then to the least short for players who use only one kind of coin, and then to smaller numbers. For that third tie, take one of each coin or token, then two, and so on up to the limit, and add up the credits that each is short.

## Fair settings
The closest settings can cheat players: they may give equal money unequal credits, or give up a price altogether. Settings are **fair** if, for every sequence of the coins left on up to the limit, equal money buys equal credits, and never fewer than the prices ask. Only `optional` coins may be off, and the rest must still add up to each amount at which a listed price is judged, which is the least that pays it with every coin on.

If there are exact settings with every coin on, `--fair` changes nothing. Otherwise it chooses among fair settings by:
1. The fewest coins off.
2. The fewest extra credits at the listed prices, and then over all amounts that the coins left on add up to.
3. The least valuable coins off, comparing the most valuable first. Of two with one value, the later in the sheet goes off.
4. The same ties as above, among the coins left on.

```text
$ tmp/main --fair examples/uk.sheet
FAIR: up to £10.00, equal money buys equal credits, and never fewer than the prices ask.

Settings
  10p (£0.10)  off
  50p (£0.50)  3 units
  £1 (£1.00)   6 units
  £2 (£2.00)   12 units
  credit       every 2 units
  bonus 1      0 credits every 1 unit (off)

Price card
  £0.50  1 credit
  £1.00  3 credits
  Not accepted: 10p.
  Good for any other coins, in any order, up to £10.00.

Given away
  Nothing.
```

If there are extra credits, "Given away" lists them at each price and at their most, and a sequence shows the first. If nothing is fair, the report begins `NOT FAIR` and has the closest settings, with every coin on. `--time-limit` covers all of the search, and prints the best fair settings so far, or else the closest so far.

## Each coin on the card
With `--each-coin`, the card's table gains a line for each accepted coin or token: its value, and the credits that one of it buys in an empty cabinet, even if that's more than the prices ask. It works with every kind of report, and changes nothing else. With quarters, dollars and fives:

```text
Price card
  $0.50  1 credit
  $1.00  3 credits
  $5.00  15 credits
  Good for any coins, in any order, up to $20.00.
```

An amount that's on the card already keeps its line, and a card with no prices stays as it is. Coins of one value share a line, with the fewest credits that they buy. A coin gets no line if it's off, or buys no credit by itself.

**Nor does it get one if the card would then promise too much,** since the lines are good for any coins, and can be combined. In examples/uk.sheet's closest settings, one £1 buys 3 credits, but a line for that would promise 6 for the £2 coin, which buys 4. So £2 gets its line and £1 doesn't. The lines are tried cheapest first. This can happen with the closest settings, or occasionally with fair ones, but never with exact ones.

## How long it takes
With ranges up to 255, a search usually takes under a second. That includes bills that are past their range on a board with two bonuses, and exact settings for three. With `--fair`, five optional coins, two bonuses and ranges to 99 usually take well under a second too, though each further optional coin can double the time.

Without `--time-limit`, a search always runs to the exact, closest or best fair settings. These kinds of sheet can still be slow, with or without `--fair`. The times are the worst that were measured, on one core, and aren't bounds.

| Sheet | Example | Time |
|-|-|-|
| A coin that has to count 0 units | A penny, a quarter and a dollar at 0..31, 1 for 0.75, 16 for 10.00 and two bonuses | 2 s |
| Exact settings for three bonuses, where the smallest coin buys 30 credits or more | Fives and tens, with prices from 1 for 0.40 to 39 for 4.80 | 9 s |
| Two bonuses and a bill past its range, with a price at 50.00 | A nickel to a twenty, with 1 for 0.25, 100 for 20.00 and 275 for 50.00 | 11 s |
| Exact settings for three bonuses, with ranges to 999 | 0.50, 1.00 and 2.00, with prices from 1 for 0.10 to 93 for 3.00 | 55 s |
| Three coins that don't make change for each other | The sheet below | 83 s to 103 s |
| No exact settings, and a very high limit | Eleven coins from 0.01 to 20.00 and two bonuses, up to 1000.00 and up to 10000.00 | 10 s and 130 s |
| Three bonuses and prices that the ranges can't match | A nickel to a twenty, with four prices | 5 s to 240 s |

Each further bonus can multiply those times, and ranges in the thousands are slow too. With `--fair`, a sheet can also take ten seconds or more if its coins don't make change for each other within a very low limit, such as 0.45, 0.70 and 1.10 up to 1.10. If nothing is fair, the closest settings have to be found as well.

This is the sheet whose coins don't make change for each other:

```text
coin a 0.30 units 1..63
coin b 0.70 units 1..63
coin c 0.45 units 1..63
price 1 for 0.20
price 6 for 0.60
credit every 1..63
bonus 1 every 1..99
bonus 1 every 1..99
limit 10.00
```

`--time-limit 30s` stops the search and prints a whole report on the best so far, which may be far from the closest. With eleven coins and up to six prices at the largest limit, that ends within a second of the time limit. Reading the sheet, the search's last step and writing the report aren't cut short, and they grow with the limit, the coins and the prices. So at the largest limit, 100 coins can overrun by 5 s, and 30 prices that all have to be weakened for the card by 12 s.

## What's proved
These rules hold for every sheet, and for every sequence of coins up to its limit. Where coins are off, that means sequences of the coins left on.
- **The cabinet.** The order of the coins never changes the credits, and no leftover units are lost. Leftover money can be: even exact or fair settings may undercount a coin, if the limit is too low to show it.
- **The settings.** Each one is within its range. If the ranges allow exact settings, a search that isn't cut short finds some, so "no settings in these ranges match" is true.
- **Ten times the limit.** If the ranges allow settings that are exact that far, and that limit is allowed, a search that isn't cut short chooses such settings, with or without `--fair`. Deciding whether that limit is allowed is only tested.
- **The verdict.** It's exact just when every coin is on and every sequence buys what the prices ask, and then equal money buys equal credits.
- **Fair settings.** With `--fair`, settings that aren't exact are called fair just when equal money buys equal credits, and never fewer than the prices ask. A search that isn't cut short finds fair settings if there are any, so "no settings in these ranges are fair" is true.
- **The coins that are off.** Only optional coins go off, and only for fair settings with `--fair`. The rest still add up to each amount at which a price is judged. Unless the search is cut short, as few are off as can be.
- **What's given away.** Each price's figure is the extra credits that a player really gets at the amount named. "At most" is the most extra that any sequence gets, and names the smallest amount that gets it.
- **The differences.** Each one that's shown is real. Each kind that there is (too few, unequal, too many) is shown once, at the smallest amount that has it.
- **The card's lines are honest.** However a player combines them, any coins that pay for them buy at least those credits. Without `--each-coin`, no combination is a better deal than the prices ask. This doesn't cover "One token counts as $5.00": with the closest settings, the token may buy less than other coins of that value.
- **The card keeps what it can.** With exact or fair settings, it lists every price as asked. Otherwise it drops or weakens a price only if the cabinet couldn't honor it along with the card's other prices. That money then still gets as many of the credits as can be promised.
- **The coins' lines.** `--each-coin` keeps every line that the card had, and adds none to a card with no prices. A new line is for an amount that wasn't listed, and shows just what an accepted coin of that value buys, which is at least one credit. On a card with prices, an accepted coin that buys a credit goes without a line for its amount only if that would promise too much, which never happens with exact settings.
- **The command.** The report is on the sheet that was read and the settings that were found for it. Unless the command exits with 3, it prints the whole report, and the codes 0, 1, 4 and 5 mean what the table above says. A sheet that's refused exits with 2. That lost output exits with 3 is only tested, and it isn't proved that nothing else does.
- **The sheet.** If it's accepted, each of its coins and prices can be paid within the limit.

The proofs start from the sheet as it was read, and stop at the report's numbers. Turning those into text is only tested, and so is printing the coins' lines just when `--each-coin` is given. The proofs assume that the cabinet counts as described above. They don't say that a run ends, or that it doesn't panic: overflow is checked at run time.

## What's only tested
The tests compare the program with a slow model that shares none of its code, on generated sheets. Tiny ones have up to two coins and odd ranges. Everyday ones have three to five coins, up to two tokens, up to four prices, decimal money and a limit of 20 to 45 steps, where a step is the largest amount that divides every coin and price.
- **The closest settings.** The tests check that they are the closest, and how ties are broken. On narrow ranges, the model tries every setting. On ranges of 1..99, it tries every change to one setting, with up to two bonuses. That includes the tie for players who use one kind of coin, on sheets with a coin that can't count what it should, and which of the settings that stay exact to ten times the limit are chosen.
- **The choice of fair settings.** Among those with the fewest coins off, the tests check that the chosen ones give the least away, and how ties are broken. On narrow ranges, the model tries every setting with every choice of coins. They also check that `--fair` prints the usual report for exact settings, and the usual closest ones when nothing is fair.
- **The printed text.** The settings, the coins that are off, the card and what's given away are read back from it, and each printed sequence is replayed, coin by coin, on the printed settings.
- **The rest of the card.** The tests check how far a price is raised, the order of the lines, and that a weakened line which adds nothing is left off.
- **The rest of `--each-coin`.** They check that each amount has one line, cheapest first, that the cheaper stays of two lines that can't both be honored, and that the rest of the report and the exit code are the same as without it.
- **Reading the sheet.** They check its money, the other reasons to refuse one, and that a sheet which is accepted doesn't overflow.
- **Time.** They check that only `--time-limit` cuts a search short, that exact settings found so far are kept when it does, how long a search takes, and how soon after the time limit the report is written.

To check all of this, run `stet prove --thorough` and then `stet test --thorough --scripts`. To read the code, start with src/answer.stet, which runs the searches in order.
