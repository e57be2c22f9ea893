# coinage

Turns an operator's prices into whole-number coin and bonus settings for an arcade cabinet. It prints exact settings and a price card, or else the closest settings, a card that they can honor, and coin sequences that show the difference.

    stet build
    tmp/main examples/us.sheet

```text
EXACT: every coin sequence up to $20.00 buys just what the prices ask.

Settings
  quarter ($0.25)  1 unit
  dollar ($1.00)   4 units
  brass ($0.25)    1 unit
  credit           every 2 units
  bonus 1          1 credit every 4 units

Price card
  $0.50  1 credit
  $1.00  3 credits
  One token (brass) counts as $0.25.
  Good for any coins, in any order, up to $20.00.
```

examples/uk.sheet has no exact settings, and examples/euro.sheet uses two bonuses.

| Exit code | Meaning |
|-|-|
| 0 | The settings are exact |
| 1 | No settings are exact, and these are the closest |
| 2 | The sheet or the command line can't be used |
| 3 | The output couldn't be written |
| 4 | `--time-limit` ran out before exact settings were found |

With ranges up to 255, a search usually takes under a second. With several bonuses and prices that the ranges can't match, it can take minutes or longer. `--time-limit 30s` stops it and prints the best so far.

## The sheet
A sheet is a text file, or `-` for standard input. Its lines can be in any order, and `#` starts a comment. A range is `1..99`, which includes both ends, or one number for a fixed setting.

| Line | Meaning |
|-|-|
| `coin quarter 0.25 units 1..99` | A coin's one-word name, its value, and the units that it may count as |
| `token brass 0.25 units 1..99` | The same for a token, whose value goes on the card |
| `price 3 for 1.00` | A price break, in credits and money |
| `credit every 1..99` | The units that a credit may take |
| `bonus 0..9 every 1..99` | A bonus's credits and the units that earn them. Write one for each bonus counter that the cabinet has, if any |
| `limit 20.00` | Every coin sequence up to this much is checked. Nothing is promised past it |
| `currency $` | What to print before money (optional) |

The cabinet adds each coin's units to the credit counter and to every bonus counter. A counter pays out each time that it reaches its threshold, and keeps what's left over.

Settings are **exact** if every sequence up to the limit buys just what the best combination of the prices gives for that money.

The **closest** settings are off by the fewest credits at the listed prices, and then over all amounts. Each amount counts what its worst coins are short and what its best coins get extra. Ties go to the settings that short players least, then to units in proportion to money, and then to smaller numbers.

## What's proved
- The order of the coins never changes the credits, and no leftover units are lost.
- If the verdict is exact, every sequence up to the limit buys just what the prices ask, so equal money buys equal credits. Otherwise there's a sequence to show, and it really has the difference that it's shown for.
- Any coins up to the limit buy at least the credits of any combination of the card's lines that they pay for.

That the settings are within their ranges is checked on every run.

These are only tested:
- That the search finds exact settings if there are any, and otherwise the closest. On small generated sheets, it's compared with a model that tries every setting on every sequence.
- That the card keeps the prices that it can honor.
- Reading the sheet, and turning the results into text.
