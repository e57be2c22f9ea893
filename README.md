# coinage

Turns an operator's prices into whole-number coin and bonus settings for an arcade cabinet. It prints exact settings and a price card, or else the closest settings, a card that they can honor, and coin sequences that show the difference.

    stet build
    tmp/main examples/us.sheet

```text
EXACT: every coin sequence up to $20.00 buys just what the prices ask.

Settings
  quarter ($0.25)  1 unit
  dollar ($1.00)   4 units
  brass ($0.25)    1 unit
  credit           every 2 units
  bonus 1          1 credit every 4 units

Price card
  $0.50  1 credit
  $1.00  3 credits
  One token (brass) counts as $0.25.
  Good for any coins, in any order, up to $20.00.
```

examples/uk.sheet has no exact settings, and examples/euro.sheet uses two bonuses.

| Exit code | Meaning |
|-|-|
| 0 | The settings are exact |
| 1 | No settings are exact, and these are the closest |
| 2 | The sheet or the command line can't be used |
| 3 | The output couldn't be written |
| 4 | `--time-limit` ran out before exact settings were found |
| 141 | The output was piped to a program that stopped reading it |

With ranges up to 255, a search usually takes under a second. With three bonuses and prices that the ranges can't match, it can take ten seconds or more, and each further bonus can multiply that. Ranges in the thousands are slow too. `--time-limit 30s` stops the search and prints the best so far. Finding the first settings and writing the report can add a few seconds at the largest limits.

## The sheet
A sheet is a text file, or `-` for standard input. Its lines can be in any order, and `#` starts a comment. A range is `1..99`, which includes both ends, or one number for a fixed setting.

| Line | Meaning |
|-|-|
| `coin quarter 0.25 units 1..99` | A coin's one-word name, its value, and the units that it may count as |
| `token brass 0.25 units 1..99` | The same for a token, whose value goes on the card |
| `price 3 for 1.00` | A price break, in credits and money |
| `credit every 1..99` | The units that a credit may take |
| `bonus 0..9 every 1..99` | A bonus's credits and the units that earn them. Write one for each bonus counter that the cabinet has, if any |
| `limit 20.00` | Every coin sequence up to this much is checked. Nothing is promised past it |
| `currency $` | What to print before money (optional) |

The cabinet adds each coin's units to the credit counter and to every bonus counter. A counter pays out each time that it reaches its threshold, and keeps what's left over.

Settings are **exact** if every sequence up to the limit buys just what the best combination of the prices gives for that money.

The **closest** settings are off by the fewest credits at the listed prices, and then over all amounts. Each amount counts what its worst coins are short and what its best coins get extra. Ties go to the settings that short players least, then to units in proportion to money, and then to smaller numbers.

## What's proved
These hold for every sheet, and for every sequence of coins up to its limit.
- **The cabinet.** The order of the coins never changes the credits, and no leftover units are lost. That doesn't say that a coin's units are in proportion to its money.
- **The settings.** Each one is within its range. If the ranges allow exact settings, a search that isn't cut short finds some, so "no settings in these ranges match" is true.
- **The verdict.** It's exact just when every sequence buys what the prices ask, and then equal money buys equal credits.
- **The differences.** Each one that's shown is real. Each kind that there is (too few, unequal, too many) is shown once, at the smallest amount that has it.
- **The card is honest.** Any coins buy at least the credits of any combination of its lines that they pay for, and no combination is a better deal than the prices asked for.
- **The card keeps what it can.** It has every price that the cabinet could honor along with its lines, and so all of them if the settings are exact. At each other price that was asked for, its lines give as many of that price's credits as could be honored along with them.
- **The command.** The report is on the sheet that was read and the settings that were found for it. Unless the output is lost, all of its text is printed, and the exit code is 0 if it's exact, 1 if no allowed settings are, or else 4 for a search that was cut short. A sheet that's refused exits with 2.
- **The sheet.** One that's accepted has no coin or price that can't be paid within the limit.

The proofs start from the sheet as it was read, and stop at the report's numbers, before they become text. They take the cabinet to count as described above. They don't say that a run ends, or that it doesn't panic: overflow is checked at run time.

## What's only tested
The tests compare the program with a slow model that shares none of its code, on generated sheets. Tiny ones have up to two coins and odd ranges. Everyday ones have three to five coins, up to two tokens, up to four prices, decimal money and a limit of 20 to 45 steps.
- **That the settings are the closest, and how ties are broken.** On narrow ranges, the model tries every setting. On ranges of 1..99, it tries every change to one setting, with up to two bonuses.
- **The printed text.** The settings and the card are read back from it, and each printed sequence is replayed, coin by coin, on the printed settings.
- **The rest of the card:** how far a price is raised, the order of its lines, and that a weakened line which adds nothing is left off.
- **Reading the sheet,** including its money and the other reasons to refuse one, and that a sheet which is accepted doesn't overflow.
- **That only `--time-limit` cuts a search short,** and how long a search takes.
