# Reviews

## 2027-01-08, at 6ded5ff
One bug, of speed. No wrong answer, panic or lost output was found.

### Bug: an ordinary sheet with a $20 bill takes minutes
```text
currency $
coin nickel 0.05 units 1..255
coin dime 0.10 units 1..255
coin quarter 0.25 units 1..255
coin one 1.00 units 1..255
coin five 5.00 units 1..255
coin ten 10.00 units 1..255
coin twenty 20.00 units 1..255
price 1 for 0.25
price 22 for 5.00
price 48 for 10.00
price 100 for 20.00
credit every 1..255
bonus 0..255 every 1..255
bonus 0..255 every 1..255
limit 100.00
```

**The right answer** is the closest settings, in seconds. This is US money on a board with two bonuses. README.md says that ranges up to 255 usually take under a second, and warns of "ten seconds or more" with three bonuses or on a rare sheet. This sheet takes 0.3 s without the twenty, and 0.2 s with one bonus. I have no faster search to show for it.

**The program** printed nothing for 197 s, and then its report, with exit code 1. With `--fair` it took 196 s.
- It took 109 s with `limit 50.00`, 51 s with `limit 20.00`, and 195 s with each coin's units fixed at those that it chose (1, 2, 5, 20, 100, 200 and 255).
- With the prices 1 for 0.25, 100 for 20.00 and 275 for 50.00, **it hadn't finished after 9 minutes,** when I stopped it.
- `--time-limit 30s` stops it on time, but with a different report, which still says that exact settings may exist.
- It isn't rare among such sheets. I tried 48 with bills up to 20.00, a price at 20.00 or 50.00, two bonuses, ranges to 99 or 255 and a limit of 100.00. Of those, 11 took over 30 s.

### For the owner to decide
README.md or NOTES.md allows each of these, but they could hurt a player or an operator.
1. **The card can say that a token counts as more than it does.** Take `coin quarter 0.25 units 1..15`, `token gold 5.00 units 1..15`, `price 1 for 0.25`, `credit every 1..15` and `limit 20`. The card says "One token (gold) counts as 5.00", but the token buys 15 credits, and 5.00 in quarters buys 20. The rest of the report shows this, but players see only the card. Should it give the token's credits instead?
2. **Exact settings can swallow money that's near the limit.** Take `coin dollar 1 units 1..15`, `coin twenty 20 units 1..18`, `price 1 for 3`, `credit every 1..15` and `limit 20`. The report is EXACT, with a dollar as 1 unit and a twenty as 18. So the $2 that's left from a twenty never counts toward the next credit, and with one more dollar it buys 6 credits where 21 dollars buy 7. That's past the limit, but SPEC.md says that leftover value carries. Should the report warn of units that aren't in proportion to money?
3. **The closest settings can give up the basic price.** On the sheet in the bug, a quarter buys nothing, and the card begins "$2.55  1 credit". Each price counts by the credits that it's off, so losing "1 for 0.25" altogether weighs the same as 99 for 100. Should the cheapest price weigh more?
4. **`--each-coin` leaves a coin's line off without saying so,** if it would promise too much, as with £1 on examples/uk.sheet. This is the open question in NOTES.md.

### What was tried
- **8,000 small sheets against a new brute force,** each with and without `--fair` and `--each-coin`. They had up to four coins or tokens, four prices and three bonuses, with equal values, ranges from 0 and limits as low as allowed. All agreed on the exit code, the settings and their ties, the coins that are off, what's given away and the coins' lines. Each card was honest and in order, and each sequence's totals were right.
- **2,700 sheets of real coins, for time,** with and without `--fair`. About 95% of the runs took under a second. With five optional coins, two bonuses and ranges to 99, the slowest of 1,200 `--fair` runs took 10 s.
- **Odd text:** CR LF and CR, names that are keywords or aren't ASCII, control characters, `#` in a name, malformed money and ranges, numbers near 2^63, the largest limit and one step more, an empty sheet, repeated lines and a report as the sheet.
- **The command:** a link, a pipe and a folder as the sheet, a full and a closed output, and time limits of zero, below zero and too large.

## 2027-01-08, a second review, at e6f61c2
Two more bugs: one in the choice of the closest settings, and one of speed. No panic, false verdict or dishonest card line was found. The code hasn't changed since the review above, so its findings stand.

### Bug 1: the closest settings short good coins for nothing, down to 0 units for every coin
```text
currency $
coin penny 0.01 units 0..15
coin quarter 0.25 units 0..15
coin dollar 1.00 units 0..15
price 1 for 0.50
credit every 1..15
limit 20.00
```

**The right answer** counts the penny as 0 units, the quarter as 1 and the dollar as 4, with a credit every 2. Quarters and dollars then buy just what the price asks, and nobody gets extra. By README.md's measure this ties with the program's answer (1 credit off at the price, and 39,040 over all amounts), and "ties go to the settings that short players least". Those words could be read as counting only each amount's worst coins, but no owner would want the answer below.

**The program** sets the penny, the quarter and the dollar all to **0 units,** and says "These are the closest", with exit code 1. That cabinet takes any money and never gives a credit. `--fair` prints the same settings.
- A nickel in place of the penny, with `price 1 for 2.00`, does the same. Of 573 generated sheets with ranges from 0 and no exact settings, 38 got 0 units for every coin.
- It doesn't need a range from 0. Take `coin quarter 0.25 units 1..99`, `coin five 5.00 units 1..99`, `token gold 5.00 units 1..15`, `price 1 for 0.25`, `credit every 1..99` and `limit 20.00`. The five is set to 15 units, so every $5 bill buys 15 credits where the price asks for 20. With 20 units it would buy 20, at the same distance, with the same card and nothing given away.

### Bug 2: finding exact settings for three bonuses can take minutes
```text
coin c50 0.50 units 1..255
coin c100 1.00 units 1..255
price 1 for 0.20
price 4 for 0.60
price 15 for 1.80
price 32 for 3.60
credit every 1..255
bonus 0..255 every 1..255
bonus 0..255 every 1..255
bonus 0..255 every 1..255
limit 100.00
```

**The right answer** is EXACT, in seconds, with one bonus for each price break. The coins count 5 and 10 units, a credit takes 2, and the bonuses are 3 every 18, 2 every 36 and 1 every 6. README.md warns of three bonuses with "prices that the ranges can't match", but these match. The slow sheet in the first review had no exact settings.

**The program** took **196 s** to print EXACT. With `limit 50.00`:
- It took 83 s. It printed the very same report in 1.4 s with 99 for each 255, and in 0.5 s with just the coins' ranges cut to 1..31.
- `--time-limit 30s` gave NOT EXACT, with exit code 4 and coins of 59 and 118 units.
- Quarters and dollars on the same board, with 1 for 0.10, 12 for 1.00, 27 for 2.00 and 140 for 10.00, took 62 s. Adding a fourth bonus, which stays off, cut that to 3 s.
- Fives and tens on the same board, with 1 for 0.60, 5 for 1.80, 12 for 3.60 and 26 for 7.20, took 134 s, though `--time-limit 8s` already prints the same exact settings.

Of 520 sheets on this board with round prices that it can match, 16 had no exact settings yet after 20 s.

### For the owner to decide
1. **Exact settings can give credits away just past the limit, when others in range never would.** Take `coin dollar 1 units 1..99`, `coin five 5 units 1..99`, `price 1 for 1`, `price 7 for 5`, `credit every 1..99`, `bonus 0..9 every 1..99` and `limit 20`. The report is EXACT, with a dollar as 6 units, a credit every 5 and a bonus of 1 every **29**. So $29 buys 40 credits where the prices ask for 39. A bonus every 30 would be right for any amount, but smaller numbers win ties. README.md promises nothing past the limit, but no counter is ever cleared, so a cabinet in use is past it after its first $20. Of 552 everyday exact sheets, 77 went wrong by $500, each first by giving extra. Should ties go to settings that stay exact?
2. **`--time-limit` can overrun by more than "a few seconds".** With the 11 euro coins and notes from 0.01 to 20, three prices, two bonuses, ranges to 255 and `limit 10000`, a limit of 1 s took 11 s. Is that close enough?

### What was tried
- **5,200 sheets built from a known exact answer,** with up to four bonuses and ranges to 99, 255 or 999. Each search that finished said EXACT.
- **4,300 reports on real coins, with ranges up to 255,** with and without `--fair`. A separate checker agreed on the verdict and that the card, with `--each-coin`, was honest and in order. Shuffling the lines kept the distance, and narrowing each range around the answer kept the whole report.
- **13,000 sheets of up to 12 coins and tokens, for time and panics,** with and without `--fair`, and with ranges from 0 or 1 up to 999. Of eight slow ones that I ran to the end, the slowest took 22 s. The three examples take 2 s or less with ranges up to 2^32 - 1.
- **Whether the chosen settings make sense:** raising one coin's units in the closest settings, and playing exact ones on past the limit.
- **More odd text:** wide, combining and right-to-left names and symbols, a no-break space, and a byte order mark in mid-file. Each was read properly or refused. A lone CR or U+2028 doesn't end a comment, so a coin written after one is ignored without a word. That takes mixed line endings, so I haven't counted it.
