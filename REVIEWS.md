# Reviews

## 2027-01-08, at 6ded5ff
One bug, of speed. No wrong answer, panic or lost output was found.

### Bug: an ordinary sheet with a $20 bill takes minutes
```text
currency $
coin nickel 0.05 units 1..255
coin dime 0.10 units 1..255
coin quarter 0.25 units 1..255
coin one 1.00 units 1..255
coin five 5.00 units 1..255
coin ten 10.00 units 1..255
coin twenty 20.00 units 1..255
price 1 for 0.25
price 22 for 5.00
price 48 for 10.00
price 100 for 20.00
credit every 1..255
bonus 0..255 every 1..255
bonus 0..255 every 1..255
limit 100.00
```

**The right answer** is the closest settings, in seconds. This is US money on a board with two bonuses. README.md says that ranges up to 255 usually take under a second, and warns of "ten seconds or more" with three bonuses or on a rare sheet. This sheet takes 0.3 s without the twenty, and 0.2 s with one bonus. I have no faster search to show for it.

**The program** printed nothing for 197 s, and then its report, with exit code 1. With `--fair` it took 196 s.
- It took 109 s with `limit 50.00`, 51 s with `limit 20.00`, and 195 s with each coin's units fixed at those that it chose (1, 2, 5, 20, 100, 200 and 255).
- With the prices 1 for 0.25, 100 for 20.00 and 275 for 50.00, **it hadn't finished after 9 minutes,** when I stopped it.
- `--time-limit 30s` stops it on time, but with a different report, which still says that exact settings may exist.
- It isn't rare among such sheets. I tried 48 with bills up to 20.00, a price at 20.00 or 50.00, two bonuses, ranges to 99 or 255 and a limit of 100.00. Of those, 11 took over 30 s.

### For the owner to decide
README.md or NOTES.md allows each of these, but they could hurt a player or an operator.
1. **The card can say that a token counts as more than it does.** Take `coin quarter 0.25 units 1..15`, `token gold 5.00 units 1..15`, `price 1 for 0.25`, `credit every 1..15` and `limit 20`. The card says "One token (gold) counts as 5.00", but the token buys 15 credits, and 5.00 in quarters buys 20. The rest of the report shows this, but players see only the card. Should it give the token's credits instead?
2. **Exact settings can swallow money that's near the limit.** Take `coin dollar 1 units 1..15`, `coin twenty 20 units 1..18`, `price 1 for 3`, `credit every 1..15` and `limit 20`. The report is EXACT, with a dollar as 1 unit and a twenty as 18. So the $2 that's left from a twenty never counts toward the next credit, and with one more dollar it buys 6 credits where 21 dollars buy 7. That's past the limit, but SPEC.md says that leftover value carries. Should the report warn of units that aren't in proportion to money?
3. **The closest settings can give up the basic price.** On the sheet in the bug, a quarter buys nothing, and the card begins "$2.55  1 credit". Each price counts by the credits that it's off, so losing "1 for 0.25" altogether weighs the same as 99 for 100. Should the cheapest price weigh more?
4. **`--each-coin` leaves a coin's line off without saying so,** if it would promise too much, as with £1 on examples/uk.sheet. This is the open question in NOTES.md.

### What was tried
- **8,000 small sheets against a new brute force,** each with and without `--fair` and `--each-coin`. They had up to four coins or tokens, four prices and three bonuses, with equal values, ranges from 0 and limits as low as allowed. All agreed on the exit code, the settings and their ties, the coins that are off, what's given away and the coins' lines. Each card was honest and in order, and each sequence's totals were right.
- **2,700 sheets of real coins, for time,** with and without `--fair`. About 95% of the runs took under a second. With five optional coins, two bonuses and ranges to 99, the slowest of 1,200 `--fair` runs took 10 s.
- **Odd text:** CR LF and CR, names that are keywords or aren't ASCII, control characters, `#` in a name, malformed money and ranges, numbers near 2^63, the largest limit and one step more, an empty sheet, repeated lines and a report as the sheet.
- **The command:** a link, a pipe and a folder as the sheet, a full and a closed output, and time limits of zero, below zero and too large.
