# Notes

## Open questions
- **Does every cabinet keep the leftover on its bonus counters?** The spec says that leftover value carries toward the next credit, and this program takes that to cover bonuses too. It doesn't describe a cabinet that clears a counter after an award, after a pause or when a game starts.
- **What should an amount between two price breaks buy?** Taken here: the best combination of the listed prices that the money covers. At 1 for 0.50 and 3 for 1.00, 0.75 should buy 1 and 1.50 should buy 4. Settings that give more than that aren't exact either.
- **Is a token money?** Taken here: it has a money value, and has to buy what coins of that value buy.
- **What is "closest"?** Taken here: nearest at the listed prices, and then nearest over all amounts. So the closest match may give equal money unequal credits, and the report then shows that. It can also give up a price altogether: with 1 for 0.25, 11 for 2.00 and too few units for the 2.00 coin, a quarter may buy nothing. The alternative is to rank settings that never short a player first.
- **May exact settings undercount a coin, if the limit is too low to show it?** Taken here: yes, where the ranges leave no better choice. With 10p and £2 coins of 1..15 units, 1 for £1.50 and a limit of £2.50, the £2 coin counts as £1.50 and that's called exact. Its 50p of leftover is lost, which first shows at £3.00. The alternative is to warn whenever units aren't in proportion to money.
- **May the card say "One token counts as $1.00" when it buys less than four quarters do?** Taken here: yes, since the token still buys all that the card lists for $1.00. It only happens when the settings aren't exact. The alternative is to print the credits that a token buys.
- **May a weakened line push a price that was asked for off the card?** Taken here: yes, since the card takes the cheapest first. If 1 for 1 has to become 1 for 2, then 14 for 14 may become 12 for 14, though the cabinet would honor it alone. The alternative is to place the prices that can be kept first, and weaken the others around them.

## Rules that must always hold
1. The order of my coins never changes how many credits I get.
2. What's left over from my coins counts toward my next credit.
3. Settings are called exact only if equal money buys equal credits, the ones that the prices ask for, whichever coins I use, up to the limit.
4. The price card never promises more than the cabinet gives me, however I combine its lines and whichever coins I use, up to the limit.
5. Every setting is one that my cabinet's ranges allow.
6. If my ranges allow exact settings, I get exact settings, and otherwise the closest. If my own time limit stops that, I'm told.
7. A sequence that's shown as a difference really gives that difference on the cabinet.

## Other rules
- A sheet is refused if a coin or a price can't be paid within the limit, since it would go untested.
- A sheet is refused if a price break gives fewer credits than lower prices do for that money, if two prices are for the same money, or if two coins have the same name.
- Money has at most 4 decimal places, and is printed with the most that any coin or price is written with. A currency symbol that ends in a letter has a space after it.
- The limit is rounded down to a whole step, which is the largest amount that divides every coin and price. It can be at most 1,000,000 steps, to keep memory in hand. A sheet whose sums might overflow 64 bits is refused.
- A price that no coins add up to, such as 0.30 with only quarters, is judged at the next amount that they do.
- The card takes the prices cheapest first. One that can't be honored gets fewer credits, or else a higher price, and is left off if the finished card's other lines give as much for that money. The card never offers a better deal than was asked for.
- "Smaller numbers" are compared in this order: bonus credits from the last bonus to the first, units per credit, bonus thresholds, and coin units from the smallest coin.
- Each kind of difference (too few, unequal, too many) is shown once, at the smallest amount that has it.
