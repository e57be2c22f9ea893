# Notes

## Open questions
None.

## Rules that must always hold
1. The order of my coins never changes how many credits I get.
2. What's left over from my coins counts toward my next credit.
3. Settings are called exact only if equal money buys equal credits, the ones that the prices ask for, whichever coins I use, up to the limit.
4. The price card never promises more than the cabinet gives me, however I combine its lines and whichever accepted coins I use, up to the limit.
5. Every setting is one that my cabinet's ranges allow. A coin is off only if I marked it `optional` and asked for `--fair`.
6. If my ranges allow exact settings, I get exact settings, and otherwise the closest, or with `--fair` the best fair ones if there are any. Speed never costs me that answer. If my own time limit stops that, I'm told, unless the settings so far are exact.
7. A sequence that's shown as a difference really gives that difference on the cabinet.
8. Settings called fair never short me, and my money buys the same whichever accepted coins I use, up to the limit.
9. I'm told that nothing is fair only if that's true, and no more coins are turned off than must be.
10. The coins left on still add up to each amount at which the whole sheet judges a listed price.
11. No sequence up to the limit gets more extra credits than "At most" says.
12. `--each-coin` changes only the card's table. The verdict, the settings, the card's sentences, the other sections and the exit code are as they are without it.
13. Every line that my card has without `--each-coin` is still on it, with the same money and credits.
14. If my ranges allow settings that are exact to ten times my limit, and a sheet can have that limit, I get such settings, unless my time limit stops the search.
15. No equally close settings, tied on the earlier ties, are less short for players who use one kind of coin.

## Other rules
- No counter is ever cleared, whether after an award, after a pause or when a game starts.
- A token is money: it has to buy what coins of its value buy.
- The closest settings may give equal money unequal credits, or give up a price altogether.
- Exact or fair settings may undercount a coin, if the limit is too low to show it and the ranges leave no better choice.
- On a card for the closest settings, "One token counts as $1.00" means that the token buys all that the card lists for $1.00. It may buy less than four quarters do.
- A sheet is refused if a coin or a price can't be paid within the limit, since it would go untested.
- A sheet is refused if a price break gives fewer credits than lower prices do for that money, if two prices are for the same money, or if two coins have the same name.
- `currency optional` is accepted, since the word is the currency's symbol there. `currency $ optional` is refused.
- Money has at most 4 decimal places, and is printed with the most that any coin or price is written with. A currency symbol that ends in a letter has a space after it.
- The limit is rounded down to a whole step, which is the largest amount that divides every coin and price. It can be at most 1,000,000 steps, to keep memory in hand. A sheet whose sums might overflow 64 bits is refused.
- A price that no coins add up to, such as 0.30 with only quarters, is judged at the next amount that they do.
- The card takes the prices cheapest first. One that can't be honored gets fewer credits, or else a higher price, and is left off if the finished card's other lines give as much for that money. A weakened line may push a later price off the card. Without `--each-coin`, the card never offers a better deal than was asked for.
- "Smaller numbers" are compared in this order: bonus credits from the last bonus to the first, units per credit, bonus thresholds, and coin units from the smallest coin.
- The rule of ten times the limit is applied once, so settings aren't chosen for staying exact to a hundred times it. Fair settings with a coin off are chosen up to the limit itself, even if they give nothing away.
- Each kind of difference (too few, unequal, too many) is shown once, at the smallest amount that has it.
- With `--fair`, the whole sheet decides refusals, the limit and how money is printed, whichever coins go off.
- With `--fair`, exact settings with every coin on get the same report as without it. Any other fair settings exit with 5, even if they give nothing away.
- Fair settings are chosen by the fewest coins off, then the fewest extra credits at the listed prices and then over all amounts, then the least valuable coins off (the later of two with one value), and then the usual ties among the coins left on.
- When several coins go off, all their values are compared first. Places in the sheet only decide between choices with the same values, again from the most valuable coin.
- "Given away" has a line for each price, which names the amount where it's judged, so 0.30 with only quarters reads "At $0.50". Two prices that are judged at one amount repeat it.
- A fair card lists every price as asked, names the coins that are off in sheet order, and has no "One token" line for a token that's off.
- If nothing is fair, the report is on the closest settings with every coin on, begins "NOT FAIR" and exits with 1.
- `--time-limit` covers the search for fair settings and then, if there are none, the search for the closest. If it cuts either short and the settings aren't exact, the exit code is 4, and the report is on the best fair settings so far, or else the closest so far.
- Exact settings are looked for first. If `--time-limit` runs out before there are any settings, the report is on the first that a search for the closest comes to, judged by the amounts up to 10,000 steps.
- With `--each-coin`, each accepted coin or token gets a line with the credits that one of it buys in an empty cabinet, even if that's more than the prices ask or just what the other lines add up to. It gets none if it buys no credit, if its amount is on the card already, if the card has no prices, or if the line would break rule 4. The report doesn't say that a line was left off.
- Coins of one value share a line. If they buy different credits, only the fewest can be promised.
