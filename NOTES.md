# Notes

## Rules that must always hold
1. The order of my coins never changes how many credits I get.
2. What's left over from my coins counts toward my next credit.
3. Settings are called exact only if equal money buys equal credits, the ones that the prices ask for, whichever coins I use, up to the limit.
4. Settings called fair never short me, and my money buys the same whichever accepted coins I use, up to the limit.
5. The price card never promises more than the cabinet gives me, however I combine its lines and whichever accepted coins I use, up to the limit.
6. Every setting is one that my cabinet's ranges allow.
7. A coin is off only if I marked it `optional` and asked for `--fair`, and the coins left on still add up to each amount at which the whole sheet judges a listed price.
8. I get the best settings that my ranges allow, with ties broken as README.md says. The best are exact to ten times my limit, if a sheet can have that limit. Next come exact settings, then with `--fair` the best fair ones with the fewest coins off, and last the closest. So I'm told that nothing is exact, or fair, only if that's true. Speed never costs me that answer. If my own time limit stops the search, I'm told, unless the settings so far are exact.
9. What the report shows is real. A sequence gives the difference that it's shown for, and none up to the limit gets more extra credits than "At most" says.
10. `--each-coin` only adds lines to the card's table. The card's own lines, the rest of the report and the exit code are as they are without it.

## Other rules
- No counter is ever cleared, whether after an award, after a pause or when a game starts.
- A token is money: it has to buy what coins of its value buy.
- A sheet is refused if a price break gives fewer credits than lower prices do for that money, if two prices are for the same money, if two coins have the same name, or if its sums might overflow 64 bits.
- Money has at most 4 decimal places, and is printed with the most that any coin or price is written with. A currency symbol that ends in a letter has a space after it.
- The limit is rounded down to a whole step, which is the largest amount that divides every coin and price. It can be at most 1,000,000 steps, to keep memory in hand.
- A coin that goes off still counts toward what's refused, the step and how money is printed.
- "Smaller numbers" are compared in this order: bonus credits from the last bonus to the first, units per credit, bonus thresholds, and coin units from the smallest coin.
- The rule of ten times the limit is applied once, so settings aren't chosen for staying exact to a hundred times it.
- When several coins go off, all their values are compared before any places in the sheet. Places are compared from the most valuable coin too.
- If `--time-limit` runs out before there are any settings, the report is on the first that a search for the closest comes to, judged by the amounts up to 10,000 steps.
- The card takes the prices cheapest first. One that can't be honored gets fewer credits, or else a higher price, and is left off if the finished card's other lines give as much for that money. A weakened line may push a later price off the card.
- A card names the coins that are off in sheet order, and has no "One token" line for a token that's off. It doesn't say that `--each-coin` left a coin's line off.
- "Given away" names the amount where each price is judged, so 0.30 with only quarters reads "At $0.50". Two prices that are judged at one amount repeat it.
