# Notes

## Open questions
- **Does every cabinet keep the leftover on its bonus counters?** The spec says that leftover value carries toward the next credit, and this program takes that to cover bonuses too. It doesn't describe a cabinet that clears a counter after an award, after a pause or when a game starts.
- **What should an amount between two price breaks buy?** Taken here: the best combination of the listed prices that the money covers. At 1 for 0.50 and 3 for 1.00, 0.75 should buy 1 and 1.50 should buy 4. Settings that give more than that aren't exact either.
- **Is a token money?** Taken here: it has a money value, and has to buy what coins of that value buy.
- **What is "closest"?** Taken here: nearest at the listed prices, and then nearest over all amounts. So the closest match may give equal money unequal credits, and the report then shows that.

## Rules that must always hold
1. The order of my coins never changes how many credits I get.
2. What's left over from my coins counts toward my next credit.
3. Settings are called exact only if equal money buys equal credits, the ones that the prices ask for, whichever coins I use, up to the limit.
4. The price card never promises more than the cabinet gives me, however I combine its lines and whichever coins I use, up to the limit.
5. Every setting is one that my cabinet's ranges allow.
6. If my ranges allow exact settings, I get exact settings. Otherwise I get the closest.
7. A sequence that's shown as a difference really gives that difference on the cabinet.
