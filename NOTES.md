# Notes

## Open questions
- **Whose losses count when a household's entries have different pasts?** The entry with the fewest. Counting the most, or all of them, would let a household gain weight by adding an entry on an unlucky friend's card, which the spec forbids. The price is that an extra entry can lower a household's weight, even one that a stranger makes with its address.
- **Does an unpaid offer use up the household limit?** Yes. If it didn't, a household with many entries could hold one item after another without paying.

## Rules that always hold
1. The shop never has more offers open or paid for a size and color than it has in stock.
2. No household gets more offers than the limit, however many entries it makes.
3. Nobody is offered a size and color that they didn't choose.
4. Extra entries never increase a household's weight.
5. The same seed gives the same winners, however the entries are ordered.
6. Nobody is skipped: stock, and each unpaid offer, goes to the first in the drawn order who can take it.
7. Every entry gets exactly one result.
