# Notes

## Open questions
- **Should extra entries be kept from adding weight in later releases too?** Today that rule covers one release, and a loss goes to every address and token in the household. So an ineligible entry at a neighbor's address shares the neighbor's loss, and a spare address and card keep their losses if they sit out the household's win. Losses could go only to eligible entries, and be cleared when any former housemate wins. That would take real losses from some honest households, such as flatmates who part.
- **Does the shop check that an address is the entrant's own?** The draw assumes so. If it doesn't, a stranger can enter two customers' addresses on one card, even with no choices, and make them one household with one limit and a weight as low as 1. A parcel locker, or a placeholder such as "N/A", joins its users in the same way. Ignoring ineligible entries wouldn't stop this. The shop could check addresses, or list those that tie nobody.
- **Whose losses count when a household's entries have different pasts?** The entry with the fewest. Counting the most, or all of them, would let a household gain weight by adding an entry on an unlucky friend's card, which the spec forbids. The price is that an extra entry can lower a household's weight.
- **With a limit above 1, should one entry be able to win several items?** It can't, so a household that enters twice may get two where one that enters once gets one. An entry could state a quantity instead.
- **Does an unpaid offer use up the household limit?** Yes. If it didn't, a household with many entries could hold one item after another without paying.
- **How alike must two addresses be?** They may differ only in case, spacing, punctuation and Unicode form. "St" and "Street" differ, as do look-alike letters and digits from different scripts, since guessing could merge strangers. So the shop should supply addresses as its address checker writes them.
- **Should the command notice that a draw has changed since its offers went out?** It saves nothing, so a run that forgets a `--past` file silently shows other winners. A payments file could carry a fingerprint of its draw, which would change its format.

## Rules that always hold
1. The shop never has more offers open or paid for a size and color than it has in stock.
2. No household gets more offers than the limit, however many entries it makes.
3. Nobody is offered a size and color that they didn't choose.
4. Extra entries never increase a household's weight in the release that they enter.
5. The same seed gives the same winners, however the entries are ordered.
6. Nobody is skipped: stock, and each unpaid offer, goes to the first in the drawn order who can take it.
7. Every entry gets exactly one result.

## Other rules
- A gap between two digits counts in an address, so "1/23" and "12/3" differ. A fraction or a raised number stands apart, so "12½" matches "12 1/2", and "12²" isn't "122".
- An accent on a letter counts, but a lone one, as in "O´Brien", is punctuation. Turkish dotted and dotless i match.
- Payment tokens match exactly, apart from space at either end. Ids, sizes and colors match exactly.
- A blank address or token ties nobody together.
- An ineligible entry still belongs to its household, and has a place in the order.
- A choice that the stock doesn't list is skipped, like one that's sold out.
- A household's entries are served one after another, in an order drawn from the seed. So with a limit of 2, it may take two items before the next household has a turn.
- An entry gets at most one offer, ever. It isn't moved up if a better choice is freed later.
- An item that nobody can take stays unsold.
- Only an open offer can be paid or passed on, so a late or repeated payment is refused. An id that's repeated in one list of unpaid offers counts once.
- A past release is one loss for a household that had an eligible entry and no offer. Sitting one out neither adds a loss nor clears one.
- The draw is refused if an entry's id, a stock line's variant or a past release's number is repeated, or if a past release's number isn't below this one's. A blank seed and a limit of 0 are refused too, and the command refuses a JSON field that it doesn't know, or a repeat of any option but `--past`.
