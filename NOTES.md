# Notes

## Open questions
None.

## Rules that always hold
1. The shop never has more offers open or paid for a size and color than it has in stock, as the rounds have changed it.
2. No household gets more offers than the limit, however many entries it makes.
3. Nobody is offered a size and color that they didn't choose.
4. Extra entries never increase a household's weight in the release that they enter.
5. The same seed gives the same winners, however the entries are ordered.
6. Nobody is skipped: once a round's late payments have theirs, each free item goes to the first in the drawn order who can take it, and none stays free while there is one.
7. Every entry gets exactly one result.
8. No offer is withdrawn unless its household was struck out, and no payment is undone unless it was refunded. A run that accepts the sent results keeps the offers and payments in them to that rule, and changes none to another size or color: it accepts them exactly when this release, past and payments gave them, at the start or after some round, however the entries are ordered.
9. A household that's been struck out never gets another offer in that release, and never earns a loss from it. Any other household whose offers were all refunded earns one.
10. A round that's refused leaves the draw as it was.
11. An entry that didn't pay stays that way unless a round lists it as late. It then has paid for just what it was offered, which doesn't use up the household limit a second time.
12. No record is made while an offer is open.

## Other rules
- Two spellings of an address may differ only in case, spacing, punctuation and Unicode form. Look-alike letters and digits from different scripts don't match.
- A gap between two digits counts in an address, so "1/23" and "12/3" differ. A fraction or a raised number stands apart, so "12½" matches "12 1/2", and "12²" isn't "122".
- An accent on a letter counts, but a lone one, as in "O´Brien", is punctuation. Turkish dotted and dotless i match.
- Payment tokens match exactly, apart from space at either end. Ids, sizes and colors match exactly.
- A blank address or token ties nobody together.
- A household is named by its lowest id. Its entries are served one after another, in an order drawn from the seed. So with a limit of 2, it may take two items before the next household has a turn.
- An ineligible entry still belongs to its household, has a place in the order, and shares the household's loss. No round changes who is eligible.
- A past release is one loss for a household that had an eligible entry and no offer but refunded ones, and wasn't struck out. Sitting one out neither adds a loss nor clears one, so a spare address and card keep their losses if they sit out the household's win.
- In a release that's accepted, a choice that the stock doesn't list is skipped, like one that's sold out.
- An entry gets at most one offer, ever, whatever the household limit. It isn't moved up if a better choice is freed later. An item that nobody can take stays unsold.
- Only an open offer can be paid or passed on, so `paid` refuses a late or repeated payment. An id that's repeated in any other list counts once.
- An entry may pay and be refunded in one round. Refunding it again in a later round is refused.
- A strike turns an open offer into "offer of M moss withdrawn", which uses up the limit and is recorded as offered, as is a refunded entry in that household. An entry that was waiting or at the limit becomes "struck out", and is recorded as ineligible. In JSON these results are `{"withdrawn": {"size": "M", "color": "moss"}}` and `"struck_out"`, and a refund is `"refunded"` with its size and color.
- An entry may be unpaid and late in one round, and a late payment is then like any other. Late payments take the free items in the order that they're listed. If there are too few, the round is refused, and the message names the first id that's left without one.
- A stock that has fallen to 0 can be raised again. A change of 0 is accepted, and counts as naming that stock. A change is refused if it takes a stock above 2^56, the most that a release can list.
- `--print stock` has a row for each stock line, even one of 0, in the release's order. Its last column counts the entries that chose it and whose result is "waiting".
- In the table of results, an id or a household's name that's wider than 80 columns is printed whole, and pushes along only the rest of its own row.
- A blank seed, a limit of 0 and a negative quantity are refused. So is a JSON field that the command doesn't know, or a repeat of any option but `--past`.
- In judging whether a stock line looks mistyped, every entry's choices count, eligible or not, and a line of 0 counts as listed. It's reported after the release's other mistakes, and the message names the first such line in the release's order.
- A record that's refused says how many offers are open, and which is first in the drawn order.
- Sent results are read and checked last, so a mistake in another file, or a payment that can't be applied, is what's reported. A run that accepts them prints what it would without them.
- A `--sent` file that holds `[]` is the results of a release with no entries. It doesn't mean that nothing has been sent yet.
