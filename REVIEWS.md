# Reviews

## 2027-01-08, at 1446bc9

**No bug found.**

### What I tried
- The command against a separate model, on 2,700 small releases in seasons of six, with shuffled entries, stock and past releases. They agreed on all 21,600 rounds, and on each final record and stock table. About 6,800 rounds were refused, and 2,200 of the rest had late payments. Each took an earlier round's results as `--sent`.
- The odds over 5,000 seeds. Households of weight 3, 1 and 1 came first 60%, 19% and 21% of the time, though the last had four entries.
- Files that are empty, cut short, linked, of the wrong kind or not UTF-8; repeated and misspelled fields; stock changes at their limits; control characters in ids; 30 pairs of odd addresses; and a full disk.
- Large input: a million entries with a past and `--sent`, a household of 300,000, 200,000 stock lines, 100 past releases, and very long choices, ids and addresses. None took over 10 seconds.
- README.md's library example, from a project of its own.

### For the owner to decide
Each of these keeps to README.md and NOTES.md, but could hurt a customer or the shop. The names are from example/release.json, with its past release.

1. **A stranger who knows a customer's address can take their offer and clear their losses.** Add an entry `x1` at ann's address, with the token `tok_x`, choosing L rust. It's offered L rust at ann's weight of 2, and she's at the household limit. Even if `x1` never pays, her weight next time is 1. Two such entries on one card join ann and dee, and striking one strikes out both customers. The only defense is the shop's own check of addresses.
2. **An ineligible entry can do harm too.** Add `zz` at ann's address, with bo's token `tok_b1` and no choices. Ann joins bo's household, falls to weight 1 and loses her offer.
3. **A late payment is usually refused when there's a waiting list.** `[{"unpaid": ["bo2"]}, {"late": ["bo2"]}]` says "no M moss is free", since dee has it. This is the open question in NOTES.md.
4. **`--sent` misses slips that offer items the shop doesn't have.** Send the results of a round that lists bo2 as unpaid and writes off one M moss, and then drop the write-off: the run is accepted, and dee is offered that item. So is a rerun against the first offers with L rust's quantity mistyped as 10, which offers dee one.
5. **`--sent` can miss a lost strike,** which NOTES.md doesn't name. Send the results of `[{"unpaid": ["bo2"]}, {"unpaid": ["ann"]}, {"struck": ["ann"]}]`, and replace the last round with `{"late": ["ann"]}`: it's accepted, and ann has paid. Moving her from `unpaid` to `paid` goes unnoticed too.
6. **A household can keep its losses after a win.** It loses three releases with three chained entries: (address A, card 1), (A, card 2) and (B, card 2). It wins the fourth with (A, card 1) alone. In the fifth, (B, card 2) has weight 4, where an honest winner has 1.
7. **Ignoring spaces can merge strangers.** "1B Ridge St, York" and "1 Bridge St, York" are one household, so one gets no offer though an item is free. Kanji numerals don't count as digits, so "銀座一丁目二-三四" and "銀座一丁目二三-四" merge too.
8. **A space in a postcode gets round the limit.** With two cards, "Storgatan 1, 123 45 Farsta" and "Storgatan 1, 12345 Farsta" each get an offer.
9. **A placeholder token merges everyone who has it.** With "N/A" as every token, the example is one household and makes one offer. README.md's warning about placeholders speaks only of addresses.
10. **A record that's printed without `--payments` or `--sent` is wrong, with no warning.** It gives dee a loss, though with the example's payments she had an offer.
