# Reviews

## 2027-01-08, at 1446bc9

**No bug found.**

### What I tried
- The command against a separate model, on 2,700 small releases in seasons of six, with shuffled entries, stock and past releases. They agreed on all 21,600 rounds, and on each final record and stock table. About 6,800 rounds were refused, and 2,200 of the rest had late payments. Each took an earlier round's results as `--sent`.
- The odds over 5,000 seeds. Households of weight 3, 1 and 1 came first 60%, 19% and 21% of the time, though the last had four entries.
- Files that are empty, cut short, linked, of the wrong kind or not UTF-8; repeated and misspelled fields; stock changes at their limits; control characters in ids; 30 pairs of odd addresses; and a full disk.
- Large input: a million entries with a past and `--sent`, a household of 300,000, 200,000 stock lines, 100 past releases, and very long choices, ids and addresses. None took over 10 seconds.
- README.md's library example, from a project of its own.

### For the owner to decide
Each of these keeps to README.md and NOTES.md, but could hurt a customer or the shop. The names are from example/release.json, with its past release.

1. **A stranger who knows a customer's address can take their offer and clear their losses.** Add an entry `x1` at ann's address, with the token `tok_x`, choosing L rust. It's offered L rust at ann's weight of 2, and she's at the household limit. Even if `x1` never pays, her weight next time is 1. Two such entries on one card join ann and dee, and striking one strikes out both customers. The only defense is the shop's own check of addresses.
2. **An ineligible entry can do harm too.** Add `zz` at ann's address, with bo's token `tok_b1` and no choices. Ann joins bo's household, falls to weight 1 and loses her offer.
3. **A late payment is usually refused when there's a waiting list.** `[{"unpaid": ["bo2"]}, {"late": ["bo2"]}]` says "no M moss is free", since dee has it. This is the open question in NOTES.md.
4. **`--sent` misses slips that offer items the shop doesn't have.** Send the results of a round that lists bo2 as unpaid and writes off one M moss, and then drop the write-off: the run is accepted, and dee is offered that item. So is a rerun against the first offers with L rust's quantity mistyped as 10, which offers dee one.
5. **`--sent` can miss a lost strike,** which NOTES.md doesn't name. Send the results of `[{"unpaid": ["bo2"]}, {"unpaid": ["ann"]}, {"struck": ["ann"]}]`, and replace the last round with `{"late": ["ann"]}`: it's accepted, and ann has paid. Moving her from `unpaid` to `paid` goes unnoticed too.
6. **A household can keep its losses after a win.** It loses three releases with three chained entries: (address A, card 1), (A, card 2) and (B, card 2). It wins the fourth with (A, card 1) alone. In the fifth, (B, card 2) has weight 4, where an honest winner has 1.
7. **Ignoring spaces can merge strangers.** "1B Ridge St, York" and "1 Bridge St, York" are one household, so one gets no offer though an item is free. Kanji numerals don't count as digits, so "銀座一丁目二-三四" and "銀座一丁目二三-四" merge too.
8. **A space in a postcode gets round the limit.** With two cards, "Storgatan 1, 123 45 Farsta" and "Storgatan 1, 12345 Farsta" each get an offer.
9. **A placeholder token merges everyone who has it.** With "N/A" as every token, the example is one household and makes one offer. README.md's warning about placeholders speaks only of addresses.
10. **A record that's printed without `--payments` or `--sent` is wrong, with no warning.** It gives dee a loss, though with the example's payments she had an offer.

## 2027-01-08, second review, at b2593d8

**No bug found.** I looked where the review above didn't, and left README.md's proved section alone.

### What I tried
- The build from before late payments (a873755) against this one, on 2,500 runs with no `late` list, in all four outputs. Every byte, message and exit code matched, and 50,000 rounds took as long.
- 12,000 random edits to the four kinds of file, and 50 odd JSON values, such as nulls, fractions, numbers at their limits and escaped field names. Nothing panicked, and each refusal was one line with exit code 2.
- Empty, missing, shortened and globbed options; odd file names; `..` after a link; a slow pipe; and the command's output piped into its own `--sent` and `--past`.
- 40,000 random addresses in mixed scripts, each against seven respellings in case, punctuation and Unicode form. All matched, except where my upper-casing moved an accent from ᾳ to a new iota, which is another spelling. An address with a million combining marks took under a second.
- The odds of whole orders, with one seed reused for 6,000 release numbers. Each order of households of weight 3, 2 and 1 was within about half a percentage point of its share, and a household's three entries led it about equally often.
- A library caller that makes 900,000 calls on one draw of 200,000 entries, two thirds of them refused, while it keeps a copy. The counts were right, the copy was unchanged, and it took under 2 seconds.
- 1,000 past releases that all count, and 2,000 entries that each rank 1,500 variants. Each took under 3 seconds.

### For the owner to decide
Like the ten above, these keep to README.md and NOTES.md, and use example/release.json with its past release.

11. **One card can earn the top weight for many addresses.** In each of five releases, a reseller makes one real entry, which loses, and 20 more on the same card, with other addresses and no choices. In the sixth, those 20 enter with new cards, as 20 households of weight 6. Even one loss can be used twice: dee's old address with a new card, and her old card with a new address, are two households of weight 2.
12. **A customer pays for the shop's damaged item with their losses.** Have one round list ann as paid and refunded, and write off her L rust. She gets nothing, and her weight next time falls from 2 to 1, where losing would have made it 3. Nor can the item be written off while her offer is open, and every way to end an offer clears her losses.
13. **A strike is forgotten by the next release.** After `[{"struck": ["dee"]}]`, dee enters release 13 as usual, and still has weight 2. The record shows her only as ineligible, so the shop needs its own list of cheats.
14. **A past release that's left out goes unnoticed in the first run,** when there's no `--sent` to catch it. Draw release 14 with only release 11: ann has weight 2 though she won release 12, and dee and eli each miss a loss. Release 11 still counts as recent for release 500, if it's the only one given.
15. **A misspelled stock line turns customers away, with exit code 0.** With the color "Moss", cy and eli are ineligible, so they earn no loss, and neither of those items is offered to anyone. Once offers are out, no round can correct it. Nor can a round add to a line that was listed with a quantity of 0.
16. **`--sent` doesn't cover who an offer goes to.** Change both cy's address and token after the first offers. The run is accepted, and the offer stands for the new ones.
17. **A customer can miss a first choice that goes to someone behind her.** After `[{"unpaid": ["bo2"]}]`, ann's offer of L rust is still open, and M moss goes to dee. Each wanted the other's item.
18. **One odd entry can hold up the run, if entrants' text reaches it unchecked.** A `null` address refuses the whole release, where `""` makes just that entry ineligible. So does half an emoji, `"\ud83d"`, and that message doesn't say which entry. One id of 10,000 characters among 100,000 entries pads the table to 2 GB, and takes as much memory. `--print json` isn't affected.
19. **More addresses that go wrong, like 7 and 8.** "Calle Mayor 5, piso -1" and "Calle Mayor 5, piso 1" are one household, as are "Fő utca 5, II/I" and "Fő utca 5, I/II". "Οδός Ερμού 5" and "ΟΔΟΣ ΕΡΜΟΥ 5" are two, since Greek capitals drop their accents. So are "銀座1-2-3" and "銀座1ー2ー3", whose dashes are a common way to type it.
