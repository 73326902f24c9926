import ./helpers { red }

// An entry with an address and a token of its own.
fn entry_of(id: Str, sizes: Str) -> Entry {
  Entry { id, address: "{id} St", payment_token: "tok_{id}", choices: sizes.words().map(red) }
}

fn release_of(stock: [(Str, Size)], entries: List<Entry>) -> Release {
  Release {
    number: 10,
    seed: "seed",
    stock: stock.map(((size, quantity)) => Stock { size, color: "red", quantity }),
    entries,
  }
}

fn change_of(size: Str, change: Int) -> StockChange { StockChange { size, color: "red", change } }

// Four entries that all want M and then L, with one of each in stock. The ids are in drawn order.
fn four_in_line() -> (Draw, List<Text>) {
  entries = ["a", "b", "c", "d"].map(id => entry_of(id, "M L"))
  draw = Draw(release_of([("M", 1), ("L", 1)], entries), [])
  (draw, draw.results().map(row => row.id))
}

fn Draw.statuses(self) -> List<Status> { @results().map(row => row.status) }

test "a release may have no entries, and any amount of stock" {
  expect Draw(release_of([], []), []).results().is_empty()
  expect Draw(release_of([("M", 1 << 56)], [entry_of("a", "M")]), []).statuses()
    == [:offered(red("M"))]
}

test "first choices go first, then second choices, and the rest wait" {
  release = release_of([("M", 1), ("L", 1)], ["a", "b", "c"].map(id => entry_of(id, "L M")))
  expect Draw(release, []).statuses() == [:offered(red("L")), :offered(red("M")), :waiting]
}

test "a household's spare entry is told of the limit, though stock is left" {
  entries = [entry_of("a", "M"), Entry { ..entry_of("b", "M"), address: "A ST." }]
  draw = Draw(release_of([("M", 2)], entries), [])
  expect draw.statuses() == [:offered(red("M")), :at_household_limit]
  expect draw.results().all(row => row.household == "a")
}

test "a faulty entry gets a result, and no offer" {
  release = release_of([("M", 1)], [Entry { ..entry_of("a", "M"), address: "" }])
  expect Draw(release, []).statuses() == [:ineligible(:no_address)]
}

test "a mistake in the shop's data stops the draw" {
  expect Draw(release_of([], [entry_of("a", "M"), entry_of("a", "L")]), []) fails :repeated_entry(
    "a"
  )
  expect Draw(release_of([("M", 1), ("M", 2)], []), []) fails :repeated_variant(_)
  expect Draw(release_of([], []), [
    PastRelease { number: 10, results: [] },
  ]) fails :release_not_past(10)
}

test "three losses beat a newcomer's five entries four times out of five" {
  lost = PastResult { address: "loyal St", payment_token: "tok_loyal", outcome: :lost }
  past = [7, 8, 9].map(number => PastRelease { number, results: [lost] })
  var entries = List.filled_by(5, n => Entry { ..entry_of("new{n}", "M"), payment_token: "one" })
  entries.push(entry_of("loyal", "M"))
  var wins = 0
  for seed in 0..1000 {
    draw = Draw(Release { ..release_of([("M", 1)], entries), seed: "{seed}" }, past)
    if draw.results()[0].id == "loyal" { wins += 1 }
  }

  expect 762 <= wins <= 838  // That's three standard deviations.
}

test "an unpaid offer passes down the order until nobody is left" {
  var (draw, ids) = four_in_line()
  draw.mark_paid(ids[1])
  draw.pass_on([ids[0]])
  expect draw.statuses() == [:unpaid(red("M")), :paid(red("L")), :offered(red("M")), :waiting]
  draw.pass_on([ids[2]])
  draw.pass_on([ids[3]])
  expect draw.statuses()
    == [:unpaid(red("M")), :paid(red("L")), :unpaid(red("M")), :unpaid(red("M"))]
}

test "of offers that lapse together, the next in line gets the one it prefers" {
  var (draw, ids) = four_in_line()
  (first, second) = each((0, 1), (1, 0))
  draw.pass_on([ids[first], ids[second]])
  expect draw.statuses()[2..] == [:offered(red("M")), :offered(red("L"))]
}

test "an id that's repeated frees one item" {
  var (draw, ids) = four_in_line()
  draw.pass_on([ids[0], ids[0]])
  expect draw.statuses()[2..] == [:offered(red("M")), :waiting]
}

test "only an open offer can be paid or passed on" {
  var (draw, ids) = four_in_line()
  draw.mark_paid(ids[0])
  draw.pass_on([ids[1]])
  before = draw.results()
  id = ids[each(0, 1, 3)]
  expect draw.mark_paid(id) fails :no_open_offer(_)
  expect draw.pass_on([ids[2], id]) fails :no_open_offer(_)
  expect draw.mark_paid("nobody") fails :unknown_entry("nobody")
  expect draw.pass_on([ids[2], "nobody"]) fails :unknown_entry("nobody")
  expect draw.results() == before
}

test "a round that's refused leaves the draw as it was" {
  var (draw, ids) = four_in_line()
  before = draw.results()
  round = Round { paid: [ids[0]], unpaid: [ids[1]] }
  expect draw.apply(Round { ..round, paid: [ids[0], ids[0]] }) fails :no_open_offer(_)
  expect draw.apply(Round { ..round, unpaid: [ids[1], ids[0]] }) fails :no_open_offer(_)
  expect draw.results() == before

  draw.apply(round)
  expect draw.statuses() == [:paid(red("M")), :unpaid(red("L")), :offered(red("L")), :waiting]
}

test "a refund frees one item, even in the round of its payment or with its id repeated" {
  var (draw, ids) = four_in_line()
  draw.apply(Round { paid: [ids[0]], refunded: [ids[0], ids[0]] })
  expect draw.statuses() == [:refunded(red("M")), :offered(red("L")), :offered(red("M")), :waiting]
}

test "only a payment that stands can be refunded" {
  var (draw, ids) = four_in_line()
  draw.apply(each(Round { paid: [ids[0]], refunded: [ids[0]] }, Round { unpaid: [ids[0]] }))
  before = draw.results()
  expect draw.apply(Round {
    paid: [ids[1]],
    refunded: [ids[1], ids[each(0, 2, 3)]],
  }) fails :no_payment(_)

  expect draw.apply(Round { refunded: ["nobody"] }) fails :unknown_entry("nobody")
  expect draw.results() == before
}

test "a refunded offer still uses up the household limit, and is recorded as lost" {
  entries = ["a", "b"].map(id => Entry { ..entry_of(id, "M"), address: "one St" })
  var draw = Draw(release_of([("M", 1)], entries), [])
  winner = draw.results()[0].id
  draw.apply(Round { paid: [winner], refunded: [winner] })
  expect draw.statuses() == [:refunded(red("M")), :at_household_limit]
  expect draw.record().results[0].outcome == :lost
}

test "another offer in a refunded entry's household still clears the losses" {
  entries = ["a", "b"].map(id => Entry { ..entry_of(id, "M"), address: "one St" })
  release = Release { ..release_of([("M", 2)], entries), household_limit: 2 }
  (round, weight) = each(
    (Round { paid: ["b"] }, 1),
    (Round { unpaid: ["b"] }, 1),
    (Round { paid: ["b"], refunded: ["b"] }, 2),
  )

  var draw = Draw(release, [])
  draw.apply(Round { paid: ["a"], refunded: ["a"] })
  draw.apply(round)
  next = Draw(Release { ..release, number: 11 }, [draw.record()])
  expect next.results().all(row => row.weight == weight)
}

test "naming any entry strikes out its whole household, and leaves what was settled" {
  var entries = ["a", "b", "c", "d", "e"].map(id => entry_of(id, "M")) + [entry_of("f", "XXL")]
  for edit entry in entries { entry.address = "one St" }
  var draw = Draw(Release { ..release_of([("M", 4)], entries), household_limit: each(4, 9) }, [])
  ids = draw.results().map(row => row.id).filter(id => id != "f")
  draw.apply(Round {
    paid: [ids[0], ids[1]],
    unpaid: [ids[2]],
    refunded: [ids[1]],
    struck: [entries[each(0..6)].id],
  })

  after = draw.results()
  item = red("M")
  expect after.filter(row => row.id != "f").map(row => row.status)
    == [:paid(item), :refunded(item), :unpaid(item), :withdrawn(item), :struck_out]
  expect after.any(row => row.id == "f" and row.status is :ineligible(:no_stocked_choice))

  draw.apply(Round { struck: ids + ids })
  expect draw.mark_paid(ids[3]) fails :no_open_offer(_)
  expect draw.results() == after
  draw.apply(Round { refunded: [ids[0]] })
  expect draw.statuses().all(status => status is not :offered(_) | :paid(_))
}

test "a household can still be struck out after a round that named it was refused" {
  var (draw, ids) = four_in_line()
  expect draw.apply(Round { struck: [ids[0], "nobody"] }) fails :unknown_entry("nobody")
  draw.apply(Round { struck: [ids[0], ids[2]] })
  expect draw.statuses()
    == [:withdrawn(red("M")), :offered(red("L")), :struck_out, :offered(red("M"))]
}

test "a stock can fall to 0 and rise again, and nobody's eligibility changes" {
  var draw = Draw(release_of([("M", 1)], ["a", "b"].map(id => entry_of(id, "M"))), [])
  draw.apply(Round { unpaid: [draw.results()[0].id], stock: [change_of("M", -1)] })
  expect draw.statuses() == [:unpaid(red("M")), :waiting]
  expect draw.record().results[1].outcome == :lost
  draw.apply(Round { stock: [change_of("M", 1)] })
  expect draw.statuses() == [:unpaid(red("M")), :offered(red("M"))]
}

test "a change is refused if the release stocked none, or it's repeated or out of range" {
  var draw = Draw(release_of([("S", 0), ("M", 3)], [entry_of("a", "M")]), [])
  expect draw.apply(Round { stock: [change_of("S", 1)] }) fails :never_stocked(_)
  expect draw.apply(Round { stock: [change_of("M", 0), change_of("M", 1)] }) fails :repeated_change(
    _
  )
  for change in [-3, Int.min_value()] {
    expect draw.apply(Round { stock: [change_of("M", change)] }) fails :too_few_free(_, 2)
  }

  for change in [(1 << 56) - 2, Int.max_value()] {
    expect draw.apply(Round { stock: [change_of("M", change)] }) fails :too_much_stock(_)
  }

  draw.apply(Round { unpaid: ["a"], stock: [change_of("M", (1 << 56) - 3)] })
  expect draw.stock_counts()[1].free == 1 << 56
}

test "a round that's refused at its last change to the stock applies none of its lists" {
  entries = ["a", "b", "c", "d", "e"].map(id => entry_of(id, "M L"))
  var draw = Draw(release_of([("M", 3), ("L", 1)], entries), [])
  before = draw
  ids = draw.results().map(row => row.id)
  round = Round {
    paid: [ids[0]],
    unpaid: [ids[1]],
    refunded: [ids[0]],
    struck: [ids[2]],
    stock: [change_of("L", 1), change_of("M", -4)],
  }

  expect draw.apply(round) fails :too_few_free(_, 3)
  expect draw == before
}

test "a late payment needs a free item, which its own round may free or add" {
  var (draw, ids) = four_in_line()
  draw.pass_on([ids[0]])
  late = Round { late: [ids[0]] }
  expect draw.apply(late) fails :none_free(_, _)

  draw.apply(
    each(
      Round { ..late, unpaid: [ids[2]] },
      Round { ..late, paid: [ids[2]], refunded: [ids[2]] },
      Round { ..late, struck: [ids[2]] },
      Round { ..late, stock: [change_of("M", 1)] },
    )
  )

  expect draw.statuses()[0] == :paid(red("M")) and draw.statuses()[3] == :waiting
}

test "a late payment is for what was offered, though a better choice is free" {
  var (draw, ids) = four_in_line()
  draw.apply(Round { unpaid: [ids[0], ids[1]], late: [ids[1]] })
  expect draw.statuses() == [:unpaid(red("M")), :paid(red("L")), :offered(red("M")), :waiting]
}

test "a late payment doesn't use up the household limit again" {
  entries = ["a", "b", "c"].map(id => Entry { ..entry_of(id, "M"), address: "one St" })
  var draw = Draw(Release { ..release_of([("M", 1)], entries), household_limit: 2 }, [])
  winner = draw.results()[0].id
  draw.apply(Round { unpaid: [winner], stock: [change_of("M", 2)], late: [winner] })
  expect draw.statuses() == [:paid(red("M")), :offered(red("M")), :at_household_limit]
}

test "a round that's refused at its last late payment applies none of its six lists" {
  entries = ["a", "b", "c", "d", "e"].map(id => entry_of(id, "M"))
  var draw = Draw(release_of([("M", 4)], entries), [])
  before = draw
  ids = draw.results().map(row => row.id)
  round = Round {
    paid: [ids[0]],
    unpaid: [ids[1], ids[2]],
    refunded: [ids[0]],
    struck: [ids[3]],
    stock: [change_of("M", -3)],
    late: [ids[1], ids[2]],
  }

  expect draw.apply(round) fails :none_free(_, _)
  expect draw == before
}

test "the counts keep the release's order, and count a waiting entry once for each choice" {
  var entries = ["a", "b", "c"].map(id => entry_of(id, "M XXL S M"))
  entries.push(Entry { ..entry_of("d", "L"), address: "" })  // Without it, L would look mistyped.
  var draw = Draw(release_of([("S", 0), ("L", 1), ("M", 2)], entries), [])
  draw.mark_paid(draw.results().filter(row => row.id != "d")[0].id)
  empty = StockCount { size: "S", color: "red", stock: 0, paid: 0, open: 0, free: 0, waiting: 0 }
  expect draw.stock_counts() == [
    StockCount { ..empty, waiting: 1 },
    StockCount { ..empty, size: "L", stock: 1, free: 1 },
    StockCount { ..empty, size: "M", stock: 2, paid: 1, open: 1, waiting: 1 },
  ]
}

test "a draw accepts its earlier results, and a rerun that lacks its payments is refused" {
  var (draw, ids) = four_in_line()
  first = draw.results()
  draw.pass_on([ids[1]])
  draw.mark_paid(ids[2])
  draw.check_sent(first)

  (rerun, _) = four_in_line()
  expect rerun.check_sent(draw.results()) fails Conflict { place: 2, .. }
}

test "results from partway through a round are refused, though the draw's follow from them" {
  var (draw, ids) = four_in_line()
  var rerun = copy draw
  draw.mark_paid(ids[0])
  halfway = draw.results()
  draw.mark_paid(ids[1])
  rerun.apply(Round { paid: [ids[0], ids[1]] })
  expect rerun.results() == draw.results()

  expect draw.check_sent(halfway) succeeds
  expect rerun.check_sent(halfway) fails Conflict { place: 2, .. }
}

test "a draw's record adds weight next time for one left waiting, and not for a paid or unpaid offer" {
  var (draw, ids) = four_in_line()
  draw.mark_paid(ids[0])
  draw.pass_on([ids[1]])
  expect draw.record() fails OpenOffers { count: 1, .. }
  draw.mark_paid(ids[2])
  next = Release { ..release_of([("M", 1)], ids.map(id => entry_of(id, "M"))), number: 11 }
  for row in Draw(next, [draw.record()]).results() {
    expect row.weight == if row.id == ids[3] { 2 } else { 1 }
  }
}

test "a loyal customer's weight grows with each miss, up to the cap, and an offer resets it" {
  var past = List<PastRelease>(), weights = List<Int>()
  for number, quantity in [1, 1, 1, 1, 1, 2, 1] {
    // Where there's one item, this takes a seed that gives it to that release's newcomer.
    entries = [entry_of("loyal", "M"), entry_of("new{number}", "M")]
    release = Release { ..release_of([("M", Size(quantity))], entries), number, recent_releases: 3 }
    draws = List.filled_by(40, seed => Draw(Release { ..release, seed: "{seed}" }, past))
    var draw =
      copy draws.first_where(each => each.results()[1].id == "loyal") else panic("it always won")
    weights.push(draw.results()[1].weight)
    draw.apply(Round { paid: draw.results()[..quantity].map(row => row.id) })
    past.push(draw.record())
  }

  expect weights == [1, 2, 3, 4, 4, 4, 1]
}

test "asking for what was never stocked isn't a loss" {
  var draw = Draw(release_of([("M", 1)], [entry_of("a", "XXL"), entry_of("b", "M")]), [])
  draw.mark_paid("b")
  expect draw.record().results.first_where(past => past.address == "a St")?.outcome == :ineligible
}

test "a parcel locker or a placeholder makes one household, and another spelling doesn't" {
  (one, other, offers) = each(
    ("Locker 7, Central Station", "Locker 7, Central Station", 1),
    ("N/A", "n/a", 1),
    ("12 Elm St", "12 Elm Street", 2),
  )

  entries =
    [("a", one), ("b", other)].map(((id, address)) => Entry { ..entry_of(id, "M"), address })
  statuses = Draw(release_of([("M", 2)], entries), []).statuses()
  expect statuses.count(status => status is :offered(_)) == offers
}

// The owner has accepted what the next three show. The shop checks each address, and the rule on
// extra entries is about the release that they enter.
test "a stranger's ineligible entries can join two loyal customers, and lower their weight" {
  results = [("ann", Outcome.lost), ("bo", :lost), ("zed", :offered)].map(
    ((id, outcome)) => PastResult { address: "{id} St", payment_token: "tok_{id}", outcome }
  )
  past = [PastRelease { number: 9, results }]
  loyal = ["ann", "bo"].map(id => entry_of(id, "M"))
  alone = Draw(release_of([("M", 2)], loyal), past).results()
  expect alone.all(row => row.weight == 2 and row.status is :offered(_))

  hostile =
    ["ann", "bo"].map(id => Entry { ..entry_of(id, ""), id: "zed_{id}", payment_token: "tok_zed" })
  joined = Draw(release_of([("M", 2)], loyal + hostile), past).results()
  expect joined.all(row => row.weight == 1)
  expect joined.count(row => row.status is :offered(_)) == 1
}

test "an extra entry at a neighbor's address shares the neighbor's loss next time" {
  own = PastResult { address: "ann St", payment_token: "tok_ann", outcome: :ineligible }
  neighbor = PastResult { address: "bo St", payment_token: "tok_bo", outcome: :lost }
  var record = PastRelease { number: 9, results: [own, neighbor] }
  next = release_of([("M", 1)], [entry_of("ann", "M")])
  expect Draw(next, [record]).results()[0].weight == 1
  record.results.push(PastResult { ..own, address: "bo St" })
  expect Draw(next, [record]).results()[0].weight == 2
}

test "a spare address and card keep their losses if they sit out the household's win" {
  main = PastResult { address: "ann St", payment_token: "tok_ann", outcome: :lost }
  spare = PastResult { address: "spare St", payment_token: "tok_spare", outcome: :lost }
  past = [
    PastRelease { number: 8, results: [main, PastResult { ..spare, address: "ann St" }, spare] },
    PastRelease { number: 9, results: [PastResult { ..main, outcome: :offered }] },
  ]

  expect Draw(release_of([("M", 1)], [entry_of("spare", "M")]), past).results()[0].weight == 2
}
