// What each of a round's six lists does, and how a mistake in one is refused.
import json
import server/scenarios { CommandResult, run_command }
import ../main {
  ann_is_late, example_rounds, next_weight, refusal, results_after, run_rounds, stock_after,
  two_lapses, with_example,
}

fn json_status(rounds: [Str], place: Int) -> Text {
  printed = run_rounds(rounds, "--print json").stdout
  json.parse(printed).root().item(place - 1).at("status").json().words().list().join("")
}

// Paid and unpaid offers.

test "each round's unpaid offers pass down the order" with scenarios {
  expected = """
    place  entry  household  weight  result
        1  cy     cy              1  offered M moss
        2  bo2    bo              1  didn't pay for M moss
        3  bo     bo              1  at the household limit
        4  bo3    bo              1  at the household limit
        5  ann    ann             2  paid for L rust
        6  dee    dee             2  didn't pay for M moss
        7  flo    flo             1  ineligible: none of its choices was stocked
        8  eli    eli             1  offered M moss
    """

  with_example(() => {
    expect run_rounds([`{"paid": ["ann"], "unpaid": ["bo2"]}`, `{}`, `{"unpaid": ["dee"]}`])
      == CommandResult { stdout: "{expected}\n" }
  })
}

test "a round can only settle offers that were open when it began" with scenarios {
  (rounds, message) = each(
    (`{"paid": ["zed"]}`, "round 1: no entry has the id zed"),
    (`{"paid": ["cy"], "unpaid": ["cy"]}`, "round 1: entry cy has no open offer"),
    (`{"paid": ["dee"], "unpaid": ["cy"]}`, "round 1: entry dee has no open offer"),
    (`{"unpaid": ["cy"]}, {"paid": ["cy"]}`, "round 2: entry cy has no open offer"),
  )

  with_example(() => {
    expect run_rounds([rounds]) == refusal("payments, {message}")
  })
}

// Refunds and strikes.

test "a refunded item passes down the order" with scenarios {
  expected = """
    place  entry  household  weight  result
        1  cy     cy              1  refunded for M moss
        2  bo2    bo              1  didn't pay for M moss
        3  bo     bo              1  at the household limit
        4  bo3    bo              1  at the household limit
        5  ann    ann             2  paid for L rust
        6  dee    dee             2  offered M moss
        7  flo    flo             1  ineligible: none of its choices was stocked
        8  eli    eli             1  offered M moss
    """

  rounds = [example_rounds, `{"refunded": ["cy"]}`]
  with_example(() => {
    expect run_rounds(rounds) == CommandResult { stdout: "{expected}\n" }
    expect json_status(rounds, place: 1) == `{"refunded":{"size":"M","color":"moss"}}`
  })
}

test "a strike withdraws a household's offer" with scenarios {
  expected = """
    place  entry  household  weight  result
        1  cy     cy              1  offered M moss
        2  bo2    bo              1  offer of M moss withdrawn
        3  bo     bo              1  struck out
        4  bo3    bo              1  struck out
        5  ann    ann             2  offered L rust
        6  dee    dee             2  offered M moss
        7  flo    flo             1  ineligible: none of its choices was stocked
        8  eli    eli             1  waiting
    """

  rounds = [`{"struck": ["bo3"]}`]
  with_example(() => {
    expect run_rounds(rounds) == CommandResult { stdout: "{expected}\n" }
    expect json_status(rounds, place: 2) == `{"withdrawn":{"size":"M","color":"moss"}}`
    expect json_status(rounds, place: 3) == `"struck_out"`
  })
}

test "a payment stands when its household is struck out" with scenarios {
  with_example(() => {
    expect results_after([`{"paid": ["bo2"], "struck": ["bo"]}`], "bo2 bo bo3 dee eli")
      == ["paid for M moss", "struck out", "struck out", "waiting", "waiting"]
  })
}

test "an entry that's struck out gets nothing that its round frees, and earns no loss"
    with scenarios {
  rounds = [`{"unpaid": ["bo2"], "struck": ["dee"]}`]
  with_example(() => {
    expect results_after(rounds, "dee eli") == ["struck out", "offered M moss"]
    expect next_weight([rounds[0], `{"paid": ["cy", "ann", "eli"]}`], "dee") == 2
  })
}

// Changes to the stock.

test "a refunded item can be written off before anyone is offered it" with scenarios {
  rounds = [
    example_rounds,
    `{"refunded": ["cy", "ann"], "stock": [{"size": "M", "color": "moss", "change": -1}]}`,
  ]
  with_example(() => {
    expect results_after(rounds, "dee eli") == ["offered M moss", "waiting"]
    expect stock_after(rounds) == ["M moss 1 0 1 0 1", "L rust 1 0 0 1 0"]
  })
}

test "added stock goes to those who wait, and changes no offer" with scenarios {
  rounds = [`{"stock": [{"size": "M", "color": "moss", "change": 3}]}`]
  with_example(() => {
    expect results_after(rounds, "ann dee eli")
      == ["offered L rust", "offered M moss", "offered M moss"]
    expect stock_after(rounds) == ["M moss 5 0 4 1 0", "L rust 1 0 1 0 0"]
  })
}

test "added and unpaid items go down the order together" with scenarios {
  rounds = [`{"unpaid": ["bo2"], "stock": [{"size": "L", "color": "rust", "change": 1}]}`]
  with_example(() => {
    expect results_after(rounds, "dee eli") == ["offered L rust", "offered M moss"]
  })
}

test "a change has to be given, and to be a whole number" with scenarios {
  round = each(
    `{"stock": [{"size": "M", "color": "moss"}]}`,
    `{"stock": [{"size": "M", "color": "moss", "change": 0.5}]}`,
  )
  with_example(() => {
    run = run_rounds([round])
    expect run.exit_code == 2 and run.stdout == "" and run.stderr.contains("stock[0].change")
  })
}

// Late payments.

test "a late payment is shown and counted as paid, and changes nothing else" with scenarios {
  rounds = [two_lapses, ann_is_late]
  with_example(() => {
    expect results_after(rounds, "ann") == ["paid for L rust"]
    expect run_rounds(rounds).stdout
      == run_rounds([two_lapses]).stdout.replace("didn't pay for L rust", "paid for L rust")
    expect stock_after(rounds) == ["M moss 2 0 2 0 1", "L rust 1 1 0 0 0"]

    rest_pay = `{"paid": ["cy", "dee"]}`
    expect run_rounds([two_lapses, ann_is_late, rest_pay], "--print record")
      == CommandResult { stdout: run_rounds([two_lapses, rest_pay], "--print record").stdout }
  })
}

test "a late payment can be refunded, and stands after a strike" with scenarios {
  refunded = [two_lapses, ann_is_late, `{"refunded": ["ann"]}`]
  struck = [two_lapses, ann_is_late, `{"struck": ["ann"]}`]
  with_example(() => {
    expect results_after(refunded, "ann") == ["refunded for L rust"]
    expect stock_after(refunded)[1] == "L rust 1 0 0 1 0"
    expect results_after(struck, "ann") == ["paid for L rust"]
  })
}

test "a payment that's late in the round of its lapse keeps its item, and counts once"
    with scenarios {
  with_example(() => {
    first = run_command("release --past past").stdout
    row = "bo2    bo              1"
    expect first.contains("{row}  offered M moss")
    expect run_rounds([`{"unpaid": ["bo2"], "late": ["bo2", "bo2"]}`])
      == CommandResult { stdout: first.replace("{row}  offered", "{row}  paid for") }
  })
}

test "only an entry that didn't pay can pay late" with scenarios {
  not_unpaid = `can't pay late: its result isn't "didn't pay"`
  mistakes: List<(Text, Text)> = [
    (`{"late": ["cy"]}`, "entry cy {not_unpaid}"),
    (`{"late": ["eli"]}`, "entry eli {not_unpaid}"),
    (`{"late": ["zed"]}`, "no entry has the id zed"),
    (`{"paid": ["cy"], "late": ["cy"]}`, "entry cy {not_unpaid}"),
  ]

  with_example(() => {
    for (round, message) in mistakes {
      expect run_rounds([round]) == refusal("payments, round 1: {message}")
    }
  })
}

test "a late payment that can't be applied is refused, with its round, its id and why"
    with scenarios {
  struck = "can't pay late: its household was struck out"
  mistakes: List<(Text, Text)> = [
    (`{"paid": ["ann"]}`, "round 3: entry ann has no open offer"),
    (`{"struck": ["ann"], "late": ["ann"]}`, "round 3: entry ann {struck}"),
    (`{"struck": ["ann"]}, {"late": ["ann"]}`, "round 4: entry ann {struck}"),
    (`{"struck": ["bo3", "dee"], "late": ["bo2"]}`, "round 3: entry bo2 {struck}"),
    (
      `{"late": ["ann"]}, {"late": ["ann"]}`,
      `round 4: entry ann can't pay late: its result isn't "didn't pay"`,
    ),
    (`{"late": ["ann"], "refunded": ["ann"]}`, "round 3: entry ann has no payment to refund"),
    (`{"late": ["bo2"]}`, "round 3: entry bo2 can't pay late: no M moss is free"),
    (
      `{"unpaid": ["dee"], "late": ["dee", "bo2"]}`,
      "round 3: entry bo2 can't pay late: no M moss is free",
    ),
    (
      `{"late": ["ann"], "stock": [{"size": "L", "color": "rust", "change": -1}]}`,
      "round 3: entry ann can't pay late: no L rust is free",
    ),
  ]

  with_example(() => {
    for (rounds, message) in mistakes {
      expect run_rounds([two_lapses, rounds]) == refusal("payments, {message}")
    }
  })
}

// Mistakes across the lists.

test "a bad refund, strike or change is refused, with its round and what it names" with scenarios {
  one_more = `{"size": "M", "color": "moss", "change": 1}`
  mistakes: List<(Text, Text)> = [
    (`{"refunded": ["cy"]}`, "entry cy has no payment to refund"),
    (`{"struck": ["zed"]}`, "no entry has the id zed"),
    (
      `{"stock": [{"size": "M", "color": "moss", "change": -1}]}`,
      "that would leave fewer M moss than are open or paid: 0 could be written off",
    ),
    (
      `{"stock": [{"size": "XS", "color": "moss", "change": 1}]}`,
      "the release didn't stock any XS moss",
    ),
    (`{"stock": [` + "{one_more}, {one_more}" + `]}`, "the stock of M moss is changed twice"),
    (
      `{"stock": [{"size": "M", "color": "moss", "change": 9223372036854775807}]}`,
      "that would be more M moss than a release can stock",
    ),
  ]

  with_example(() => {
    for (round, message) in mistakes {
      expect run_rounds([round]) == refusal("payments, round 1: {message}")
    }
  })
}

test "a round's mistakes are named in the order of its lists, and before the sent results are read"
    with scenarios {
  last_two = `"late": ["eli"], "stock": [{"size": "XS", "color": "moss", "change": 1}]`
  (others, message) = each(
    (`, "struck": ["zed"], "refunded": ["cy"]`, "entry cy has no payment to refund"),
    (`, "struck": ["zed"]`, "no entry has the id zed"),
    ("", "the release didn't stock any XS moss"),
  )

  with_example(() => {
    for options in ["", "--sent nowhere"] {
      expect run_rounds(["\{{last_two}{others}}"], options)
        == refusal("payments, round 1: {message}")
    }
  })
}
