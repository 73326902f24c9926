// When `--print record` is refused, what it prints, and what that does for the next release.
import server/scenarios { run_command, write_file }
import ../main {
  all_pay, example_rounds, next_weight, outcomes_after, refusal, results_after, run_rounds,
  with_example, with_sent_results,
}

const ann_is_refunded =
  `{"refunded": ["ann"], "stock": [{"size": "L", "color": "rust", "change": -1}]}`

test "the record is refused until no offer is open" with scenarios {
  settled = [example_rounds, `{"paid": ["dee"]}`]
  with_sent_results(() => {
    expect run_command("release --past past --print record")
      == refusal("it's too early for the record: 3 offers are open, and the first is cy's")
    expect run_rounds([example_rounds], "--print record")
      == refusal("it's too early for the record: 1 offer is open, dee's")
    expect outcomes_after(settled).join(" ")
      == "offered offered lost lost offered offered ineligible lost"
    expect run_rounds(settled, "--sent last --print record")
      == run_rounds(settled, "--print record")
  })
}

test "any other refusal comes before that of an early record" with scenarios {
  with_sent_results(() => {
    write_file("wrong", `[{"paid": ["zed"]}]`)
    for mistake in ["--past past", "--payments wrong", "--sent nowhere", "--sent last"] {
      refused = run_command("release --past past {mistake}")
      expect refused.exit_code == 2
      expect run_command("release --past past {mistake} --print record") == refused
    }
  })
}

test "a record doesn't close a release, so a later round changes it" with scenarios {
  refund = `{"refunded": ["cy"]}`
  with_example(() => {
    // Cy is first in the order, and dee is sixth.
    expect outcomes_after([all_pay]).join(" ")
      == "offered offered lost lost offered lost ineligible lost"
    expect run_rounds([all_pay, refund], "--print record")
      == refusal("it's too early for the record: 1 offer is open, dee's")
    expect outcomes_after([all_pay, refund, `{"paid": ["dee"]}`]).join(" ")
      == "lost offered lost lost offered offered ineligible lost"
  })
}

test "a printed record serves as the next release's past" with scenarios {
  with_example(() => { expect next_weight([all_pay], "dee") == 3 })
}

test "a printed record counts an offer that was passed on, and one that went unpaid"
    with scenarios {
  rounds = [`{"paid": ["ann"], "unpaid": ["bo2"]}`, `{"paid": ["cy", "dee"]}`]
  with_example(() => {
    expect outcomes_after(rounds).join(" ")
      == "offered offered lost lost offered offered ineligible lost"
  })
}

test "a withdrawn offer is recorded as offered, and a struck-out entry as ineligible"
    with scenarios {
  with_example(() => {
    expect outcomes_after([`{"struck": ["bo3"]}`, `{"paid": ["cy", "ann", "dee"]}`]).join(" ")
      == "offered offered ineligible ineligible offered offered ineligible lost"
  })
}

test "a refunded entry earns a loss" with scenarios {
  with_example(() => {
    expect next_weight([all_pay, ann_is_refunded], "ann") == 3
    expect outcomes_after([all_pay, ann_is_refunded])[4] == "lost"
  })
}

test "a refunded entry is recorded as offered if it's struck out, before or after" with scenarios {
  strike = `{"struck": ["ann"]}`
  rounds = each([all_pay, strike, ann_is_refunded], [all_pay, ann_is_refunded, strike])
  with_example(() => {
    expect next_weight(rounds, "ann") == 1
    expect outcomes_after(rounds)[4] == "offered"
  })
}

test "a refunded entry's household stays at its limit, and shares the loss" with scenarios {
  rounds = [
    all_pay,
    `{"refunded": ["bo2"], "stock": [{"size": "M", "color": "moss", "change": -1}]}`,
  ]
  with_example(() => {
    expect results_after(rounds, "bo bo3") == ["at the household limit", "at the household limit"]
    expect outcomes_after(rounds)[1..4] == ["lost", "lost", "lost"]
    for id in ["bo", "bo2", "bo3"] { expect next_weight(rounds, id) == 2 }
  })
}
