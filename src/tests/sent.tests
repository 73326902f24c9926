// Which reruns `--sent` accepts, and what it says of the others.
import fairdraw
import json
import server/scenarios { CommandResult, run_command, write_file }
import ../main {
  all_pay, ann_is_late, change_release, example_past, example_payments, example_rounds,
  output_names, refusal, rows_after, run_rounds, two_lapses, with_example, with_sent_results,
}

fn conflict_at(place: Str, sent: Str, now: Str) -> CommandResult {
  refusal("the results don't follow from {place}: sent {sent}, but the draw now gives {now}")
}

// Adds the results after `two_lapses`, as "lapsed".
fn with_lapsed_results(scene: fn()) {
  with_sent_results(() => {
    write_file("lapsed", run_rounds([two_lapses], "--print json").stdout)
    scene()
  })
}

// A rerun with the same input, and perhaps more rounds.

test "results that follow from those sent print as they would without the check" with scenarios {
  expected = """
    place  entry  household  weight  result
        1  cy     cy              1  paid for M moss
        2  bo2    bo              1  didn't pay for M moss
        3  bo     bo              1  at the household limit
        4  bo3    bo              1  at the household limit
        5  ann    ann             2  paid for L rust
        6  dee    dee             2  offered M moss
        7  flo    flo             1  ineligible: none of its choices was stocked
        8  eli    eli             1  waiting
    """

  sent = each("first", "last")
  is_reversed = each(false, true)
  with_sent_results(() => {
    if is_reversed { change_release((edit release) => release.entries.reverse()) }
    command = "release --past past --payments rounds"
    expect run_command("{command} --sent {sent}") == CommandResult { stdout: "{expected}\n" }
    for output in output_names() {
      expect run_command("{command} --sent {sent} --print {output}")
        == run_command("{command} --print {output}")
    }
  })
}

test "a refund follows from earlier results, and a rerun can't forget it" with scenarios {
  rounds = [example_rounds, `{"refunded": ["cy"]}`]
  with_sent_results(() => {
    for options in ["--sent first", "--sent last"] {
      expect run_rounds(rounds, options) == CommandResult { stdout: run_rounds(rounds).stdout }
    }

    write_file("sent", run_rounds(rounds, "--print json").stdout)
    expect run_rounds([example_rounds], "--sent sent") == conflict_at(
      "sent at place 1, cy",
      sent: "cy (household cy, weight 1, refunded for M moss)",
      now: "cy (household cy, weight 1, paid for M moss)",
    )
  })
}

test "a strike follows from earlier results, and a rerun can't forget it" with scenarios {
  rounds = [`{"struck": ["bo3"]}`]
  with_sent_results(() => {
    expect run_rounds(rounds, "--sent first") == CommandResult { stdout: run_rounds(rounds).stdout }

    write_file("sent", run_rounds(rounds, "--print json").stdout)
    expect run_command("release --past past --sent sent") == conflict_at(
      "sent at place 2, bo2",
      sent: "bo2 (household bo, weight 1, offer of M moss withdrawn)",
      now: "bo2 (household bo, weight 1, offered M moss)",
    )
  })
}

test "a late payment follows from earlier results, and a rerun can't forget it" with scenarios {
  rounds = [two_lapses, ann_is_late]
  with_lapsed_results(() => {
    for options in ["--sent first", "--sent lapsed"] {
      expect run_rounds(rounds, options) == CommandResult { stdout: run_rounds(rounds).stdout }
    }

    refunded = [two_lapses, ann_is_late, `{"refunded": ["ann"]}`]
    expect run_rounds(refunded, "--sent lapsed").exit_code == 0

    write_file("sent", run_rounds(rounds, "--print json").stdout)
    expect run_rounds([two_lapses], "--sent sent") == conflict_at(
      "sent at place 5, ann",
      sent: "ann (household ann, weight 2, paid for L rust)",
      now: "ann (household ann, weight 2, didn't pay for L rust)",
    )
  })
}

test "printed results are accepted whatever an id, a size or a color holds" (name: Text)
    with scenarios {
  // These have to be escaped, or might be trimmed or normalized on the way back.
  odd = "\u{feff} {name}\\\"[,:\u{0}\r\n\u{2028}e\u{301}\u{1f600} \\"
  with_example(() => {
    change_release((edit release) => {
      release.stock.push(fairdraw.Stock { size: odd, color: name, quantity: 1 })
      release.entries[0].id = odd
      release.entries[0].choices = [fairdraw.Variant { size: odd, color: name }]
    })

    printed = run_command("release --print json").stdout
    write_file("sent", printed)
    expect run_command("release --sent sent --print json") == CommandResult { stdout: printed }
  })
}

// A shop's sent results may have been printed by an older build, so their form mustn't drift.
test "results that were printed before there was a --sent are accepted" with scenarios {
  kept = [
    `{"id":"cy","household":"cy","weight":1,"status":{"paid":{"size":"M","color":"moss"}}}`,
    `{"id":"bo2","household":"bo","weight":1,"status":{"unpaid":{"size":"M","color":"moss"}}}`,
    `{"id":"bo","household":"bo","weight":1,"status":"at_household_limit"}`,
    `{"id":"bo3","household":"bo","weight":1,"status":"at_household_limit"}`,
    `{"id":"ann","household":"ann","weight":2,"status":{"paid":{"size":"L","color":"rust"}}}`,
    `{"id":"dee","household":"dee","weight":2,"status":{"offered":{"size":"M","color":"moss"}}}`,
    `{"id":"flo","household":"flo","weight":1,"status":{"ineligible":"no_stocked_choice"}}`,
    `{"id":"eli","household":"eli","weight":1,"status":"waiting"}`,
  ]

  with_sent_results(() => {
    write_file("kept", "[{kept.join(",")}]")
    expect run_command("release --past past --payments rounds --sent kept").exit_code == 0
  })
}

// A slip in the release or the past.

test "a rerun that forgets a past file is refused, whatever it would print" with scenarios {
  (sent, status) = each(("first", "offered L rust"), ("last", "paid for L rust"))
  with_sent_results(() => {
    for output in output_names() {
      expect run_command("release --payments rounds --sent {sent} --print {output}") == conflict_at(
        "{sent} at place 5, ann",
        sent: "ann (household ann, weight 2, {status})",
        now: "flo (household flo, weight 1, ineligible: none of its choices was stocked)",
      )
    }
  })
}

test "more stock is refused if it changes an offer" with scenarios {
  with_sent_results(() => {
    change_release((edit release) => release.stock[0].quantity = 3)
    expect run_command("release --past past --sent first") == conflict_at(
      "first at place 5, ann",
      sent: "ann (household ann, weight 2, offered L rust)",
      now: "ann (household ann, weight 2, offered M moss)",
    )
  })
}

test "more stock for those who wait has to come in a round" with scenarios {
  with_sent_results(() => {
    run = run_rounds([`{"stock": [{"size": "L", "color": "rust", "change": 1}]}`], "--sent first")
    expect run.exit_code == 0 and run.stdout.contains("dee             2  offered L rust")

    change_release((edit release) => release.stock[1].quantity = 2)
    expect run_command("release --past past --sent first") == conflict_at(
      "first at place 6, dee",
      sent: "dee (household dee, weight 2, waiting)",
      now: "dee (household dee, weight 2, offered L rust)",
    )
  })
}

test "a rerun that has lost an entry is refused" with scenarios {
  with_sent_results(() => {
    change_release((edit release) => release.entries.retain(entry => entry.id != "eli"))
    expect run_command("release --past past --sent first") == conflict_at(
      "first at place 8, eli",
      sent: "eli (household eli, weight 1, waiting)",
      now: "no entry",
    )
  })
}

test "a changed address and token are accepted if they change no result" with scenarios {
  with_sent_results(() => {
    before = run_command("release --past past").stdout
    change_release(
      (edit release) => for edit entry in release.entries {
        if entry.id == "cy" {
          (entry.address, entry.payment_token) = ("9 New St, Bath", "tok_c9")
        }
      }
    )

    expect run_command("release --past past --sent first") == CommandResult { stdout: before }
  })
}

// A slip in the payments.

test "a rerun that forgets the payments is refused" with scenarios {
  with_sent_results(() => {
    expect run_command("release --past past --sent last") == conflict_at(
      "last at place 1, cy",
      sent: "cy (household cy, weight 1, paid for M moss)",
      now: "cy (household cy, weight 1, offered M moss)",
    )
  })
}

test "a rerun that has an unpaid offer paid is refused if its item had passed on" with scenarios {
  with_sent_results(() => {
    expect run_rounds([all_pay], "--sent last") == conflict_at(
      "last at place 6, dee",
      sent: "dee (household dee, weight 2, offered M moss)",
      now: "dee (household dee, weight 2, waiting)",
    )
  })
}

test "a rerun can't move an id from unpaid to paid, though nobody else had its item"
    with scenarios {
  with_lapsed_results(() => {
    expect run_rounds([`{"unpaid": ["bo2"]}`, `{"paid": ["ann"]}`], "--sent lapsed") == conflict_at(
      "lapsed at place 5, ann",
      sent: "ann (household ann, weight 2, didn't pay for L rust)",
      now: "ann (household ann, weight 2, paid for L rust)",
    )
  })
}

test "a rerun can't open an unpaid offer again" with scenarios {
  with_lapsed_results(() => {
    expect run_rounds([`{"unpaid": ["bo2"]}`], "--sent lapsed") == conflict_at(
      "lapsed at place 5, ann",
      sent: "ann (household ann, weight 2, didn't pay for L rust)",
      now: "ann (household ann, weight 2, offered L rust)",
    )
  })
}

test "a rerun can't lose a write-off, and offer that item" with scenarios {
  write_off = `{"unpaid": ["bo2"], "stock": [{"size": "M", "color": "moss", "change": -1}]}`
  lapse = `{"unpaid": ["bo2"]}`
  refused = conflict_at(
    "sent at place 6, dee",
    sent: "dee (household dee, weight 2, waiting)",
    now: "dee (household dee, weight 2, offered M moss)",
  )

  with_example(() => {
    write_file("sent", run_rounds([write_off], "--print json").stdout)
    expect run_rounds([lapse], "--sent sent") == refused
    expect run_rounds([lapse, `{"paid": ["cy"]}`], "--sent sent") == refused
    expect run_rounds([lapse, `{"paid": ["dee"]}`], "--sent sent") == refused

    one_more = `{"stock": [{"size": "M", "color": "moss", "change": 1}]}`
    run = run_rounds([write_off, one_more], "--sent sent")
    expect run.exit_code == 0 and run.stdout.contains("dee             2  offered M moss")
  })
}

test "a lost write-off is accepted if it changed no result, so a late payment can take the item"
    with scenarios {
  write_off = `{"stock": [{"size": "L", "color": "rust", "change": -1}]}`
  with_example(() => {
    write_file("sent", run_rounds([two_lapses, write_off], "--print json").stdout)
    run = run_rounds([two_lapses, ann_is_late], "--sent sent")
    expect run.exit_code == 0 and run.stdout.contains("ann             2  paid for L rust")
  })
}

// A slip in the sent file itself.

test "sent results that end early are refused at the draw's next entry" with scenarios {
  (size, place, now) = each(
    (7, "place 8, eli", "eli (household eli, weight 1, waiting)"),
    (0, "place 1, cy", "cy (household cy, weight 1, offered M moss)"),
  )

  with_example(() => {
    write_file("short", json.encode(rows_after([])[..size]))
    expect run_command("release --past past --sent short")
      == conflict_at("short at {place}", sent: "no entry", now: now)
  })
}

test "sent results that are missing or given twice are refused" with scenarios {
  with_sent_results(() => {
    expect run_command("release --past past --sent nowhere")
      == refusal("nowhere: no such file or folder")
    expect run_command("release --past past --sent first --sent first")
      == refusal("--sent was given twice (see --help)")
  })
}

test "sent results that are empty or in another form are refused" with scenarios {
  with_example(() => {
    first = run_command("release --past past --print json").stdout
    wrong: List<Text> = [
      "",
      "null",
      example_past,
      example_payments,
      run_command("release --past past").stdout,
      first.trim_suffix("]\n"),
      first + first,
      first.replace(`"weight": 1,`, ""),
      first.replace(`"weight": 1,`, `"weight": 1, "note": "",`),
    ]

    for contents in wrong {
      write_file("wrong", contents)
      run = run_command("release --past past --sent wrong")
      expect run.exit_code == 2 and run.stdout == "" and run.stderr.starts_with("fairdraw: wrong: ")
    }
  })
}
