// These tests run the real main on a simulated machine.
import server/scenarios { CommandResult, run_command, write_file }

const example_release: Str = embed "../example/release.json"
const example_past: Str = embed "../example/past-11.json"

fn with_example(scene: fn()) {
  scenarios.run(
    main,
    autostart: false,
    files: [("release", example_release), ("past", example_past)],
    scene,
  )
}

fn refusal(message: Str) -> CommandResult {
  CommandResult { exit_code: 2, stderr: "fairdraw: {message}\n" }
}

test "the example's first offers" with scenarios {
  expected = """
    place  entry  household  weight  result
        1  cy     cy              1  offered M moss
        2  bo2    bo              1  offered M moss
        3  bo     bo              1  at the household limit
        4  bo3    bo              1  at the household limit
        5  ann    ann             2  offered L rust
        6  dee    dee             2  waiting
        7  flo    flo             1  ineligible: none of its choices was stocked
        8  eli    eli             1  waiting
    """

  with_example(() => {
    expect run_command("release --past past") == CommandResult { stdout: "{expected}\n" }
  })
}

test "each round's unpaid offers pass down the order" with scenarios {
  expected = """
    place  entry  household  weight  result
        1  cy     cy              1  offered M moss
        2  bo2    bo              1  didn't pay for M moss
        3  bo     bo              1  at the household limit
        4  bo3    bo              1  at the household limit
        5  ann    ann             2  paid for L rust
        6  dee    dee             2  didn't pay for M moss
        7  flo    flo             1  ineligible: none of its choices was stocked
        8  eli    eli             1  offered M moss
    """

  with_example(() => {
    write_file("rounds", `[{"paid": ["ann"], "unpaid": ["bo2"]}, {}, {"unpaid": ["dee"]}]`)
    expect run_command("release --past past --payments rounds")
      == CommandResult { stdout: "{expected}\n" }
  })
}

test "a round can only settle offers that were open when it began" with scenarios {
  (rounds, message) = each(
    (`[{"paid": ["zed"]}]`, "round 1: no entry has the id zed"),
    (`[{"paid": ["cy"], "unpaid": ["cy"]}]`, "round 1: entry cy has no open offer"),
    (`[{"paid": ["dee"], "unpaid": ["cy"]}]`, "round 1: entry dee has no open offer"),
    (`[{"unpaid": ["cy"]}, {"paid": ["cy"]}]`, "round 2: entry cy has no open offer"),
  )

  with_example(() => {
    write_file("rounds", rounds)
    expect run_command("release --past past --payments rounds") == refusal("payments, {message}")
  })
}

test "the JSON has every result, and no address or token" with scenarios {
  with_example(() => {
    output = run_command("release --past past --print json").stdout
    results = json.decode_strict<List<fairdraw.EntryResult>>(output)
    expect results.map(row => row.id).join(" ") == "cy bo2 bo bo3 ann dee flo eli"
    expect json.parse(output).root().item(4).at("status").at("offered").at("size").text() == "L"
    expect not output.contains("tok_") and not output.contains("Elm St")
  })
}

test "a printed record serves as the next release's past" with scenarios {
  with_example(() => {
    write_file("record", run_command("release --past past --print record").stdout)
    write_file("next", example_release.replace(`"number": 12`, `"number": 13`))
    expect run_command("next --past record --past past").stdout.contains("dee    dee             3")
  })
}

test "a printed record counts an offer that was passed on, and one that went unpaid"
    with scenarios {
  with_example(() => {
    write_file("rounds", `[{"paid": ["ann"], "unpaid": ["bo2"]}]`)
    output = run_command("release --past past --payments rounds --print record").stdout
    record = json.decode_strict<PastRelease>(output)
    expect record.number == 12
    expect record.results.map(past => past.outcome.name).join(" ")
      == "offered offered lost lost offered offered ineligible lost"
  })
}

test "a file that's missing or given twice is refused" with scenarios {
  with_example(() => {
    expect run_command("nowhere") == refusal("nowhere: no such file or folder")
    expect run_command("release --past past --past past")
      == refusal("past release 11 is given twice")
  })
}

test "a second file of payments is refused, so that no round is dropped" with scenarios {
  with_example(() => {
    write_file("monday", `[{"paid": ["cy"]}]`)
    write_file("tuesday", `[{"unpaid": ["cy"]}]`)
    expect run_command("release --payments monday --payments tuesday")
      == refusal("--payments was given twice (see --help)")
  })
}

test "a mistake in the release is refused, with where it is" with scenarios {
  (right, wrong, message) = each(
    (`"bo3"`, `"bo"`, "two entries have the id bo"),
    ("household_limit", "houshold_limit", "line 4"),
    (`"household_limit": 1`, `"household_limit": 0`, "household_limit"),
    (`"quantity": 1`, `"quantity": -1`, "stock[1].quantity"),
    ("example-only-5b1e9c07", " ", "seed"),
  )

  with_example(() => {
    write_file("release", example_release.replace(right, wrong))
    run = run_command("release")
    expect run.exit_code == 2 and run.stdout == "" and run.stderr.contains(message)
  })
}

test "a damaged release is either drawn or refused" (position: u16, byte: u8) with scenarios {
  var damaged = copy example_release.bytes
  damaged[Int(position) % damaged.size] = byte
  with_example(() => {
    write_file("release", damaged)
    expect run_command("release").exit_code is 0 | 2
  })
}
