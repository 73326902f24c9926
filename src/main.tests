// The helpers that run the real main on a simulated machine, and the tests of its options. The
// command's other tests are in tests/, by subject.
import server/scenarios { CommandResult, run_command, write_file }

pub const example_release: Str = embed "../example/release.json"
pub const example_past: Str = embed "../example/past-11.json"
pub const example_payments: Str = embed "../example/payments.json"

// These are rounds for the example, whose first offers go to cy, bo2 and ann. In its own two
// rounds, ann and cy pay, and bo2's item passes to dee.
pub const example_rounds: Str = example_payments.trim().trim_prefix("[").trim_suffix("]")
pub const all_pay = `{"paid": ["ann", "bo2", "cy"]}`
pub const two_lapses = `{"unpaid": ["bo2"]}, {"unpaid": ["ann"]}`
pub const ann_is_late = `{"late": ["ann"]}`

pub fn with_example(scene: fn()) {
  scenarios.run(
    main,
    autostart: false,
    files: [("release", example_release), ("past", example_past)],
    scene,
  )
}

// Adds the example's payments, and its results before them ("first") and after them ("last").
pub fn with_sent_results(scene: fn()) {
  with_example(() => {
    write_file("rounds", example_payments)
    write_file("first", run_command("release --past past --print json").stdout)
    write_file("last", run_command("release --past past --payments rounds --print json").stdout)
    scene()
  })
}

pub fn change_release(change: fn(edit Release)) {
  var release = json.decode_strict<Release>(example_release)
  change(edit release)
  write_file("release", json.encode(release))
}

// Returns each word that `--print` takes.
pub fn output_names() -> List<Str> { Output.all.map(output => output.name) }

pub fn refusal(message: Str) -> CommandResult {
  CommandResult { exit_code: 2, stderr: "fairdraw: {message}\n" }
}

// Runs the example with these rounds as its payments.
pub fn run_rounds(rounds: [Str], options: Str = "") -> CommandResult {
  write_file("payments", "[{rounds.join(",")}]")
  run_command("release --past past --payments payments {options}")
}

pub fn rows_after(rounds: [Str]) -> List<EntryResult> {
  json.decode_strict<List<EntryResult>>(run_rounds(rounds, "--print json").stdout)
}

// Returns these entries' results after the rounds, as the table words them.
pub fn results_after(rounds: [Str], ids: Str) -> List<Text> {
  by_id = Map.of(rows_after(rounds), row => (row.id, row.status))
  ids.words().map(id => "{by_id[id]}")
}

pub fn stock_after(rounds: [Str]) -> List<Text> {
  run_rounds(rounds, "--print stock").stdout.lines()[1..].map(line => line.words().list().join(" "))
}

// Returns the outcomes in the record that these rounds give, in the drawn order.
pub fn outcomes_after(rounds: [Str]) -> List<Text> {
  record = json.decode_strict<PastRelease>(run_rounds(rounds, "--print record").stdout)
  expect record.number == 12
  record.results.map(past => "{past.outcome.name}")
}

// Returns an entry's weight in the next release, given the record of these rounds.
pub fn next_weight(rounds: [Str], id: Str) -> Int? {
  write_file("record", run_rounds(rounds, "--print record").stdout)
  write_file("next", example_release.replace(`"number": 12`, `"number": 13`))
  printed = run_command("next --past past --past record --print json").stdout
  expect run_command("next --past record --past past --print json").stdout == printed
  json.decode_strict<List<EntryResult>>(printed).first_where(row => row.id == id)?.weight
}

test "the JSON has every result, and no address or token" with scenarios {
  with_example(() => {
    output = run_command("release --past past --print json").stdout
    results = json.decode_strict<List<fairdraw.EntryResult>>(output)
    expect results.map(row => row.id).join(" ") == "cy bo2 bo bo3 ann dee flo eli"
    expect json.parse(output).root().item(4).at("status").at("offered").at("size").text() == "L"
    expect not output.contains("tok_") and not output.contains("Elm St")
  })
}

test "a file that's missing or given twice is refused" with scenarios {
  with_example(() => {
    expect run_command("nowhere") == refusal("nowhere: no such file or folder")
    expect run_command("release --past past --past past")
      == refusal("past release 11 is given twice")
  })
}

test "a second file of payments is refused, so that no round is dropped" with scenarios {
  with_example(() => {
    write_file("monday", `[{"paid": ["cy"]}]`)
    write_file("tuesday", `[{"unpaid": ["cy"]}]`)
    expect run_command("release --payments monday --payments tuesday")
      == refusal("--payments was given twice (see --help)")
  })
}
