// These tests run the real main on a simulated machine.
import server/scenarios { CommandResult, run_command, write_file }

const example_release: Str = embed "../example/release.json"
pub const example_past: Str = embed "../example/past-11.json"
pub const example_payments: Str = embed "../example/payments.json"

// These are rounds for the example, whose first offers go to cy, bo2 and ann. In its own two
// rounds, ann and cy pay, and bo2's item passes to dee.
pub const example_rounds: Str = example_payments.trim().trim_prefix("[").trim_suffix("]")
pub const all_pay = `{"paid": ["ann", "bo2", "cy"]}`
pub const two_lapses = `{"unpaid": ["bo2"]}, {"unpaid": ["ann"]}`
pub const ann_is_late = `{"late": ["ann"]}`

pub fn with_example(scene: fn()) {
  scenarios.run(
    main,
    autostart: false,
    files: [("release", example_release), ("past", example_past)],
    scene,
  )
}

// Adds the example's payments, and its results before them ("first") and after them ("last").
pub fn with_sent_results(scene: fn()) {
  with_example(() => {
    write_file("rounds", example_payments)
    write_file("first", run_command("release --past past --print json").stdout)
    write_file("last", run_command("release --past past --payments rounds --print json").stdout)
    scene()
  })
}

pub fn change_release(change: fn(edit Release)) {
  var release = json.decode_strict<Release>(example_release)
  change(edit release)
  write_file("release", json.encode(release))
}

// Returns each word that `--print` takes.
pub fn output_names() -> List<Str> { Output.all.map(output => output.name) }

pub fn refusal(message: Str) -> CommandResult {
  CommandResult { exit_code: 2, stderr: "fairdraw: {message}\n" }
}

// Runs the example with these rounds as its payments.
pub fn run_rounds(rounds: [Str], options: Str = "") -> CommandResult {
  write_file("payments", "[{rounds.join(",")}]")
  run_command("release --past past --payments payments {options}")
}

pub fn rows_after(rounds: [Str]) -> List<EntryResult> {
  json.decode_strict<List<EntryResult>>(run_rounds(rounds, "--print json").stdout)
}

// Returns these entries' results after the rounds, as the table words them.
pub fn results_after(rounds: [Str], ids: Str) -> List<Text> {
  by_id = Map.of(rows_after(rounds), row => (row.id, row.status))
  ids.words().map(id => "{by_id[id]}")
}

// Returns each entry's id, weight and result, in the drawn order.
fn first_offers() -> List<Text> {
  rows_after([]).map(row => "{row.id} {row.weight} {row.status}")
}

pub fn stock_after(rounds: [Str]) -> List<Text> {
  run_rounds(rounds, "--print stock").stdout.lines()[1..].map(line => line.words().list().join(" "))
}

// Returns the outcomes in the record that these rounds give, in the drawn order.
fn outcomes_after(rounds: [Str]) -> List<Text> {
  record = json.decode_strict<PastRelease>(run_rounds(rounds, "--print record").stdout)
  expect record.number == 12
  record.results.map(past => "{past.outcome.name}")
}

// Returns an entry's weight in the next release, given the record of these rounds.
pub fn next_weight(rounds: [Str], id: Str) -> Int? {
  write_file("record", run_rounds(rounds, "--print record").stdout)
  write_file("next", example_release.replace(`"number": 12`, `"number": 13`))
  printed = run_command("next --past past --past record --print json").stdout
  expect run_command("next --past record --past past --print json").stdout == printed
  json.decode_strict<List<EntryResult>>(printed).first_where(row => row.id == id)?.weight
}

test "the example's first offers" with scenarios {
  expected = """
    place  entry  household  weight  result
        1  cy     cy              1  offered M moss
        2  bo2    bo              1  offered M moss
        3  bo     bo              1  at the household limit
        4  bo3    bo              1  at the household limit
        5  ann    ann             2  offered L rust
        6  dee    dee             2  waiting
        7  flo    flo             1  ineligible: none of its choices was stocked
        8  eli    eli             1  waiting
    """

  with_example(() => {
    expect run_command("release --past past") == CommandResult { stdout: "{expected}\n" }
  })
}

test "the JSON has every result, and no address or token" with scenarios {
  with_example(() => {
    output = run_command("release --past past --print json").stdout
    results = json.decode_strict<List<fairdraw.EntryResult>>(output)
    expect results.map(row => row.id).join(" ") == "cy bo2 bo bo3 ann dee flo eli"
    expect json.parse(output).root().item(4).at("status").at("offered").at("size").text() == "L"
    expect not output.contains("tok_") and not output.contains("Elm St")
  })
}

test "a printed record serves as the next release's past" with scenarios {
  with_example(() => { expect next_weight([all_pay], "dee") == 3 })
}

test "a printed record counts an offer that was passed on, and one that went unpaid"
    with scenarios {
  rounds = [`{"paid": ["ann"], "unpaid": ["bo2"]}`, `{"paid": ["cy", "dee"]}`]
  with_example(() => {
    expect outcomes_after(rounds).join(" ")
      == "offered offered lost lost offered offered ineligible lost"
  })
}

test "a file that's missing or given twice is refused" with scenarios {
  with_example(() => {
    expect run_command("nowhere") == refusal("nowhere: no such file or folder")
    expect run_command("release --past past --past past")
      == refusal("past release 11 is given twice")
  })
}

test "a second file of payments is refused, so that no round is dropped" with scenarios {
  with_example(() => {
    write_file("monday", `[{"paid": ["cy"]}]`)
    write_file("tuesday", `[{"unpaid": ["cy"]}]`)
    expect run_command("release --payments monday --payments tuesday")
      == refusal("--payments was given twice (see --help)")
  })
}

test "a mistake in the release is refused, with where it is" with scenarios {
  (right, wrong, message) = each(
    (`"bo3"`, `"bo"`, "two entries have the id bo"),
    ("household_limit", "houshold_limit", "line 4"),
    (`"household_limit": 1`, `"household_limit": 0`, "household_limit"),
    (`"quantity": 1`, `"quantity": -1`, "stock[1].quantity"),
    ("example-only-5b1e9c07", " ", "seed"),
  )

  with_example(() => {
    write_file("release", example_release.replace(right, wrong))
    run = run_command("release")
    expect run.exit_code == 2 and run.stdout == "" and run.stderr.contains(message)
  })
}

test "a damaged release is either drawn or refused" (position: u16, byte: u8) with scenarios {
  var damaged = copy example_release.bytes
  damaged[Int(position) % damaged.size] = byte
  with_example(() => {
    write_file("release", damaged)
    expect run_command("release").exit_code is 0 | 2
  })
}

test "a withdrawn offer is recorded as offered, and a struck-out entry as ineligible"
    with scenarios {
  with_example(() => {
    expect outcomes_after([`{"struck": ["bo3"]}`, `{"paid": ["cy", "ann", "dee"]}`]).join(" ")
      == "offered offered ineligible ineligible offered offered ineligible lost"
  })
}

test "the stock's table leaves those at the household limit out of the waiting" with scenarios {
  expected = """
    size  color  stock  paid  open  free  waiting
    M     moss       2     0     2     0        2
    L     rust       1     0     1     0        1
    """

  with_example(() => {
    expect run_command("release --past past --print stock")
      == CommandResult { stdout: "{expected}\n" }
  })
}

const ann_is_refunded =
  `{"refunded": ["ann"], "stock": [{"size": "L", "color": "rust", "change": -1}]}`

test "a refunded entry earns a loss" with scenarios {
  with_example(() => {
    expect next_weight([all_pay, ann_is_refunded], "ann") == 3
    expect outcomes_after([all_pay, ann_is_refunded])[4] == "lost"
  })
}

test "a refunded entry is recorded as offered if it's struck out, before or after" with scenarios {
  strike = `{"struck": ["ann"]}`
  rounds = each([all_pay, strike, ann_is_refunded], [all_pay, ann_is_refunded, strike])
  with_example(() => {
    expect next_weight(rounds, "ann") == 1
    expect outcomes_after(rounds)[4] == "offered"
  })
}

test "a refunded entry's household stays at its limit, and shares the loss" with scenarios {
  rounds = [
    all_pay,
    `{"refunded": ["bo2"], "stock": [{"size": "M", "color": "moss", "change": -1}]}`,
  ]
  with_example(() => {
    expect results_after(rounds, "bo bo3") == ["at the household limit", "at the household limit"]
    expect outcomes_after(rounds)[1..4] == ["lost", "lost", "lost"]
    for id in ["bo", "bo2", "bo3"] { expect next_weight(rounds, id) == 2 }
  })
}

test "the record is refused until no offer is open" with scenarios {
  settled = [example_rounds, `{"paid": ["dee"]}`]
  with_sent_results(() => {
    expect run_command("release --past past --print record")
      == refusal("it's too early for the record: 3 offers are open, and the first is cy's")
    expect run_rounds([example_rounds], "--print record")
      == refusal("it's too early for the record: 1 offer is open, dee's")
    expect outcomes_after(settled).join(" ")
      == "offered offered lost lost offered offered ineligible lost"
    expect run_rounds(settled, "--sent last --print record")
      == run_rounds(settled, "--print record")
  })
}

test "any other refusal comes before that of an early record" with scenarios {
  with_sent_results(() => {
    write_file("wrong", `[{"paid": ["zed"]}]`)
    for mistake in ["--past past", "--payments wrong", "--sent nowhere", "--sent last"] {
      refused = run_command("release --past past {mistake}")
      expect refused.exit_code == 2
      expect run_command("release --past past {mistake} --print record") == refused
    }
  })
}

fn unchosen(variant: Str) -> CommandResult {
  advice = "correct its spelling, or list it as 0 if nobody wants it"
  refusal("an entry chose what the stock doesn't list, and none chose {variant}: {advice}")
}

const xl_rust = fairdraw.Stock { size: "XL", color: "rust", quantity: 1 }

test "a mistyped stock line is refused, and the first is named" with scenarios {
  with_example(() => {
    change_release((edit release) => release.stock[0].color = "Moss")
    expect run_command("release --past past") == unchosen("M Moss")
    change_release((edit release) => release.stock.push(xl_rust))
    expect run_command("release --past past") == unchosen("XL rust")
    change_release((edit release) => for edit line in release.stock { line.color = "teal" })
    expect run_command("release --past past") == unchosen("M teal")
  })
}

test "a line that nobody chose is accepted if it's 0, or if every choice is listed" with scenarios {
  xs_moss = fairdraw.Stock { size: "XS", color: "moss", quantity: 0 }
  command = "release --past past --print json"
  with_example(() => {
    first = CommandResult { stdout: run_command(command).stdout }
    change_release((edit release) => release.stock.push(fairdraw.Stock { ..xl_rust, quantity: 0 }))
    expect run_command(command) == first
    change_release((edit release) => release.stock.extend([xl_rust, xs_moss]))
    expect run_command(command) == first

    for count in [7, 0] {
      change_release((edit release) => {
        release.stock.push(xl_rust)
        release.entries.truncate(count)  // Flo's entry is the eighth.
      })

      expect run_command(command).exit_code == 0
    }
  })
}

test "a release's other mistakes are named before a mistyped stock line" with scenarios {
  mistyped = example_release.replace(`"moss", "quantity"`, `"Moss", "quantity"`)
  (right, wrong, message) = each(
    (`"bo3"`, `"bo"`, "two entries have the id bo"),
    (`"L", "color": "rust", "q`, `"M", "color": "Moss", "q`, "the stock lists M Moss twice"),
    (`"number": 12`, `"number": 11`, "past release 11 doesn't come before this one"),
  )

  with_example(() => {
    write_file("release", mistyped.replace(right, wrong))
    expect run_command("release --past past") == refusal(message)
  })
}

// Returns the lines of the example's table, with one more entry.
fn table_with(id: Str) -> List<Text> {
  entry = fairdraw.Entry { id, address: "1 New Rd", payment_token: "tok_z", choices: [] }
  change_release((edit release) => release.entries.push(entry))
  run_command("release --past past").stdout.lines().map(line => "{line}")
}

test "an id of 80 columns widens the table, and a wider one only its own row" with scenarios {
  with_example(() => {
    without = run_command("release --past past").stdout
    id = "z".repeat(81)
    lines = table_with(id)
    expect lines[..8].join("\n") == without.lines()[..8].join("\n")
    expect lines[8] == "    8  {id}  {id}       1  ineligible: none of its choices was stocked"
    expect lines[9] == "    9  eli    eli             1  waiting"

    expect table_with("z".repeat(80))[0]
      == "place  {"entry".pad_end(80)}  {"household".pad_end(80)}  weight  result"
  })
}

test "with a limit of 2, a household takes two items before the next has a turn" with scenarios {
  with_example(() => {
    change_release((edit release) => release.household_limit = 2)
    expect first_offers() == [
      "cy 1 offered M moss",
      "bo2 1 offered M moss",
      "bo 1 offered L rust",
      "bo3 1 at the household limit",
      "ann 2 waiting",
      "dee 2 waiting",
      "flo 1 ineligible: none of its choices was stocked",
      "eli 1 waiting",
    ]

    expect stock_after([]) == ["M moss 2 0 2 0 3", "L rust 1 0 1 0 2"]
  })
}

test "if no past release counts, every weight is 1" with scenarios {
  with_example(() => {
    change_release((edit release) => release.recent_releases = 0)
    expect first_offers() == [
      "cy 1 offered M moss",
      "bo2 1 offered M moss",
      "bo 1 at the household limit",
      "bo3 1 at the household limit",
      "flo 1 ineligible: none of its choices was stocked",
      "ann 1 offered L rust",
      "eli 1 waiting",
      "dee 1 waiting",
    ]
  })
}

test "an entry with a blank address or token keeps its place, and is ineligible" with scenarios {
  with_example(() => {
    change_release(
      (edit release) => for edit entry in release.entries {
        if entry.id == "cy" { entry.payment_token = " " }
        if entry.id == "eli" { (entry.address, entry.payment_token) = ("--", "") }
      }
    )

    expect first_offers() == [
      "cy 1 ineligible: no payment token",
      "bo2 1 offered M moss",
      "bo 1 at the household limit",
      "bo3 1 at the household limit",
      "ann 2 offered M moss",
      "dee 2 offered L rust",
      "flo 1 ineligible: none of its choices was stocked",
      "eli 1 ineligible: no address",
    ]
  })
}

test "a release with no entries has empty results and an empty record" with scenarios {
  heading = CommandResult { stdout: "place  entry  household  weight  result\n" }
  with_example(() => {
    change_release((edit release) => release.entries.clear())
    expect run_command("release --past past") == heading
    expect run_command("release --past past --print json") == CommandResult { stdout: "[]\n" }
    expect json.decode_strict<PastRelease>(run_command("release --past past --print record").stdout)
      == PastRelease { number: 12, results: [] }
    expect stock_after([]) == ["M moss 2 0 0 2 0", "L rust 1 0 0 1 0"]

    write_file("sent", "[]")
    expect run_command("release --past past --sent sent") == heading
  })
}

test "a record doesn't close a release, so a later round changes it" with scenarios {
  refund = `{"refunded": ["cy"]}`
  with_example(() => {
    // Cy is first in the order, and dee is sixth.
    expect outcomes_after([all_pay]).join(" ")
      == "offered offered lost lost offered lost ineligible lost"
    expect run_rounds([all_pay, refund], "--print record")
      == refusal("it's too early for the record: 1 offer is open, dee's")
    expect outcomes_after([all_pay, refund, `{"paid": ["dee"]}`]).join(" ")
      == "lost offered lost lost offered offered ineligible lost"
  })
}
