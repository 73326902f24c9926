// The first offers that a release gives, and which releases are refused.
import fairdraw { PastRelease }
import json
import server/scenarios { CommandResult, run_command, write_file }
import ../main { change_release, example_release, refusal, rows_after, stock_after, with_example }

const xl_rust = fairdraw.Stock { size: "XL", color: "rust", quantity: 1 }

fn unchosen(variant: Str) -> CommandResult {
  advice = "correct its spelling, or list it as 0 if nobody wants it"
  refusal("an entry chose what the stock doesn't list, and none chose {variant}: {advice}")
}

// Returns each entry's id, weight and result, in the drawn order.
fn first_offers() -> List<Text> {
  rows_after([]).map(row => "{row.id} {row.weight} {row.status}")
}

// The first offers.

test "the example's first offers" with scenarios {
  expected = """
    place  entry  household  weight  result
        1  cy     cy              1  offered M moss
        2  bo2    bo              1  offered M moss
        3  bo     bo              1  at the household limit
        4  bo3    bo              1  at the household limit
        5  ann    ann             2  offered L rust
        6  dee    dee             2  waiting
        7  flo    flo             1  ineligible: none of its choices was stocked
        8  eli    eli             1  waiting
    """

  with_example(() => {
    expect run_command("release --past past") == CommandResult { stdout: "{expected}\n" }
  })
}

test "with a limit of 2, a household takes two items before the next has a turn" with scenarios {
  with_example(() => {
    change_release((edit release) => release.household_limit = 2)
    expect first_offers() == [
      "cy 1 offered M moss",
      "bo2 1 offered M moss",
      "bo 1 offered L rust",
      "bo3 1 at the household limit",
      "ann 2 waiting",
      "dee 2 waiting",
      "flo 1 ineligible: none of its choices was stocked",
      "eli 1 waiting",
    ]

    expect stock_after([]) == ["M moss 2 0 2 0 3", "L rust 1 0 1 0 2"]
  })
}

test "if no past release counts, every weight is 1" with scenarios {
  with_example(() => {
    change_release((edit release) => release.recent_releases = 0)
    expect first_offers() == [
      "cy 1 offered M moss",
      "bo2 1 offered M moss",
      "bo 1 at the household limit",
      "bo3 1 at the household limit",
      "flo 1 ineligible: none of its choices was stocked",
      "ann 1 offered L rust",
      "eli 1 waiting",
      "dee 1 waiting",
    ]
  })
}

test "an entry with a blank address or token keeps its place, and is ineligible" with scenarios {
  with_example(() => {
    change_release(
      (edit release) => for edit entry in release.entries {
        if entry.id == "cy" { entry.payment_token = " " }
        if entry.id == "eli" { (entry.address, entry.payment_token) = ("--", "") }
      }
    )

    expect first_offers() == [
      "cy 1 ineligible: no payment token",
      "bo2 1 offered M moss",
      "bo 1 at the household limit",
      "bo3 1 at the household limit",
      "ann 2 offered M moss",
      "dee 2 offered L rust",
      "flo 1 ineligible: none of its choices was stocked",
      "eli 1 ineligible: no address",
    ]
  })
}

test "a release with no entries has empty results and an empty record" with scenarios {
  heading = CommandResult { stdout: "place  entry  household  weight  result\n" }
  with_example(() => {
    change_release((edit release) => release.entries.clear())
    expect run_command("release --past past") == heading
    expect run_command("release --past past --print json") == CommandResult { stdout: "[]\n" }
    expect json.decode_strict<PastRelease>(run_command("release --past past --print record").stdout)
      == PastRelease { number: 12, results: [] }
    expect stock_after([]) == ["M moss 2 0 0 2 0", "L rust 1 0 0 1 0"]

    write_file("sent", "[]")
    expect run_command("release --past past --sent sent") == heading
  })
}

// Mistakes in a release.

test "a mistake in the release is refused, with where it is" with scenarios {
  (right, wrong, message) = each(
    (`"bo3"`, `"bo"`, "two entries have the id bo"),
    ("household_limit", "houshold_limit", "line 4"),
    (`"household_limit": 1`, `"household_limit": 0`, "household_limit"),
    (`"quantity": 1`, `"quantity": -1`, "stock[1].quantity"),
    ("example-only-5b1e9c07", " ", "seed"),
  )

  with_example(() => {
    write_file("release", example_release.replace(right, wrong))
    run = run_command("release")
    expect run.exit_code == 2 and run.stdout == "" and run.stderr.contains(message)
  })
}

test "a damaged release is either drawn or refused" (position: u16, byte: u8) with scenarios {
  var damaged = copy example_release.bytes
  damaged[Int(position) % damaged.size] = byte
  with_example(() => {
    write_file("release", damaged)
    expect run_command("release").exit_code is 0 | 2
  })
}

test "a mistyped stock line is refused, and the first is named" with scenarios {
  with_example(() => {
    change_release((edit release) => release.stock[0].color = "Moss")
    expect run_command("release --past past") == unchosen("M Moss")
    change_release((edit release) => release.stock.push(xl_rust))
    expect run_command("release --past past") == unchosen("XL rust")
    change_release((edit release) => for edit line in release.stock { line.color = "teal" })
    expect run_command("release --past past") == unchosen("M teal")
  })
}

test "a line that nobody chose is accepted if it's 0, or if every choice is listed" with scenarios {
  xs_moss = fairdraw.Stock { size: "XS", color: "moss", quantity: 0 }
  command = "release --past past --print json"
  with_example(() => {
    first = CommandResult { stdout: run_command(command).stdout }
    change_release((edit release) => release.stock.push(fairdraw.Stock { ..xl_rust, quantity: 0 }))
    expect run_command(command) == first
    change_release((edit release) => release.stock.extend([xl_rust, xs_moss]))
    expect run_command(command) == first

    for count in [7, 0] {
      change_release((edit release) => {
        release.stock.push(xl_rust)
        release.entries.truncate(count)  // Flo's entry is the eighth.
      })

      expect run_command(command).exit_code == 0
    }
  })
}

test "a release's other mistakes are named before a mistyped stock line" with scenarios {
  mistyped = example_release.replace(`"moss", "quantity"`, `"Moss", "quantity"`)
  (right, wrong, message) = each(
    (`"bo3"`, `"bo"`, "two entries have the id bo"),
    (`"L", "color": "rust", "q`, `"M", "color": "Moss", "q`, "the stock lists M Moss twice"),
    (`"number": 12`, `"number": 11`, "past release 11 doesn't come before this one"),
  )

  with_example(() => {
    write_file("release", mistyped.replace(right, wrong))
    expect run_command("release --past past") == refusal(message)
  })
}
