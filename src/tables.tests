import random
import server/scenarios { CommandResult, run_command }
import ./main { change_release, with_example }

// Returns the lines of the example's table, with one more entry.
fn table_with(id: Str) -> List<Text> {
  entry = fairdraw.Entry { id, address: "1 New Rd", payment_token: "tok_z", choices: [] }
  change_release((edit release) => release.entries.push(entry))
  run_command("release --past past").stdout.lines().map(line => "{line}")
}

// Names are short, near the limit or far past it. Their bytes, characters and columns all differ.
fn any_name(edit rng: random.Rng, odd: Str) -> Text {
  pieces = [
    "",
    " ",
    "\n",
    "\u{202e}",
    "\u{61c}\u{200e}\u{200f}",
    "銀",
    "e\u{301}",
    "❤\u{fe0f}",
    odd,
  ]
  lengths = [0, 3, 12, 76, 77, 78, 79, 80, 500]
  piece = pieces[rng.below(pieces.size)]
  piece.repeat(rng.below(3)) + "z".repeat(lengths[rng.below(lengths.size)]) + piece
}

fn blank_if_wide(name: Text) -> Text {
  if unicode.display_width(unicode.format_table([[name]], [])) > 80 { "" } else { name }
}

test "the stock's table leaves those at the household limit out of the waiting" with scenarios {
  expected = """
    size  color  stock  paid  open  free  waiting
    M     moss       2     0     2     0        2
    L     rust       1     0     1     0        1
    """

  with_example(() => {
    expect run_command("release --past past --print stock")
      == CommandResult { stdout: "{expected}\n" }
  })
}

test "an id of 80 columns widens the table, and a wider one only its own row" with scenarios {
  with_example(() => {
    without = run_command("release --past past").stdout
    id = "z".repeat(81)
    lines = table_with(id)
    expect lines[..8].join("\n") == without.lines()[..8].join("\n")
    expect lines[8] == "    8  {id}  {id}       1  ineligible: none of its choices was stocked"
    expect lines[9] == "    9  eli    eli             1  waiting"

    expect table_with("z".repeat(80))[0]
      == "place  {"entry".pad_end(80)}  {"household".pad_end(80)}  weight  result"
  })
}

test "each row is laid out as if no other had a name that's wider than 80 columns" (
  world: u32,
  odd: Text,
) {
  var rng = random.new(world)
  results = List.filled_by(rng.below(6), _ => EntryResult {
    id: any_name(edit rng, odd),
    household: any_name(edit rng, odd),
    weight: 10.pow(rng.below(8)),
    status: :offered(fairdraw.Variant { size: odd, color: any_name(edit rng, odd) }),
  })

  lines = results_table(results).lines()
  expect lines.size == results.size + 1
  for place, line in lines {
    var rows: List<List<Text>> = [["place", "entry", "household", "weight", "result"]]
    for at, row in results {
      names: List<Text> = [row.id, row.household]
      shown = if at + 1 == place { names } else { names.map(blank_if_wide) }
      rows.push(["{at + 1}", shown[0], shown[1], "{row.weight}", "{row.status}"])
    }

    expect line == unicode.format_table(rows, [:right, :left, :left, :right]).lines()[place]
  }
}
