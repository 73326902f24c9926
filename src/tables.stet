// Lays out the results and the stock as tables.
import fairdraw { EntryResult, StockCount }
import printf
import unicode

// A wider cell doesn't widen its column of results, or one entrant could pad out every row.
const max_column_width = 80

data ResultCells { place: Text, id: Text, household: Text, weight: Text, status: Text }

// This looks like a table from `unicode.format_table`, but can't use it. Ids come from entrants,
// and that function makes a column as wide as its widest cell, with no limit.
pub fn results_table(results: [EntryResult]) -> Text {
  var rows: List<ResultCells> = [
    ResultCells {
      place: "place",
      id: "entry",
      household: "household",
      weight: "weight",
      status: "result",
    },
  ]

  for at, row in results {
    rows.push(ResultCells {
      place: "{at + 1}",
      id: printable(row.id),
      household: printable(row.household),
      weight: "{row.weight}",
      status: printable("{row.status}"),
    })
  }

  place_width = column_width(rows, row => unicode.display_width(row.place))
  id_width = column_width(rows, row => unicode.display_width(row.id))
  household_width = column_width(rows, row => unicode.display_width(row.household))
  weight_width = column_width(rows, row => unicode.display_width(row.weight))
  var text = ""
  for row in rows {
    place = unicode.pad_start(row.place, place_width)
    id = unicode.pad_end(row.id, id_width)
    household = unicode.pad_end(row.household, household_width)
    weight = unicode.pad_start(row.weight, weight_width)
    text.add("{place}  {id}  {household}  {weight}  {row.status}\n")
  }

  text
}

fn column_width(rows: [ResultCells], width_of: fn(ResultCells) -> Int) -> Int {
  var widest = 0
  for row in rows {
    width = width_of(row)
    if width <= max_column_width { widest = max(widest, width) }
  }

  widest
}

// Makes a cell safe to print, just as `unicode.format_table` would. `replace_control_chars` turns
// every control character and direction mark into U+FFFD. Three of those marks are harmless, and
// common in Hebrew and Arabic, so this function drops them first.
fn printable(cell: Str) -> Text {
  var visible = ""
  for char in cell.chars {
    if char is not '\u{61c}' | '\u{200e}' | '\u{200f}' { visible.push_char(char) }
  }

  printf.replace_control_chars(visible)
}

// Its sizes and colors are the shop's own, so its columns need no limit. `format_table` makes the
// cells safe to print.
pub fn stock_table(counts: [StockCount]) -> Text {
  var rows: List<List<Text>> = [["size", "color", "stock", "paid", "open", "free", "waiting"]]
  for row in counts {
    numbers = [row.stock, row.paid, row.open, row.free, row.waiting]
    rows.push([row.size, row.color] + numbers.map(number => "{number}"))
  }

  unicode.format_table(rows, [:left, :left, :right, :right, :right, :right, :right])
}
