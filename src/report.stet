// Lays out a draw's results for people to read.
import fairdraw { EntryResult, Status }
import unicode

pub fn results_table(results: [EntryResult]) -> Text {
  var rows: List<List<Text>> = [["place", "entry", "household", "weight", "result"]]
  for at, row in results {
    rows.push(["{at + 1}", row.id, row.household, "{row.weight}", describe(row.status)])
  }

  unicode.format_table(rows, [:right, :left, :left, :right])
}

fn describe(status: Status) -> Text {
  match status {
    :ineligible(fault) => "ineligible: {fault.message}"
    :waiting => "waiting"
    :at_household_limit => "at the household limit"
    :offered(variant) => "offered {variant}"
    :paid(variant) => "paid for {variant}"
    :unpaid(variant) => "didn't pay for {variant}"
  }
}
