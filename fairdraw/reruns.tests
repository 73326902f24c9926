import ./releases { Variant }

const moss = Variant { size: "M", color: "moss" }

fn row_of(id: Str, status: Status = :waiting) -> EntryResult {
  EntryResult { id, household: id, weight: 1, status }
}

fn rows_of(ids: Str) -> List<EntryResult> { ids.words().map(id => row_of(id)) }

fn offers_of(item: Variant) -> List<Status> {
  [:offered(item), :paid(item), :unpaid(item), :refunded(item), :withdrawn(item)]
}

fn status_follows(was: Status, now: Status) -> Bool {
  conflict_with_latest([row_of("a", was)], [row_of("a", now)]) is none
}

test "which shown statuses follow from each one that was sent" {
  // The marks are for the same statuses, in the same order.
  grid: List<(Status, Text)> = [
    (:waiting, "yyyyyyyy--"),
    (:at_household_limit, "-y-----y--"),
    (:offered(moss), "--yyyyy---"),
    (:paid(moss), "---y-y----"),
    (:unpaid(moss), "---yyy----"),
    (:refunded(moss), "-----y----"),
    (:withdrawn(moss), "------y---"),
    (:struck_out, "-------y--"),
    (:ineligible(:no_address), "--------y-"),
    (:ineligible(:no_stocked_choice), "---------y"),
  ]

  for (was, marks) in grid {
    expect grid.map(((now, _)) => if status_follows(was, now) { "y" } else { "-" }).join("")
      == marks
  }
}

test "an offer can't change its size or its color" {
  other = each(Variant { ..moss, size: "L" }, Variant { ..moss, color: "rust" })
  for was in offers_of(moss) {
    for now in offers_of(other) { expect not status_follows(was, now) }
  }
}

test "a place keeps its id, its household and its weight" {
  was = EntryResult { ..row_of("b"), weight: 2 }
  now = each(
    EntryResult { ..was, id: "c" },
    EntryResult { ..was, household: "a" },
    EntryResult { ..was, weight: 1 },
    EntryResult { ..was, weight: 3 },
  )

  expect conflict_with_latest([row_of("a"), was], [row_of("a"), now])
    == Conflict { place: 2, id: "b", sent: was, now }
}

test "an entry that's moved, added or removed conflicts at the first place that differs" {
  (sent, now, place, id) = each(
    ("a b c", "a c b", 2, "b"),
    ("a b c", "a", 2, "b"),
    ("a", "a b c", 2, "b"),
    ("a a", "a", 2, "a"),
    ("", "a", 1, "a"),
    ("a", "", 1, "a"),
  )

  expect conflict_with_latest(rows_of(sent), rows_of(now)) is some(conflict)
    and conflict.place == place
    and conflict.id == id
}

expect conflict_with_latest([], []) is none
