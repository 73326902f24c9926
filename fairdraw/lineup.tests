import ./helpers { red }

// Each request is a household and its sizes, best first.
fn lineup_of(requests: [(Str, Str)], limit: Limit = 1) -> Lineup {
  var places = List<Place>()
  for at, (household, sizes) in requests {
    entry = Entry {
      id: "{at}",
      address: household,
      payment_token: household,
      choices: sizes.words().map(red),
    }

    places.push(Place { entry, household, weight: 1, status: :waiting })
  }

  Lineup(places, limit)
}

fn Lineup.hand_out_sizes(edit self, quantities: [(Str, Size)]) {
  var items = Map.of(quantities, ((size, quantity)) => (red(size), quantity))
  @hand_out(edit items, items.keys())
}

fn Lineup.offered_sizes(self) -> Text {
  @places.map(place => place.status.offer()?.size else "-").join(" ")
}

test "each entry in turn gets its best choice that's left" {
  var line = lineup_of([("a", "M L"), ("b", "M"), ("c", "XS M L S"), ("d", "L"), ("e", "L")])
  line.hand_out_sizes([("XS", 0), ("S", 1), ("M", 1), ("L", 2)])
  expect line.offered_sizes() == "M - L L -"
}

test "a household stops at its limit" {
  (limit, sizes) = each((1, "- M - - M"), (2, "- M M - M"))
  var line = lineup_of([("a", "S"), ("a", "M"), ("a", "M"), ("a", "M"), ("b", "M")], limit)
  line.hand_out_sizes([("M", 9)])
  expect line.offered_sizes() == sizes
}

test "a later item goes to the first who is waiting, and not to one who has an offer" {
  var line = lineup_of([("a", "M L"), ("a", "M"), ("b", "M"), ("c", "L"), ("d", "M")])
  line.hand_out_sizes([("L", 2)])
  line.hand_out_sizes([("M", 1)])
  expect line.offered_sizes() == "L - M L -"
}
