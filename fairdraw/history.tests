fn past(number: Int, results: [(Str, Str, Outcome)]) -> PastRelease {
  PastRelease {
    number,
    results: results.map(((address, payment_token, outcome)) => PastResult {
      address,
      payment_token,
      outcome,
    }),
  }
}

fn weights_of(releases: [PastRelease], entries: [(Str, Str)], count: Size = 5) -> List<Int> {
  links = entries.map(((address, token)) => households.links_of(address, token))
  History(releases, count).weights(links, households.group(links))
}

test "each lost release adds 1, and follows a move or a new card" {
  releases = [past(1, [("1 Elm St", "x", :lost)]), past(2, [("1 elm st.", "x", :lost)])]
  expect weights_of(releases, [("1 Elm St", "y"), ("2 Oak St", "x"), ("3 Ash St", "z")])
    == [3, 3, 1]
}

test "an offer clears the losses before it, in whatever order the releases are given" {
  releases = [
    past(3, [("a", "x", :lost)]),
    past(1, [("a", "x", :lost)]),
    past(2, [("a", "y", :offered)]),
  ]

  expect weights_of(releases, [("a", "x")]) == [2]
}

test "sitting out or being ineligible neither adds a loss nor clears one" {
  releases = [past(1, [("a", "x", :lost)]), past(2, []), past(3, [("a", "x", :ineligible)])]
  expect weights_of(releases, [("a", "x")]) == [2]
}

test "only the most recent releases count" {
  releases = [past(1, [("a", "x", :lost)]), past(2, []), past(3, [("a", "x", :lost)])]
  (count, weight) = each((0, 1), (1, 2), (2, 2), (3, 3), (4, 3))
  expect weights_of(releases, [("a", "x")], count) == [weight]
}

test "many losing entries in one release are one loss" {
  releases = [past(1, [("a", "x", :lost), ("a", "y", :lost), ("b", "x", :lost)])]
  expect weights_of(releases, [("a", "x")]) == [2]
}

test "a winner's spare entries aren't losses" {
  releases = [past(1, [("a", "x", :offered), ("a", "y", :lost), ("b", "y", :lost)])]
  expect weights_of(releases, [("b", "y")]) == [1]
}

test "an extra entry on an unlucky friend's card adds nothing" {
  releases = [past(1, [("b", "friend", :lost)])]
  expect weights_of(releases, [("a", "x"), ("a", "friend")]) == [1, 1]
}
