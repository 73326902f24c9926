// This number was worked out by Python's hmac module.
expect Lottery { seed: "seed", number: 7 }.ticket("entry:ann") == 0x769984642b81bf8a

// Counts how often each order comes up, over 6,000 seeds.
fn tally(ids: List<Text>, household_of: List<Size>, weights: List<Int>) -> Map<Text, Int> {
  var counts = Map<Text, Int>()
  for seed in 0..6000 {
    order = Lottery { seed: "{seed}", number: 1 }.order(ids, household_of, weights)
    counts.increment(order.map(entry => ids[entry]).join(""))
  }

  counts
}

// Allows three standard deviations, of which the square root is an upper bound.
fn is_near(count: Int, expected: Int) -> Bool { (count - expected).abs() <= 3 * expected.isqrt() }

test "a household's chance of coming next is its share of the weight that's left" {
  counts = tally(["a", "b", "c"], [0, 1, 2], [1, 2, 3])

  // For example, "cba" has a chance of 3/6 * 2/3.
  for (order, expected) in [
    ("abc", 400),
    ("acb", 600),
    ("bac", 500),
    ("bca", 1500),
    ("cab", 1000),
    ("cba", 2000),
  ] {
    expect is_near(counts[order], expected)
  }
}

test "three entries have the odds of one, stay together, and are equal among themselves" {
  counts = tally(["a", "b", "c", "z"], [0, 0, 0, 3], [1, 1, 1, 1])
  expect counts.size == 12
  for order, count in counts {
    expect order.starts_with("z") or order.ends_with("z")
    expect is_near(count, 500)
  }
}

test "a seed that's used again gives another order" {
  ids = List.filled_by(20, at => "e{at}")
  household_of = List.filled_by(20, at => Size(at))
  weights = List.filled(20, 1)
  expect Lottery { seed: "s", number: 1 }.order(ids, household_of, weights)
    != Lottery { seed: "s", number: 2 }.order(ids, household_of, weights)
}

type Weight = Int where 1 <= it <= 6

test "one more loss never moves a household back" (
  lottery: Lottery,
  a: Weight,
  b: Weight,
  c: Weight,
) {
  before = lottery.order(["a", "b", "c"], [0, 1, 2], [a, b, c])
  after = lottery.order(["a", "b", "c"], [0, 1, 2], [a, b + 1, c])
  expect before.find(1) is some(was) and after.find(1) is some(now) and now <= was
}
