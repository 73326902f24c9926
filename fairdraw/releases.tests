import ./helpers { red }

fn entry_with(id: Str) -> Entry {
  Entry { id, address: "1 Elm St", payment_token: "tok", choices: [red("M")] }
}

test "an entry needs an address, a token and one choice that was stocked" {
  stock = stock_by_variant([
    Stock { size: "M", color: "red", quantity: 1 },
    Stock { size: "L", color: "red", quantity: 0 },
  ])

  good = entry_with("a")
  expect good.fault(stock) is none
  expect Entry { ..good, choices: [red("XS"), red("L"), red("M")] }.fault(stock) is none
  expect Entry { ..good, choices: [red("XS"), red("L")] }.fault(stock) == :no_stocked_choice
  expect Entry { ..good, choices: [] }.fault(stock) == :no_stocked_choice
  expect Entry { ..good, address: " - " }.fault(stock) == :no_address
  expect Entry { ..good, payment_token: " " }.fault(stock) == :no_payment_token
}

test "a variant can't be listed twice" {
  line = Stock { size: "M", color: "red", quantity: each(0, 1) }
  expect stock_by_variant([line, line]) fails :repeated_variant(Variant { size: "M", color: "red" })
}

test "entries are sorted by id, and can't share one" {
  expect sorted_by_id(["b", "c", "a"].map(entry_with)).map(entry => entry.id).join("") == "abc"
  expect sorted_by_id(["b", "a", "b"].map(entry_with)) fails :repeated_entry("b")
}

test "each past release is given once, and comes before this one" {
  past = [2, 1, 2].map(number => PastRelease { number, results: [] })
  check_past(past[..2], 3)
  expect check_past(past, 3) fails :repeated_release(2)
  expect check_past(past[..2], 2) fails :release_not_past(2)
}
