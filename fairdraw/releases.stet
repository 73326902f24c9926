// What a shop supplies for one release, and the checks on it.
import json { Json }
import ./history { PastRelease }
import ./households { Link }

pub data Variant is Json { size: Text, color: Text }
pub data Stock { size: Text, color: Text, quantity: Size }

// A request for one item. Its first choice is the one that it wants most.
pub data Entry { id: Text, address: Text, payment_token: Text, choices: List<Variant> }

pub type Limit = Int where it >= 1, "must be at least 1"
pub type Seed = Text where not it.is_blank(), "can't be blank"

pub data Release is Json {
  number: Int,  // A later release has a higher number.
  seed: Seed,
  stock: List<Stock>,
  entries: List<Entry>,
  household_limit: Limit = 1,
  recent_releases: Size = 5,  // This many past releases count toward a weight.
}

// A mistake in the shop's own data, which stops the draw.
pub type Problem =
  | repeated_entry(Text)
  | repeated_variant(Variant)
  | repeated_release(Int)
  | release_not_past(Int)
  | unchosen_stock(Variant)  // It may be mistyped, since some entry's choice isn't listed.

// A fault in one entry, which keeps only that entry from an offer.
pub table Fault     | message: Str {
  no_address        | "no address"
  no_payment_token  | "no payment token"
  no_stocked_choice | "none of its choices was stocked"
}

Variant is Shown {
  fn text(self) -> Text { "{@size} {@color}" }
}

Problem is Shown {
  fn text(self) -> Text {
    match self {
      :repeated_entry(id) => "two entries have the id {id}"
      :repeated_variant(variant) => "the stock lists {variant} twice"
      :repeated_release(number) => "past release {number} is given twice"
      :release_not_past(number) => "past release {number} doesn't come before this one"
      :unchosen_stock(variant) => {
        advice = "correct its spelling, or list it as 0 if nobody wants it"
        "an entry chose what the stock doesn't list, and none chose {variant}: {advice}"
      }
    }
  }
}

fn Stock.variant(self) -> Variant { Variant { size: @size, color: @color } }

internal fn Entry.links(self) -> List<Link> { households.links_of(@address, @payment_token) }

// The entry chose `better`, and named it before it ever named `variant`.
internal spec fn Entry.prefers(self, better: Variant, variant: Variant) -> Bool {
  any rank, choice in @choices { choice == better and not @choices[..rank + 1].has(variant) }
}

// An entry that could never have won is ineligible, so that it earns its household no loss. It
// still shares a loss that another of the household's entries earns.
internal fn Entry.fault(self, stock: Map<Variant, Size>) -> Fault? {
  claim if result is some(fault) { @has_fault(fault, stock) }
  claim if result is none {
    every fault: Fault { not @has_fault(fault, stock) }
  }

  links = @links()
  if not links.any(link => link is :address(_)) { return :no_address }
  if not links.any(link => link is :payment_token(_)) { return :no_payment_token }
  if not @choices.any(choice => quantity_of(stock, choice) > 0) { return :no_stocked_choice }
  none
}

internal spec fn Entry.has_fault(self, fault: Fault, stock: Map<Variant, Size>) -> Bool {
  opaque
  match fault {
    :no_address => not households.is_address(@address)
    :no_payment_token => not households.is_token(@payment_token)
    :no_stocked_choice => every choice in @choices { quantity_of(stock, choice) == 0 }
  }
}

pub spec fn is_valid(release: Release, past: [PastRelease]) -> Bool {
  release.entries.all_distinct(entry => entry.id)
    and release.stock.all_distinct(line => (line.size, line.color))
    and past.all_distinct(earlier => earlier.number)
    and past.all(earlier => earlier.number < release.number)
    and is_spelled_alike(release.stock, release.entries)
}

pub fn quantity_of(items: Map<Variant, Size>, variant: Variant) -> Size {
  items.get(variant) else 0
}

pub fn stock_by_variant(stock: [Stock]) -> Map<Variant, Size> {
  claim succeeds == stock.all_distinct(line => (line.size, line.color))
  claim if succeeds {
    every variant: Variant {
      quantity_of(result, variant) == listed_quantity(stock, variant)
    }
  }

  claim if succeeds { result.keys() == stock.map(line => line.variant()) }

  var quantities = Map<Variant, Size>()
  for at, line in stock {
    invariant every variant: Variant {
      quantity_of(quantities, variant) == listed_quantity(stock[..at], variant)
    }

    invariant quantities.keys() == stock[..at].map(each => each.variant())

    if quantities.has(line.variant()) { fail Problem.repeated_variant(line.variant()) }
    quantities[line.variant()] = line.quantity
  }

  quantities
}

pub spec fn listed_quantity(stock: [Stock], variant: Variant) -> Int {
  stock.sum(line => if line.size == variant.size and line.color == variant.color {
    line.quantity
  } else {
    0
  })
}

// The rest of the draw sees only this order, and never the one that the entries came in.
pub fn sorted_by_id(entries: [Entry]) -> List<Entry> {
  claim succeeds == entries.all_distinct(entry => entry.id)
  claim if succeeds {
    is_permutation(result, entries) and result.all_distinct(entry => entry.id)
  }

  claim if succeeds {
    every at in 1..result.size { result[at - 1].id < result[at].id }
  }

  var sorted = copy entries
  sorted.sort_with((a, b) => a.id < b.id)
  proof permutation_distinct(sorted, entries, entry => entry.id)
  for at in 1..sorted.size {
    if sorted[at - 1].id == sorted[at].id { fail Problem.repeated_entry(sorted[at].id) }
  }

  sorted
}

// A release that was given twice would count its losses twice.
pub fn check_past(past: [PastRelease], number: Int) {
  claim succeeds
    == (past.all_distinct(release => release.number)
      and past.all(release => release.number < number))

  var seen = Set<Int>()
  for release in past {
    if release.number >= number { fail Problem.release_not_past(release.number) }
    if not seen.add(release.number) { fail Problem.repeated_release(release.number) }
  }
}

// Someone chose each thing that's in stock, or else the stock lists all that anyone chose. So no
// item sits unwanted while a customer asks for it under another spelling.
pub spec fn is_spelled_alike(stock: [Stock], entries: [Entry]) -> Bool {
  opaque
  (every line in stock { line.quantity == 0 or is_chosen(line, entries) })
    or every entry in entries {
      every choice in entry.choices { is_listed(choice, stock) }
    }
}

spec fn is_chosen(line: Stock, entries: [Entry]) -> Bool {
  any entry in entries {
    entry.choices.has(Variant { size: line.size, color: line.color })
  }
}

spec fn is_listed(choice: Variant, stock: [Stock]) -> Bool {
  any line in stock { line.size == choice.size and line.color == choice.color }
}

pub fn check_spelling(stock: [Stock], entries: [Entry]) {
  claim succeeds == is_spelled_alike(stock, entries)

  var chosen = Set<Variant>()
  for done, entry in entries {
    invariant every item: Variant {
      chosen.has(item) == entries[..done].any(each => each.choices.has(item))
    }

    chosen.extend(entry.choices)
  }

  if Set.of(stock.map(line => line.variant())).has_all(chosen) { return }
  for line in stock {
    if line.quantity > 0 and not chosen.has(line.variant()) {
      fail Problem.unchosen_stock(line.variant())
    }
  }
}
