// How many there are of each size and color, and what has become of them.
import ./lineup { Lineup, Place, offers_to }
import ./releases { Variant, quantity_of }
import ./rounds { Refusal, StockChange }

const max_quantity = 1 << 56  // A release's stock line holds a Size, and this is the largest.

pub data Inventory {
  listed: Map<Variant, Size>,  // The release stocked this many.
  stock: Map<Variant, Size>,   // The rounds have changed it to this.
  free: Map<Variant, Size>,    // This many of those are neither open nor paid.
}

pub spec fn change_to(changes: [StockChange], variant: Variant) -> Int {
  changes.sum(line => if line.size == variant.size and line.color == variant.color {
    line.change
  } else {
    0
  })
}

spec fn Inventory.allows(self, line: StockChange, freed: Map<Variant, Size>) -> Bool {
  variant = line.variant()
  quantity_of(@listed, variant) > 0
    and quantity_of(@free, variant) + quantity_of(freed, variant) + line.change >= 0
    and quantity_of(@stock, variant) + line.change <= max_quantity
}

// How many would be free after a round. Like a plan, it's worked out beside the draw, and has only
// the variants that the round touches.
pub type Recount = Map<Variant, Size>

pub fn Inventory.free_after(self, recount: Recount, variant: Variant) -> Size {
  recount.get(variant) else quantity_of(@free, variant)
}

// Counts in the items that a round frees, and then its changes to the stock.
pub fn Inventory.recount(self, freed: Map<Variant, Size>, changes: [StockChange]) -> Recount {
  proved require every variant: Variant {
    quantity_of(@free, variant) + quantity_of(freed, variant) <= quantity_of(@stock, variant)
  }

  claim succeeds
    == (changes.all_distinct(line => (line.size, line.color))
      and every line in changes { @allows(line, freed) })
  claim if succeeds {
    every variant: Variant {
      @free_after(result, variant)
        == quantity_of(@free, variant) + quantity_of(freed, variant) + change_to(changes, variant)
    }
  }

  claim if succeeds and freed.is_empty() and changes.is_empty() { result.is_empty() }

  @check_changes(changes, freed)
  var recount = Recount()
  for variant, count in freed {
    invariant every each: Variant {
      @free_after(recount, each)
        == quantity_of(@free, each) + if _rest.has(each) { 0 } else { quantity_of(freed, each) }
    }

    recount[variant] = quantity_of(@free, variant) + count
  }

  for done, line in changes {
    invariant every each: Variant {
      @free_after(recount, each)
        == quantity_of(@free, each) + quantity_of(freed, each) + change_to(changes[..done], each)
    }

    variant = line.variant()
    prove change_to(changes[..done], variant) == 0
    recount[variant] = @free_after(recount, variant) + line.change
  }

  recount
}

// Makes the changes that `recount` accepted.
pub fn Inventory.update(edit self, recount: Recount, changes: [StockChange]) {
  proved require @stock.keys() == @listed.keys()
  proved require changes.all_distinct(line => (line.size, line.color))
  proved require every line in changes {
    quantity_of(@listed, line.variant()) > 0
      and 0 <= quantity_of(@stock, line.variant()) + line.change <= max_quantity
  }

  claim identical(@listed, old @listed) and @stock.keys() == @listed.keys()
  claim every variant: Variant {
    quantity_of(@stock, variant) == quantity_of(old @stock, variant) + change_to(changes, variant)
      and quantity_of(@free, variant) == (old self).free_after(recount, variant)
  }

  for variant, count in recount { @free[variant] = count }

  for done, line in changes {
    invariant @stock.keys() == @listed.keys()
    invariant every each: Variant {
      quantity_of(@stock, each) == quantity_of(old @stock, each) + change_to(changes[..done], each)
    }

    add_to(edit @stock, line.variant(), line.change)
  }
}

fn Inventory.check_changes(self, changes: [StockChange], freed: Map<Variant, Size>) {
  claim succeeds
    == (changes.all_distinct(line => (line.size, line.color))
      and every line in changes { @allows(line, freed) })

  var seen = Set<Variant>()
  for done, line in changes {
    invariant every item: Variant {
      seen.has(item) == changes[..done].any(each => each.variant() == item)
    }

    variant = line.variant()
    if quantity_of(@listed, variant) == 0 { fail Refusal.never_stocked(variant) }
    if not seen.add(variant) { fail Refusal.repeated_change(variant) }

    free = quantity_of(@free, variant) + quantity_of(freed, variant)
    if line.change < -free { fail Refusal.too_few_free(variant, free) }
    if line.change > max_quantity - quantity_of(@stock, variant) {
      fail Refusal.too_much_stock(variant)
    }
  }
}

fn add_to(edit items: Map<Variant, Size>, variant: Variant, change: Int) {
  require -quantity_of(items, variant) <= change <= max_quantity - quantity_of(items, variant)

  items[variant] = quantity_of(items, variant) + change
}

pub data StockCount {
  size: Text,
  color: Text,
  stock: Int,  // This is as the rounds have changed it.
  paid: Int,
  open: Int,
  free: Int,
  waiting: Int,  // These entries chose it, and their result is `waiting`.
}

pub spec fn describes(row: StockCount, variant: Variant, quantity: Int, line: Lineup) -> Bool {
  row.size == variant.size
    and row.color == variant.color
    and row.stock == quantity
    and row.paid == line.places.count(place => place.status == :paid(variant))
    and row.open == line.places.count(place => place.status == :offered(variant))
    and row.paid + row.open + row.free == quantity
    and row.waiting == line.places.count(place => waits_for(place, variant, line))
}

spec fn waits_for(place: Place, variant: Variant, line: Lineup) -> Bool {
  place.status is :waiting
    and offers_to(line.places, place.household) < line.limit
    and place.entry.choices.has(variant)
}

pub fn counts_of(stock: Map<Variant, Size>, line: Lineup) -> List<StockCount> {
  claim result.size == stock.size
  claim every at, variant in stock.keys() {
    describes(result[at], variant, quantity_of(stock, variant), line)
  }

  var payments = Map<Variant, Int>(), offers = Map<Variant, Int>(), takers = Map<Variant, Int>()
  for at, place in line.places {
    invariant every item: Variant {
      done = line.places[..at]
      (payments.get(item) else 0) == done.count(each => each.status == :paid(item))
        and (offers.get(item) else 0) == done.count(each => each.status == :offered(item))
        and (takers.get(item) else 0) == done.count(each => waits_for(each, item, line))
    }

    match place.status {
      :paid(variant) => payments.increment(variant)
      :offered(variant) => offers.increment(variant)
      :waiting if line.has_room(place.household) => count_once(edit takers, place.entry.choices)
      else => {}
    }
  }

  stock.keys().map(variant => {
    paid = payments.get(variant) else 0
    open = offers.get(variant) else 0
    StockCount {
      size: variant.size,
      color: variant.color,
      stock: stock[variant],
      paid,
      open,
      free: stock[variant] - paid - open,
      waiting: takers.get(variant) else 0,
    }
  })
}

// An entry may have repeated a choice.
fn count_once(edit counts: Map<Variant, Int>, choices: [Variant]) {
  proved require every _, count in counts { count < Int.max_value() }
  claim every item: Variant {
    (counts.get(item) else 0) == ((old counts).get(item) else 0) + Int(choices.has(item))
  }

  for choice in Set.of(choices) { counts.increment(choice) }
}
