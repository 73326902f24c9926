// How many there are of each size and color, and what has become of them.
import ./lineup { Lineup }
import ./releases { Variant, quantity_of }
import ./rounds { Refusal, StockChange }

const max_quantity = 1 << 56  // A release's stock line holds a Size, and this is the largest.

pub data Inventory {
  listed: Map<Variant, Size>,  // The release stocked this many.
  stock: Map<Variant, Size>,   // The rounds have changed it to this.
  free: Map<Variant, Size>,    // This many of those are neither open nor paid.
}

// Takes back the items that a round frees, and then makes its changes to the stock.
pub fn Inventory.update(edit self, freed: Map<Variant, Size>, changes: [StockChange]) {
  @check_changes(changes, freed)
  for variant, count in freed { add_to(edit @free, variant, count) }
  for line in changes {
    add_to(edit @stock, line.variant(), line.change)
    add_to(edit @free, line.variant(), line.change)
  }
}

fn Inventory.check_changes(self, changes: [StockChange], freed: Map<Variant, Size>) {
  var seen = Set<Variant>()
  for line in changes {
    variant = line.variant()
    if quantity_of(@listed, variant) == 0 { fail Refusal.never_stocked(variant) }
    if not seen.add(variant) { fail Refusal.repeated_change(variant) }

    free = quantity_of(@free, variant) + quantity_of(freed, variant)
    if line.change < -free { fail Refusal.too_few_free(variant, free) }
    if line.change > max_quantity - quantity_of(@stock, variant) {
      fail Refusal.too_much_stock(variant)
    }
  }
}

fn add_to(edit items: Map<Variant, Size>, variant: Variant, change: Int) {
  items[variant] = quantity_of(items, variant) + change
}

pub data StockCount {
  size: Text,
  color: Text,
  stock: Int,  // This is as the rounds have changed it.
  paid: Int,
  open: Int,
  free: Int,
  waiting: Int,  // These entries chose it, and their result is `waiting`.
}

pub fn counts_of(stock: Map<Variant, Size>, line: Lineup) -> List<StockCount> {
  var payments = Map<Variant, Int>(), offers = Map<Variant, Int>(), takers = Map<Variant, Int>()
  for place in line.places {
    match place.status {
      :paid(variant) => payments.increment(variant)
      :offered(variant) => offers.increment(variant)
      :waiting if line.has_room(place.household) => count_once(edit takers, place.entry.choices)
      else => {}
    }
  }

  stock.keys().map(variant => {
    paid = payments.get(variant) else 0
    open = offers.get(variant) else 0
    StockCount {
      size: variant.size,
      color: variant.color,
      stock: stock[variant],
      paid,
      open,
      free: stock[variant] - paid - open,
      waiting: takers.get(variant) else 0,
    }
  })
}

// An entry may have repeated a choice.
fn count_once(edit counts: Map<Variant, Int>, choices: [Variant]) {
  for choice in Set.of(choices) { counts.increment(choice) }
}
