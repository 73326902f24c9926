// How many there are of each size and color, and what has become of them.
import ./lineup { Lineup, Place, offers_to }
import ./releases { Variant, quantity_of }

// A release's stock line holds a Size, and this is the largest.
pub const max_quantity = 1 << 56

pub data Inventory {
  listed: Map<Variant, Size>,  // The release stocked this many.
  stock: Map<Variant, Size>,   // The rounds have changed it to this.
  free: Map<Variant, Size>,    // This many of those are neither open nor paid.
}

// `change` is added to the stock, so a negative one writes items off.
pub data StockChange { size: Text, color: Text, change: Int }

internal fn StockChange.variant(self) -> Variant { Variant { size: @size, color: @color } }

pub spec fn change_to(changes: [StockChange], variant: Variant) -> Int {
  changes.sum(line => if line.size == variant.size and line.color == variant.color {
    line.change
  } else {
    0
  })
}

// Sets how many of these variants are free, and makes changes to the stock that have been checked.
pub fn Inventory.update(edit self, free: Map<Variant, Size>, changes: [StockChange]) {
  proved require @stock.keys() == @listed.keys()
  proved require changes.all_distinct(line => (line.size, line.color))
  proved require every line in changes {
    quantity_of(@listed, line.variant()) > 0
      and 0 <= quantity_of(@stock, line.variant()) + line.change <= max_quantity
  }

  claim identical(@listed, old @listed) and @stock.keys() == @listed.keys()
  claim every variant: Variant {
    quantity_of(@stock, variant) == quantity_of(old @stock, variant) + change_to(changes, variant)
      and quantity_of(@free, variant) == (free.get(variant) else quantity_of(old @free, variant))
  }

  for variant, count in free { @free[variant] = count }

  for done, line in changes {
    invariant @stock.keys() == @listed.keys()
    invariant every each: Variant {
      quantity_of(@stock, each) == quantity_of(old @stock, each) + change_to(changes[..done], each)
    }

    add_to(edit @stock, line.variant(), line.change)
  }
}

fn add_to(edit items: Map<Variant, Size>, variant: Variant, change: Int) {
  require -quantity_of(items, variant) <= change <= max_quantity - quantity_of(items, variant)

  items[variant] = quantity_of(items, variant) + change
}

pub data StockCount {
  size: Text,
  color: Text,
  stock: Int,  // This is as the rounds have changed it.
  paid: Int,
  open: Int,
  free: Int,
  waiting: Int,  // These entries chose it, and their result is `waiting`.
}

pub spec fn describes(row: StockCount, variant: Variant, quantity: Int, line: Lineup) -> Bool {
  row.size == variant.size
    and row.color == variant.color
    and row.stock == quantity
    and row.paid == line.places.count(place => place.status == :paid(variant))
    and row.open == line.places.count(place => place.status == :offered(variant))
    and row.paid + row.open + row.free == quantity
    and row.waiting == line.places.count(place => waits_for(place, variant, line))
}

spec fn waits_for(place: Place, variant: Variant, line: Lineup) -> Bool {
  place.status is :waiting
    and offers_to(line.places, place.household) < line.limit
    and place.entry.choices.has(variant)
}

pub fn counts_of(stock: Map<Variant, Size>, line: Lineup) -> List<StockCount> {
  claim result.size == stock.size
  claim every at, variant in stock.keys() {
    describes(result[at], variant, quantity_of(stock, variant), line)
  }

  var payments = Map<Variant, Int>(), offers = Map<Variant, Int>(), takers = Map<Variant, Int>()
  for at, place in line.places {
    invariant every item: Variant {
      done = line.places[..at]
      (payments.get(item) else 0) == done.count(each => each.status == :paid(item))
        and (offers.get(item) else 0) == done.count(each => each.status == :offered(item))
        and (takers.get(item) else 0) == done.count(each => waits_for(each, item, line))
    }

    match place.status {
      :paid(variant) => payments.increment(variant)
      :offered(variant) => offers.increment(variant)
      :waiting if line.has_room(place.household) => count_once(edit takers, place.entry.choices)
      else => {}
    }
  }

  stock.keys().map(variant => {
    paid = payments.get(variant) else 0
    open = offers.get(variant) else 0
    StockCount {
      size: variant.size,
      color: variant.color,
      stock: stock[variant],
      paid,
      open,
      free: stock[variant] - paid - open,
      waiting: takers.get(variant) else 0,
    }
  })
}

// An entry may have repeated a choice.
fn count_once(edit counts: Map<Variant, Int>, choices: [Variant]) {
  proved require every _, count in counts { count < Int.max_value() }
  claim every item: Variant {
    (counts.get(item) else 0) == ((old counts).get(item) else 0) + Int(choices.has(item))
  }

  for choice in Set.of(choices) { counts.increment(choice) }
}
