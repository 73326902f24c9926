// How many there are of each size and color, and what has become of them.
import ./lineup { Lineup }
import ./releases { Variant }

pub data StockCount {
  size: Text,
  color: Text,
  stock: Int,
  paid: Int,
  open: Int,
  free: Int,
  waiting: Int,  // These entries chose it, and their result is `waiting`.
}

pub fn counts_of(stock: Map<Variant, Size>, line: Lineup) -> List<StockCount> {
  var payments = Map<Variant, Int>(), offers = Map<Variant, Int>(), takers = Map<Variant, Int>()
  for place in line.places {
    match place.status {
      :paid(variant) => payments.increment(variant)
      :offered(variant) => offers.increment(variant)
      :waiting if line.has_room(place.household) => count_once(edit takers, place.entry.choices)
      else => {}
    }
  }

  stock.keys().map(variant => {
    paid = payments.get(variant) else 0
    open = offers.get(variant) else 0
    StockCount {
      size: variant.size,
      color: variant.color,
      stock: stock[variant],
      paid,
      open,
      free: stock[variant] - paid - open,
      waiting: takers.get(variant) else 0,
    }
  })
}

// An entry may have repeated a choice.
fn count_once(edit counts: Map<Variant, Int>, choices: [Variant]) {
  for choice in Set.of(choices) { counts.increment(choice) }
}
