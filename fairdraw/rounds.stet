// The news that a shop gives a draw once offers are out, and what it means for each entry.
import json { Json }
import ./lineup { Place, Status }
import ./releases { Variant, quantity_of }

// Its lists are applied in this order, and only then are the free items offered.
pub data Round is Json {
  paid: List<Text> = [],      // These entries paid for their open offers.
  unpaid: List<Text> = [],    // Their time to pay ran out.
  refunded: List<Text> = [],  // They had paid, in this round or an earlier one.
  struck: List<Text> = [],    // Each one's whole household is struck out.
  stock: List<StockChange> = [],
}

// `change` is added to the stock, so a negative one writes items off.
pub data StockChange { size: Text, color: Text, change: Int }

internal fn StockChange.variant(self) -> Variant { Variant { size: @size, color: @color } }

// Why a round was refused. A Text is an entry's id.
pub type Refusal =
  | unknown_entry(Text)
  | no_open_offer(Text)
  | no_payment(Text)
  | never_stocked(Variant)
  | repeated_change(Variant)
  | too_few_free(variant: Variant, free: Int)
  | too_much_stock(Variant)

Refusal is Shown {
  fn text(self) -> Text {
    match self {
      :unknown_entry(id) => "no entry has the id {id}"
      :no_open_offer(id) => "entry {id} has no open offer"
      :no_payment(id) => "entry {id} has no payment to refund"
      :never_stocked(variant) => "the release didn't stock any {variant}"
      :repeated_change(variant) => "the stock of {variant} is changed twice"
      :too_few_free(variant, free) =>
        "that would leave fewer {variant} than are open or paid: {free} could be written off"
      :too_much_stock(variant) => "that would be more {variant} than a release can stock"
    }
  }
}

pub spec fn has_open_offer(places: [Place], id: Str) -> Bool {
  any place in places { place.entry.id == id and place.status is :offered(_) }
}

// What a round would do to the entries. It's worked out beside the draw, so that a round can be
// refused at its last step with nothing to undo, and without the cost of copying the draw.
pub data Plan {
  statuses: Map<Size, Status> = Map(),  // It has only the places that change.
  struck: Set<Text> = Set(),            // These households weren't struck out before.
}

pub fn Plan.new(
  round: Round,
  places: [Place],
  positions: Map<Text, Size>,
  struck_before: Set<Text>,
) -> Plan {
  var plan = Plan {}
  plan.pay(round.paid, places, positions)
  plan.lapse(round.unpaid, places, positions)
  plan.refund(round.refunded, places, positions)
  plan.strike(round.struck, places, positions, struck_before)
  plan
}

fn Plan.pay(edit self, ids: [Text], places: [Place], positions: Map<Text, Size>) {
  for id in ids {
    at = position_of(id, positions)
    :offered(variant) = @status_at(at, places) else fail Refusal.no_open_offer(id)
    @statuses[at] = :paid(variant)
  }
}

fn Plan.lapse(edit self, ids: [Text], places: [Place], positions: Map<Text, Size>) {
  for id in ids {
    at = position_of(id, positions)
    if @statuses.get(at) is some(:unpaid(_)) { continue }
    :offered(variant) = @status_at(at, places) else fail Refusal.no_open_offer(id)
    @statuses[at] = :unpaid(variant)
  }
}

fn Plan.refund(edit self, ids: [Text], places: [Place], positions: Map<Text, Size>) {
  for id in ids {
    at = position_of(id, positions)
    if @statuses.get(at) is some(:refunded(_)) { continue }
    :paid(variant) = @status_at(at, places) else fail Refusal.no_payment(id)
    @statuses[at] = :refunded(variant)
  }
}

fn Plan.strike(
  edit self,
  ids: [Text],
  places: [Place],
  positions: Map<Text, Size>,
  struck_before: Set<Text>,
) {
  for id in ids {
    at = position_of(id, positions)

    // The shop may name all of a reseller's many entries, so each household is visited only once.
    household = places[at].household
    if struck_before.has(household) or not @struck.add(household) { continue }
    @strike_household(at, places)
  }
}

// A household's entries are next to each other in the order.
fn Plan.strike_household(edit self, named: Size, places: [Place]) {
  require named < places.size

  household = places[named].household
  var first = named
  while first > 0 and places[first - 1].household == household { first -= 1 }
  for at in first..places.size {
    if places[at].household != household { break }
    match @status_at(at, places) {
      :offered(variant) => @statuses[at] = :withdrawn(variant)
      :waiting => @statuses[at] = :struck_out
      else => {}
    }
  }
}

fn position_of(id: Str, positions: Map<Text, Size>) -> Size {
  positions.get(id) else fail Refusal.unknown_entry(id)
}

fn Plan.status_at(self, at: Size, places: [Place]) -> Status {
  require at < places.size

  @statuses.get(at) else places[at].status
}

// Counts the items that would be free again.
pub fn Plan.freed(self) -> Map<Variant, Size> {
  var freed = Map<Variant, Size>()
  for _, status in @statuses {
    if status is :unpaid(variant) | :refunded(variant) | :withdrawn(variant) {
      freed[variant] = quantity_of(freed, variant) + 1
    }
  }

  freed
}
