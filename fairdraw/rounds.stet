// What a shop tells a draw once offers are out, and the rules for it: which rounds are allowed, and
// what each does. The rules are only for claims. planning.stet has the code that they check.
import json { Json }
import ./inventory { Inventory, StockChange }
import ./lineup { Place, Status, held }
import ./releases { Variant, quantity_of }

// Its lists are applied in this order, and only then are the free items offered.
pub data Round is Json {
  paid: List<Text> = [],      // These entries paid for their open offers.
  unpaid: List<Text> = [],    // Their time to pay ran out.
  refunded: List<Text> = [],  // They had paid, in this round or an earlier one.
  struck: List<Text> = [],    // Each one's whole household is struck out.
  stock: List<StockChange> = [],
  late: List<Text> = [],  // They were listed as unpaid, and have paid after all.
}

// Why a round was refused. A Text is an entry's id.
pub type Refusal =
  | unknown_entry(Text)
  | no_open_offer(Text)
  | no_payment(Text)
  | never_stocked(Variant)
  | repeated_change(Variant)
  | too_few_free(variant: Variant, free: Int)
  | too_much_stock(Variant)
  | not_unpaid(Text)
  | household_struck(Text)
  | none_free(id: Text, variant: Variant)

Refusal is Shown {
  fn text(self) -> Text {
    match self {
      :unknown_entry(id) => "no entry has the id {id}"
      :no_open_offer(id) => "entry {id} has no open offer"
      :no_payment(id) => "entry {id} has no payment to refund"
      :never_stocked(variant) => "the release didn't stock any {variant}"
      :repeated_change(variant) => "the stock of {variant} is changed twice"
      :too_few_free(variant, free) =>
        "that would leave fewer {variant} than are open or paid: {free} could be written off"
      :too_much_stock(variant) => "that would be more {variant} than a release can stock"
      :not_unpaid(id) => "entry {id} can't pay late: its result isn't \"didn't pay\""
      :household_struck(id) => "entry {id} can't pay late: its household was struck out"
      :none_free(id, variant) => "entry {id} can't pay late: no {variant} is free"
    }
  }
}

// The draw accepts exactly these rounds. `struck_before` has the households that earlier ones
// struck out.
pub spec fn is_allowed(
  round: Round,
  places: [Place],
  struck_before: Set<Text>,
  items: Inventory,
) -> Bool {
  before_late = after_first_four_lists(round, places)
  can_pay(round.paid, places)
    and (every id in round.unpaid { can_lapse(id, round.paid, places) })
    and (every id in round.refunded { can_refund(id, round.paid, places) })
    and (every id in round.struck { is_entered(id, places) })
    and can_change_stock(round.stock, items, before_late)
    and (every id in round.late { can_pay_late(id, round, before_late, struck_before) })
    and has_enough_stock(round.stock, items, after_late(round.late, before_late))
}

pub spec fn has_open_offer(places: [Place], id: Str) -> Bool {
  any place in places { place.entry.id == id and place.status is :offered(_) }
}

pub spec fn can_pay(ids: [Text], places: [Place]) -> Bool {
  every at, id in ids { has_open_offer(places, id) and not ids[..at].has(id) }
}

pub spec fn can_lapse(id: Text, paid: [Text], places: [Place]) -> Bool {
  has_open_offer(places, id) and not paid.has(id)
}

pub spec fn can_refund(id: Text, paid: [Text], places: [Place]) -> Bool {
  any place in places {
    place.entry.id == id
      and (place.status is :paid(_) or (place.status is :offered(_) and paid.has(id)))
  }
}

pub spec fn is_entered(id: Text, places: [Place]) -> Bool {
  any place in places { place.entry.id == id }
}

// Each change is to a different variant that the release stocked. It leaves enough for its offers,
// and no more than a release can list.
pub spec fn can_change_stock(changes: [StockChange], items: Inventory, places: [Place]) -> Bool {
  changes.all_distinct(line => (line.size, line.color)) and every line in changes {
    variant = Variant { size: line.size, color: line.color }
    quantity_of(items.listed, variant) > 0
      and held(places, variant) <= quantity_of(items.stock, variant) + line.change <= 1 << 56
  }
}

// The entry didn't pay, and its household wasn't struck out in this round or an earlier one.
pub spec fn can_pay_late(
  id: Text,
  round: Round,
  before_late: [Place],
  struck_before: Set<Text>,
) -> Bool {
  any place in before_late {
    place.entry.id == id
      and place.status is :unpaid(_)
      and not struck_before.has(place.household)
      and not lists_household(round.struck, place.household, before_late)
  }
}

pub spec fn has_enough_stock(changes: [StockChange], items: Inventory, places: [Place]) -> Bool {
  every variant: Variant {
    held(places, variant)
      <= quantity_of(items.stock, variant) + inventory.change_to(changes, variant)
  }
}

// What an allowed round makes of the places, before any free item is offered.
pub spec fn after_all_lists(round: Round, places: [Place]) -> [Place] {
  after_late(round.late, after_first_four_lists(round, places))
}

// What `paid`, `unpaid`, `refunded` and `struck` make of the places.
pub spec fn after_first_four_lists(round: Round, places: [Place]) -> [Place] {
  places.map(place => {
    is_struck = lists_household(round.struck, place.household, places)
    Place {
      ..place,
      status: status_after(place, round.paid, round.unpaid, round.refunded, is_struck),
    }
  })
}

pub spec fn status_after(
  place: Place,
  paid: [Text],
  unpaid: [Text],
  refunded: [Text],
  is_struck: Bool,
) -> Status {
  id = place.entry.id
  match place.status {
    :offered(item) if paid.has(id) => if refunded.has(id) { :refunded(item) } else { :paid(item) }
    :offered(item) if unpaid.has(id) => :unpaid(item)
    :offered(item) if is_struck => :withdrawn(item)
    :paid(item) if refunded.has(id) => :refunded(item)
    :waiting if is_struck => :struck_out
    else => place.status
  }
}

// What `late` makes of the places.
pub spec fn after_late(ids: [Text], places: [Place]) -> [Place] {
  places.map(place => match place.status {
    :unpaid(item) if ids.has(place.entry.id) => Place { ..place, status: :paid(item) }
    else => place
  })
}

// One of these ids is that of an entry in the household.
pub spec fn lists_household(ids: [Text], household: Text, places: [Place]) -> Bool {
  any place in places { place.household == household and ids.has(place.entry.id) }
}
