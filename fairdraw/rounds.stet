// The news that a shop gives a draw once offers are out, and what it means for each entry.
import json { Json }
import ./lineup { Place, Status }
import ./releases { Variant }

// Its lists are applied in this order, and only then are the free items offered.
pub data Round is Json {
  paid: List<Text> = [],      // These entries paid for their open offers.
  unpaid: List<Text> = [],    // Their time to pay ran out.
  refunded: List<Text> = [],  // They had paid, in this round or an earlier one.
  struck: List<Text> = [],    // Each one's whole household is struck out.
  stock: List<StockChange> = [],
  late: List<Text> = [],  // They were listed as unpaid, and have paid after all.
}

// `change` is added to the stock, so a negative one writes items off.
pub data StockChange { size: Text, color: Text, change: Int }

internal fn StockChange.variant(self) -> Variant { Variant { size: @size, color: @color } }

// Why a round was refused. A Text is an entry's id.
pub type Refusal =
  | unknown_entry(Text)
  | no_open_offer(Text)
  | no_payment(Text)
  | never_stocked(Variant)
  | repeated_change(Variant)
  | too_few_free(variant: Variant, free: Int)
  | too_much_stock(Variant)
  | not_unpaid(Text)
  | household_struck(Text)
  | none_free(id: Text, variant: Variant)

Refusal is Shown {
  fn text(self) -> Text {
    match self {
      :unknown_entry(id) => "no entry has the id {id}"
      :no_open_offer(id) => "entry {id} has no open offer"
      :no_payment(id) => "entry {id} has no payment to refund"
      :never_stocked(variant) => "the release didn't stock any {variant}"
      :repeated_change(variant) => "the stock of {variant} is changed twice"
      :too_few_free(variant, free) =>
        "that would leave fewer {variant} than are open or paid: {free} could be written off"
      :too_much_stock(variant) => "that would be more {variant} than a release can stock"
      :not_unpaid(id) => "entry {id} can't pay late: its result isn't \"didn't pay\""
      :household_struck(id) => "entry {id} can't pay late: its household was struck out"
      :none_free(id, variant) => "entry {id} can't pay late: no {variant} is free"
    }
  }
}

pub spec fn has_open_offer(places: [Place], id: Str) -> Bool {
  any place in places { place.entry.id == id and place.status is :offered(_) }
}

// One of these ids is that of an entry in the household.
pub spec fn names(ids: [Text], household: Text, places: [Place]) -> Bool {
  any place in places { place.household == household and ids.has(place.entry.id) }
}

// Every id in the round's first four lists may be in the list that it's in.
pub spec fn has_sound_ids(round: Round, places: [Place]) -> Bool {
  can_pay(round.paid, places)
    and (every id in round.unpaid { can_lapse(id, round.paid, places) })
    and (every id in round.refunded { can_refund(id, round.paid, places) })
    and every id in round.struck { is_entered(id, places) }
}

pub spec fn can_pay(ids: [Text], places: [Place]) -> Bool {
  every at, id in ids { has_open_offer(places, id) and not ids[..at].has(id) }
}

pub spec fn can_lapse(id: Text, paid: [Text], places: [Place]) -> Bool {
  has_open_offer(places, id) and not paid.has(id)
}

pub spec fn can_refund(id: Text, paid: [Text], places: [Place]) -> Bool {
  any place in places {
    place.entry.id == id
      and (place.status is :paid(_) or (place.status is :offered(_) and paid.has(id)))
  }
}

pub spec fn is_entered(id: Text, places: [Place]) -> Bool {
  any place in places { place.entry.id == id }
}

// What a round's news makes of the places, before its late payments.
pub spec fn after_news(round: Round, places: [Place]) -> [Place] {
  places.map(place => {
    is_struck = names(round.struck, place.household, places)
    Place {
      ..place,
      status: status_after(place, round.paid, round.unpaid, round.refunded, is_struck),
    }
  })
}

pub spec fn status_after(
  place: Place,
  paid: [Text],
  unpaid: [Text],
  refunded: [Text],
  is_struck: Bool,
) -> Status {
  id = place.entry.id
  match place.status {
    :offered(item) if paid.has(id) => if refunded.has(id) { :refunded(item) } else { :paid(item) }
    :offered(item) if unpaid.has(id) => :unpaid(item)
    :offered(item) if is_struck => :withdrawn(item)
    :paid(item) if refunded.has(id) => :refunded(item)
    :waiting if is_struck => :struck_out
    else => place.status
  }
}

// The entry didn't pay, and its household wasn't struck out in this round or an earlier one.
pub spec fn can_pay_late(id: Text, round: Round, told: [Place], struck_before: Set<Text>) -> Bool {
  any place in told {
    place.entry.id == id
      and place.status is :unpaid(_)
      and not struck_before.has(place.household)
      and not names(round.struck, place.household, told)
  }
}

// What late payments make of the places, before any free item is offered.
pub spec fn after_late(ids: [Text], places: [Place]) -> [Place] {
  places.map(place => match place.status {
    :unpaid(item) if ids.has(place.entry.id) => Place { ..place, status: :paid(item) }
    else => place
  })
}
