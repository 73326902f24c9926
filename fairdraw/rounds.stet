// The news that a shop gives a draw once offers are out, and what it means for each entry.
import json { Json }
import ./inventory { Inventory, Recount }
import ./lineup { Place, Status, held, households_in, is_indexed, stay_together }
import ./releases { Variant, quantity_of }

// Its lists are applied in this order, and only then are the free items offered.
pub data Round is Json {
  paid: List<Text> = [],      // These entries paid for their open offers.
  unpaid: List<Text> = [],    // Their time to pay ran out.
  refunded: List<Text> = [],  // They had paid, in this round or an earlier one.
  struck: List<Text> = [],    // Each one's whole household is struck out.
  stock: List<StockChange> = [],
  late: List<Text> = [],  // They were listed as unpaid, and have paid after all.
}

// `change` is added to the stock, so a negative one writes items off.
pub data StockChange { size: Text, color: Text, change: Int }

internal fn StockChange.variant(self) -> Variant { Variant { size: @size, color: @color } }

// Why a round was refused. A Text is an entry's id.
pub type Refusal =
  | unknown_entry(Text)
  | no_open_offer(Text)
  | no_payment(Text)
  | never_stocked(Variant)
  | repeated_change(Variant)
  | too_few_free(variant: Variant, free: Int)
  | too_much_stock(Variant)
  | not_unpaid(Text)
  | household_struck(Text)
  | none_free(id: Text, variant: Variant)

Refusal is Shown {
  fn text(self) -> Text {
    match self {
      :unknown_entry(id) => "no entry has the id {id}"
      :no_open_offer(id) => "entry {id} has no open offer"
      :no_payment(id) => "entry {id} has no payment to refund"
      :never_stocked(variant) => "the release didn't stock any {variant}"
      :repeated_change(variant) => "the stock of {variant} is changed twice"
      :too_few_free(variant, free) =>
        "that would leave fewer {variant} than are open or paid: {free} could be written off"
      :too_much_stock(variant) => "that would be more {variant} than a release can stock"
      :not_unpaid(id) => "entry {id} can't pay late: its result isn't \"didn't pay\""
      :household_struck(id) => "entry {id} can't pay late: its household was struck out"
      :none_free(id, variant) => "entry {id} can't pay late: no {variant} is free"
    }
  }
}

pub spec fn has_open_offer(places: [Place], id: Str) -> Bool {
  any place in places { place.entry.id == id and place.status is :offered(_) }
}

// One of these ids is that of an entry in the household.
pub spec fn names(ids: [Text], household: Text, places: [Place]) -> Bool {
  any place in places { place.household == household and ids.has(place.entry.id) }
}

// Every id in the round's first four lists may be in the list that it's in.
pub spec fn has_sound_ids(round: Round, places: [Place]) -> Bool {
  can_pay(round.paid, places)
    and (every id in round.unpaid { can_lapse(id, round.paid, places) })
    and (every id in round.refunded { can_refund(id, round.paid, places) })
    and every id in round.struck { is_entered(id, places) }
}

spec fn can_pay(ids: [Text], places: [Place]) -> Bool {
  every at, id in ids { has_open_offer(places, id) and not ids[..at].has(id) }
}

spec fn can_lapse(id: Text, paid: [Text], places: [Place]) -> Bool {
  has_open_offer(places, id) and not paid.has(id)
}

spec fn can_refund(id: Text, paid: [Text], places: [Place]) -> Bool {
  any place in places {
    place.entry.id == id
      and (place.status is :paid(_) or (place.status is :offered(_) and paid.has(id)))
  }
}

spec fn is_entered(id: Text, places: [Place]) -> Bool {
  any place in places { place.entry.id == id }
}

// What a round's news makes of the places, before its late payments.
pub spec fn after_news(round: Round, places: [Place]) -> [Place] {
  places.map(place => {
    is_struck = names(round.struck, place.household, places)
    Place {
      ..place,
      status: status_after(place, round.paid, round.unpaid, round.refunded, is_struck),
    }
  })
}

spec fn status_after(
  place: Place,
  paid: [Text],
  unpaid: [Text],
  refunded: [Text],
  is_struck: Bool,
) -> Status {
  id = place.entry.id
  match place.status {
    :offered(item) if paid.has(id) => if refunded.has(id) { :refunded(item) } else { :paid(item) }
    :offered(item) if unpaid.has(id) => :unpaid(item)
    :offered(item) if is_struck => :withdrawn(item)
    :paid(item) if refunded.has(id) => :refunded(item)
    :waiting if is_struck => :struck_out
    else => place.status
  }
}

// The entry didn't pay, and its household wasn't struck out in this round or an earlier one.
pub spec fn can_pay_late(id: Text, round: Round, told: [Place], struck_before: Set<Text>) -> Bool {
  any place in told {
    place.entry.id == id
      and place.status is :unpaid(_)
      and not struck_before.has(place.household)
      and not names(round.struck, place.household, told)
  }
}

// What late payments make of the places, before any free item is offered.
pub spec fn after_late(ids: [Text], places: [Place]) -> [Place] {
  places.map(place => match place.status {
    :unpaid(item) if ids.has(place.entry.id) => Place { ..place, status: :paid(item) }
    else => place
  })
}

// What a round would do to the entries. It's worked out beside the draw, so that a round can be
// refused at its last step with nothing to undo, and without the cost of copying the draw.
pub data Plan {
  statuses: Map<Size, Status> = Map(),  // It has only the places that change.
  struck: Set<Text> = Set(),            // These households weren't struck out before.
}

// The plan has the effect of just these lists, and of its own strikes.
pub spec fn Plan.covers(
  self,
  places: [Place],
  paid: [Text],
  unpaid: [Text],
  refunded: [Text],
) -> Bool {
  lineup.can_settle(places, @statuses) and every at, place in places {
    (@statuses.get(at) else place.status)
      == status_after(place, paid, unpaid, refunded, @struck.has(place.household))
  }
}

pub fn Plan.new(
  round: Round,
  places: [Place],
  positions: Map<Text, Size>,
  struck_before: Set<Text>,
) -> Plan {
  proved require is_indexed(places, positions) and stay_together(households_in(places))
  claim succeeds == has_sound_ids(round, places)
  claim if succeeds {
    result.covers(places, round.paid, round.unpaid, round.refunded)
  }

  claim if succeeds { result.strikes(round.struck, places, struck_before) }

  var plan = Plan {}
  plan.pay(round, places, positions)
  plan.lapse(round, places, positions)
  plan.refund(round, places, positions)
  plan.strike(round, places, positions, struck_before)
  plan
}

pub spec fn Plan.strikes(self, ids: [Text], places: [Place], struck_before: Set<Text>) -> Bool {
  every household: Text {
    @struck.has(household) == (names(ids, household, places) and not struck_before.has(household))
  }
}

fn Plan.pay(edit self, round: Round, places: [Place], positions: Map<Text, Size>) {
  proved require is_indexed(places, positions) and @struck.is_empty()
  proved require @covers(places, [], [], [])
  claim succeeds == can_pay(round.paid, places)
  claim if succeeds { @covers(places, round.paid, [], []) }

  for done, id in round.paid {
    invariant @covers(places, round.paid[..done], [], [])
    invariant can_pay(round.paid[..done], places)

    at = position_of(id, positions)
    :offered(variant) = @status_at(at, places) else fail Refusal.no_open_offer(id)
    @statuses[at] = :paid(variant)
  }
}

fn Plan.lapse(edit self, round: Round, places: [Place], positions: Map<Text, Size>) {
  proved require is_indexed(places, positions) and @struck.is_empty()
  proved require @covers(places, round.paid, [], [])
  claim succeeds == every id in round.unpaid { can_lapse(id, round.paid, places) }
  claim if succeeds { @covers(places, round.paid, round.unpaid, []) }

  for done, id in round.unpaid {
    invariant @covers(places, round.paid, round.unpaid[..done], [])
    invariant every each in round.unpaid[..done] { can_lapse(each, round.paid, places) }

    at = position_of(id, positions)
    if @statuses.get(at) is some(:unpaid(_)) { continue }
    :offered(variant) = @status_at(at, places) else fail Refusal.no_open_offer(id)
    @statuses[at] = :unpaid(variant)
  }
}

fn Plan.refund(edit self, round: Round, places: [Place], positions: Map<Text, Size>) {
  proved require is_indexed(places, positions) and @struck.is_empty()
  proved require @covers(places, round.paid, round.unpaid, [])
  claim succeeds == every id in round.refunded { can_refund(id, round.paid, places) }
  claim if succeeds { @covers(places, round.paid, round.unpaid, round.refunded) }

  for done, id in round.refunded {
    invariant @covers(places, round.paid, round.unpaid, round.refunded[..done])
    invariant every each in round.refunded[..done] { can_refund(each, round.paid, places) }

    at = position_of(id, positions)
    if @statuses.get(at) is some(:refunded(_)) { continue }
    :paid(variant) = @status_at(at, places) else fail Refusal.no_payment(id)
    @statuses[at] = :refunded(variant)
  }
}

fn Plan.strike(
  edit self,
  round: Round,
  places: [Place],
  positions: Map<Text, Size>,
  struck_before: Set<Text>,
) {
  proved require is_indexed(places, positions) and stay_together(households_in(places))
  proved require @covers(places, round.paid, round.unpaid, round.refunded) and @struck.is_empty()
  claim succeeds == every id in round.struck { is_entered(id, places) }
  claim if succeeds { @covers(places, round.paid, round.unpaid, round.refunded) }
  claim if succeeds { @strikes(round.struck, places, struck_before) }

  for done, id in round.struck {
    invariant @covers(places, round.paid, round.unpaid, round.refunded)
    invariant @strikes(round.struck[..done], places, struck_before)
    invariant every each in round.struck[..done] { is_entered(each, places) }

    at = position_of(id, positions)

    // The shop may name all of a reseller's many entries, so each household is visited only once.
    household = places[at].household
    if struck_before.has(household) or not @struck.add(household) { continue }
    @strike_household(at, places)
  }
}

// A household's entries are next to each other in the order.
fn Plan.strike_household(edit self, named: Size, places: [Place]) {
  require named < places.size
  proved require stay_together(households_in(places)) and lineup.can_settle(places, @statuses)
  claim lineup.can_settle(places, @statuses)
  claim every at, place in places {
    @status_at(at, places)
      == struck_if((old self).status_at(at, places), place.household == places[named].household)
  }

  household = places[named].household
  var first = named
  while first > 0 and places[first - 1].household == household {
    invariant first <= named and places[first].household == household

    first -= 1
  }

  for at in first..places.size {
    invariant every each, place in places {
      @status_at(each, places)
        == struck_if((old self).status_at(each, places), each < at and place.household == household)
    }

    if places[at].household != household { break }
    match @status_at(at, places) {
      :offered(variant) => @statuses[at] = :withdrawn(variant)
      :waiting => @statuses[at] = :struck_out
      else => {}
    }
  }
}

spec fn struck_if(status: Status, is_struck: Bool) -> Status {
  match status {
    :offered(item) if is_struck => :withdrawn(item)
    :waiting if is_struck => :struck_out
    else => status
  }
}

// Each late payment needs a free item, since the one that it was offered may have passed on or been
// written off. So this step comes once the stock has been recounted.
pub fn Plan.pay_late(
  edit self,
  round: Round,
  places: [Place],
  positions: Map<Text, Size>,
  struck_before: Set<Text>,
  items: Inventory,
  edit recount: Recount,
) {
  proved require is_indexed(places, positions) and lineup.keeps_offers(places, @statuses)
  proved require @strikes(round.struck, places, struck_before)
  spec told = lineup.settled(places, old @statuses)
  spec honored = after_late(round.late, told)
  spec counted = old recount

  claim succeeds
    == ((every id in round.late { can_pay_late(id, round, told, struck_before) })
      and every item: Variant {
        held(honored, item) <= held(told, item) + items.free_after(counted, item)
      })

  claim if succeeds {
    lineup.keeps_offers(places, @statuses) and lineup.settled(places, @statuses) == honored
  }

  claim if succeeds {
    every item: Variant {
      held(honored, item) + items.free_after(recount, item)
        == held(told, item) + items.free_after(counted, item)
    }
  }

  claim if round.late.is_empty() { identical(recount, counted) }

  var seen = Set<Size>()
  for done, id in round.late {
    invariant lineup.keeps_offers(places, @statuses)
    invariant every each in round.late[..done] { can_pay_late(each, round, told, struck_before) }
    invariant every each, place in places {
      seen.has(each) == round.late[..done].has(place.entry.id)
        and @status_at(each, places) == after_late(round.late[..done], told)[each].status
    }

    invariant every item: Variant {
      held(after_late(round.late[..done], told), item) + items.free_after(recount, item)
        == held(told, item) + items.free_after(counted, item)
    }

    spec so_far = after_late(round.late[..done], told)
    spec next = after_late(round.late[..done + 1], told)
    at = position_of(id, positions)
    prove if seen.has(at) { next == so_far }
    if not seen.add(at) { continue }
    :unpaid(variant) = @status_at(at, places) else fail Refusal.not_unpaid(id)
    household = places[at].household
    if struck_before.has(household) or @struck.has(household) { fail Refusal.household_struck(id) }

    prove next == so_far.with_item_at(at, Place { ..so_far[at], status: :paid(variant) })
    prove held(honored, variant) >= held(next, variant)
    free = items.free_after(recount, variant)
    if free == 0 { fail Refusal.none_free(id, variant) }
    recount[variant] = free - 1
    @statuses[at] = :paid(variant)
  }
}

fn position_of(id: Str, positions: Map<Text, Size>) -> Size {
  positions.get(id) else fail Refusal.unknown_entry(id)
}

fn Plan.status_at(self, at: Size, places: [Place]) -> Status {
  require at < places.size

  @statuses.get(at) else places[at].status
}

// Counts the items that would be free again.
pub fn Plan.freed(self) -> Map<Variant, Size> {
  claim every variant: Variant {
    quantity_of(result, variant) == lineup.freed_by(@statuses, variant)
  }

  claim if (every _, status in @statuses { status is :paid(_) }) { result.is_empty() }

  var freed = Map<Variant, Size>()
  for _, status in @statuses {
    if status is :unpaid(variant) | :refunded(variant) | :withdrawn(variant) {
      freed[variant] = quantity_of(freed, variant) + 1
    }
  }

  freed
}
