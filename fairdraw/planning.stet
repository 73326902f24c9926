// Works out what a round would do, or why it's refused. rounds.stet has the rules that it keeps to.
import ./inventory { Inventory, Recount }
import ./lineup { Place, Status, held, households_in, is_indexed, stay_together }
import ./releases { Variant, quantity_of }
import ./rounds {
  Refusal, Round, after_late, can_lapse, can_pay, can_pay_late, can_refund, is_entered,
  lists_household, status_after,
}

// What a round would do to the entries. It's worked out beside the draw, so that a round can be
// refused at its last step with nothing to undo, and without the cost of copying the draw.
pub data Plan {
  statuses: Map<Size, Status> = Map(),  // It has only the places that change.
  struck: Set<Text> = Set(),            // These households weren't struck out before.
}

// The plan has the effect of just these lists, and of its own strikes.
pub spec fn Plan.covers(
  self,
  places: [Place],
  paid: [Text],
  unpaid: [Text],
  refunded: [Text],
) -> Bool {
  lineup.can_settle(places, @statuses) and every at, place in places {
    (@statuses.get(at) else place.status)
      == status_after(place, paid, unpaid, refunded, @struck.has(place.household))
  }
}

pub fn Plan.new(
  round: Round,
  places: [Place],
  positions: Map<Text, Size>,
  struck_before: Set<Text>,
) -> Plan {
  proved require is_indexed(places, positions) and stay_together(households_in(places))
  claim succeeds
    == (can_pay(round.paid, places)
      and (every id in round.unpaid { can_lapse(id, round.paid, places) })
      and (every id in round.refunded { can_refund(id, round.paid, places) })
      and every id in round.struck { is_entered(id, places) })
  claim if succeeds {
    result.covers(places, round.paid, round.unpaid, round.refunded)
  }

  claim if succeeds { result.strikes(round.struck, places, struck_before) }

  var plan = Plan {}
  plan.pay(round, places, positions)
  plan.lapse(round, places, positions)
  plan.refund(round, places, positions)
  plan.strike(round, places, positions, struck_before)
  plan
}

pub spec fn Plan.strikes(self, ids: [Text], places: [Place], struck_before: Set<Text>) -> Bool {
  every household: Text {
    @struck.has(household)
      == (lists_household(ids, household, places) and not struck_before.has(household))
  }
}

fn Plan.pay(edit self, round: Round, places: [Place], positions: Map<Text, Size>) {
  proved require is_indexed(places, positions) and @struck.is_empty()
  proved require @covers(places, [], [], [])
  claim succeeds == can_pay(round.paid, places)
  claim if succeeds { @covers(places, round.paid, [], []) }

  for done, id in round.paid {
    invariant @covers(places, round.paid[..done], [], [])
    invariant can_pay(round.paid[..done], places)

    at = position_of(id, positions)
    :offered(variant) = @status_at(at, places) else fail Refusal.no_open_offer(id)
    @statuses[at] = :paid(variant)
  }
}

fn Plan.lapse(edit self, round: Round, places: [Place], positions: Map<Text, Size>) {
  proved require is_indexed(places, positions) and @struck.is_empty()
  proved require @covers(places, round.paid, [], [])
  claim succeeds == every id in round.unpaid { can_lapse(id, round.paid, places) }
  claim if succeeds { @covers(places, round.paid, round.unpaid, []) }

  for done, id in round.unpaid {
    invariant @covers(places, round.paid, round.unpaid[..done], [])
    invariant every each in round.unpaid[..done] { can_lapse(each, round.paid, places) }

    at = position_of(id, positions)
    if @statuses.get(at) is some(:unpaid(_)) { continue }
    :offered(variant) = @status_at(at, places) else fail Refusal.no_open_offer(id)
    @statuses[at] = :unpaid(variant)
  }
}

fn Plan.refund(edit self, round: Round, places: [Place], positions: Map<Text, Size>) {
  proved require is_indexed(places, positions) and @struck.is_empty()
  proved require @covers(places, round.paid, round.unpaid, [])
  claim succeeds == every id in round.refunded { can_refund(id, round.paid, places) }
  claim if succeeds { @covers(places, round.paid, round.unpaid, round.refunded) }

  for done, id in round.refunded {
    invariant @covers(places, round.paid, round.unpaid, round.refunded[..done])
    invariant every each in round.refunded[..done] { can_refund(each, round.paid, places) }

    at = position_of(id, positions)
    if @statuses.get(at) is some(:refunded(_)) { continue }
    :paid(variant) = @status_at(at, places) else fail Refusal.no_payment(id)
    @statuses[at] = :refunded(variant)
  }
}

fn Plan.strike(
  edit self,
  round: Round,
  places: [Place],
  positions: Map<Text, Size>,
  struck_before: Set<Text>,
) {
  proved require is_indexed(places, positions) and stay_together(households_in(places))
  proved require @covers(places, round.paid, round.unpaid, round.refunded) and @struck.is_empty()
  claim succeeds == every id in round.struck { is_entered(id, places) }
  claim if succeeds { @covers(places, round.paid, round.unpaid, round.refunded) }
  claim if succeeds { @strikes(round.struck, places, struck_before) }

  for done, id in round.struck {
    invariant @covers(places, round.paid, round.unpaid, round.refunded)
    invariant @strikes(round.struck[..done], places, struck_before)
    invariant every each in round.struck[..done] { is_entered(each, places) }

    at = position_of(id, positions)

    // The shop may name all of a reseller's many entries, so each household is visited only once.
    household = places[at].household
    if struck_before.has(household) or not @struck.add(household) { continue }
    @strike_household(at, places)
  }
}

// A household's entries are next to each other in the order.
fn Plan.strike_household(edit self, named: Size, places: [Place]) {
  require named < places.size
  proved require stay_together(households_in(places)) and lineup.can_settle(places, @statuses)
  claim lineup.can_settle(places, @statuses)
  claim every at, place in places {
    @status_at(at, places)
      == struck_if((old self).status_at(at, places), place.household == places[named].household)
  }

  household = places[named].household
  var first = named
  while first > 0 and places[first - 1].household == household {
    invariant first <= named and places[first].household == household

    first -= 1
  }

  for at in first..places.size {
    invariant every each, place in places {
      @status_at(each, places)
        == struck_if((old self).status_at(each, places), each < at and place.household == household)
    }

    if places[at].household != household { break }
    match @status_at(at, places) {
      :offered(variant) => @statuses[at] = :withdrawn(variant)
      :waiting => @statuses[at] = :struck_out
      else => {}
    }
  }
}

spec fn struck_if(status: Status, is_struck: Bool) -> Status {
  match status {
    :offered(item) if is_struck => :withdrawn(item)
    :waiting if is_struck => :struck_out
    else => status
  }
}

// Each late payment needs a free item, since the one that it was offered may have passed on or been
// written off. So this step comes once the stock has been recounted.
pub fn Plan.pay_late(
  edit self,
  round: Round,
  places: [Place],
  positions: Map<Text, Size>,
  struck_before: Set<Text>,
  items: Inventory,
  edit recount: Recount,
) {
  proved require is_indexed(places, positions) and lineup.keeps_offers(places, @statuses)
  proved require @strikes(round.struck, places, struck_before)
  spec before_late = lineup.settled(places, old @statuses)
  spec before_offers = after_late(round.late, before_late)
  spec counted = old recount

  claim succeeds
    == ((every id in round.late { can_pay_late(id, round, before_late, struck_before) })
      and every item: Variant {
        held(before_offers, item) <= held(before_late, item) + items.free_after(counted, item)
      })

  claim if succeeds {
    lineup.keeps_offers(places, @statuses) and lineup.settled(places, @statuses) == before_offers
  }

  claim if succeeds {
    every item: Variant {
      held(before_offers, item) + items.free_after(recount, item)
        == held(before_late, item) + items.free_after(counted, item)
    }
  }

  claim if round.late.is_empty() { identical(recount, counted) }

  var seen = Set<Size>()
  for done, id in round.late {
    invariant lineup.keeps_offers(places, @statuses)
    invariant every each in round.late[..done] {
      can_pay_late(each, round, before_late, struck_before)
    }

    invariant every each, place in places {
      seen.has(each) == round.late[..done].has(place.entry.id)
        and @status_at(each, places) == after_late(round.late[..done], before_late)[each].status
    }

    invariant every item: Variant {
      held(after_late(round.late[..done], before_late), item) + items.free_after(recount, item)
        == held(before_late, item) + items.free_after(counted, item)
    }

    spec so_far = after_late(round.late[..done], before_late)
    spec next = after_late(round.late[..done + 1], before_late)
    at = position_of(id, positions)
    prove if seen.has(at) { next == so_far }
    if not seen.add(at) { continue }
    :unpaid(variant) = @status_at(at, places) else fail Refusal.not_unpaid(id)
    household = places[at].household
    if struck_before.has(household) or @struck.has(household) { fail Refusal.household_struck(id) }

    prove next == so_far.with_item_at(at, Place { ..so_far[at], status: :paid(variant) })
    prove held(before_offers, variant) >= held(next, variant)
    free = items.free_after(recount, variant)
    if free == 0 { fail Refusal.none_free(id, variant) }
    recount[variant] = free - 1
    @statuses[at] = :paid(variant)
  }
}

fn position_of(id: Str, positions: Map<Text, Size>) -> Size {
  positions.get(id) else fail Refusal.unknown_entry(id)
}

fn Plan.status_at(self, at: Size, places: [Place]) -> Status {
  require at < places.size

  @statuses.get(at) else places[at].status
}

// Counts the items that would be free again.
pub fn Plan.freed(self) -> Map<Variant, Size> {
  claim every variant: Variant {
    quantity_of(result, variant) == lineup.freed_by(@statuses, variant)
  }

  claim if (every _, status in @statuses { status is :paid(_) }) { result.is_empty() }

  var freed = Map<Variant, Size>()
  for _, status in @statuses {
    if status is :unpaid(variant) | :refunded(variant) | :withdrawn(variant) {
      freed[variant] = quantity_of(freed, variant) + 1
    }
  }

  freed
}
