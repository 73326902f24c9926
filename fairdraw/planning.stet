// Works out what a round would do, or why it's refused. rounds.stet has the rules that it keeps to.
part proofs/planning

import ./inventory { Inventory, StockChange, change_to, max_quantity }
import ./lineup {
  Place, Status, changes_no_stored_offer, held, households_in, is_indexed, settled, stay_together,
}
import ./releases { Variant, quantity_of }
import ./rounds { Refusal, Round, after_late }

// The draw as the round finds it.
pub data Start {
  places: [Place],
  positions: read Map<Text, Size>,
  struck: read Set<Text>,
  items: read Inventory,
}

// What a round would change. It's worked out beside the draw, so that a round can be refused at its
// last step with nothing to undo, and without the cost of copying the draw.
pub data Plan {
  statuses: Map<Size, Status> = Map(),  // It has only the places that change.
  struck: Set<Text> = Set(),            // These households weren't struck out before.
  free: Map<Variant, Size> = Map(),     // It has only the variants that the round touches.
}

// Takes the round's six lists in order, and fails at the first mistake.
pub fn Plan.new(round: Round, start: Start) -> Plan {
  proved require start.is_consistent()
  claim succeeds == rounds.is_allowed(round, start.places, start.struck, start.items)
  claim if succeeds {
    changes_no_stored_offer(start.places, result.statuses)
      and settled(start.places, result.statuses) == rounds.after_all_lists(round, start.places)
  }

  claim if succeeds {
    result.strikes(round.struck, start) and result.adds_up(round.stock, start)
  }

  claim if succeeds and round == (Round { paid: round.paid }) { result.free.is_empty() }

  var plan = Plan {}
  plan.pay(round, start)
  plan.lapse(round, start)
  plan.refund(round, start)
  plan.strike(round, start)
  prove settled(start.places, plan.statuses) == rounds.after_first_four_lists(round, start.places)
  plan.change_stock(round, start)
  plan.pay_late(round, start)
  plan
}

fn Plan.pay(edit self, round: Round, start: Start) {
  proved require start.is_consistent() and @struck.is_empty() and @covers([], [], [], start)
  claim succeeds == rounds.can_pay(round.paid, start.places)
  claim if succeeds { @covers(round.paid, [], [], start) }
  claim identical(@struck, old @struck) and identical(@free, old @free)

  for done, id in round.paid {
    invariant @covers(round.paid[..done], [], [], start)
    invariant rounds.can_pay(round.paid[..done], start.places)
    invariant identical(@struck, old @struck) and identical(@free, old @free)

    at = start.position_of(id)
    :offered(variant) = @status_at(at, start) else fail Refusal.no_open_offer(id)
    @set_status(at, :paid(variant), start)
  }
}

fn Plan.lapse(edit self, round: Round, start: Start) {
  proved require start.is_consistent() and @struck.is_empty() and @covers(round.paid, [], [], start)
  claim succeeds == every id in round.unpaid { rounds.can_lapse(id, round.paid, start.places) }
  claim if succeeds { @covers(round.paid, round.unpaid, [], start) }
  claim if round.unpaid.is_empty() { identical(self, old self) }

  for done, id in round.unpaid {
    invariant @covers(round.paid, round.unpaid[..done], [], start)
    invariant every each in round.unpaid[..done] {
      rounds.can_lapse(each, round.paid, start.places)
    }

    at = start.position_of(id)
    if @statuses.get(at) is some(:unpaid(_)) { continue }
    :offered(variant) = @status_at(at, start) else fail Refusal.no_open_offer(id)
    @set_status(at, :unpaid(variant), start)
  }
}

fn Plan.refund(edit self, round: Round, start: Start) {
  proved require start.is_consistent() and @struck.is_empty()
  proved require @covers(round.paid, round.unpaid, [], start)
  claim succeeds == every id in round.refunded { rounds.can_refund(id, round.paid, start.places) }
  claim if succeeds { @covers(round.paid, round.unpaid, round.refunded, start) }
  claim if round.refunded.is_empty() { identical(self, old self) }

  for done, id in round.refunded {
    invariant @covers(round.paid, round.unpaid, round.refunded[..done], start)
    invariant every each in round.refunded[..done] {
      rounds.can_refund(each, round.paid, start.places)
    }

    at = start.position_of(id)
    if @statuses.get(at) is some(:refunded(_)) { continue }
    :paid(variant) = @status_at(at, start) else fail Refusal.no_payment(id)
    @set_status(at, :refunded(variant), start)
  }
}

fn Plan.strike(edit self, round: Round, start: Start) {
  proved require start.is_consistent() and @struck.is_empty()
  proved require @covers(round.paid, round.unpaid, round.refunded, start)
  claim succeeds == every id in round.struck { rounds.is_entered(id, start.places) }
  claim if succeeds { @covers(round.paid, round.unpaid, round.refunded, start) }
  claim if succeeds { @strikes(round.struck, start) }
  claim if round.struck.is_empty() { identical(self, old self) }

  for done, id in round.struck {
    invariant @covers(round.paid, round.unpaid, round.refunded, start)
    invariant @strikes(round.struck[..done], start)
    invariant every each in round.struck[..done] { rounds.is_entered(each, start.places) }

    at = start.position_of(id)

    // The shop may name all of a reseller's many entries, so each household is visited only once.
    household = start.places[at].household
    if start.struck.has(household) or not @struck.add(household) { continue }
    @strike_household(at, start)
  }
}

// A household's entries are next to each other in the order.
fn Plan.strike_household(edit self, named: Size, start: Start) {
  require named < start.places.size
  proved require stay_together(households_in(start.places))
  proved require @is_sound(start)
  claim @is_sound(start)
  claim every at, place in start.places {
    is_mate = place.household == start.places[named].household
    @status_at(at, start) == struck_if((old self).status_at(at, start), is_mate)
  }

  places = start.places
  household = places[named].household
  var first = named
  while first > 0 and places[first - 1].household == household {
    invariant first <= named and places[first].household == household

    first -= 1
  }

  for at in first..places.size {
    invariant @is_sound(start)
    invariant every each, place in places {
      @status_at(each, start)
        == struck_if((old self).status_at(each, start), each < at and place.household == household)
    }

    if places[at].household != household { break }
    match @status_at(at, start) {
      :offered(variant) => @set_status(at, :withdrawn(variant), start)
      :waiting => @set_status(at, :struck_out, start)
      else => {}
    }
  }
}

fn Plan.change_stock(edit self, round: Round, start: Start) {
  proved require @adds_up([], start)
  spec before_late = settled(start.places, old @statuses)
  claim succeeds == rounds.can_change_stock(round.stock, start.items, before_late)
  claim if succeeds { @adds_up(round.stock, start) }
  claim if round.stock.is_empty() { identical(self, old self) }

  var seen = Set<Variant>()
  for done, line in round.stock {
    invariant @adds_up(round.stock[..done], start)
    invariant rounds.can_change_stock(round.stock[..done], start.items, before_late)
    invariant every item: Variant {
      seen.has(item) == round.stock[..done].any(each => each.variant() == item)
    }

    variant = line.variant()
    if quantity_of(start.items.listed, variant) == 0 { fail Refusal.never_stocked(variant) }
    if not seen.add(variant) { fail Refusal.repeated_change(variant) }

    prove change_to(round.stock[..done], variant) == 0
    free = @free_of(variant, start)
    if line.change < -free { fail Refusal.too_few_free(variant, free) }
    if line.change > max_quantity - quantity_of(start.items.stock, variant) {
      fail Refusal.too_much_stock(variant)
    }

    @free[variant] = free + line.change
  }
}

// Each late payment needs a free item, since the one that it was offered may have passed on or been
// written off.
fn Plan.pay_late(edit self, round: Round, start: Start) {
  proved require is_indexed(start.places, start.positions)
    and changes_no_stored_offer(start.places, @statuses)
  proved require @strikes(round.struck, start) and @adds_up(round.stock, start)
  spec before_late = settled(start.places, old @statuses)
  spec before_offers = after_late(round.late, before_late)

  claim succeeds
    == ((every id in round.late { rounds.can_pay_late(id, round, before_late, start.struck) })
      and rounds.has_enough_stock(round.stock, start.items, before_offers))

  claim if succeeds {
    changes_no_stored_offer(start.places, @statuses)
      and settled(start.places, @statuses) == before_offers
  }

  claim if succeeds { @adds_up(round.stock, start) }
  claim if round.late.is_empty() { identical(self, old self) }

  var seen = Set<Size>()
  for done, id in round.late {
    invariant changes_no_stored_offer(start.places, @statuses) and @adds_up(round.stock, start)
    invariant every each in round.late[..done] {
      rounds.can_pay_late(each, round, before_late, start.struck)
    }

    invariant every each, place in start.places {
      seen.has(each) == round.late[..done].has(place.entry.id)
        and @status_at(each, start) == after_late(round.late[..done], before_late)[each].status
    }

    at = start.position_of(id)
    if not seen.add(at) { continue }
    :unpaid(variant) = @status_at(at, start) else fail Refusal.not_unpaid(id)
    household = start.places[at].household
    if start.struck.has(household) or @struck.has(household) { fail Refusal.household_struck(id) }

    proof late_payment_takes_an_item(round.late, before_late, settled(start.places, @statuses), at)
    if @free_of(variant, start) == 0 { fail Refusal.none_free(id, variant) }
    @set_status(at, :paid(variant), start)
  }
}

// Changes a place's status, and frees its item or takes one back to match.
fn Plan.set_status(edit self, at: Size, take status: Status, start: Start) {
  require at < start.places.size
  spec was = (old self).status_at(at, start)
  spec now = old status
  proved require now.offer() == was.offer() and now is not :offered(_)
  proved require was is :waiting | :offered(_) | :paid(_) | :unpaid(_)
  proved require if was is :unpaid(item) { @free_of(item, start) > 0 } else { @adds_up([], start) }
  claim every each: Size {
    @statuses.get(each) == if each == at { some(now) } else { (old @statuses).get(each) }
  }

  claim identical(@struck, old @struck)
  claim if was is :offered(_) and now is :paid(_) { identical(@free, old @free) }
  claim every item: Variant { @total_of(item, start) == (old self).total_of(item, start) }

  match (@status_at(at, start), status) {
    (:offered(item) | :paid(item), :unpaid(_) | :refunded(_) | :withdrawn(_)) =>
      @free[item] = @free_of(item, start) + 1
    (:unpaid(item), :paid(_)) => @free[item] = @free_of(item, start) - 1
    else => {}
  }

  spec before = settled(start.places, @statuses)
  @statuses[at] = status
  prove settled(start.places, @statuses)
    == before.with_item_at(at, Place { ..before[at], status: now })
}

fn Plan.status_at(self, at: Size, start: Start) -> Status {
  require at < start.places.size

  @statuses.get(at) else start.places[at].status
}

fn Plan.free_of(self, variant: Variant, start: Start) -> Size {
  @free.get(variant) else quantity_of(start.items.free, variant)
}

fn Start.position_of(self, id: Str) -> Size {
  @positions.get(id) else fail Refusal.unknown_entry(id)
}
