// What holds between the steps of a plan.
part of planning

// Draw claims each of these.
pub spec fn Start.is_consistent(self) -> Bool {
  is_indexed(@places, @positions)
    and stay_together(households_in(@places))
    and (every place in @places {
      if @struck.has(place.household) { place.status is not :offered(_) | :waiting }
    })
    and every variant: Variant {
      held(@places, variant) + quantity_of(@items.free, variant)
        == quantity_of(@items.stock, variant)
    }
}

// The number of items that would be open, paid or free.
pub spec fn Plan.total_of(self, variant: Variant, start: Start) -> Int {
  held(settled(start.places, @statuses), variant) + @free_of(variant, start)
}

// No item is made or lost, except by these changes to the stock.
pub spec fn Plan.adds_up(self, changes: [StockChange], start: Start) -> Bool {
  every variant: Variant {
    @total_of(variant, start)
      == quantity_of(start.items.stock, variant) + change_to(changes, variant)
  }
}

// Each of the first four lists leaves this true. A place that's in the plan was changed by this
// round, which is how a step knows an id that it has already seen.
spec fn Plan.is_sound(self, start: Start) -> Bool {
  changes_no_stored_offer(start.places, @statuses)
    and (every at, now in @statuses { now is not :offered(_) and now != start.places[at].status })
    and @adds_up([], start)
}

// The plan has the effect of just these lists, and of its own strikes.
spec fn Plan.covers(self, paid: [Text], unpaid: [Text], refunded: [Text], start: Start) -> Bool {
  @is_sound(start) and every at, place in start.places {
    (@statuses.get(at) else place.status)
      == rounds.status_after(place, paid, unpaid, refunded, @struck.has(place.household))
  }
}

pub spec fn Plan.strikes(self, ids: [Text], start: Start) -> Bool {
  every household: Text {
    @struck.has(household)
      == (rounds.lists_household(ids, household, start.places) and not start.struck.has(household))
  }
}

spec fn struck_if(status: Status, is_struck: Bool) -> Status {
  match status {
    :offered(item) if is_struck => :withdrawn(item)
    :waiting if is_struck => :struck_out
    else => status
  }
}

// So a round that runs out partway through its late payments would have too few at the end.
proof fn late_payment_takes_an_item(late: [Text], before_late: [Place], so_far: [Place], at: Size) {
  spec before_offers = after_late(late, before_late)

  require at < so_far.size
    and so_far.size == before_late.size
    and late.has(before_late[at].entry.id)
  require every each, place in so_far {
    place.status == before_late[each].status or place.status == before_offers[each].status
  }

  claim if so_far[at].status is :unpaid(item) { held(before_offers, item) > held(so_far, item) }

  if so_far[at].status is :unpaid(item) {
    next = so_far.with_item_at(at, Place { ..so_far[at], status: :paid(item) })
    prove held(before_offers, item) >= held(next, item)
  }
}
