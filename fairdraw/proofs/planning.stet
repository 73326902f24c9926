// What holds between the steps of a plan.
part of planning

// Draw claims each of these.
pub spec fn Start.is_consistent(self) -> Bool {
  is_indexed(@places, @positions)
    and stay_together(households_in(@places))
    and (every place in @places {
      if @struck.has(place.household) { place.status is not :offered(_) | :waiting }
    })
    and every variant: Variant {
      held(@places, variant) + quantity_of(@items.free, variant)
        == quantity_of(@items.stock, variant)
    }
}

// With these changes to the stock, each item is either open, paid or free.
pub spec fn Plan.adds_up(self, changes: [StockChange], start: Start) -> Bool {
  every variant: Variant {
    held(settled(start.places, @statuses), variant) + @free_of(variant, start)
      == quantity_of(start.items.stock, variant) + change_to(changes, variant)
  }
}

// The plan has the effect of just these lists, and of its own strikes.
spec fn Plan.covers(self, paid: [Text], unpaid: [Text], refunded: [Text], start: Start) -> Bool {
  changes_no_stored_offer(start.places, @statuses)
    and @adds_up([], start)
    and every at, place in start.places {
      (@statuses.get(at) else place.status)
        == rounds.status_after(place, paid, unpaid, refunded, @struck.has(place.household))
    }
}

pub spec fn Plan.strikes(self, ids: [Text], start: Start) -> Bool {
  every household: Text {
    @struck.has(household)
      == (rounds.lists_household(ids, household, start.places) and not start.struck.has(household))
  }
}

spec fn struck_if(status: Status, is_struck: Bool) -> Status {
  match status {
    :offered(item) if is_struck => :withdrawn(item)
    :waiting if is_struck => :struck_out
    else => status
  }
}
