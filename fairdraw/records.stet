// What a draw leaves for later releases, and when. history.stet is what reads it.
import ./history { Outcome, PastResult }
import ./lineup { Place }

// Why there's no record yet. `first` is the id of the first in the drawn order with an open offer.
pub data OpenOffers { count: Int, first: Text }

OpenOffers is Shown {
  fn text(self) -> Text {
    if @count == 1 { return "1 offer is open, {@first}'s" }
    "{@count} offers are open, and the first is {@first}'s"
  }
}

// An open offer may yet pass to someone whom the record would show as having lost.
pub fn check_no_offer_is_open(places: [Place]) {
  if places.first_where(place => place.status is :offered(_)) is some(first) {
    count = places.count(place => place.status is :offered(_))
    fail OpenOffers { count, first: first.entry.id }
  }
}

pub spec fn is_record_of(results: [PastResult], places: [Place], struck: Set<Text>) -> Bool {
  results.size == places.size and every at, place in places {
    results[at].address == place.entry.address
      and results[at].payment_token == place.entry.payment_token
      and (results[at].outcome is :offered) == clears_losses(place, struck)
      and (results[at].outcome is :ineligible) == (place.status is :ineligible(_) | :struck_out)
  }
}

pub spec fn clears_losses(place: Place, struck: Set<Text>) -> Bool {
  place.status.had_offer() and (place.status is not :refunded(_) or struck.has(place.household))
}

pub fn past_results(places: [Place], struck: Set<Text>) -> List<PastResult> {
  places.map(place => PastResult {
    address: place.entry.address,
    payment_token: place.entry.payment_token,
    outcome: outcome_of(place, struck),
  })
}

fn outcome_of(place: Place, struck: Set<Text>) -> Outcome {
  match place.status {
    :ineligible(_) | :struck_out => :ineligible
    :waiting | :at_household_limit => :lost
    // The draw can't know why the shop refunded, so only a strike puts it down to the customer.
    :refunded(_) if not struck.has(place.household) => :lost
    :offered(_) | :paid(_) | :unpaid(_) | :refunded(_) | :withdrawn(_) => :offered
  }
}
