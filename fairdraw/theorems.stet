// What's proved of several calls together, such as two draws or a draw and the next release.
part of fairdraw

// However the entries are ordered, a release is still accepted, and its seed gives the same draw.
pub proof fn entry_order_is_ignored(release: Release, shuffled: List<Entry>, past: [PastRelease]) {
  require is_permutation(shuffled, release.entries)
  claim is_valid(Release { ..release, entries: shuffled }, past) == is_valid(release, past)
  claim if Draw(release, past) returns one
      and Draw(Release { ..release, entries: shuffled }, past) returns other {
    identical(one, other)
  }

  if releases.sorted_by_id(release.entries) returns one
      and releases.sorted_by_id(shuffled) returns other {
    permutation_sorted(one, other, (a, b) => a.id < b.id)
  }
}

// A household uses more of its limit only when an entry that was waiting gets an offer, so never by
// a late payment.
pub proof fn only_new_offers_use_up_the_limit(before: Draw, after: Draw, household: Text) {
  // Draw claims this of every method.
  require stored_places_can_become(before.line, after.line)
  require every at, was in before.line.places {
    if was.household == household and was.status is :waiting {
      not after.line.places[at].status.had_offer()
    }
  }

  claim lineup.offers_to(after.line.places, household)
    == lineup.offers_to(before.line.places, household)
}

// With `entry_order_is_ignored`, the next two say that a rerun accepts the results that it had
// after any earlier round.
pub proof fn own_results_are_accepted(draw: Draw) {
  claim if draw.results() returns sent { draw.check_sent(sent) succeeds }
}

pub proof fn accepted_results_stay_accepted(before: Draw, after: Draw, sent: [EntryResult]) {
  // Draw claims this of every method.
  require remembers_shown_results(before, after)
  claim if before.check_sent(sent) succeeds { after.check_sent(sent) succeeds }
}

// These two say that it accepts no others. They speak only of what `results` returned, so they'd
// catch a slip in how the draw remembers that.
pub proof fn only_first_offers_are_accepted_at_first(
  release: Release,
  past: [PastRelease],
  sent: [EntryResult],
) {
  claim if Draw(release, past) returns draw and draw.check_sent(sent) succeeds {
    sent == draw.results()
  }
}

pub proof fn a_round_adds_only_its_own_results(before: Draw, after: Draw, sent: [EntryResult]) {
  // `apply`, `mark_paid` and `pass_on` claim this when they succeed.
  require remembers_shown_results(before, after)
    and after.round_ends.size == before.round_ends.size + 1
  claim if after.check_sent(sent) succeeds and sent != after.results() {
    before.check_sent(sent) succeeds
  }
}

// `more` has the release's entries and any others at all, in any order. Nobody's result shows a
// higher weight for them. The past is the same in both, so this says nothing of later releases.
pub proof fn extra_entries_never_add_weight(
  release: Release,
  more: List<Entry>,
  past: [PastRelease],
) {
  require every entry in release.entries { more.has(entry) }
  claim if Draw(release, past) returns few
      and Draw(Release { ..release, entries: more }, past) returns many {
    if few.results() returns before and many.results() returns after {
      every was in before {
        any now in after { now.id == was.id and now.weight <= was.weight }
      }
    }
  }

  if Draw(release, past) returns few
      and Draw(Release { ..release, entries: more }, past) returns many {
    permutation_has_same_items(entries_in(few.line.places), release.entries)
    weights_only_fall(few.line.places, many.line.places, past, release.recent_releases)
  }
}

// What a draw's record does for someone who enters the next release with the same address and
// token. The record takes up one of the releases that count, which leaves `count - 1` for the older
// ones.
pub proof fn missing_out_adds_a_loss(draw: Draw, at: Size, past: [PastRelease], count: Size) {
  require past.all(earlier => earlier.number < draw.number)
  require at < draw.line.places.size and count >= 1

  // `Draw.new` claims this, and no method changes an entry or a household.
  require is_grouped(entries_in(draw.line.places), households_in(draw.line.places))

  spec place = draw.line.places[at]
  claim if draw.record() returns record
      and place.entry.links() returns links
      and not links.is_empty() {
    recent_losses(past + [record], count, links)
      == if is_cleared(draw, place.household) {
        0
      } else {
        recent_losses(past, count - 1, links) + Int(took_part(draw.line.places, place.household))
      }
  }

  if draw.record() returns record and place.entry.links() returns links and not links.is_empty() {
    record_speaks_for_households(draw.line.places, draw.struck, record.results, at)
    history.newest_release_counts(past, record, count, links)
  }
}

spec fn is_cleared(draw: Draw, household: Text) -> Bool {
  any place in draw.line.places {
    place.household == household and clears_losses(place, draw.struck)
  }
}

spec fn took_part(places: [Place], household: Text) -> Bool {
  any place in places {
    place.household == household and place.status is not :ineligible(_) | :struck_out
  }
}

// A household that took part and is left with nothing earns a loss, unless it failed to pay or was
// struck out. It has the same setting as `missing_out_adds_a_loss`.
pub proof fn going_without_earns_a_loss(draw: Draw, at: Size, past: [PastRelease], count: Size) {
  require past.all(earlier => earlier.number < draw.number)
  require at < draw.line.places.size and count >= 1
  require is_grouped(entries_in(draw.line.places), households_in(draw.line.places))

  spec household = draw.line.places[at].household

  require took_part(draw.line.places, household) and not draw.struck.has(household)
  require every place in draw.line.places {
    if place.household == household { place.status is not :offered(_) | :paid(_) | :unpaid(_) }
  }

  claim if draw.record() returns record
      and draw.line.places[at].entry.links() returns links
      and not links.is_empty() {
    recent_losses(past + [record], count, links) == recent_losses(past, count - 1, links) + 1
  }

  missing_out_adds_a_loss(draw, at, past, count)
}

// Whatever rounds follow a strike, the household has just the offers that it had then.
pub proof fn struck_households_get_no_offer(before: Draw, after: Draw, household: Text) {
  // Draw claims this of every method.
  require stored_places_can_become(before.line, after.line)
  require before.struck.has(household)
  claim every at, was in before.line.places {
    if was.household == household {
      now = after.line.places[at].status
      now is not :offered(_) and now.offer() == was.status.offer()
    }
  }
}

// It has the same setting as `missing_out_adds_a_loss`.
pub proof fn struck_households_earn_no_loss(
  draw: Draw,
  at: Size,
  past: [PastRelease],
  count: Size,
) {
  require past.all(earlier => earlier.number < draw.number)
  require at < draw.line.places.size and count >= 1
  require is_grouped(entries_in(draw.line.places), households_in(draw.line.places))
  require draw.struck.has(draw.line.places[at].household)
  claim if draw.record() returns record
      and draw.line.places[at].entry.links() returns links
      and not links.is_empty() {
    recent_losses(past + [record], count, links) <= recent_losses(past, count - 1, links)
  }

  missing_out_adds_a_loss(draw, at, past, count)
}
