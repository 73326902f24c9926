// Whether a draw ever gave the results that the shop has already acted on.
part proofs/reruns

import ./journal { Time }
import ./lineup { EntryResult, Lineup, Status, stored_places_can_become, results_at }

// A place where the draw disagrees with the results that were sent. `Draw.check_sent` says which.
pub data Conflict {
  place: Int,  // Places count from 1.
  id: Text,    // This is the sent result's id, or the draw's if the sent results have ended.
  sent: EntryResult?,
  now: EntryResult?,
}

Conflict is Shown {
  fn text(self) -> Text {
    "place {@place}, {@id}: sent {describe(@sent)}, but the draw now gives {describe(@now)}"
  }
}

fn describe(found: EntryResult?) -> Text {
  row = found else return "no entry"
  "{row.id} (household {row.household}, weight {row.weight}, {row.status})"
}

// The shown results `now` could have come from those sent, by any number of rounds.
pub spec fn follows(sent: [EntryResult], now: [EntryResult]) -> Bool {
  now.size == sent.size and every at in 0..sent.size { follows_at(sent, now, at) }
}

// This is the rule that `shown_result_follows` is checked against. They share nothing, so that the
// claims would catch a slip there.
spec fn follows_at(sent: [EntryResult], now: [EntryResult], at: Int) -> Bool {
  was = sent.get(at) else return false
  row = now.get(at) else return false
  (row.id == was.id and row.household == was.household and row.weight == was.weight)
    and (if was.status is :offered(variant) {
      row.status is :offered(item)
          | :paid(item)
          | :unpaid(item)
          | :refunded(item)
          | :withdrawn(item)
        and item == variant
    })
    and (if was.status is :paid(variant) {
      row.status is :paid(item) | :refunded(item) and item == variant
    })
    and (if was.status is :unpaid(variant) {
      row.status is :unpaid(item) | :paid(item) | :refunded(item) and item == variant
    })
    and (if was.status is :at_household_limit { row.status is :at_household_limit | :struck_out })
    and (if was.status is not :waiting | :offered(_) | :paid(_) | :unpaid(_) | :at_household_limit {
      row.status == was.status
    })
    and not (was.status is :waiting and row.status is :ineligible(_))
}

// It's at the first place that doesn't follow, and holds what each side has there.
pub spec fn is_first(conflict: Conflict, sent: [EntryResult], now: [EntryResult]) -> Bool {
  at = conflict.place - 1
  not follows_at(sent, now, at)
    and (every earlier in 0..at { follows_at(sent, now, earlier) })
    and conflict.sent == sent.get(at)
    and conflict.now == now.get(at)
    and (conflict.sent else conflict.now)?.id == conflict.id
}

pub fn first_conflict(sent: [EntryResult], now: [EntryResult]) -> Conflict? {
  claim (result is none) == follows(sent, now)
  claim if result is some(conflict) { is_first(conflict, sent, now) }

  for at, was in sent {
    if now.get(at) is some(row) and shown_result_follows(was, row) { continue }
    return Conflict { place: at + 1, id: was.id, sent: was, now: now.get(at) }
  }

  added = try now.get(sent.size)
  Conflict { place: sent.size + 1, id: added.id, sent: none, now: added }
}

fn shown_result_follows(was: EntryResult, now: EntryResult) -> Bool {
  if now.id != was.id or now.household != was.household or now.weight != was.weight { return false }
  shown_status_follows(was.status, now.status)
}

fn shown_status_follows(was: Status, now: Status) -> Bool {
  match was {
    // Any number of rounds may have passed, so it may have had an offer and settled it since.
    :waiting => now is not :ineligible(_)
    :offered(variant) => now.offer() == variant
    :paid(variant) => now == was or now == :refunded(variant)
    :unpaid(variant) => now is :unpaid(item) | :paid(item) | :refunded(item) and item == variant
    :at_household_limit => now is :at_household_limit | :struck_out
    :refunded(_) | :withdrawn(_) | :struck_out | :ineligible(_) => now == was
  }
}

// Whatever offer the shop sent is still in the lineup. `Draw.check_sent` claims this beside
// `follows`, as the harm that it must never let through.
pub spec fn sent_offer_is_stored(sent: Status, stored: Status) -> Bool {
  match sent {
    :offered(variant) => stored is :offered(item)
        | :paid(item)
        | :unpaid(item)
        | :refunded(item)
        | :withdrawn(item)
      and item == variant
    :paid(variant) => stored == sent or stored == :refunded(variant)
    :unpaid(variant) => stored == sent or stored == :paid(variant) or stored == :refunded(variant)
    :refunded(_) | :withdrawn(_) | :struck_out => stored == sent
    :waiting | :at_household_limit | :ineligible(_) => true
  }
}

// The results at each of these times follow from those at the times before it.
pub spec fn never_goes_back(line: Lineup, times: [Time]) -> Bool {
  opaque
  every later in 0..times.size {
    every earlier in 0..=later {
      follows(results_at(line, times[earlier]), results_at(line, times[later]))
    }
  }
}

// The results follow from those sent at this point, and at none before it.
pub spec fn is_earliest(point: Int, sent: [EntryResult], line: Lineup, times: [Time]) -> Bool {
  0 <= point < times.size
    and follows(sent, results_at(line, times[point]))
    and every earlier in 0..point { not follows(sent, results_at(line, times[earlier])) }
}

// It's at the first place that differs at all, and holds what each side has there.
pub spec fn is_first_difference(
  conflict: Conflict,
  sent: [EntryResult],
  now: [EntryResult],
) -> Bool {
  at = conflict.place - 1
  sent.get(at) != now.get(at)
    and (every earlier in 0..at { sent.get(earlier) == now.get(earlier) })
    and conflict.sent == sent.get(at)
    and conflict.now == now.get(at)
    and conflict.sent?.id == conflict.id
}

// Compares `sent` with the earliest results that follow from it. No result ever goes back, so if it
// isn't those, it isn't the results at any of these times.
pub fn first_difference(sent: [EntryResult], line: Lineup, times: [Time]) -> Conflict? {
  proved require never_goes_back(line, times)
  proved require times.last() is some(last) and follows(sent, results_at(line, last))
  claim (result is none) == any time in times { results_at(line, time) == sent }
  claim if result is some(conflict) {
    any point, time in times {
      is_earliest(point, sent, line, times)
        and is_first_difference(conflict, sent, results_at(line, time))
    }
  }

  point = earliest_point(sent, line, times)
  for at, was in sent {
    status = line.shown_at(at, times[point])
    if status == was.status { continue }
    return Conflict { place: at + 1, id: was.id, sent: was, now: EntryResult { ..was, status } }
  }

  none
}

// A place that follows goes on following, so this takes one pass over the places and the times.
fn earliest_point(sent: [EntryResult], line: Lineup, times: [Time]) -> Size {
  proved require never_goes_back(line, times)
  proved require times.last() is some(last) and follows(sent, results_at(line, last))
  claim is_earliest(result, sent, line, times)

  var point: Size = 0
  for at, was in sent {
    invariant point < times.size
    invariant every earlier in 0..point { not follows(sent, results_at(line, times[earlier])) }
    invariant every done in 0..at { follows_at(sent, results_at(line, times[point]), done) }

    while not shown_status_follows(was.status, line.shown_at(at, times[point])) {
      decreases times.size - point
      invariant point < times.size
      invariant every earlier in 0..point { not follows(sent, results_at(line, times[earlier])) }
      invariant every done in 0..at { follows_at(sent, results_at(line, times[point]), done) }

      prove not follows_at(sent, results_at(line, times[point]), at)
      prove point + 1 < times.size
      prove follows(results_at(line, times[point]), results_at(line, times[point + 1]))
      point += 1
    }
  }

  point
}
