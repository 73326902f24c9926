// Whether a draw ever gave the results that the shop has already acted on.
part proofs/reruns

import ./journal { Time }
import ./lineup { EntryResult, Lineup, Status, results_at, stored_places_can_become }

// A place where the draw disagrees with the results that were sent. `Draw.check_sent` says which.
pub data Conflict {
  place: Int,  // Places count from 1.
  id: Text,    // This is the sent result's id, or the draw's if the sent results have ended.
  sent: EntryResult?,
  // Despite its name, this may be an earlier round's result. If the latest results follow from
  // those sent, it's from the earliest round whose results do.
  now: EntryResult?,
}

Conflict is Shown {
  fn text(self) -> Text {
    "place {@place}, {@id}: sent {describe(@sent)}, but the draw now gives {describe(@now)}"
  }
}

fn describe(found: EntryResult?) -> Text {
  row = found else return "no entry"
  "{row.id} (household {row.household}, weight {row.weight}, {row.status})"
}

// The shown results `now` could have come from those sent, by any number of rounds.
pub spec fn follows(sent: [EntryResult], now: [EntryResult]) -> Bool {
  now.size == sent.size and every at in 0..sent.size { follows_at(sent, now, at) }
}

// This is the rule that `shown_result_follows` is checked against. They share nothing, so that the
// claims would catch a slip there.
spec fn follows_at(sent: [EntryResult], now: [EntryResult], at: Int) -> Bool {
  was = sent.get(at) else return false
  row = now.get(at) else return false
  (row.id == was.id and row.household == was.household and row.weight == was.weight)
    and (if was.status is :offered(variant) {
      row.status is :offered(item)
          | :paid(item)
          | :unpaid(item)
          | :refunded(item)
          | :withdrawn(item)
        and item == variant
    })
    and (if was.status is :paid(variant) {
      row.status is :paid(item) | :refunded(item) and item == variant
    })
    and (if was.status is :unpaid(variant) {
      row.status is :unpaid(item) | :paid(item) | :refunded(item) and item == variant
    })
    and (if was.status is :at_household_limit { row.status is :at_household_limit | :struck_out })
    and (if was.status is not :waiting | :offered(_) | :paid(_) | :unpaid(_) | :at_household_limit {
      row.status == was.status
    })
    and not (was.status is :waiting and row.status is :ineligible(_))
}

// It's at the first place that doesn't follow, and holds what each side has there.
pub spec fn is_first_not_following(
  conflict: Conflict,
  sent: [EntryResult],
  now: [EntryResult],
) -> Bool {
  at = conflict.place - 1
  not follows_at(sent, now, at)
    and (every earlier in 0..at { follows_at(sent, now, earlier) })
    and conflict.sent == sent.get(at)
    and conflict.now == now.get(at)
    and (conflict.sent else conflict.now)?.id == conflict.id
}

// Compares `sent` with the draw's latest results, which have to follow from it.
pub fn conflict_with_latest(sent: [EntryResult], now: [EntryResult]) -> Conflict? {
  claim (result is none) == follows(sent, now)
  claim if result is some(conflict) { is_first_not_following(conflict, sent, now) }

  for at, was in sent {
    if now.get(at) is some(row) and shown_result_follows(was, row) { continue }
    return Conflict { place: at + 1, id: was.id, sent: was, now: now.get(at) }
  }

  added = try now.get(sent.size)
  Conflict { place: sent.size + 1, id: added.id, sent: none, now: added }
}

fn shown_result_follows(was: EntryResult, now: EntryResult) -> Bool {
  if now.id != was.id or now.household != was.household or now.weight != was.weight { return false }
  shown_status_follows(was.status, now.status)
}

fn shown_status_follows(was: Status, now: Status) -> Bool {
  match was {
    // Any number of rounds may have passed, so it may have had an offer and settled it since.
    :waiting => now is not :ineligible(_)
    :offered(variant) => now.offer() == variant
    :paid(variant) => now == was or now == :refunded(variant)
    :unpaid(variant) => now is :unpaid(item) | :paid(item) | :refunded(item) and item == variant
    :at_household_limit => now is :at_household_limit | :struck_out
    :refunded(_) | :withdrawn(_) | :struck_out | :ineligible(_) => now == was
  }
}

// Whatever offer the shop sent is still in the lineup. `Draw.check_sent` claims this beside
// `follows`, as the harm that it must never let through.
pub spec fn sent_offer_is_stored(sent: Status, stored: Status) -> Bool {
  match sent {
    :offered(variant) => stored is :offered(item)
        | :paid(item)
        | :unpaid(item)
        | :refunded(item)
        | :withdrawn(item)
      and item == variant
    :paid(variant) => stored == sent or stored == :refunded(variant)
    :unpaid(variant) => stored == sent or stored == :paid(variant) or stored == :refunded(variant)
    :refunded(_) | :withdrawn(_) | :struck_out => stored == sent
    :waiting | :at_household_limit | :ineligible(_) => true
  }
}

// Each round's results follow from those of the rounds before it.
pub spec fn never_goes_back(line: Lineup, round_ends: [Time]) -> Bool {
  opaque
  every later in 0..round_ends.size {
    every earlier in 0..=later {
      follows(results_at(line, round_ends[earlier]), results_at(line, round_ends[later]))
    }
  }
}

// The results follow from those sent after this round, and after none before it. A round is an
// index into `round_ends`, so 0 is the first offers.
pub spec fn is_earliest_round(
  round: Int,
  sent: [EntryResult],
  line: Lineup,
  round_ends: [Time],
) -> Bool {
  0 <= round < round_ends.size
    and follows(sent, results_at(line, round_ends[round]))
    and every earlier in 0..round { not follows(sent, results_at(line, round_ends[earlier])) }
}

// It's at the first place that differs at all, and holds what each side has there.
pub spec fn is_first_difference(
  conflict: Conflict,
  sent: [EntryResult],
  now: [EntryResult],
) -> Bool {
  at = conflict.place - 1
  sent.get(at) != now.get(at)
    and (every earlier in 0..at { sent.get(earlier) == now.get(earlier) })
    and conflict.sent == sent.get(at)
    and conflict.now == now.get(at)
    and conflict.sent?.id == conflict.id
}

// Compares `sent` with the earliest results that follow from it. No result ever goes back, so if it
// isn't those, it isn't the results of any round.
pub fn conflict_with_earliest(sent: [EntryResult], line: Lineup, round_ends: [Time]) -> Conflict? {
  proved require never_goes_back(line, round_ends)
  proved require round_ends.last() is some(last) and follows(sent, results_at(line, last))
  claim (result is none) == any time in round_ends { results_at(line, time) == sent }
  claim if result is some(conflict) {
    any round, time in round_ends {
      is_earliest_round(round, sent, line, round_ends)
        and is_first_difference(conflict, sent, results_at(line, time))
    }
  }

  round = earliest_round(sent, line, round_ends)
  for at, was in sent {
    status = line.shown_at(at, round_ends[round])
    if status == was.status { continue }
    return Conflict { place: at + 1, id: was.id, sent: was, now: EntryResult { ..was, status } }
  }

  none
}

// A place that follows goes on following, so this takes one pass over the places and the rounds.
fn earliest_round(sent: [EntryResult], line: Lineup, round_ends: [Time]) -> Size {
  proved require never_goes_back(line, round_ends)
  proved require round_ends.last() is some(last) and follows(sent, results_at(line, last))
  claim is_earliest_round(result, sent, line, round_ends)

  var round: Size = 0
  for at, was in sent {
    invariant round < round_ends.size
    invariant every earlier in 0..round { not follows(sent, results_at(line, round_ends[earlier])) }
    invariant every done in 0..at { follows_at(sent, results_at(line, round_ends[round]), done) }

    while not shown_status_follows(was.status, line.shown_at(at, round_ends[round])) {
      decreases round_ends.size - round
      invariant round < round_ends.size
      invariant every earlier in 0..round {
        not follows(sent, results_at(line, round_ends[earlier]))
      }

      invariant every done in 0..at { follows_at(sent, results_at(line, round_ends[round]), done) }

      prove not follows_at(sent, results_at(line, round_ends[round]), at)
      prove round + 1 < round_ends.size
      prove follows(results_at(line, round_ends[round]), results_at(line, round_ends[round + 1]))
      round += 1
    }
  }

  round
}
