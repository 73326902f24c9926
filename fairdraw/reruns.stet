// Whether a draw's results follow from those that the shop has already acted on.
import ./fairdraw { EntryResult }

// The first place whose result doesn't follow from the one that was sent.
pub data Conflict {
  place: Int,  // Places count from 1.
  id: Text,    // This is the sent result's id, or the draw's if the sent results have ended.
  sent: EntryResult?,
  now: EntryResult?,
}

Conflict is Shown {
  fn text(self) -> Text {
    "place {@place}, {@id}: sent {describe(@sent)}, but the draw now gives {describe(@now)}"
  }
}

fn describe(found: EntryResult?) -> Text {
  row = found else return "no entry"
  "{row.id} (household {row.household}, weight {row.weight}, {row.status})"
}

pub spec fn follows(sent: [EntryResult], now: [EntryResult]) -> Bool {
  now.size == sent.size and every at in 0..sent.size { follows_at(sent, now, at) }
}

// It shares nothing with `can_follow`, so that the claims would catch a slip there.
spec fn follows_at(sent: [EntryResult], now: [EntryResult], at: Int) -> Bool {
  was = sent.get(at) else return false
  row = now.get(at) else return false
  (row.id == was.id and row.household == was.household and row.weight == was.weight)
    and (if was.status is :offered(variant) {
      row.status is :offered(item)
          | :paid(item)
          | :unpaid(item)
          | :refunded(item)
          | :withdrawn(item)
        and item == variant
    })
    and (if was.status is :paid(variant) {
      row.status is :paid(item) | :refunded(item) and item == variant
    })
    and (if was.status is :unpaid(variant) {
      row.status is :unpaid(item) | :paid(item) | :refunded(item) and item == variant
    })
    and (if was.status is :at_household_limit { row.status is :at_household_limit | :struck_out })
    and (if was.status is not :waiting | :offered(_) | :paid(_) | :unpaid(_) | :at_household_limit {
      row.status == was.status
    })
    and not (was.status is :waiting and row.status is :ineligible(_))
}

// It's at the first place that doesn't follow, and holds what each side has there.
pub spec fn is_first(conflict: Conflict, sent: [EntryResult], now: [EntryResult]) -> Bool {
  at = conflict.place - 1
  not follows_at(sent, now, at)
    and (every earlier in 0..at { follows_at(sent, now, earlier) })
    and conflict.sent == sent.get(at)
    and conflict.now == now.get(at)
    and (conflict.sent else conflict.now)?.id == conflict.id
}

pub fn first_conflict(sent: [EntryResult], now: [EntryResult]) -> Conflict? {
  claim (result is none) == follows(sent, now)
  claim if result is some(conflict) { is_first(conflict, sent, now) }

  for at, was in sent {
    if now.get(at) is some(row) and can_follow(was, row) { continue }
    return Conflict { place: at + 1, id: was.id, sent: was, now: now.get(at) }
  }

  added = try now.get(sent.size)
  Conflict { place: sent.size + 1, id: added.id, sent: none, now: added }
}

fn can_follow(was: EntryResult, now: EntryResult) -> Bool {
  if now.id != was.id or now.household != was.household or now.weight != was.weight { return false }
  match was.status {
    // Any number of rounds may have passed, so it may have had an offer and settled it since.
    :waiting => now.status is not :ineligible(_)
    :offered(variant) => now.status.offer() == variant
    :paid(variant) => now.status == was.status or now.status == :refunded(variant)
    :unpaid(variant) =>
      now.status is :unpaid(item) | :paid(item) | :refunded(item) and item == variant
    :at_household_limit => now.status is :at_household_limit | :struck_out
    :refunded(_) | :withdrawn(_) | :struck_out | :ineligible(_) => now.status == was.status
  }
}
