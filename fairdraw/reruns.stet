// Whether a draw's results follow from those that the shop has already acted on.
import ./fairdraw { EntryResult }

// The first place whose result doesn't follow from the one that was sent.
pub data Conflict {
  place: Int,  // Places count from 1.
  id: Text,    // This is the sent result's id, or the draw's if the sent results have ended.
  sent: EntryResult?,
  now: EntryResult?,
}

Conflict is Shown {
  fn text(self) -> Text {
    "place {@place}, {@id}: sent {describe(@sent)}, but the draw now gives {describe(@now)}"
  }
}

fn describe(found: EntryResult?) -> Text {
  row = found else return "no entry"
  "{row.id} (household {row.household}, weight {row.weight}, {row.status})"
}

pub fn first_conflict(sent: [EntryResult], now: [EntryResult]) -> Conflict? {
  for at, was in sent {
    if now.get(at) is some(row) and can_follow(was, row) { continue }
    return Conflict { place: at + 1, id: was.id, sent: was, now: now.get(at) }
  }

  added = try now.get(sent.size)
  Conflict { place: sent.size + 1, id: added.id, sent: none, now: added }
}

fn can_follow(was: EntryResult, now: EntryResult) -> Bool {
  if now.id != was.id or now.household != was.household or now.weight != was.weight { return false }
  match was.status {
    // Any number of rounds may have passed, so it may have had an offer and settled it since.
    :waiting => now.status is not :ineligible(_)
    :offered(variant) => now.status.offer() == variant
    :paid(_) | :unpaid(_) | :ineligible(_) | :at_household_limit => now.status == was.status
  }
}
