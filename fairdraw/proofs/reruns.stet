// Why each round's results follow from those of every round before it.
part of reruns

pub proof fn a_round_never_goes_back(before: Lineup, after: Lineup, round_ends: [Time]) {
  require stored_places_can_become(before, after) and lineup.remembers(before, after)
  require round_ends.last() == before.journal.now()
  require every time in round_ends { time <= before.journal.now() }
  require never_goes_back(before, round_ends)
  claim after.journal.now() >= before.journal.now()
  claim every time in round_ends { results_at(after, time) == results_at(before, time) }
  claim never_goes_back(after, round_ends + [after.journal.now()])

  prove every time in round_ends { results_at(after, time) == results_at(before, time) }

  was = results_at(before, before.journal.now())
  now = results_at(after, after.journal.now())
  later_results_follow(before, after)
  prove follows(now, now)
  prove every time in round_ends { follows(results_at(after, time), now) } by {
    following_carries_over(results_at(before, time), was, now)
  }
}

proof fn later_results_follow(before: Lineup, after: Lineup) {
  require stored_places_can_become(before, after)
  claim follows(results_at(before, before.journal.now()), results_at(after, after.journal.now()))

  // A household that's at its limit stays there.
  prove every household: Text {
    lineup.offers_to(after.places, household) >= lineup.offers_to(before.places, household)
  }
}

proof fn following_carries_over(first: [EntryResult], next: [EntryResult], last: [EntryResult]) {
  require follows(first, next) and follows(next, last)
  claim follows(first, last)
}
