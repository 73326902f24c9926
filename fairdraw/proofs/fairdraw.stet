// Lemmas that carry what's known of each step over to a whole draw.
part of fairdraw

proof fn weights_only_fall(few: List<Place>, many: List<Place>, past: [PastRelease], count: Int) {
  require few.size <= 1 << 48
  require is_weighted(entries_in(few), weights_in(few), past, count)
  require is_weighted(entries_in(many), weights_in(many), past, count)
  require every entry in entries_in(few) { entries_in(many).has(entry) }
  claim every was in few {
    any now in many { now.entry == was.entry and now.weight <= was.weight }
  }

  // Extra entries can't split a household, so the entry that set its weight is still in it.
  positions = entries_in(few).map(entry => entries_in(many).find(entry) else 0)
  households.extra_entries_break_no_tie(
    drawing.links_in(entries_in(few)),
    drawing.links_in(entries_in(many)),
    positions,
  )
}

proof fn record_speaks_for_households(
  places: List<Place>,
  struck: Set<Text>,
  results: [PastResult],
  at: Size,
) {
  require at < places.size
  require is_grouped(entries_in(places), households_in(places))
  require is_record_of(results, places, struck)

  spec links = drawing.links_in(entries_in(places))
  claim every outcome: Outcome {
    history.had(results, links[at], outcome)
      == (not links[at].is_empty() and any mate, place in places {
        place.household == places[at].household and results[mate].outcome == outcome
      })
  }

  prove history.links_in(results) == links
  prove are_tied(links, at, at)
  prove every link in links[at] {
    every user in 0..links.size {
      if links[user].has(link) { are_tied(links, at, user) }
    }
  }

  prove every link in links[at] {
    every outcome: Outcome {
      history.link_had(results, link, outcome) == any mate, place in places {
        place.household == places[at].household and results[mate].outcome == outcome
      }
    }
  }
}

proof fn a_round_never_goes_back(before: Lineup, after: Lineup, points: [Time]) {
  require keeps_promises(before, after) and lineup.remembers(before, after)
  require points.last() == before.journal.now()
  require every time in points { time <= before.journal.now() }
  require reruns.never_goes_back(before, points)
  claim after.journal.now() >= before.journal.now()
  claim every time in points { results_at(after, time) == results_at(before, time) }
  claim reruns.never_goes_back(after, points + [after.journal.now()])

  prove every time in points { results_at(after, time) == results_at(before, time) }

  was = results_at(before, before.journal.now())
  now = results_at(after, after.journal.now())
  later_results_follow(before, after)
  prove reruns.follows(now, now)
  prove every time in points { reruns.follows(results_at(after, time), now) } by {
    following_carries_over(results_at(before, time), was, now)
  }
}

proof fn later_results_follow(before: Lineup, after: Lineup) {
  require keeps_promises(before, after)
  claim reruns.follows(
    results_at(before, before.journal.now()),
    results_at(after, after.journal.now()),
  )

  // A household that's at its limit stays there.
  prove every household: Text {
    lineup.offers_to(after.places, household) >= lineup.offers_to(before.places, household)
  }
}

proof fn following_carries_over(first: [EntryResult], next: [EntryResult], last: [EntryResult]) {
  require reruns.follows(first, next) and reruns.follows(next, last)
  claim reruns.follows(first, last)
}
