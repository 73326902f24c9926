// The lemmas that theorems.stet uses.
part of fairdraw

proof fn weights_only_fall(few: List<Place>, many: List<Place>, past: [PastRelease], count: Int) {
  require few.size <= households.max_list_size
  require is_weighted(entries_in(few), weights_in(few), past, count)
  require is_weighted(entries_in(many), weights_in(many), past, count)
  require every entry in entries_in(few) { entries_in(many).has(entry) }
  claim every was in few {
    any now in many { now.entry == was.entry and now.weight <= was.weight }
  }

  // Extra entries can't split a household, so the entry that set its weight is still in it.
  positions = entries_in(few).map(entry => entries_in(many).find(entry) else 0)
  households.extra_entries_break_no_tie(
    drawing.links_in(entries_in(few)),
    drawing.links_in(entries_in(many)),
    positions,
  )
}

proof fn record_speaks_for_households(
  places: List<Place>,
  struck: Set<Text>,
  results: [PastResult],
  at: Size,
) {
  require at < places.size
  require is_grouped(entries_in(places), households_in(places))
  require is_record_of(results, places, struck)

  spec links = drawing.links_in(entries_in(places))
  claim every outcome: Outcome {
    history.had(results, links[at], outcome)
      == (not links[at].is_empty() and any mate, place in places {
        place.household == places[at].household and results[mate].outcome == outcome
      })
  }

  prove history.links_in(results) == links
  prove are_tied(links, at, at)
  prove every link in links[at] {
    every user in 0..links.size {
      if links[user].has(link) { are_tied(links, at, user) }
    }
  }

  prove every link in links[at] {
    every outcome: Outcome {
      history.link_had(results, link, outcome) == any mate, place in places {
        place.household == places[at].household and results[mate].outcome == outcome
      }
    }
  }
}
