// Why counting back through a History gives the losses that `recent_losses` defines.
part of history

proof fn order_changes_no_loss(
  one: [PastRelease],
  other: [PastRelease],
  count: Int,
  links: [Link],
) {
  require is_permutation(one, other)
  claim recent_losses(one, count, links) == recent_losses(other, count, links)

  prove every release in one {
    is_loss(release, one, count, links) == is_loss(release, other, count, links)
  }
}

// Here `past` is newest first, as the history is.
proof fn counts_recent_losses(history: History, past: [PastRelease], count: Size, links: [Link]) {
  require every a in 0..past.size {
    every b in 0..a { past[b].number > past[a].number }
  }

  require history.releases.size == min(count, past.size)
  require every age, outcomes in history.releases { sums_up(outcomes, past[age].results) }
  claim history.counted_losses(links) == recent_losses(past, count, links)

  prove every age, release in past {
    past.count(other => other.number > release.number) == age
  } by {
    // All before it are newer, and none after it is.
    prove past[..age].count(other => other.number > release.number) == age
    prove past[age..].count(other => other.number > release.number) == 0
  }

  prove every age, outcomes in history.releases {
    shows(outcomes, links, :offered) == had(past[age].results, links, :offered)
  }

  prove every age, release in past {
    is_loss(release, past, count, links) == history.counts(age, links)
  }

  prove range_list(0, past.size).count(age => history.counts(age, links))
    == history.counted_losses(links)
}

spec fn sums_up(outcomes: Map<Link, Outcome>, results: [PastResult]) -> Bool {
  every link: Link {
    (outcomes.get(link) == :offered) == link_had(results, link, :offered)
      and (outcomes.get(link) == :lost)
        == (link_had(results, link, :lost) and not link_had(results, link, :offered))
  }
}

spec fn shows(outcomes: Map<Link, Outcome>, links: [Link], outcome: Outcome) -> Bool {
  links.any(link => outcomes.get(link) == outcome)
}

// The release of this age was lost, with no offer then or since.
spec fn History.counts(self, age: Int, links: [Link]) -> Bool {
  0 <= age < @releases.size
    and shows(@releases[age], links, :lost)
    and every newer in 0..=age { not shows(@releases[newer], links, :offered) }
}

spec fn any_had(
  results: [PastResult],
  household_of: [Size],
  household: Int,
  outcome: Outcome,
) -> Bool {
  any entry, past in results {
    household_of.get(entry) is some(own) and own == household and past.outcome == outcome
  }
}
