// Turns the results of past releases into each household's weight.
part proofs/history

import json { Json }
import ./households { Link, are_tied }

// An entry that had an offer is `offered`, whether or not it paid. But one that was refunded has
// `lost`, unless its household was struck out.
pub type Outcome = ineligible | lost | offered

pub data PastResult { address: Text, payment_token: Text, outcome: Outcome }
pub data PastRelease is Json { number: Int, results: List<PastResult> }

pub spec fn links_in(results: [PastResult]) -> [List<Link>] {
  results.map(past => households.links_of(past.address, past.payment_token))
}

// Some entry had this outcome, in the household that used this address or token.
pub spec fn link_had(results: [PastResult], link: Link, outcome: Outcome) -> Bool {
  opaque
  any user in 0..results.size {
    links_in(results)[user].has(link) and any mate in 0..results.size {
      are_tied(links_in(results), user, mate) and results[mate].outcome == outcome
    }
  }
}

pub spec fn had(results: [PastResult], links: [Link], outcome: Outcome) -> Bool {
  any link in links { link_had(results, link, outcome) }
}

// The release is one of the last `count`, these links lost it, and they had no offer then or since.
pub spec fn is_loss(release: PastRelease, past: [PastRelease], count: Int, links: [Link]) -> Bool {
  past.count(other => other.number > release.number) < count
    and had(release.results, links, :lost)
    and every other in past {
      other.number < release.number or not had(other.results, links, :offered)
    }
}

pub spec fn recent_losses(past: [PastRelease], count: Int, links: [Link]) -> Int {
  opaque
  past.count(release => is_loss(release, past, count, links))
}

// What happened to each link's household in the recent releases, newest first.
pub type History { releases: List<Map<Link, Outcome>> }

pub spec fn History.counted_losses(self, links: [Link]) -> Int {
  opaque
  range_list(0, @releases.size).count(age => @counts(age, links))
}

// Keeps the `count` releases with the highest numbers.
pub fn History.new(past: [PastRelease], count: Size) -> History {
  proved require past.all_distinct(release => release.number)
  claim every links: List<Link> {
    result.counted_losses(links) == recent_losses(past, count, links)
  }

  var by_age = List.filled_by(past.size, at => at)
  by_age.sort_with((a, b) => past[a].number > past[b].number)
  history = History {
    releases: by_age.first_items(count).map(at => outcomes_by_link(past[at].results)),
  }

  spec sorted = by_age.map(at => past[at])
  prove is_permutation(by_age, range_list(0, past.size))
  prove range_list(0, past.size).map(at => past[at]) == past
  proof permutation_map(by_age, range_list(0, past.size), at => past[at])
  prove every links: List<Link> {
    history.counted_losses(links) == recent_losses(past, count, links)
  } by {
    counts_recent_losses(history, sorted, count, links)
    order_changes_no_loss(sorted, past, count, links)
  }

  history
}

// A release is won or lost by a household. So its entries are grouped again, or a winner's spare
// entries would count as losses.
fn outcomes_by_link(results: [PastResult]) -> Map<Link, Outcome> {
  claim sums_up(result, results)

  links = results.map(past => households.links_of(past.address, past.payment_token))
  household_of = households.group(links)
  var by_household = List.filled(results.size, Outcome.ineligible)
  for entry, household in household_of {
    invariant every each, outcome in by_household {
      (outcome == :offered) == any_had(results[..entry], household_of, each, :offered)
        and (outcome == :lost)
          == (any_had(results[..entry], household_of, each, :lost) and outcome != :offered)
    }

    by_household[household] = combined(by_household[household], results[entry].outcome)
  }

  var by_link = Map<Link, Outcome>()
  for entry, household in household_of {
    invariant every done in 0..entry {
      every link in links[done] { by_link.has(link) }
    }

    invariant every link, outcome in by_link {
      any user in 0..links.size {
        links[user].has(link)
          and household_of[user] < by_household.size
          and outcome == by_household[household_of[user]]
      }
    }

    for at, link in links[entry] {
      invariant every done in 0..entry {
        every each in links[done] { by_link.has(each) }
      }

      invariant every each in links[entry][..at] { by_link.has(each) }
      invariant every each, outcome in by_link {
        any user in 0..links.size {
          links[user].has(each)
            and household_of[user] < by_household.size
            and outcome == by_household[household_of[user]]
        }
      }

      by_link[link] = by_household[household]
    }
  }

  by_link
}

table combined(one: Outcome, other: Outcome) -> Outcome {
  :offered    | _           => :offered
  _           | :offered    => :offered
  :ineligible | :ineligible => :ineligible
  _           | _           => :lost
}

// Counts the recent releases that an entry's links have lost since either last had an offer.
pub fn History.losses(self, links: [Link]) -> Size {
  claim result == @counted_losses(links)

  var losses: Size = 0
  for age, outcomes in @releases {
    invariant losses == range_list(0, age).count(newer => @counts(newer, links))
    invariant every newer in 0..age { not shows(@releases[newer], links, :offered) }

    if links.any(link => outcomes.get(link) == :offered) {
      prove every older in age..@releases.size { not @counts(older, links) }
      prove range_list(age, @releases.size).count(older => @counts(older, links)) == 0
      break
    }

    if links.any(link => outcomes.get(link) == :lost) { losses += 1 }
  }

  losses
}

// Returns the weight of each entry's household: 1, plus the fewest losses of any of its entries.
// With any other way of combining them, an extra entry could bring in someone else's losses.
pub fn History.weights(self, links: [List<Link>], household_of: [Size]) -> List<Int> {
  require household_of.size == links.size
  claim result.size == links.size
  claim every a in 0..links.size {
    every b in 0..links.size {
      if household_of[a] == household_of[b] { result[a] <= 1 + @losses(links[b]) }
    }
  }

  claim every a in 0..links.size {
    any b in 0..links.size {
      household_of[a] == household_of[b] and result[a] == 1 + @losses(links[b])
    }
  }

  var fewest = Map<Size, Size>()
  for entry, household in household_of {
    invariant every done in 0..entry {
      fewest.get(household_of[done]) is some(least) and least <= @losses(links[done])
    }

    invariant every seen, least in fewest {
      any done in 0..entry { household_of[done] == seen and least == @losses(links[done]) }
    }

    losses = @losses(links[entry])
    fewest[household] = min(fewest.get(household) else losses, losses)
  }

  household_of.map(household => 1 + fewest[household])
}

// An offer clears the losses before it, a loss adds one, and anything else leaves them alone.
pub proof fn newest_release_counts(
  past: [PastRelease],
  newest: PastRelease,
  count: Int,
  links: [Link],
) {
  require count >= 1 and past.all(earlier => earlier.number < newest.number)
  claim recent_losses(past + [newest], count, links)
    == if had(newest.results, links, :offered) {
      0
    } else {
      recent_losses(past, count - 1, links) + Int(had(newest.results, links, :lost))
    }

  is_cleared = had(newest.results, links, :offered)
  all = past + [newest]
  prove every release in past {
    is_loss(release, all, count, links)
      == (not is_cleared and is_loss(release, past, count - 1, links))
  }
}
