// Turns the results of past releases into each household's weight.
import json { Json }
import ./households { Link }

// An entry that had an offer is `offered`, whether or not it paid.
pub type Outcome = ineligible | lost | offered

pub data PastResult { address: Text, payment_token: Text, outcome: Outcome }
pub data PastRelease is Json { number: Int, results: List<PastResult> }

// What happened to each link's household in the recent releases, newest first.
pub type History { releases: List<Map<Link, Outcome>> }

// Keeps the `count` releases with the highest numbers.
pub fn History.new(past: [PastRelease], count: Size) -> History {
  var by_age = List.filled_by(past.size, at => at)
  by_age.sort_with((a, b) => past[a].number > past[b].number)
  History { releases: by_age.first_items(count).map(at => outcomes_by_link(past[at].results)) }
}

// A release is won or lost by a household. So its entries are grouped again, or a winner's spare
// entries would count as losses.
fn outcomes_by_link(results: [PastResult]) -> Map<Link, Outcome> {
  links = results.map(past => households.links_of(past.address, past.payment_token))
  household_of = households.group(links)
  var by_household = List.filled(results.size, Outcome.ineligible)
  for entry, household in household_of {
    by_household[household] = combined(by_household[household], results[entry].outcome)
  }

  var by_link = Map<Link, Outcome>()
  for entry, household in household_of {
    for link in links[entry] { by_link[link] = by_household[household] }
  }

  by_link
}

table combined(one: Outcome, other: Outcome) -> Outcome {
  :offered    | _           => :offered
  _           | :offered    => :offered
  :ineligible | :ineligible => :ineligible
  _           | _           => :lost
}

// Counts the recent releases that an entry's links have lost since either last had an offer.
pub fn History.losses(self, links: [Link]) -> Size {
  var losses: Size = 0
  for outcomes in @releases {
    if links.any(link => outcomes.get(link) == :offered) { break }
    if links.any(link => outcomes.get(link) == :lost) { losses += 1 }
  }

  losses
}

// Returns the weight of each entry's household: 1, plus the fewest losses of any of its entries.
// With any other way of combining them, an extra entry could bring in someone else's losses.
pub fn History.weights(self, links: [List<Link>], household_of: [Size]) -> List<Int> {
  require household_of.size == links.size
  claim result.size == links.size
  claim every a in 0..links.size {
    every b in 0..links.size {
      if household_of[a] == household_of[b] { result[a] <= 1 + @losses(links[b]) }
    }
  }

  claim every a in 0..links.size {
    any b in 0..links.size {
      household_of[a] == household_of[b] and result[a] == 1 + @losses(links[b])
    }
  }

  var fewest = Map<Size, Size>()
  for entry, household in household_of {
    invariant every done in 0..entry {
      fewest.get(household_of[done]) is some(least) and least <= @losses(links[done])
    }

    invariant every seen, least in fewest {
      any done in 0..entry { household_of[done] == seen and least == @losses(links[done]) }
    }

    losses = @losses(links[entry])
    fewest[household] = min(fewest.get(household) else losses, losses)
  }

  household_of.map(household => 1 + fewest[household])
}

// `many` has the entries of `few`, at these positions, and any others at all: even ones that bring
// in a new card, or that join two households.
pub proof fn extra_entries_never_add_weight(
  history: History,
  few: [List<Link>],
  many: [List<Link>],
  positions: [Size],
) {
  require positions.size == few.size
  require every entry, at in positions { at < many.size and many[at] == few[entry] }

  claim if households.group(few) returns grouped and households.group(many) returns regrouped {
    if history.weights(few, grouped) returns before
        and history.weights(many, regrouped) returns after {
      every entry, at in positions { after[at] <= before[entry] }
    }
  }

  // Extra entries can't split a household, so the entry that set its weight is still in it.
  if households.group(many) returns regrouped {
    prove households.keeps_together(few, positions.map(at => regrouped[at]))
  }
}
