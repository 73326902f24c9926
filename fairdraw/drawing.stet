// The steps of a new draw, from its entries to its first offers, and what each step has to do.
part proofs/drawing

import ./history { History, PastRelease, recent_losses }
import ./households { Link, are_tied }
import ./lineup {
  Lineup, Place, entries_in, held, households_in, is_indexed, stay_together, weights_in,
}
import ./order { Lottery }
import ./releases { Entry, Fault, Limit, Variant, quantity_of }

// It doesn't call `Entry.links`, as the code does, so that the claims would catch a slip there.
pub spec fn links_in(entries: [Entry]) -> [List<Link>] {
  entries.map(entry => households.links_of(entry.address, entry.payment_token))
}

// Two entries are one household if shared addresses or tokens tie them together, and only then.
pub spec fn is_grouped(entries: [Entry], household_names: [Text]) -> Bool {
  opaque
  household_names.size == entries.size and every a in 0..entries.size {
    every b in 0..entries.size {
      (household_names[a] == household_names[b]) == are_tied(links_in(entries), a, b)
    }
  }
}

// A household is named by its lowest id. Its tickets come from that name, so if it had a choice of
// household_names, extra entries would improve its odds without changing its weight.
pub spec fn is_named(entries: [Entry], household_names: [Text]) -> Bool {
  opaque
  household_names.size == entries.size and every a, name in household_names {
    name <= entries[a].id
      and any b, entry in entries { household_names[b] == name and entry.id == name }
  }
}

// A weight is 1, plus the fewest recent losses of any entry in the household.
pub spec fn is_weighted(entries: [Entry], weights: [Int], past: [PastRelease], count: Int) -> Bool {
  opaque
  links = links_in(entries)
  weights.size == entries.size and every a, weight in weights {
    (every b in 0..links.size {
      if are_tied(links, a, b) { weight <= 1 + recent_losses(past, count, links[b]) }
    })
      and any b in 0..links.size {
        are_tied(links, a, b) and weight == 1 + recent_losses(past, count, links[b])
      }
  }
}

// Households go by their lowest tickets, and each holds as many as the weight that it's shown.
pub spec fn follows_tickets(household_names: [Text], weights: [Int], lottery: Lottery) -> Bool {
  opaque
  weights.size == household_names.size
    and weights.all(weight => weight >= 1)
    and every later in 0..household_names.size {
      every earlier in 0..later {
        lottery.lowest_ticket(household_names[earlier], weights[earlier])
          <= lottery.lowest_ticket(household_names[later], weights[later])
      }
    }
}

// An entry is turned away only for a fault that it has, and takes part only if it has none.
pub spec fn judges_eligibility(places: [Place], stock: Map<Variant, Size>) -> Bool {
  opaque
  every place in places {
    match place.status {
      :ineligible(fault) => place.entry.has_fault(fault, stock)
      :waiting | :offered(_) => every fault: Fault { not place.entry.has_fault(fault, stock) }
      else => false
    }
  }
}

// Finds the households and their weights, and returns the entries in the order drawn.
pub fn drawn_places(
  entries: [Entry],
  stock: Map<Variant, Size>,
  past: [PastRelease],
  recent_releases: Size,
  lottery: Lottery,
) -> List<Place> {
  proved require entries.all_distinct(entry => entry.id)
  proved require every b, entry in entries {
    every a in 0..b { entries[a].id < entry.id }
  }

  proved require past.all_distinct(release => release.number)
  claim is_permutation(result.map(place => place.entry), entries)
  claim result.all(place => place.status is :waiting | :ineligible(_))
  claim judges_eligibility(result, stock)
  claim stay_together(households_in(result))
  claim is_grouped(entries_in(result), households_in(result))
  claim is_named(entries_in(result), households_in(result))
  claim is_weighted(entries_in(result), weights_in(result), past, recent_releases)
  claim follows_tickets(households_in(result), weights_in(result), lottery)

  ids = entries.map(entry => entry.id)
  links = entries.map(entry => entry.links())
  prove links == links_in(entries)
  household_of = households.group(links)
  weights = History(past, recent_releases).weights(links, household_of)
  prove every at, first in household_of { weights[first] == weights[at] and weights[at] >= 1 }
  drawn = lottery.order(ids, household_of, weights)
  places = drawn.map(at => Place {
    entry: entries[at],
    household: ids[household_of[at]],
    weight: weights[at],
    status: if entries[at].fault(stock) is some(fault) { :ineligible(fault) } else { :waiting },
  })

  prove places.map(place => place.entry) == drawn.map(at => entries[at])
  prove range_list(0, entries.size).map(at => entries[at]) == entries
  proof permutation_map(drawn, range_list(0, entries.size), at => entries[at])
  prove links_in(entries_in(places)) == drawn.map(at => links[at])
  proof households.order_changes_no_tie(links, drawn)
  prove weights_in(places) == drawn.map(at => weights[at])
  proof order_changes_no_weight(entries, weights, drawn, past, recent_releases)
  spec household_names = household_of.map(first => ids[first])
  prove households_in(places) == drawn.map(at => household_names[at])
  proof order_changes_no_name(entries, household_names, drawn)
  prove every a in 0..places.size {
    every b in 0..places.size {
      (places[a].household == places[b].household)
        == (household_of[drawn[a]] == household_of[drawn[b]])
    }
  }

  places
}

// The first offers skip nobody, and each is the entry's best choice that was left: all of any
// better one went to those before it.
pub spec fn starts_fairly(line: Lineup, stock: Map<Variant, Size>) -> Bool {
  opaque
  every at, place in line.places {
    if place.status is :offered(variant) {
      (every earlier in 0..at { not line.would_take(earlier, variant) }) and every better: Variant {
        if place.entry.prefers(better, variant) {
          held(line.places, better) == quantity_of(stock, better)
            and every later in at..line.places.size { not line.places[later].status.holds(better) }
        }
      }
    }
  }
}

pub fn first_offers(
  take places: List<Place>,
  edit free: Map<Variant, Size>,
  limit: Limit,
) -> Lineup {
  proved require places.all(place => place.status is :waiting | :ineligible(_))
  spec stock = old free
  claim never panics
  claim terminates
  claim if judges_eligibility(old places, stock) { judges_eligibility(result.places, stock) }
  claim starts_fairly(result, stock)
  claim result.limit == limit
  claim every variant: Variant {
    held(result.places, variant) + quantity_of(free, variant) == quantity_of(stock, variant)
      and every at in 0..result.places.size {
        if result.would_take(at, variant) {
          held(result.places, variant) == quantity_of(stock, variant)
        }
      }
  }

  claim entries_in(result.places) == entries_in(old places)
  claim households_in(result.places) == households_in(old places)
  claim weights_in(result.places) == weights_in(old places)

  var line = Lineup(places, limit)
  spec before = line
  line.hand_out(edit free, free.keys())
  prove every variant: Variant { held(before.places, variant) == 0 }

  line
}

pub fn positions_by_id(places: [Place]) -> Map<Text, Size> {
  proved require places.all_distinct(place => place.entry.id)
  claim is_indexed(places, result)

  var positions = Map<Text, Size>()
  for at, place in places { positions[place.entry.id] = at }

  positions
}
