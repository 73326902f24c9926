// Draws the buyers for a limited release. Start with `Draw.new`.
//
// Each function's claims say what one call does, and theorems.stet says what several do together.

pub module

// A draw that crashed on a valid release would meet every claim about its result.
must only panic explicitly

part theorems, proofs/fairdraw

import ./drawing { is_grouped, is_weighted }
import ./history { recent_losses }
import ./households { are_tied }
import ./inventory { Inventory }
import ./journal { Time }
import ./lineup {
  Lineup, Place, entries_in, held, households_in, is_indexed, results_at, stay_together,
  stored_places_can_become, weights_in,
}
import ./order { Lottery }
import ./planning { Plan, Start }
import ./records { clears_losses, is_record_of }
import ./releases { is_valid, quantity_of }
import ./reruns
import ./rounds { has_open_offer }

pub type Release = releases.Release
pub type Stock = releases.Stock
pub type Entry = releases.Entry
pub type Variant = releases.Variant
pub type Limit = releases.Limit
pub type Seed = releases.Seed
pub type Problem = releases.Problem
pub type Fault = releases.Fault
pub type Status = lineup.Status
pub type EntryResult = lineup.EntryResult
pub type PastRelease = history.PastRelease
pub type PastResult = history.PastResult
pub type Outcome = history.Outcome
pub type OpenOffers = records.OpenOffers
pub type Conflict = reruns.Conflict
pub type Round = rounds.Round
pub type StockChange = inventory.StockChange
pub type Refusal = rounds.Refusal
pub type StockCount = inventory.StockCount

pub type Draw {
  number: Int,
  items: Inventory,
  line: Lineup,
  positions: Map<Text, Size>,
  struck: Set<Text> = Set(),  // These households have been struck out.
  round_ends: List<Time>,     // When each round ended. The first offers count as round 0.
}
  // No variant has more offers open or paid than its stock, and the rest of that is free.
  claim every variant: Variant {
    held(@line.places, variant) + quantity_of(@items.free, variant)
      == quantity_of(@items.stock, variant)
  }
  claim @items.stock.keys() == @items.listed.keys()
  // Nobody waits for a variant that's still on the shelf.
  claim every variant: Variant {
    every at in 0..@line.places.size {
      if @line.would_take(at, variant) {
        held(@line.places, variant) == quantity_of(@items.stock, variant)
      }
    }
  }
  // Nobody waits for what a later entry was ever offered, so a late payment jumps no one.
  claim every at, place in @line.places {
    if place.status.offer() is some(variant) {
      every earlier in 0..at { not @line.would_take(earlier, variant) }
    }
  }
  // An id finds its own entry, and no other.
  claim is_indexed(@line.places, @positions)
  // A strike relies on this to find all of a household.
  claim stay_together(households_in(@line.places))
  // A household that's struck out has no open offer and nobody waiting. No other has an entry
  // that's withdrawn or struck out.
  claim every place in @line.places {
    if @struck.has(place.household) {
      place.status is not :offered(_) | :waiting | :at_household_limit
    } else {
      place.status is not :withdrawn(_) | :struck_out | :at_household_limit
    }
  }
  claim @round_ends.last() == @line.journal.now()
  claim every time in @round_ends { time <= @line.journal.now() }
  claim reruns.never_goes_back(@line, @round_ends)
  claim every method { remembers_shown_results(old self, self) }
  claim every method {
    every household in old @struck { @struck.has(household) }
  }
  // The order, the households, the weights and the limits never change, and no offer is forgotten.
  claim every method {
    @number == old @number
      and identical(@items.listed, old @items.listed)
      and stored_places_can_become(old @line, @line)
  }

// The draw still knows the results that it had after each earlier round.
spec fn remembers_shown_results(before: Draw, after: Draw) -> Bool {
  after.round_ends.size >= before.round_ends.size and every round, time in before.round_ends {
    after.round_ends[round] == time
      and results_at(after.line, time) == results_at(before.line, time)
  }
}

// Draws the order, and makes the first offers. Past releases may come in any order.
pub fn Draw.new(release: Release, past: [PastRelease]) -> Draw fails Problem {
  claim succeeds == is_valid(release, past)

  // The draw keeps to the shop's own number, stock, limit and entries.
  claim if succeeds { result.number == release.number }
  claim if succeeds {
    every variant: Variant {
      quantity_of(result.items.stock, variant) == releases.listed_quantity(release.stock, variant)
    }
  }

  claim if succeeds {
    identical(result.items.listed, result.items.stock) and result.struck.is_empty()
  }

  claim if succeeds {
    result.items.listed.keys()
      == release.stock.map(line => Variant { size: line.size, color: line.color })
  }

  claim if succeeds { result.line.limit == release.household_limit }
  claim if succeeds {
    is_permutation(result.line.places.map(place => place.entry), release.entries)
  }

  claim if succeeds {
    is_grouped(entries_in(result.line.places), households_in(result.line.places))
  }

  claim if succeeds {
    drawing.is_named(entries_in(result.line.places), households_in(result.line.places))
  }

  claim if succeeds {
    is_weighted(
      entries_in(result.line.places),
      weights_in(result.line.places),
      past,
      release.recent_releases,
    )
  }

  claim if succeeds {
    drawing.follows_tickets(
      households_in(result.line.places),
      weights_in(result.line.places),
      Lottery { seed: release.seed, number: release.number },
    )
  }

  claim if succeeds {
    drawing.judges_eligibility(result.line.places, result.items.stock)
  }

  claim if succeeds { drawing.starts_fairly(result.line, result.items.stock) }
  claim if succeeds { result.round_ends.size == 1 }

  releases.check_past(past, release.number)
  stock = releases.stock_by_variant(release.stock)
  entries = releases.sorted_by_id(release.entries)
  releases.check_spelling(release.stock, release.entries)
  lottery = Lottery { seed: release.seed, number: release.number }
  places = drawing.drawn_places(entries, stock, past, release.recent_releases, lottery)
  var items = Inventory { listed: stock, stock, free: stock }
  line = drawing.first_offers(places, edit items.free, release.household_limit)
  positions = drawing.positions_by_id(line.places)
  round_ends: List<Time> = [line.journal.now()]
  Draw { number: release.number, items, line, positions, round_ends }
}

// Applies a round's six lists, and then offers all the free items down the drawn order together.
pub fn Draw.apply(edit self, round: Round) fails Refusal {
  spec before_offers = rounds.after_all_lists(round, old @line.places)

  claim never panics
  claim terminates
  claim succeeds == rounds.is_allowed(round, old @line.places, old @struck, old @items)
  claim if fails { identical(self, old self) }
  claim if succeeds { @round_ends.size == (old @round_ends).size + 1 }

  // Apart from what the lists say, the only change is that some who were waiting get offers.
  claim if succeeds {
    every at, was in before_offers {
      @line.places[at] == was or (was.status is :waiting and @line.places[at].status is :offered(_))
    }
  }

  claim if succeeds {
    every variant: Variant {
      quantity_of(@items.stock, variant)
        == quantity_of(old @items.stock, variant) + inventory.change_to(round.stock, variant)
    }
  }

  claim if succeeds {
    every household: Text {
      @struck.has(household)
        == ((old @struck).has(household)
          or rounds.lists_household(round.struck, household, old @line.places))
    }
  }

  // Nobody loses an item unless the shop named them, or else struck them out before they paid.
  claim every at, was in old @line.places {
    match was.status {
      :paid(_) => @line.places[at] == was or round.refunded.has(was.entry.id)
      :offered(item) => @line.places[at].status.holds(item)
        or round.unpaid.has(was.entry.id)
        or round.refunded.has(was.entry.id)
        or @struck.has(was.household)
      else => true
    }
  }

  // An entry that didn't pay stays that way, unless it's listed as late and pays for the same item.
  claim every at, was in old @line.places {
    if was.status is :unpaid(item) {
      @line.places[at].status
        == if succeeds and round.late.has(was.entry.id) { Status.paid(item) } else { was.status }
    }
  }

  claim lineup.skips_nobody(old @line, @line)

  // Each new offer is the entry's best choice that was left.
  claim lineup.serves_best_first(old @line, @line)
  claim every better: Variant {
    every at in 0..@line.places.size {
      if lineup.missed_out(old @line, @line, at, better) {
        held(@line.places, better) == quantity_of(@items.stock, better)
      }
    }
  }

  // Payments alone bring no new offer.
  claim if succeeds and round == (Round { paid: round.paid }) { @line.places == before_offers }

  start = Start { places: @line.places, positions: @positions, struck: @struck, items: @items }
  plan = Plan(round, start)

  // Nothing has changed so far, and nothing can fail from here on.
  @items.update(plan.free, round.stock)
  @line.settle(plan.statuses)
  @struck.add_all(plan.struck)
  @line.hand_out(edit @items.free, plan.free.keys())
  proof reruns.a_round_never_goes_back(old @line, @line, @round_ends)
  @round_ends.push(@line.journal.now())
}

// Records that an entry has paid for its open offer.
pub fn Draw.mark_paid(edit self, id: Str) fails Refusal {
  claim never panics
  claim succeeds == has_open_offer(old @line.places, id)
  claim if fails { identical(self, old self) }
  claim if succeeds { @round_ends.size == (old @round_ends).size + 1 }

  // That offer becomes paid, and nothing else changes.
  claim if succeeds {
    every at, was in old @line.places {
      if was.entry.id == id {
        was.status is :offered(variant) and @line.places[at].status == :paid(variant)
      } else {
        @line.places[at] == was
      }
    }
  }

  @apply(Round { paid: [id] })
}

// Ends these unpaid offers together, and offers their items down the drawn order. An id that's
// repeated counts once.
pub fn Draw.pass_on(edit self, unpaid: [Text]) fails Refusal {
  claim never panics
  claim terminates
  claim succeeds == every id in unpaid { has_open_offer(old @line.places, id) }
  claim if fails { identical(self, old self) }
  claim if succeeds { @round_ends.size == (old @round_ends).size + 1 }

  // Those offers become unpaid, and the only other change is that some who were waiting get offers.
  claim if succeeds {
    every at, was in old @line.places {
      if unpaid.has(was.entry.id) {
        was.status is :offered(variant) and @line.places[at].status == :unpaid(variant)
      } else {
        @line.places[at] == was
          or (was.status is :waiting and @line.places[at].status is :offered(_))
      }
    }
  }

  claim lineup.skips_nobody(old @line, @line)

  // Each new offer is the entry's best choice that was left.
  claim lineup.serves_best_first(old @line, @line)
  claim every better: Variant {
    every at in 0..@line.places.size {
      if lineup.missed_out(old @line, @line, at, better) {
        held(@line.places, better) == quantity_of(@items.stock, better)
      }
    }
  }

  round = Round { unpaid }

  // Lapses hold no more items than before, so the stock can't be why it's refused.
  prove every variant: Variant {
    held(rounds.after_all_lists(round, @line.places), variant) <= held(@line.places, variant)
  }

  @apply(round)
}

// Returns a result for every entry, in the order drawn.
pub fn Draw.results(self) -> List<EntryResult> {
  claim result == results_at(@line, @line.journal.now())
  claim result.size == @line.places.size
  claim every at, place in @line.places {
    result[at].id == place.entry.id
      and result[at].household == place.household
      and result[at].weight == place.weight
  }

  claim every at, place in @line.places {
    if place.status is :waiting and lineup.offers_to(@line.places, place.household) == @line.limit {
      result[at].status is :at_household_limit
    } else {
      result[at].status == place.status
    }
  }

  // What the caller sees keeps to the choices, the stock and the limit.
  claim every at, place in @line.places {
    if result[at].status.offer() is some(variant) { place.entry.choices.has(variant) }
  }

  claim every variant: Variant {
    result.count(row => row.status.holds(variant)) <= quantity_of(@items.stock, variant)
  }

  claim every household: Text {
    result.count(row => row.household == household and row.status.had_offer()) <= @line.limit
  }

  @line.places.map(place => {
    is_at_limit = place.status is :waiting and not @line.has_room(place.household)
    status = if is_at_limit { Status.at_household_limit } else { place.status }
    EntryResult { id: place.entry.id, household: place.household, weight: place.weight, status }
  })
}

// Returns the counts for each of the release's stock lines, in its order.
pub fn Draw.stock_counts(self) -> List<StockCount> {
  claim result.size == @items.listed.size
  claim every at, variant in @items.listed.keys() {
    inventory.describes(result[at], variant, quantity_of(@items.stock, variant), @line)
  }

  // The shop never sees that it has oversold, or that someone waits for what's on the shelf.
  claim every row in result { row.free == 0 or (row.free > 0 and row.waiting == 0) }

  inventory.counts_of(@items.stock, @line)
}

// Fails unless `sent`, the results that the shop last acted on, are exactly this draw's first
// offers or its results after some round. Call it once every round of payments has been applied.
//
// The conflict is at the first place where the latest results don't follow from those sent. If they
// all do, it's at the first place that differs in the earliest results that follow.
pub fn Draw.check_sent(self, sent: [EntryResult]) fails Conflict {
  claim never panics
  claim terminates
  claim succeeds == any time in @round_ends { results_at(@line, time) == sent }
  claim if succeeds { reruns.follows(sent, @results()) }
  claim if fails Conflict(conflict) {
    if reruns.follows(sent, @results()) {
      any round, time in @round_ends {
        reruns.is_earliest_round(round, sent, @line, @round_ends)
          and reruns.is_first_difference(conflict, sent, results_at(@line, time))
      }
    } else {
      reruns.is_first_not_following(conflict, sent, @results())
    }
  }

  // Whoever was told of an offer still has that one, and only a refund follows a payment.
  claim if succeeds {
    every was in sent {
      @positions.get(was.id) is some(at)
        and reruns.sent_offer_is_stored(was.status, @line.places[at].status)
    }
  }

  if reruns.conflict_with_latest(sent, @results()) is some(conflict) { fail conflict }
  if reruns.conflict_with_earliest(sent, @line, @round_ends) is some(conflict) { fail conflict }
}

// Returns what later draws need to know of this one, once no offer is open.
pub fn Draw.record(self) -> PastRelease fails OpenOffers {
  claim succeeds == every place in @line.places { place.status is not :offered(_) }

  claim if succeeds {
    result.number == @number and is_record_of(result.results, @line.places, @struck)
  }

  claim if fails OpenOffers(open) {
    open.count == @line.places.count(place => place.status is :offered(_))
      and @positions.get(open.first) is some(at)
      and @line.places[at].status is :offered(_)
      and every earlier in 0..at { @line.places[earlier].status is not :offered(_) }
  }

  records.check_no_offer_is_open(@line.places)
  PastRelease { number: @number, results: records.past_results(@line.places, @struck) }
}
