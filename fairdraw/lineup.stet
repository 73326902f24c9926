// The entries in their drawn order, and how items are offered down it.
//
// A status is either stored, in a Place, or shown, in an EntryResult. They differ in one way: an
// entry that's stored as waiting is shown as at the household limit if its household has no room.
import json { Json }
import ./journal { Journal, Time }
import ./releases { Entry, Fault, Limit, Variant, quantity_of }

pub type Status =
  | ineligible(Fault)
  | waiting
  | at_household_limit  // This is only shown, and never stored.
  | offered(Variant)
  | paid(Variant)
  | unpaid(Variant)
  | refunded(Variant)
  | withdrawn(Variant)  // The offer was open when its household was struck out.
  | struck_out

Status is Json

Status is Shown {
  fn text(self) -> Text {
    match self {
      :ineligible(fault) => "ineligible: {fault.message}"
      :waiting => "waiting"
      :at_household_limit => "at the household limit"
      :offered(variant) => "offered {variant}"
      :paid(variant) => "paid for {variant}"
      :unpaid(variant) => "didn't pay for {variant}"
      :refunded(variant) => "refunded for {variant}"
      :withdrawn(variant) => "offer of {variant} withdrawn"
      :struck_out => "struck out"
    }
  }
}

// A household is named by the id of one of its entries.
pub data Place { entry: Entry, household: Text, weight: Int, status: Status }

// A household is named by the lowest of its entries' ids.
pub data EntryResult is Json { id: Text, household: Text, weight: Int, status: Status }

// Returns what the entry was offered, whatever became of that offer.
pub fn Status.offer(self) -> Variant? {
  match self {
    :offered(item) | :paid(item) | :unpaid(item) | :refunded(item) | :withdrawn(item) => item
    :ineligible(_) | :waiting | :at_household_limit | :struck_out => none
  }
}

pub spec fn Status.had_offer(self) -> Bool {
  self is :offered(_) | :paid(_) | :unpaid(_) | :refunded(_) | :withdrawn(_)
}

pub spec fn Status.holds(self, variant: Variant) -> Bool {
  self is :offered(item) | :paid(item) and item == variant
}

// The number of offers of a variant that are open or paid.
pub spec fn held(places: [Place], variant: Variant) -> Int {
  places.count(place => place.status.holds(variant))
}

// The number of offers that a household has ever had.
pub spec fn offers_to(places: [Place], household: Text) -> Int {
  places.count(place => place.household == household and place.status.had_offer())
}

pub spec fn households_in(places: [Place]) -> [Text] { places.map(place => place.household) }
pub spec fn entries_in(places: [Place]) -> [Entry] { places.map(place => place.entry) }
pub spec fn weights_in(places: [Place]) -> [Int] { places.map(place => place.weight) }

// No stranger comes between two entries of one household.
pub spec fn stay_together(household_names: [Text]) -> Bool {
  opaque
  every c in 0..household_names.size {
    every b in 0..c {
      every a in 0..b {
        if household_names[a] == household_names[c] { household_names[b] == household_names[c] }
      }
    }
  }
}

pub spec fn is_indexed(places: [Place], positions: Map<Text, Size>) -> Bool {
  (every at, place in places { positions.get(place.entry.id) == at })
    and every id, at in positions { at < places.size and places[at].entry.id == id }
}

pub type Lineup {
  pub readonly places: List<Place>,
  pub readonly limit: Limit,
  pub readonly journal: Journal = Journal(),
  offer_counts: Map<Text, Int> = Map(),
  // The places that chose each variant, last first. Those that can't take it any more are dropped
  // as they come up, so that no later round has to pass them again.
  queues: Map<Variant, List<Size>>,
}
  // No household gets more offers than the limit.
  claim every household: Text { offers_to(@places, household) <= @limit }
  // Nobody is offered a variant that they didn't choose.
  claim every place in @places {
    if place.status.offer() is some(variant) { place.entry.choices.has(variant) }
  }
  claim every household: Text {
    offers_to(@places, household) == (@offer_counts.get(household) else 0)
  }
  claim are_queues_of(@queues, @places)
  claim every variant: Variant {
    every at in 0..@places.size {
      if @would_take(at, variant) { is_queued(@queues, variant, at) }
    }
  }

spec fn are_queues_of(queues: Map<Variant, List<Size>>, places: [Place]) -> Bool {
  every variant, queue in queues {
    every b, at in queue {
      at < places.size
        and places[at].entry.choices.has(variant)
        and every a in 0..b { queue[a] >= at }
    }
  }
}

spec fn is_queued(queues: Map<Variant, List<Size>>, variant: Variant, at: Int) -> Bool {
  queues.get(variant) is some(queue) and any queued in queue { queued == at }
}

pub fn Lineup.new(take places: List<Place>, limit: Limit) -> Lineup {
  proved require places.all(place => place.status is :waiting | :ineligible(_))

  queues = queues_of(places)
  Lineup { places, limit, queues }
}

fn queues_of(places: [Place]) -> Map<Variant, List<Size>> {
  claim are_queues_of(result, places)
  claim every at, place in places {
    every choice in place.entry.choices { is_queued(result, choice, at) }
  }

  var queues = Map<Variant, List<Size>>()
  for at, place in reverse places {
    invariant are_queues_of(queues, places)
    invariant every _, queue in queues {
      every queued in queue { queued >= at }
    }

    invariant every done in at..places.size {
      every choice in places[done].entry.choices { is_queued(queues, choice, done) }
    }

    for rank, choice in place.entry.choices {
      invariant are_queues_of(queues, places)
      invariant every _, queue in queues {
        every queued in queue { queued >= at }
      }

      invariant every done in at + 1..places.size {
        every each in places[done].entry.choices { is_queued(queues, each, done) }
      }

      invariant every each in place.entry.choices[..rank] { is_queued(queues, each, at) }

      queues.get_or_insert(choice, []).push(at)
    }
  }

  queues
}

pub fn Lineup.has_room(self, household: Text) -> Bool {
  claim result == (offers_to(@places, household) < @limit)

  (@offer_counts.get(household) else 0) < @limit
}

// Returns what the results showed for this place, at this time.
pub fn Lineup.shown_at(self, at: Size, time: Time) -> Status {
  require at < @places.size
  claim never panics
  claim terminates

  household = @places[at].household
  status = @journal.status_at(at, time) else @places[at].status
  if status is not :waiting { return status }
  had_room = @has_room(household) or @journal.has_offer_since(household, time)
  if had_room { :waiting } else { :at_household_limit }
}

pub spec fn results_at(line: Lineup, time: Time) -> [EntryResult] {
  opaque

  claim result.size == line.places.size
  claim every at, place in line.places {
    result[at].id == place.entry.id
      and result[at].household == place.household
      and result[at].weight == place.weight
      and result[at].status == line.shown_at(at, time)
  }

  range_list(0, line.places.size).map(at => {
    place = line.places[at]
    status = line.shown_at(at, time)
    EntryResult { id: place.entry.id, household: place.household, weight: place.weight, status }
  })
}

// Whatever has changed since, each earlier time still shows what it did.
pub spec fn remembers(before: Lineup, after: Lineup) -> Bool {
  opaque
  after.places.size == before.places.size
    and after.journal.now() >= before.journal.now()
    and every at in 0..before.places.size {
      every time in 0..=before.journal.now() {
        after.shown_at(at, time) == before.shown_at(at, time)
      }
    }
}

// What one round may do to a lineup. Draw claims this of each of its methods.
pub spec fn stored_places_can_become(before: Lineup, after: Lineup) -> Bool {
  after.limit == before.limit
    and after.places.size == before.places.size
    and every at, was in before.places {
      after.places[at].entry == was.entry
        and after.places[at].household == was.household
        and after.places[at].weight == was.weight
        and stored_status_can_become(was.status, after.places[at].status)
    }
}

// This is about one round, so an entry that was waiting can't have paid yet. An offer that has
// ended has to stay on the books, since the household limit counts it.
spec fn stored_status_can_become(was: Status, now: Status) -> Bool {
  match was {
    :waiting => now is :waiting | :offered(_) | :struck_out
    :offered(variant) => now.offer() == variant
    :paid(variant) => now == was or now == :refunded(variant)
    :unpaid(variant) => now == was or now == :paid(variant) or now == :refunded(variant)
    else => now == was
  }
}

// The entry at this place would be offered the variant, if one were free.
pub spec fn Lineup.would_take(self, at: Int, variant: Variant) -> Bool {
  0 <= at < @places.size
    and @places[at].status is :waiting
    and @places[at].entry.choices.has(variant)
    and offers_to(@places, @places[at].household) < @limit
}

// Nothing has changed, except that some who were waiting now have offers.
pub spec fn only_adds_offers(before: Lineup, after: Lineup) -> Bool {
  after.limit == before.limit
    and after.places.size == before.places.size
    and every at, was in before.places {
      after.places[at].entry == was.entry
        and after.places[at].household == was.household
        and after.places[at].weight == was.weight
        and (after.places[at].status == was.status
          or (was.status is :waiting and after.places[at].status is :offered(_)))
    }
}

// No new offer is of a variant that someone earlier in the order is still waiting to take.
pub spec fn skips_nobody(before: Lineup, after: Lineup) -> Bool {
  every at, place in after.places {
    if place.status is :offered(variant) and before.places.get(at)?.status != place.status {
      every earlier in 0..at { not after.would_take(earlier, variant) }
    }
  }
}

// The entry at this place has a new offer, of something that it wanted less than `better`.
pub spec fn missed_out(before: Lineup, after: Lineup, at: Int, better: Variant) -> Bool {
  before.places.get(at)?.status is some(:waiting)
    and after.places.get(at) is some(place)
    and place.status is :offered(variant)
    and place.entry.prefers(better, variant)
}

// No new offer is of a variant that someone earlier in the order would rather have had.
pub spec fn serves_best_first(before: Lineup, after: Lineup) -> Bool {
  every at, place in after.places {
    if place.status is :offered(variant) and before.places.get(at)?.status != place.status {
      every earlier in 0..at { not missed_out(before, after, earlier, variant) }
    }
  }
}

// Goes down the order from the top, and offers each waiting entry its best choice of the free
// items. It looks only for takers of `added`, since nobody can take what was free already.
pub fn Lineup.hand_out(edit self, edit free: Map<Variant, Size>, added: [Variant]) {
  proved require every variant: Variant {
    every at in 0..@places.size {
      if @would_take(at, variant) and quantity_of(free, variant) > 0 { added.has(variant) }
    }
  }

  spec items = old free
  claim terminates
  claim only_adds_offers(old self, self)
  claim remembers(old self, self)
  claim if added.is_empty() { @places == old @places }
  claim every variant: Variant {
    held(@places, variant) + quantity_of(free, variant)
      == held(old @places, variant) + quantity_of(items, variant)
  }

  claim skips_nobody(old self, self)
  claim serves_best_first(old self, self)

  // An entry gets a lesser choice only if its better ones have run out.
  claim every better: Variant {
    every at in 0..@places.size {
      if missed_out(old self, self, at, better) {
        (old self).would_take(at, better)
          and held(@places, better) == held(old @places, better) + quantity_of(items, better)
      }
    }
  }

  // An item is left over only if nobody can take it.
  claim every variant: Variant {
    every at in 0..@places.size {
      if @would_take(at, variant) {
        (old self).would_take(at, variant)
          and held(@places, variant) == held(old @places, variant) + quantity_of(items, variant)
      }
    }
  }

  // Each variant's turn jumps to its next taker, and the soonest turn goes first. So entries are
  // served in order, without a visit to those in between.
  var turns = Heap.of(added.map(variant => Turn { at: 0, variant }), is_sooner)
  loop {
    decreases (
      @places.count(place => place.status is :waiting),
      distance_left(turns.items(), @places.size),
    )

    invariant every due in turns.items() {
      due.at <= @places.size
        and every earlier in 0..due.at { not @would_take(earlier, due.variant) }
    }

    invariant is_heap(turns.items(), is_sooner)
    invariant every variant: Variant {
      every taker in 0..@places.size {
        if @would_take(taker, variant) and quantity_of(free, variant) > 0 {
          any due in turns.items() { due.variant == variant and due.at <= taker }
        }
      }
    }

    invariant if added.is_empty() { turns.items().is_empty() and @places == old @places }
    invariant only_adds_offers(old self, self)
    invariant remembers(old self, self)
    invariant skips_nobody(old self, self)
    invariant every household: Text {
      offers_to(@places, household) >= offers_to(old @places, household)
    }

    invariant every variant: Variant {
      held(@places, variant) + quantity_of(free, variant)
        == held(old @places, variant) + quantity_of(items, variant)
    }

    // Nothing has been offered past someone who could still be served.
    invariant every variant: Variant {
      every taker in 0..@places.size {
        if @would_take(taker, variant) and quantity_of(free, variant) > 0 {
          every later in taker..@places.size { @places[later] == (old @places)[later] }
        }
      }
    }

    invariant serves_best_first(old self, self)
    invariant every better: Variant {
      every done in 0..@places.size {
        if missed_out(old self, self, done, better) {
          (old self).would_take(done, better) and quantity_of(free, better) == 0
        }
      }
    }

    spec distance = distance_left(turns.items(), @places.size)
    turn = turns.pop(is_sooner) else return
    prove distance_left(turns.items() + [turn], @places.size) == distance
    prove 0 <= distance_left(turns.items(), @places.size) < distance
    if quantity_of(free, turn.variant) == 0 { continue }
    at = @first_taker(turn.variant) else continue
    prove turn.at <= at < @places.size
    if at == turn.at {
      variant = @best_offer(at, free) else panic("the first taker can take something")
      take_one(edit free, variant)
      @offer(at, variant)
    }

    spec next_turns = turns.items() + [Turn { ..turn, at }]
    prove distance_left(next_turns, @places.size) == distance - (at - turn.at)
    turns.push(Turn { ..turn, at }, is_sooner)
    prove distance_left(turns.items(), @places.size) == distance_left(next_turns, @places.size)
  }
}

// Nobody before this place would take the variant.
data Turn { at: Size, variant: Variant }

fn is_sooner(one: Turn, other: Turn) -> Bool { one.at < other.at }

spec fn distance_left(turns: [Turn], end: Int) -> Int { turns.sum(turn => end + 1 - turn.at) }

fn Lineup.first_taker(edit self, variant: Variant) -> Size? {
  claim @places == old @places and @limit == old @limit
  claim remembers(old self, self)
  claim if result is some(at) { @would_take(at, variant) }
  claim every taker in 0..@places.size {
    if @would_take(taker, variant) { result is some(at) and at <= taker }
  }

  while @queues.get(variant)?.last() is some(at) {
    decreases @queues.get(variant)?.size else 0

    if @places[at].status is :waiting and @has_room(@places[at].household) { return at }
    _ = @queues[variant].pop()
  }

  none
}

// The places as they would be with these statuses.
pub spec fn settled(places: [Place], statuses: Map<Size, Status>) -> [Place] {
  opaque

  claim result.size == places.size
  claim every at, place in places {
    result[at] == Place { ..place, status: statuses.get(at) else place.status }
  }

  range_list(0, places.size)
    .map(at => Place { ..places[at], status: statuses.get(at) else places[at].status })
}

// None of these statuses makes, changes or forgets an offer, or puts an entry back in the line.
pub spec fn changes_no_stored_offer(places: [Place], statuses: Map<Size, Status>) -> Bool {
  every at, now in statuses {
    at < places.size and now.offer() == places[at].status.offer() and now is not :waiting
  }
}

// Gives the places at these positions their new statuses. An offer that has ended still counts
// against its household.
pub fn Lineup.settle(edit self, statuses: Map<Size, Status>) {
  proved require changes_no_stored_offer(@places, statuses)
  claim @limit == old @limit and @places == settled(old @places, statuses)
  claim remembers(old self, self)
  claim every household: Text {
    offers_to(@places, household) == offers_to(old @places, household)
  }

  for at, status in statuses {
    invariant @limit == old @limit and @places.size == (old @places).size
    invariant remembers(old self, self)
    invariant every each, was in old @places {
      @places[each] == if _rest.has(each) { was } else { settled(old @places, statuses)[each] }
    }

    invariant every household: Text {
      offers_to(@places, household) == offers_to(old @places, household)
    }

    @journal.note_change(at, @places[at].status)
    @places[at].status = status
  }
}

fn Lineup.best_offer(self, at: Size, items: Map<Variant, Size>) -> Variant? {
  require at < @places.size
  claim if result is some(variant) { @would_take(at, variant) and quantity_of(items, variant) > 0 }
  claim if result is some(variant) {
    every better: Variant {
      if @places[at].entry.prefers(better, variant) { quantity_of(items, better) == 0 }
    }
  }

  claim if result is none {
    every variant: Variant {
      if @would_take(at, variant) { quantity_of(items, variant) == 0 }
    }
  }

  place = @places[at]
  if place.status is not :waiting { return none }
  best = try place.entry.choices.first_where(choice => quantity_of(items, choice) > 0)
  if @has_room(place.household) { best } else { none }
}

fn take_one(edit items: Map<Variant, Size>, variant: Variant) {
  require quantity_of(items, variant) > 0
  claim every other: Variant {
    quantity_of(items, other) == quantity_of(old items, other) - Int(other == variant)
  }

  items[variant] -= 1
}

fn Lineup.offer(edit self, at: Size, variant: Variant) {
  proved require @would_take(at, variant)
  claim @limit == old @limit
  claim remembers(old self, self)
  claim @places
    == (old @places).with_item_at(at, Place { ..(old @places)[at], status: :offered(variant) })
  claim every other: Variant {
    held(@places, other) == held(old @places, other) + Int(other == variant)
  }

  claim every household: Text {
    offers_to(@places, household) >= offers_to(old @places, household)
  }

  claim @places.count(place => place.status is :waiting)
    < (old @places).count(place => place.status is :waiting)

  @journal.note_offer(at, @places[at].household)
  @places[at].status = :offered(variant)
  @offer_counts.increment(@places[at].household)
}
