// A slow, plain model of a draw, which draws.tests compares with the real one. It uses the
// library's types, and must call none of its code.
import fairdraw {
  Conflict, Entry, EntryResult, Outcome, PastRelease, PastResult, Release, Round, Status,
  StockCount, Variant,
}
import sha256

data Person { address: Text, token: Text }

fn shares(a: Person, b: Person) -> Bool {
  (a.address != "" and a.address == b.address) or (a.token != "" and a.token == b.token)
}

fn housemates(people: [Person], start: Int) -> List<Int> {
  var found: List<Int> = [start]
  for _ in people {
    for at, person in people {
      if found.any(known => shares(people[known], person)) { _ = found.push_unique(at) }
    }
  }

  found
}

fn losses_of(person: Person, past: [PastRelease], count: Size) -> Int {
  var losses = 0
  oldest_first = past.sorted_by(release => release.number)
  for release in oldest_first.last_items(count) {
    people = release.results.map(row => Person { address: row.address, token: row.payment_token })
    var outcomes = List<Outcome>()
    for at, other in people {
      if shares(person, other) {
        outcomes += housemates(people, at).map(mate => release.results[mate].outcome)
      }
    }

    if outcomes.has(:offered) { losses = 0 } else if outcomes.has(:lost) { losses += 1 }
  }

  losses
}

fn ticket(release: Release, label: Str) -> u64 {
  sha256.hmac_bytes(release.seed, "{release.number}:{label}").be64(0) else panic("it has 32 bytes")
}

fn stocked(release: Release, variant: Variant) -> Int {
  release.stock
    .filter(line => line.size == variant.size and line.color == variant.color)
    .sum(line => line.quantity)
}

// Returns the first stock line that looks mistyped, for which the release is refused.
pub fn mistyped_stock(release: Release) -> Variant? {
  choices = release.entries.flat_map(entry => entry.choices)
  listed = release.stock.map(line => Variant { size: line.size, color: line.color })
  if choices.all(choice => listed.has(choice)) { return none }
  listed.first_where(item => stocked(release, item) > 0 and not choices.has(item))
}

fn first_status(release: Release, entry: Entry) -> Status {
  if entry.address == "" { return :ineligible(:no_address) }
  if entry.payment_token == "" { return :ineligible(:no_payment_token) }
  if entry.choices.all(choice => stocked(release, choice) == 0) {
    return :ineligible(:no_stocked_choice)
  }

  :waiting
}

fn model_order(release: Release, past: [PastRelease]) -> List<EntryResult> {
  people =
    release.entries.map(entry => Person { address: entry.address, token: entry.payment_token })
  var rows = List<EntryResult>()
  for at, entry in release.entries {
    mates = housemates(people, at)
    rows.push(EntryResult {
      id: entry.id,
      household: mates.map(mate => release.entries[mate].id).sorted()[0],
      weight: 1
        + mates.map(mate => losses_of(people[mate], past, release.recent_releases)).sorted()[0],
      status: first_status(release, entry),
    })
  }

  rows.sorted_by(row => {
    tickets = List.filled_by(row.weight, n => ticket(release, "household:{n + 1}:{row.household}"))
    (tickets.sorted()[0], ticket(release, "entry:{row.id}"))
  })
}

fn is_full(rows: [EntryResult], household: Str, release: Release) -> Bool {
  offers = rows.count(
    row => row.household == household
      and row.status is :offered(_) | :paid(_) | :unpaid(_) | :refunded(_) | :withdrawn(_)
  )
  offers == release.household_limit
}

pub data ModelDraw {
  listed: Release,   // This is the release as it began.
  release: Release,  // The rounds change this one's stock.
  rows: List<EntryResult>,
  struck: List<Text> = [],
}

pub fn ModelDraw.new(release: Release, past: [PastRelease]) -> ModelDraw {
  var model = ModelDraw { listed: release, release, rows: model_order(release, past) }
  model.make_offers()
  model
}

// Counts the whole stock again for every choice of every entry.
pub fn ModelDraw.make_offers(edit self) {
  for at in 0..@rows.size {
    entry =
      @release.entries.first_where(each => each.id == @rows[at].id) else panic("it was entered")
    for choice in entry.choices {
      gone = @rows.count(row => row.status == :offered(choice) or row.status == :paid(choice))
      can_buy = @rows[at].status is :waiting and not is_full(@rows, @rows[at].household, @release)
      if can_buy and gone < stocked(@release, choice) { @rows[at].status = :offered(choice) }
    }
  }

  for at in 0..@rows.size {
    if @rows[at].status is :waiting and is_full(@rows, @rows[at].household, @release) {
      @rows[at].status = :at_household_limit
    }
  }
}

// Returns false if the round is refused, and then changes nothing.
pub fn ModelDraw.apply(edit self, round: Round) -> Bool {
  var next = copy self
  if not next.apply_lists(round) { return false }
  next.make_offers()
  self = next
  true
}

// Returns false if the round is refused, and then leaves things half changed.
fn ModelDraw.apply_lists(edit self, round: Round) -> Bool {
  for id in round.paid {
    edit row = @rows.first_where(each => each.id == id) else return false
    :offered(variant) = copy row.status else return false
    row.status = :paid(variant)
  }

  for id in Set.of(round.unpaid) {
    edit row = @rows.first_where(each => each.id == id) else return false
    :offered(variant) = copy row.status else return false
    row.status = :unpaid(variant)
  }

  for id in Set.of(round.refunded) {
    edit row = @rows.first_where(each => each.id == id) else return false
    :paid(variant) = copy row.status else return false
    row.status = :refunded(variant)
  }

  for id in round.struck {
    household = @rows.first_where(each => each.id == id)?.household else return false
    @struck.push(household)
    for edit row in @rows {
      if row.household != household { continue }
      if copy row.status is :offered(variant) { row.status = :withdrawn(variant) }
      if row.status is :waiting | :at_household_limit { row.status = :struck_out }
    }
  }

  for asked in round.stock {
    item = Variant { size: asked.size, color: asked.color }
    mentions = round.stock.count(each => each.size == item.size and each.color == item.color)
    gone = @rows.count(row => row.status == :offered(item) or row.status == :paid(item))
    quantity = stocked(@release, item) + asked.change
    if stocked(@listed, item) == 0 or mentions > 1 or quantity < gone { return false }
    for edit line in @release.stock {
      if line.size == item.size and line.color == item.color { line.quantity = quantity }
    }
  }

  for id in Set.of(round.late) {
    edit row = @rows.first_where(each => each.id == id) else return false
    :unpaid(variant) = copy row.status else return false
    if @struck.has(row.household) { return false }
    row.status = :paid(variant)
  }

  @stock_counts().all(line => line.free >= 0)
}

pub fn ModelDraw.stock_counts(self) -> List<StockCount> {
  @release.stock.map(line => {
    item = Variant { size: line.size, color: line.color }
    choosers = @release.entries.filter(entry => entry.choices.has(item)).map(entry => entry.id)
    paid = @rows.count(row => row.status == :paid(item))
    open = @rows.count(row => row.status == :offered(item))
    StockCount {
      size: line.size,
      color: line.color,
      stock: line.quantity,
      paid,
      open,
      free: line.quantity - paid - open,
      waiting: @rows.count(row => row.status is :waiting and choosers.has(row.id)),
    }
  })
}

// Unlike a draw, it makes a record while offers are open, as if they were paid.
pub fn ModelDraw.record(self) -> PastRelease {
  results = @rows.map(row => {
    entry = @release.entries.first_where(each => each.id == row.id) else panic("it was entered")
    outcome: Outcome = match row.status {
      :offered(_) | :paid(_) | :unpaid(_) | :withdrawn(_) => :offered
      :refunded(_) => if @struck.has(row.household) { :offered } else { :lost }
      :waiting | :at_household_limit => :lost
      :ineligible(_) | :struck_out => :ineligible
    }

    PastResult { address: entry.address, payment_token: entry.payment_token, outcome }
  })

  PastRelease { number: @release.number, results }
}

// Returns the first offers, and the results after each round that isn't refused.
pub fn results_by_round(
  release: Release,
  past: [PastRelease],
  rounds: [Round],
) -> List<List<EntryResult>> {
  var model = ModelDraw(release, past)
  var given: List<List<EntryResult>> = [model.rows]
  for round in rounds {
    if model.apply(round) { given.push(model.rows) }
  }

  given
}

fn breaks_word(was: EntryResult, now: EntryResult) -> Bool {
  if (was.id, was.household, was.weight) != (now.id, now.household, now.weight) { return true }
  steps: List<Status> = match was.status {
    :waiting => return now.status is :ineligible(_)
    :offered(item) => [:paid(item), :unpaid(item), :refunded(item), :withdrawn(item)]
    :paid(item) => [:refunded(item)]
    :unpaid(item) => [:paid(item), :refunded(item)]
    :at_household_limit => [:struck_out]
    else => []
  }

  now.status != was.status and not steps.has(now.status)
}

fn first_where_wrong(
  sent: [EntryResult],
  now: [EntryResult],
  is_wrong: fn(EntryResult, EntryResult) -> Bool,
) -> Conflict? {
  for at in 0..max(sent.size, now.size) {
    if at == sent.size or at == now.size or is_wrong(sent[at], now[at]) {
      id = if at < sent.size { sent[at].id } else { now[at].id }
      return Conflict { place: at + 1, id, sent: sent.get(at), now: now.get(at) }
    }
  }

  none
}

// `given` is what `results_by_round` returned for the rerun.
pub fn model_conflict(sent: [EntryResult], given: [List<EntryResult>]) -> Conflict? {
  if given.any(rows => rows == sent) { return none }
  if first_where_wrong(sent, given[given.size - 1], breaks_word) is some(broken) { return broken }

  following = given.filter(rows => first_where_wrong(sent, rows, breaks_word) is none)
  first_where_wrong(sent, following[0], (was, now) => was != now)
}
