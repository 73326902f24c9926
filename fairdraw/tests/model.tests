// Compares whole draws with a slow, plain model that calls none of the library's code.
import fairdraw {
  Conflict, Draw, Entry, EntryResult, OpenOffers, Outcome, PastRelease, PastResult, Problem,
  Release, Round, Status, Stock, StockChange, StockCount, Variant,
}
import random
import sha256

data Person { address: Text, token: Text }

fn shares(a: Person, b: Person) -> Bool {
  (a.address != "" and a.address == b.address) or (a.token != "" and a.token == b.token)
}

fn housemates(people: [Person], start: Int) -> List<Int> {
  var found: List<Int> = [start]
  for _ in people {
    for at, person in people {
      if found.any(known => shares(people[known], person)) { _ = found.push_unique(at) }
    }
  }

  found
}

fn losses_of(person: Person, past: [PastRelease], count: Size) -> Int {
  var losses = 0
  oldest_first = past.sorted_by(release => release.number)
  for release in oldest_first.last_items(count) {
    people = release.results.map(row => Person { address: row.address, token: row.payment_token })
    var outcomes = List<Outcome>()
    for at, other in people {
      if shares(person, other) {
        outcomes += housemates(people, at).map(mate => release.results[mate].outcome)
      }
    }

    if outcomes.has(:offered) { losses = 0 } else if outcomes.has(:lost) { losses += 1 }
  }

  losses
}

fn ticket(release: Release, label: Str) -> u64 {
  sha256.hmac_bytes(release.seed, "{release.number}:{label}").be64(0) else panic("it has 32 bytes")
}

fn stocked(release: Release, variant: Variant) -> Int {
  release.stock
    .filter(line => line.size == variant.size and line.color == variant.color)
    .sum(line => line.quantity)
}

fn first_status(release: Release, entry: Entry) -> Status {
  if entry.address == "" { return :ineligible(:no_address) }
  if entry.payment_token == "" { return :ineligible(:no_payment_token) }
  if entry.choices.all(choice => stocked(release, choice) == 0) {
    return :ineligible(:no_stocked_choice)
  }

  :waiting
}

fn model_order(release: Release, past: [PastRelease]) -> List<EntryResult> {
  people =
    release.entries.map(entry => Person { address: entry.address, token: entry.payment_token })
  var rows = List<EntryResult>()
  for at, entry in release.entries {
    mates = housemates(people, at)
    rows.push(EntryResult {
      id: entry.id,
      household: mates.map(mate => release.entries[mate].id).sorted()[0],
      weight: 1
        + mates.map(mate => losses_of(people[mate], past, release.recent_releases)).sorted()[0],
      status: first_status(release, entry),
    })
  }

  rows.sorted_by(row => {
    tickets = List.filled_by(row.weight, n => ticket(release, "household:{n + 1}:{row.household}"))
    (tickets.sorted()[0], ticket(release, "entry:{row.id}"))
  })
}

fn is_full(rows: [EntryResult], household: Str, release: Release) -> Bool {
  offers = rows.count(
    row => row.household == household
      and row.status is :offered(_) | :paid(_) | :unpaid(_) | :refunded(_) | :withdrawn(_)
  )
  offers == release.household_limit
}

// Counts the whole stock again for every choice of every entry.
fn make_offers(edit rows: List<EntryResult>, release: Release) {
  for at in 0..rows.size {
    entry = release.entries.first_where(each => each.id == rows[at].id) else panic("it was entered")
    for choice in entry.choices {
      gone = rows.count(row => row.status == :offered(choice) or row.status == :paid(choice))
      can_buy = rows[at].status is :waiting and not is_full(rows, rows[at].household, release)
      if can_buy and gone < stocked(release, choice) { rows[at].status = :offered(choice) }
    }
  }

  for at in 0..rows.size {
    if rows[at].status is :waiting and is_full(rows, rows[at].household, release) {
      rows[at].status = :at_household_limit
    }
  }
}

// The last of these is never in stock.
const variants: List<Variant> = [
  Variant { size: "M", color: "red" },
  Variant { size: "L", color: "red" },
  Variant { size: "M", color: "blue" },
  Variant { size: "L", color: "blue" },
]

// There are few names, so that entries often share one. Now and then it's blank.
fn any_name(edit rng: random.Rng) -> Text {
  n = rng.below(16)
  if n == 0 { "" } else { "n{n}" }
}

fn any_release(edit rng: random.Rng) -> Release {
  Release {
    number: 10,
    seed: "s{rng.below(1000)}",
    stock: variants[..3].map(each => Stock {
      size: each.size,
      color: each.color,
      quantity: rng.below(3),
    }),
    entries: List.filled_by(rng.below(15), n => Entry {
      id: "e{n}",
      address: any_name(edit rng),
      payment_token: any_name(edit rng),
      choices: List.filled_by(rng.below(5), _ => variants[rng.below(4)]),
    }),
    household_limit: 1 + rng.below(3),
    recent_releases: rng.below(5),
  }
}

// If the stock looks mistyped, this expects the refusal, and then lists the last variant as 0.
fn make_acceptable(edit release: Release) {
  choices = release.entries.flat_map(entry => entry.choices)
  listed = release.stock.map(line => Variant { size: line.size, color: line.color })
  unwanted = listed.filter(item => stocked(release, item) > 0 and not choices.has(item))
  if unwanted.is_empty() or choices.all(choice => listed.has(choice)) { return }

  var refusal: Problem? = none
  _ = Draw(release, []) catch problem { refusal = problem }
  expect refusal == Problem.unchosen_stock(unwanted[0])
  release.stock.push(Stock { size: variants[3].size, color: variants[3].color, quantity: 0 })
}

fn any_past(edit rng: random.Rng) -> List<PastRelease> {
  outcomes: List<Outcome> = [:offered, :ineligible, :lost, :lost, :lost, :lost]
  List.filled_by(rng.below(5), number => PastRelease {
    number,
    results: List.filled_by(rng.below(10), _ => PastResult {
      address: any_name(edit rng),
      payment_token: any_name(edit rng),
      outcome: outcomes[rng.below(6)],
    }),
  })
}

// Pays or passes on offers at random until none is open, and compares the two after each round.
// The draw has to accept the results of every round so far.
fn settle_offers(
  edit draw: Draw,
  edit rows: List<EntryResult>,
  release: Release,
  edit rng: random.Rng,
) {
  var sent: List<List<EntryResult>> = [rows]
  while rows.any(row => row.status is :offered(_)) {
    var unpaid = List<Text>()
    for edit row in rows {
      :offered(variant) = copy row.status else continue
      match rng.below(4) {
        0 => {}
        1 => {
          draw.mark_paid(row.id)
          row.status = :paid(variant)
        }
        else => {
          unpaid.push(row.id)
          row.status = :unpaid(variant)
        }
      }
    }

    rng.shuffle(edit unpaid)
    draw.pass_on(unpaid)
    make_offers(edit rows, release)
    expect draw.results() == rows
    sent.push(rows)
    for earlier in sent { draw.check_sent(earlier) }
  }
}

test "a draw of shuffled input matches the model after every round of payments" (world: u32) {
  var rng = random.new(world)
  var release = any_release(edit rng), past = any_past(edit rng)
  var rows = model_order(release, past)
  make_offers(edit rows, release)

  rng.shuffle(edit release.entries)
  rng.shuffle(edit release.stock)
  rng.shuffle(edit past)
  make_acceptable(edit release)
  var draw = Draw(release, past)
  expect draw.results() == rows

  settle_offers(edit draw, edit rows, release, edit rng)
}

fn breaks_word(was: EntryResult, now: EntryResult) -> Bool {
  if (was.id, was.household, was.weight) != (now.id, now.household, now.weight) { return true }
  steps: List<Status> = match was.status {
    :waiting => return now.status is :ineligible(_)
    :offered(item) => [:paid(item), :unpaid(item), :refunded(item), :withdrawn(item)]
    :paid(item) => [:refunded(item)]
    :unpaid(item) => [:paid(item), :refunded(item)]
    :at_household_limit => [:struck_out]
    else => []
  }

  now.status != was.status and not steps.has(now.status)
}

fn first_where_wrong(
  sent: [EntryResult],
  now: [EntryResult],
  is_wrong: fn(EntryResult, EntryResult) -> Bool,
) -> Conflict? {
  for at in 0..max(sent.size, now.size) {
    if at == sent.size or at == now.size or is_wrong(sent[at], now[at]) {
      id = if at < sent.size { sent[at].id } else { now[at].id }
      return Conflict { place: at + 1, id, sent: sent.get(at), now: now.get(at) }
    }
  }

  none
}

fn model_conflict(sent: [EntryResult], points: [List<EntryResult>]) -> Conflict? {
  if points.any(rows => rows == sent) { return none }
  if first_where_wrong(sent, points[points.size - 1], breaks_word) is some(broken) { return broken }

  following = points.filter(rows => first_where_wrong(sent, rows, breaks_word) is none)
  first_where_wrong(sent, following[0], (was, now) => was != now)
}

// Returns the first offers, and the results after each round that isn't refused.
fn model_points(listed: Release, past: [PastRelease], rounds: [Round]) -> List<List<EntryResult>> {
  var rows = model_order(listed, past), release = listed, struck = List<Text>()
  make_offers(edit rows, release)
  var points: List<List<EntryResult>> = [rows]
  for round in rounds {
    var next_rows = rows, next_release = release, next_struck = struck
    if apply_round(edit next_rows, edit next_release, edit next_struck, listed, round) {
      (rows, release, struck) = (next_rows, next_release, next_struck)
      points.push(rows)
    }
  }

  points
}

type Slip =
  | lost_past
  | lost_entry
  | extra_entry
  | wrong_quantity
  | wrong_limit
  | lost_round
  | lost_changes
  | lost_strikes
  | unpaid_as_paid
  | swapped_rounds

test "a rerun with a slip in its input is refused just where the model says" (world: u32) {
  var rng = random.new(world)
  listed = any_release(edit rng)
  true_past = any_past(edit rng)
  var true_rounds = List<Round>()
  for _ in 0..5 {
    points = model_points(listed, true_past, true_rounds)
    true_rounds.push(any_round(points[points.size - 1], edit rng))
  }

  printed = model_points(listed, true_past, true_rounds)
  for slip in Slip.all {
    var release = copy listed, past = copy true_past, rounds = copy true_rounds
    match slip {
      :lost_past => _ = past.pop()
      :lost_entry => _ = release.entries.pop()
      :extra_entry => release.entries.push(Entry {
        id: "late",
        address: "x",
        payment_token: "x",
        choices: variants,
      })
      :wrong_quantity => release.stock[rng.below(3)].quantity = rng.below(4)
      :wrong_limit => release.household_limit = 1 + rng.below(3)
      :lost_round => _ = rounds.remove(rng.below(5))
      :lost_changes => for edit round in rounds { round.stock.clear() }
      :lost_strikes => for edit round in rounds { round.struck.clear() }
      :unpaid_as_paid => for edit round in rounds { swap(edit round.paid, edit round.unpaid) }
      :swapped_rounds => rounds.swap(rng.below(5), rng.below(5))
    }

    points = model_points(release, past, rounds)
    rng.shuffle(edit release.entries)
    make_acceptable(edit release)
    var rerun = Draw(release, past)

    // The model leaves these out too.
    for round in rounds {
      rerun.apply(round) catch _ {}
    }

    for sent in printed + points {
      var refusal: Conflict? = none
      rerun.check_sent(sent) catch conflict { refusal = conflict }
      expect refusal == model_conflict(sent, points)
    }
  }
}

// Works the record out from the model's rows.
fn model_record(release: Release, rows: [EntryResult], struck: [Text]) -> PastRelease {
  results = rows.map(row => {
    entry = release.entries.first_where(each => each.id == row.id) else panic("it was entered")
    outcome: Outcome = match row.status {
      :offered(_) | :paid(_) | :unpaid(_) | :withdrawn(_) => :offered
      :refunded(_) => if struck.has(row.household) { :offered } else { :lost }
      :waiting | :at_household_limit => :lost
      :ineligible(_) | :struck_out => :ineligible
    }

    PastResult { address: entry.address, payment_token: entry.payment_token, outcome }
  })

  PastRelease { number: release.number, results }
}

test "a season of releases matches the model, when each takes the records of those before it" (
  world: u32,
) {
  var rng = random.new(world)
  regulars = any_release(edit rng).entries
  var past = List<PastRelease>(), model_past = List<PastRelease>()
  for number in 1..=7 {
    // Most come back each time, and now and then one has a new card.
    var entries = regulars.filter(_ => rng.below(5) > 0)
    for edit entry in entries {
      if rng.below(8) == 0 { entry.payment_token = any_name(edit rng) }
    }

    var release = Release { ..any_release(edit rng), number, entries }
    make_acceptable(edit release)
    var rows = model_order(release, model_past)
    make_offers(edit rows, release)
    var draw = Draw(release, past)
    expect draw.results() == rows

    settle_offers(edit draw, edit rows, release, edit rng)
    past.push(draw.record())
    model_past.push(model_record(release, rows, struck: []))
    expect past == model_past
  }
}

test "adding entries to a release raises nobody's weight" (world: u32) {
  var rng = random.new(world)
  var many = any_release(edit rng)
  past = any_past(edit rng)
  var few = Release { ..many, entries: many.entries.filter(_ => rng.below(2) == 0) }
  make_acceptable(edit many)
  make_acceptable(edit few)
  weights = Map.of(Draw(many, past).results(), row => (row.id, row.weight))
  for row in Draw(few, past).results() { expect weights[row.id] <= row.weight }
}

// Returns false if the round is refused, and then leaves things half changed. It edits the
// release's own stock, and `listed` is the release as it began.
fn apply_round(
  edit rows: List<EntryResult>,
  edit release: Release,
  edit struck: List<Text>,
  listed: Release,
  round: Round,
) -> Bool {
  for id in round.paid {
    edit row = rows.first_where(each => each.id == id) else return false
    :offered(variant) = copy row.status else return false
    row.status = :paid(variant)
  }

  for id in Set.of(round.unpaid) {
    edit row = rows.first_where(each => each.id == id) else return false
    :offered(variant) = copy row.status else return false
    row.status = :unpaid(variant)
  }

  for id in Set.of(round.refunded) {
    edit row = rows.first_where(each => each.id == id) else return false
    :paid(variant) = copy row.status else return false
    row.status = :refunded(variant)
  }

  for id in round.struck {
    household = rows.first_where(each => each.id == id)?.household else return false
    struck.push(household)
    for edit row in rows {
      if row.household != household { continue }
      if copy row.status is :offered(variant) { row.status = :withdrawn(variant) }
      if row.status is :waiting | :at_household_limit { row.status = :struck_out }
    }
  }

  for news in round.stock {
    item = Variant { size: news.size, color: news.color }
    mentions = round.stock.count(each => each.size == item.size and each.color == item.color)
    gone = rows.count(row => row.status == :offered(item) or row.status == :paid(item))
    quantity = stocked(release, item) + news.change
    if stocked(listed, item) == 0 or mentions > 1 or quantity < gone { return false }
    for edit line in release.stock {
      if line.size == item.size and line.color == item.color { line.quantity = quantity }
    }
  }

  for id in Set.of(round.late) {
    edit row = rows.first_where(each => each.id == id) else return false
    :unpaid(variant) = copy row.status else return false
    if struck.has(row.household) { return false }
    row.status = :paid(variant)
  }

  if model_counts(release, rows).any(line => line.free < 0) { return false }
  make_offers(edit rows, release)
  true
}

// Most rounds are sound. Now and then a list gets an id at random, which no entry may have.
fn any_round(rows: [EntryResult], edit rng: random.Rng) -> Round {
  var round = Round {}
  for row in rows {
    if row.status is :offered(_) and rng.below(2) == 0 {
      if rng.below(2) == 0 { round.paid.push(row.id) } else { round.unpaid.push(row.id) }
    }

    has_paid = row.status is :paid(_) or round.paid.has(row.id)
    if has_paid and rng.below(3) == 0 { round.refunded.push(row.id) }
    if rng.below(30) == 0 { round.struck.push(row.id) }

    has_lapsed = row.status is :unpaid(_) or round.unpaid.has(row.id)
    if has_lapsed and rng.below(4) == 0 { round.late.push(row.id) }
  }

  while rng.below(3) == 0 {
    item = variants[rng.below(4)]
    round.stock.push(StockChange { size: item.size, color: item.color, change: rng.below(5) - 2 })
  }

  muddle(edit round.paid, edit rng)
  muddle(edit round.unpaid, edit rng)
  muddle(edit round.refunded, edit rng)
  muddle(edit round.struck, edit rng)
  muddle(edit round.late, edit rng)
  round
}

fn muddle(edit ids: List<Text>, edit rng: random.Rng) {
  if rng.below(12) == 0 { ids.push("e{rng.below(15)}") }
  if rng.below(12) == 0 and not ids.is_empty() { ids.push(ids[0]) }
  rng.shuffle(edit ids)
}

fn model_counts(release: Release, rows: [EntryResult]) -> List<StockCount> {
  release.stock.map(line => {
    item = Variant { size: line.size, color: line.color }
    choosers = release.entries.filter(entry => entry.choices.has(item)).map(entry => entry.id)
    paid = rows.count(row => row.status == :paid(item))
    open = rows.count(row => row.status == :offered(item))
    StockCount {
      size: line.size,
      color: line.color,
      stock: line.quantity,
      paid,
      open,
      free: line.quantity - paid - open,
      waiting: rows.count(row => row.status is :waiting and choosers.has(row.id)),
    }
  })
}

// There's no record while an offer is open, so this takes it from a copy in which they're all paid.
fn check_record(draw: Draw, rows: [EntryResult], expected: PastRelease) {
  var settled = copy draw
  open = rows.filter(row => row.status is :offered(_)).map(row => row.id)
  if not open.is_empty() {
    var refusal: OpenOffers? = none
    _ = draw.record() catch offers { refusal = offers }
    expect refusal == OpenOffers { count: open.size, first: open[0] }
    settled.apply(Round { paid: open })
  }

  expect settled.record() == expected
}

test "whole rounds are applied or refused as the model says" (world: u32) {
  var rng = random.new(world)
  var listed = any_release(edit rng)
  make_acceptable(edit listed)
  past = any_past(edit rng)
  var draw = Draw(listed, past), rows = model_order(listed, past), release = listed
  make_offers(edit rows, release)
  var sent: List<List<EntryResult>> = [rows]
  var struck = List<Text>()
  for _ in 0..16 {
    round = any_round(rows, edit rng)
    var next_rows = rows, next_release = release, next_struck = struck
    if apply_round(edit next_rows, edit next_release, edit next_struck, listed, round) {
      draw.apply(round)
      (rows, release, struck) = (next_rows, next_release, next_struck)
    } else {
      expect draw.apply(round) fails _
    }

    expect draw.results() == rows
    check_record(draw, rows, model_record(release, rows, struck))
    expect draw.stock_counts() == model_counts(release, rows)
    sent.push(rows)
    for earlier in sent { draw.check_sent(earlier) }
  }
}
