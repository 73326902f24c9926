// Tries whole draws of random releases, mostly by comparing them with the model.
import fairdraw {
  Conflict, Draw, Entry, EntryResult, OpenOffers, PastRelease, Problem, Release, Round,
}
import random
import ./generators { any_name, any_past, any_release, any_round, make_acceptable, variants }
import ./model { ModelDraw, mistyped_stock, model_conflict, results_by_round }

type Slip =
  | lost_past
  | lost_entry
  | extra_entry
  | wrong_quantity
  | wrong_limit
  | lost_round
  | lost_changes
  | lost_strikes
  | unpaid_as_paid
  | swapped_rounds

// Pays or passes on offers at random until none is open, and compares the two after each round.
// The draw has to accept the results of every round so far.
fn settle_offers(edit draw: Draw, edit model: ModelDraw, edit rng: random.Rng) {
  var sent: List<List<EntryResult>> = [model.rows]
  while model.rows.any(row => row.status is :offered(_)) {
    var unpaid = List<Text>()
    for edit row in model.rows {
      :offered(variant) = copy row.status else continue
      match rng.below(4) {
        0 => {}
        1 => {
          draw.mark_paid(row.id)
          row.status = :paid(variant)
        }
        else => {
          unpaid.push(row.id)
          row.status = :unpaid(variant)
        }
      }
    }

    rng.shuffle(edit unpaid)
    draw.pass_on(unpaid)
    model.make_offers()
    expect draw.results() == model.rows
    sent.push(model.rows)
    for earlier in sent { draw.check_sent(earlier) }
  }
}

// There's no record while an offer is open, so this takes it from a copy in which they're all paid.
fn check_record(draw: Draw, model: ModelDraw) {
  var settled = copy draw
  open = model.rows.filter(row => row.status is :offered(_)).map(row => row.id)
  if not open.is_empty() {
    var refusal: OpenOffers? = none
    _ = draw.record() catch offers { refusal = offers }
    expect refusal == OpenOffers { count: open.size, first: open[0] }
    settled.apply(Round { paid: open })
  }

  expect settled.record() == model.record()
}

test "a release is refused for mistyped stock just when the model says" (world: u32) {
  var rng = random.new(world)
  for _ in 0..30 {
    // Stock is likelier to go unchosen when there are few entries.
    var release = any_release(edit rng)
    if rng.below(2) == 0 { release.entries.retain(_ => rng.below(2) == 0) }
    release.stock[rng.below(3)].quantity = rng.below(4)
    rng.shuffle(edit release.stock)
    rng.shuffle(edit release.entries)

    var refusal: Problem? = none
    _ = Draw(release, []) catch problem { refusal = problem }
    expect refusal == mistyped_stock(release).map(item => Problem.unchosen_stock(item))
  }
}

test "a draw of shuffled input matches the model after every round of payments" (world: u32) {
  var rng = random.new(world)
  var release = any_release(edit rng), past = any_past(edit rng)
  var model = ModelDraw(release, past)

  rng.shuffle(edit release.entries)
  rng.shuffle(edit release.stock)
  rng.shuffle(edit past)
  make_acceptable(edit release)
  var draw = Draw(release, past)
  expect draw.results() == model.rows

  settle_offers(edit draw, edit model, edit rng)
}

test "adding entries to a release raises nobody's weight" (world: u32) {
  var rng = random.new(world)
  var many = any_release(edit rng)
  past = any_past(edit rng)
  var few = Release { ..many, entries: many.entries.filter(_ => rng.below(2) == 0) }
  make_acceptable(edit many)
  make_acceptable(edit few)
  weights = Map.of(Draw(many, past).results(), row => (row.id, row.weight))
  for row in Draw(few, past).results() { expect weights[row.id] <= row.weight }
}

test "whole rounds are applied or refused as the model says" (world: u32) {
  var rng = random.new(world)
  var release = any_release(edit rng)
  make_acceptable(edit release)
  past = any_past(edit rng)
  var draw = Draw(release, past), model = ModelDraw(release, past)
  var sent: List<List<EntryResult>> = [model.rows]
  for _ in 0..16 {
    round = any_round(model.rows, edit rng)
    if model.apply(round) { draw.apply(round) } else { expect draw.apply(round) fails _ }

    expect draw.results() == model.rows
    check_record(draw, model)
    expect draw.stock_counts() == model.stock_counts()
    sent.push(model.rows)
    for earlier in sent { draw.check_sent(earlier) }
  }
}

test "a season of releases matches the model, when each takes the records of those before it" (
  world: u32,
) {
  var rng = random.new(world)
  regulars = any_release(edit rng).entries
  var past = List<PastRelease>(), model_past = List<PastRelease>()
  for number in 1..=7 {
    // Most come back each time, and now and then one has a new card.
    var entries = regulars.filter(_ => rng.below(5) > 0)
    for edit entry in entries {
      if rng.below(8) == 0 { entry.payment_token = any_name(edit rng) }
    }

    var release = Release { ..any_release(edit rng), number, entries }
    make_acceptable(edit release)
    var draw = Draw(release, past), model = ModelDraw(release, model_past)
    expect draw.results() == model.rows

    settle_offers(edit draw, edit model, edit rng)
    past.push(draw.record())
    model_past.push(model.record())
    expect past == model_past
  }
}

test "a rerun with a slip in its input is refused just where the model says" (world: u32) {
  var rng = random.new(world)
  listed = any_release(edit rng)
  true_past = any_past(edit rng)
  var true_rounds = List<Round>()
  for _ in 0..5 {
    given = results_by_round(listed, true_past, true_rounds)
    true_rounds.push(any_round(given[given.size - 1], edit rng))
  }

  printed = results_by_round(listed, true_past, true_rounds)
  for slip in Slip.all {
    var release = copy listed, past = copy true_past, rounds = copy true_rounds
    match slip {
      :lost_past => _ = past.pop()
      :lost_entry => _ = release.entries.pop()
      :extra_entry => release.entries.push(Entry {
        id: "late",
        address: "x",
        payment_token: "x",
        choices: variants,
      })
      :wrong_quantity => release.stock[rng.below(3)].quantity = rng.below(4)
      :wrong_limit => release.household_limit = 1 + rng.below(3)
      :lost_round => _ = rounds.remove(rng.below(5))
      :lost_changes => for edit round in rounds { round.stock.clear() }
      :lost_strikes => for edit round in rounds { round.struck.clear() }
      :unpaid_as_paid => for edit round in rounds { swap(edit round.paid, edit round.unpaid) }
      :swapped_rounds => rounds.swap(rng.below(5), rng.below(5))
    }

    given = results_by_round(release, past, rounds)
    rng.shuffle(edit release.entries)
    make_acceptable(edit release)
    var rerun = Draw(release, past)

    // The model leaves these out too.
    for round in rounds {
      rerun.apply(round) catch _ {}
    }

    for sent in printed + given {
      var refusal: Conflict? = none
      rerun.check_sent(sent) catch conflict { refusal = conflict }
      expect refusal == model_conflict(sent, given)
    }
  }
}
