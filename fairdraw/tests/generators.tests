// Small random releases, pasts and rounds, for comparing draws with the model.
import fairdraw {
  Entry, EntryResult, Outcome, PastRelease, PastResult, Release, Round, Stock, StockChange, Variant,
}
import random
import ./model { mistyped_stock }

// The last of these is never in stock.
pub const variants: List<Variant> = [
  Variant { size: "M", color: "red" },
  Variant { size: "L", color: "red" },
  Variant { size: "M", color: "blue" },
  Variant { size: "L", color: "blue" },
]

// There are few names, so that entries often share one. Now and then it's blank.
pub fn any_name(edit rng: random.Rng) -> Text {
  n = rng.below(16)
  if n == 0 { "" } else { "n{n}" }
}

pub fn any_release(edit rng: random.Rng) -> Release {
  Release {
    number: 10,
    seed: "s{rng.below(1000)}",
    stock: variants[..3].map(each => Stock {
      size: each.size,
      color: each.color,
      quantity: rng.below(3),
    }),
    entries: List.filled_by(rng.below(15), n => Entry {
      id: "e{n}",
      address: any_name(edit rng),
      payment_token: any_name(edit rng),
      choices: List.filled_by(rng.below(5), _ => variants[rng.below(4)]),
    }),
    household_limit: 1 + rng.below(3),
    recent_releases: rng.below(5),
  }
}

// If the stock looks mistyped, this lists the last variant as 0, so that every choice is listed.
pub fn make_acceptable(edit release: Release) {
  if mistyped_stock(release) is none { return }
  release.stock.push(Stock { size: variants[3].size, color: variants[3].color, quantity: 0 })
}

pub fn any_past(edit rng: random.Rng) -> List<PastRelease> {
  outcomes: List<Outcome> = [:offered, :ineligible, :lost, :lost, :lost, :lost]
  List.filled_by(rng.below(5), number => PastRelease {
    number,
    results: List.filled_by(rng.below(10), _ => PastResult {
      address: any_name(edit rng),
      payment_token: any_name(edit rng),
      outcome: outcomes[rng.below(6)],
    }),
  })
}

// Most rounds are sound. Now and then a list gets an id at random, which no entry may have.
pub fn any_round(rows: [EntryResult], edit rng: random.Rng) -> Round {
  var round = Round {}
  for row in rows {
    if row.status is :offered(_) and rng.below(2) == 0 {
      if rng.below(2) == 0 { round.paid.push(row.id) } else { round.unpaid.push(row.id) }
    }

    has_paid = row.status is :paid(_) or round.paid.has(row.id)
    if has_paid and rng.below(3) == 0 { round.refunded.push(row.id) }
    if rng.below(30) == 0 { round.struck.push(row.id) }

    has_lapsed = row.status is :unpaid(_) or round.unpaid.has(row.id)
    if has_lapsed and rng.below(4) == 0 { round.late.push(row.id) }
  }

  while rng.below(3) == 0 {
    item = variants[rng.below(4)]
    round.stock.push(StockChange { size: item.size, color: item.color, change: rng.below(5) - 2 })
  }

  muddle(edit round.paid, edit rng)
  muddle(edit round.unpaid, edit rng)
  muddle(edit round.refunded, edit rng)
  muddle(edit round.struck, edit rng)
  muddle(edit round.late, edit rng)
  round
}

fn muddle(edit ids: List<Text>, edit rng: random.Rng) {
  if rng.below(12) == 0 { ids.push("e{rng.below(15)}") }
  if rng.below(12) == 0 and not ids.is_empty() { ids.push(ids[0]) }
  rng.shuffle(edit ids)
}
