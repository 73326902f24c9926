// Draws the order in which entries are served. It uses only hashes and whole numbers, so anyone can
// repeat it. Changing what's hashed would change the winners of draws that were already announced.
import sha256

// The release's number is hashed too, so that a seed that's reused doesn't favor the same people.
pub data Lottery { seed: Text, number: Int }

// Returns the entries' positions in the order drawn. Households go by their lowest tickets, and the
// entries of each stay together. `household_of` names a household by the position of its first
// entry.
pub fn Lottery.order(self, ids: [Text], household_of: [Size], weights: [Int]) -> List<Int> {
  require household_of.size == ids.size and weights.size == ids.size
  proved require household_of.all(household => household < ids.size)
  proved require weights.all(weight => weight >= 1)

  // Every entry has exactly one place.
  claim is_permutation(result, range_list(0, ids.size))

  claim every a in 0..result.size {
    every b in 0..a {
      @lowest_ticket(ids[household_of[result[b]]], weights[household_of[result[b]]])
        <= @lowest_ticket(ids[household_of[result[a]]], weights[household_of[result[a]]])
    }
  }

  claim every c in 0..result.size {
    every b in 0..c {
      every a in 0..b {
        if household_of[result[a]] == household_of[result[c]] {
          household_of[result[b]] == household_of[result[c]]
        }
      }
    }
  }

  var lowest_tickets = Map<Size, u64>(), keys = List<(u64, Size, u64)>()
  for entry, household in household_of {
    invariant every each, ticket in lowest_tickets {
      each < ids.size and weights[each] >= 1 and ticket == @lowest_ticket(ids[each], weights[each])
    }

    invariant keys.size == entry
    invariant every done, key in keys {
      lowest_tickets.get(household_of[done]) == key.0 and household_of[done] == key.1
    }

    lowest = lowest_tickets.get_or_insert_by(
      household,
      () => @lowest_ticket(ids[household], weights[household]),
    )
    keys.push((lowest, household, @ticket("entry:{ids[entry]}")))
  }

  var order = List.filled_by(ids.size, entry => entry)
  order.sort_by(entry => keys[entry])
  order
}

// A household holds one ticket for each unit of weight. Any ticket is as likely as another to be
// the lowest, so a household's chance of coming next is its share of the weight that's left.
pub fn Lottery.lowest_ticket(self, name: Str, weight: Int) -> u64 {
  require weight >= 1
  claim every n in 1..=weight { result <= @household_ticket(name, n) }
  claim any n in 1..=weight { result == @household_ticket(name, n) }

  var lowest = u64.max_value()
  for done in 0..weight {
    // So far it's at or below every ticket, and it's one of them.
    invariant every n in 1..=done { lowest <= @household_ticket(name, n) }
    invariant if done == 0 {
      lowest == u64.max_value()
    } else {
      any n in 1..=done { lowest == @household_ticket(name, n) }
    }

    lowest = min(lowest, @household_ticket(name, done + 1))
  }

  lowest
}

fn Lottery.household_ticket(self, name: Str, n: Int) -> u64 { @ticket("household:{n}:{name}") }

fn Lottery.ticket(self, label: Str) -> u64 {
  sha256.hmac_bytes(@seed, "{@number}:{label}").be64(0) else panic("a hash has 32 bytes")
}
