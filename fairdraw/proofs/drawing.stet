// Why names and weights that were found in the order of the ids are still right in the drawn order.
part of drawing

proof fn order_changes_no_name(entries: [Entry], household_names: [Text], order: [Int]) {
  require is_permutation(order, range_list(0, entries.size))
  require is_named(entries, household_names)
  claim is_named(order.map(at => entries[at]), order.map(at => household_names[at]))

  moved = order.map(at => entries[at])
  moved_names = order.map(at => household_names[at])
  prove every b in 0..entries.size {
    order.find(b) is some(at) and moved[at] == entries[b] and moved_names[at] == household_names[b]
  }
}

proof fn order_changes_no_weight(
  entries: [Entry],
  weights: [Int],
  order: [Int],
  past: [PastRelease],
  count: Int,
) {
  require entries.size <= households.max_list_size
  require is_permutation(order, range_list(0, entries.size))
  require is_weighted(entries, weights, past, count)
  claim is_weighted(order.map(at => entries[at]), order.map(at => weights[at]), past, count)

  links = links_in(entries)
  moved = links_in(order.map(at => entries[at]))
  prove moved == order.map(at => links[at])
  households.order_changes_no_tie(links, order)
  prove every a in 0..order.size {
    every b in 0..links.size {
      if are_tied(links, order[a], b) {
        order.find(b) is some(at) and are_tied(moved, a, at) and moved[at] == links[b]
      }
    }
  }
}
