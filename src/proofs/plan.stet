part of plan

spec fn times_in(groups: [List<Order>], order: Order) -> Int {
  groups.sum(group => group.count_of(order))
}

proof fn count_in_groups(groups: [List<Order>], order: Order) {
  claim groups.flat_map(group => group).count_of(order) == times_in(groups, order)
}

proof fn groups_keep_counts(groups: [List<Order>], orders: [Order]) {
  require is_permutation(groups.flat_map(group => group), orders)
  claim every order: Order { times_in(groups, order) == orders.count_of(order) } by {
    count_in_groups(groups, order)
  }
}

proof fn filter_keeps_counts(orders: [Order], print: framing.PrintSize) {
  claim every order: Order {
    orders.filter(other => other.needs.framing.print == print).count_of(order)
      == if order.needs.framing.print == print { orders.count_of(order) } else { 0 }
  }
}

proof fn count_in_merged(merged: [List<List<Order>>], order: Order) {
  claim times_in(merged.map(sets => sets.flat_map(set => set)), order)
    == times_in(merged.flat_map(sets => sets), order)

  if merged.last() is some(last) {
    count_in_merged(merged[..merged.size - 1], order)
    count_in_groups(last, order)
  }
}

proof fn merging_keeps_counts(merged: [List<List<Order>>], print_sets: [List<Order>]) {
  require is_permutation(merged.flat_map(sets => sets), print_sets)
  claim every order: Order {
    times_in(merged.map(sets => sets.flat_map(set => set)), order) == times_in(print_sets, order)
  } by {
    count_in_merged(merged, order)
  }
}

proof fn count_refusals(groups: [List<Refusal>], order: Order) {
  claim groups.sum(group => group.count(refusal => refusal.order == order))
    == groups.flat_map(group => group).count(refusal => refusal.order == order)
}

proof fn groups_keep_refusals(groups: [List<Refusal>], refusals: [Refusal]) {
  require is_permutation(groups.flat_map(group => group), refusals)
  claim every order: Order {
    groups.sum(group => group.count(refusal => refusal.order == order))
      == refusals.count(refusal => refusal.order == order)
  } by {
    count_refusals(groups, order)
  }
}
