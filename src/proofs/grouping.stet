part of grouping

proof fn count_in_groups<T: Exact>(groups: [List<T>], item: T) {
  claim groups.flat_map(group => group).count_of(item) == groups.sum(group => group.count_of(item))
}

proof fn count_in_range(count: Int, item: Int) {
  require count >= 0
  claim range_list(0, count).count_of(item) == if 0 <= item < count { 1 } else { 0 }
}

proof fn split_has_every_index(groups: [List<Int>], count: Int) {
  require count >= 0, is_split(groups, count)
  claim is_permutation(groups.flat_map(group => group), range_list(0, count))

  prove every item in groups.flat_map(group => group) + range_list(0, count) {
    groups.flat_map(group => group).count_of(item) == range_list(0, count).count_of(item)
  } by {
    count_in_groups(groups, item)
    count_in_range(count, item)
  }
}

proof fn map_in_groups<T: Exact>(indexes: [List<Int>], groups: [List<T>], f: fn(Int) -> T) {
  require groups.size == indexes.size
  require every at in 0..groups.size { identical(groups[at], indexes[at].map(f)) }
  claim identical(groups.flat_map(group => group), indexes.flat_map(group => group).map(f))
}

proof fn split_has_every_item<T: Exact>(indexes: [List<Int>], groups: [List<T>], items: [T]) {
  require is_split(indexes, items.size), groups.size == indexes.size
  require every at in 0..groups.size {
    groups[at].size == indexes[at].size and every k in 0..groups[at].size {
      0 <= indexes[at][k] < items.size and identical(groups[at][k], items[indexes[at][k]])
    }
  }

  claim is_permutation(groups.flat_map(group => group), items)

  split_has_every_index(indexes, items.size)

  // The first item stands in for an index that's out of range, though there's no such index.
  if items.first() is some(first) {
    all = range_list(0, items.size)
    map_in_groups(indexes, groups, at => items.get(at) else first)
    permutation_map(indexes.flat_map(group => group), all, at => items.get(at) else first)
    prove identical(all.map(at => items.get(at) else first), items)
  }
}
