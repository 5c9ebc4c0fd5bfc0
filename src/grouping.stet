// Splits items into as few groups as possible. Putting each item in the first group that takes it
// isn't enough, since a tolerant item may then block two strict ones, so this backtracks.
part proofs/grouping

// A search of all the ways to split ten items takes 142,417 tries. With more items, the search may
// stop early and keep the best split that it has found.
const max_tries = 150_000

type Search {
  count: Int,
  groups: List<List<Int>> = [],
  best: List<List<Int>>? = none,
  answers: Map<List<Int>, Bool> = Map(),
  tries: Int = 0,
}

fn Search.is_pointless(self) -> Bool {
  @best is some(best) and (@groups.size >= best.size or @tries >= max_tries)
}

// Each of the first `count` items is in one group, once.
spec fn is_split(groups: [List<Int>], count: Int) -> Bool {
  every item: Int {
    groups.sum(group => group.count_of(item)) == if 0 <= item < count { 1 } else { 0 }
  }
}

spec fn Search.is_sound(self) -> Bool {
  if @best is some(best) { is_split(best, @count) }
}

// Tries each place for `item`, and then for the items after it.
fn Search.place(edit self, item: Int, can_share: fn([Int]) -> Bool) {
  proved require 0 <= item <= @count and is_split(@groups, item) and @is_sound()
  claim @groups == old @groups and @count == old @count and @is_sound()

  if @is_pointless() { return }
  if item == @count {
    @best = copy @groups
    return
  }

  for at in 0..@groups.size {
    invariant @groups == old @groups and @count == old @count and @is_sound()

    @tries += 1
    @groups[at].push(item)
    group = copy @groups[at]
    if @answers.get_or_insert_by(group, () => can_share(group)) { @place(item + 1, can_share) }
    _ = @groups[at].pop()
    if @is_pointless() { return }
  }

  @tries += 1
  @groups.push([item])
  @place(item + 1, can_share)
  _ = @groups.pop()
}

// Groups keep the items' order. An item can always be alone, and any part of a group that can share
// has to be able to share too.
pub fn fewest_groups<T: Copy>(items: [T], can_share: fn([T]) -> Bool) -> List<List<T>> {
  // No item is lost or repeated, even if the search stops early.
  claim is_permutation(result.flat_map(group => group), items)

  var search = Search { count: items.size }
  search.place(0, group => can_share(group.map(at => items[at])))
  best = search.best else panic("the search doesn't stop before it has a split")
  groups = best.map(group => group.map(at => items[at]))
  proof split_has_every_item(best, groups, items)
  groups
}
