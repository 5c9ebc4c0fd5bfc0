// An item is a set of bits, and items can share if they have a bit in common.
type Bits = u8 where 1 <= it <= 31

fn have_common_bit(items: [Bits]) -> Bool {
  [1, 2, 4, 8, 16].any(bit => items.all(item => (item & u8(bit)) != 0))
}

// The fewest bits such that every item has one of them.
fn fewest_bits(items: [Bits]) -> Int {
  var fewest = 5
  for chosen in 0..32 {
    if items.all(item => (item & u8(chosen)) != 0) {
      fewest = min(fewest, chosen.to_radix(2, 5).count("1"))
    }
  }

  fewest
}

test "a tolerant item doesn't block two strict ones" {
  items: List<Bits> = [0b011, 0b110, 0b001, 0b100]
  expect fewest_groups(items, have_common_bit) == [[0b011, 0b001], [0b110, 0b100]]
}

test "up to ten items are split into the fewest groups" (all_items: List<Bits>) {
  items = all_items.first_items(10)
  groups = fewest_groups(items, have_common_bit)
  expect groups.size == fewest_bits(items)
  expect groups.all(group => have_common_bit(group))
  expect groups.flat_map(group => group).sorted() == items.sorted()
}

test "ten items get the fewest groups even if that split takes a long search" {
  // Any three can share, but four only if they're of a kind. It takes some 2,000 tries to find
  // those.
  kinds = [2, 1, 0, 1, 0, 0, 1, 2, 2, 2]
  groups = fewest_groups(kinds, group => group.size <= 3 or group.all(kind => kind == group[0]))
  expect groups.size == 3
}

test "a search that stops early still places every item" {
  items = List.filled_by(60, at => Bits(u8(at * 7 % 31 + 1)))
  groups = fewest_groups(items, have_common_bit)
  expect groups.all(group => have_common_bit(group))
  expect groups.flat_map(group => group).sorted() == items.sorted()
}
