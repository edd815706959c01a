import bytes

fn numbered_tile(number: Int) -> Tile {
  var tile = empty_tile
  tile[number % 16] = u16.wrap(number / 16 + 1)
  tile
}

test "blocks with no live cells are all the same block" {
  var store = Store.new(1 << 20)
  expect store.leaf(empty_tile) == empty and store.join(empty_quadrants) == empty
  expect store.tile(empty) == empty_tile and store.quadrants(empty) == empty_quadrants
  expect store.population(empty).number() == 0
}

test "equal blocks are stored once, however much the store grows" {
  var store = Store.new(1 << 20)
  leaves = List.filled_by(1000, n => store.leaf(numbered_tile(n)))
  branches = leaves.map(leaf => store.join([leaf, empty, leaves[0], leaf]))
  expect Set.of(leaves + branches).size == 2000
  for n, leaf in leaves {
    expect store.leaf(numbered_tile(n)) == leaf and store.tile(leaf) == numbered_tile(n)
    expect store.join([leaf, empty, leaves[0], leaf]) == branches[n]
    expect store.quadrants(branches[n]) == [leaf, empty, leaves[0], leaf]
  }
}

test "a solid block's population is exact until it's too large" {
  var store = Store.new(1 << 20), block = store.leaf([0xffff; 16])
  for level in 4..70 {
    expect store.population(block).number() == 4.checked_pow(level)
    block = store.join([block; 4])
  }
}

test "a store stays within its limit, and keeps what's held" {
  memory_limit = each(4000, 10_000, 99_999)
  var store = Store.new(memory_limit)
  leaf = store.leaf(numbered_tile(0))
  branch = store.join([leaf, empty, empty, leaf])
  for n in 1..5000 {
    store.hold_only([branch])
    _ = store.leaf(numbered_tile(n))
  }

  expect store.tile(leaf) == numbered_tile(0) and store.join([leaf, empty, empty, leaf]) == branch

  // Discarding also takes a byte for each block's mark.
  used =
    bytes_in(store.blocks) + bytes_in(store.slots) + bytes_in(store.last_used) + store.blocks.size
  expect memory_limit - 100 <= used <= memory_limit
}

// An item is measured in a list of 1,024, since other sizes are rounded up by the allocator.
fn bytes_in<T: Owned + Copy>(items: [T]) -> Int {
  sample = bytes.memory_size(List.filled(1024, items[0])) else panic("a list can be measured")
  sample / 1024 * items.size
}

test "a future that keeps being recalled is kept, and one that isn't is discarded" {
  is_whole_reach = each(true, false)
  var store = Store.new(10_000)
  leaves = List.filled_by(2, n => store.leaf(numbered_tile(n)))
  (busy, idle) = (store.join([leaves[0]; 4]), store.join([empty, empty, empty, leaves[0]]))
  store.remember(busy, 8, is_whole_reach, leaves[1])
  forgotten = store.leaf(numbered_tile(2))
  store.remember(idle, 8, is_whole_reach, forgotten)
  for n in 3..1000 {
    store.hold_only([idle])
    _ = store.leaf(numbered_tile(n))
    expect store.recall(busy, 8, is_whole_reach) == leaves[1]
  }

  expect store.tile(leaves[1]) == numbered_tile(1)
  expect store.recall(idle, 8, is_whole_reach) is none
}

test "a future that was recalled is held, however long it then goes unused" {
  var store = Store.new(10_000)
  block = store.join([store.leaf(numbered_tile(0)); 4])
  store.remember(block, 8, true, store.leaf(numbered_tile(1)))
  store.hold_only([])
  future = store.recall(block, 8, true) else panic("nothing has been discarded")
  held = store.held_count()
  for n in 2..1000 { _ = store.release_after(held, store.leaf(numbered_tile(n))) }
  expect store.tile(future) == numbered_tile(1)
}
