fn numbered_tile(number: Int) -> Tile {
  var tile = empty_tile
  tile[number % 16] = u16.wrap(number / 16 + 1)
  tile
}

test "blocks with no live cells are all the same block" {
  var store = Store.new()
  expect store.leaf(empty_tile) == empty and store.join(empty_quadrants) == empty
  expect store.tile(empty) == empty_tile and store.quadrants(empty) == empty_quadrants
  expect store.population(empty).number() == 0
}

test "equal blocks are stored once, however much the store grows" {
  var store = Store.new()
  leaves = List.filled_by(1000, n => store.leaf(numbered_tile(n)))
  branches = leaves.map(leaf => store.join([leaf, empty, leaves[0], leaf]))
  expect Set.of(leaves + branches).size == 2000
  for n, leaf in leaves {
    expect store.leaf(numbered_tile(n)) == leaf and store.tile(leaf) == numbered_tile(n)
    expect store.join([leaf, empty, leaves[0], leaf]) == branches[n]
    expect store.quadrants(branches[n]) == [leaf, empty, leaves[0], leaf]
  }
}

test "a solid block's population is exact until it's too large" {
  var store = Store.new(), block = store.leaf([0xffff; 16])
  for level in 4..70 {
    expect store.population(block).number() == 4.checked_pow(level)
    block = store.join([block; 4])
  }
}
