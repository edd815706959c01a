test "tiles whose rows cancel the keys of one sum still have different hashes" {
  (hasher, at) = (default_hasher, each(0..32))
  var tile = empty_tile
  for word, key in hasher.tile_keys[each(0, 1)] { tile[word] = 0 -% key }
  hashes = List.filled_by(100, n => {
    tile[at] = u32(n)
    hasher.of_tile(tile)
  })

  expect Set.of(hashes).size == 100
}

test "a change anywhere in a text changes its keys" (text: List<u8>, at: u16) {
  var changed = text + [0]
  changed[at % changed.size] ^= 1
  expect Hasher.for_text(changed).pair_keys != Hasher.for_text(text + [0]).pair_keys
}
