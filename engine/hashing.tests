import ../formats/read_macrocell
import ../formats/read_rle
import ../formats/write_macrocell
import ./store { Store, branch_slots, empty_quadrants, leaf_slots, nw, sw }
import ./tile { tile_level }

test "tiles whose rows cancel the keys of one sum still have different hashes" {
  (hasher, at) = (default_hasher, each(0..32))
  var tile = empty_tile
  for word, key in hasher.tile_keys[each(0, 1)] { tile[word] = 0 -% key }
  hashes = List.filled_by(100, n => {
    tile[at] = u32(n)
    hasher.of_tile(tile)
  })

  expect Set.of(hashes).size == 100
}

test "a change anywhere in a text changes its keys" (text: List<u8>, at: u16) {
  var changed = text + [0]
  changed[at % changed.size] ^= 1
  expect Hasher.for_text(changed).pair_keys != Hasher.for_text(text + [0]).pair_keys
}

// The top rows of the four tiles in a block.
type TopRows = [u32; 4]

// Opens RLE that has these blocks side by side.
fn opened(blocks: [TopRows], is_macrocell: Bool) -> Store {
  var text = "x = 0, y = 0\n"
  for west in [nw, sw] {
    for rows in blocks {
      both = u64(rows[west]) | (u64(rows[west + 1]) << 32)
      for x in 0..64 {
        text.add(if (both >> x) & 1 == 1 { "o" } else { "b" })
      }
    }

    text.add("32$")
  }

  store = read_rle.read(text + "!", 1 << 30).0
  if not is_macrocell { return store }
  read_macrocell.read(write_macrocell.write(store, 0, 1 << 30), 1 << 30).0
}

// Returns the blocks whose branches, or else whose first leaves, are near the start of their table.
fn Store.neighbors_among(edit self, blocks: [TopRows], are_leaves: Bool) -> List<TopRows> {
  slots = if are_leaves { leaf_slots(self) } else { branch_slots(self) }
  near = Set.of(slots[..slots.size / 16])
  blocks.filter(rows => {
    var quadrants = empty_quadrants
    for which, row in rows {
      var tile = empty_tile
      tile[0] = row
      quadrants[which] = @leaf(tile)
    }

    near.has(
      if are_leaves { 0 -% u32(quadrants[nw]) } else { u32(@join(quadrants, tile_level + 1)) }
    )
  })
}

// The stranger can run the package. They open a text with many blocks, see which of those land
// close together, and send a text of just them. A search takes time for the run that it starts in.
test "a stranger can't choose a text whose blocks crowd together in a table" (
  seed: u16,
  are_leaves: Bool,
  is_macrocell: Bool,
) {
  set_time_limit(120s)

  // Both texts start with the same eight leaves, so those have the same ids in both.
  start = List.filled_by(4, n => [u32(2 * n + 1), u32(2 * n + 2), 0, 0])
  var rng = random.new(seed)
  many = List.filled_by(3000, _ => {
    var rows = [u32(0); 4]
    for edit row in rows { row = u32(rng.between(1, 8)) }
    if are_leaves { rows[nw] = u32.wrap(rng.next()) }
    rows
  })

  var trial = opened(start + many, is_macrocell)
  chosen = Set.of(trial.neighbors_among(many, are_leaves)).keys()
  store = opened(start + chosen, is_macrocell)
  expect chosen.size >= 80
  for slots in [leaf_slots(store), branch_slots(store)] {
    expect slots.split_where(entry => entry == 0).all(run => run.size < chosen.size / 2)
  }
}
