// Builds a new store's pattern from the bottom up, a block at a time. A store renumbers its ids
// when it makes room, so each block is kept on the stack, and is known by its position there.

import ../limits { OutOfMemory }
import ../rule { Rule }
import ./block
import ./hashing { Hasher }
import ./store { Quadrants, Room, Store, Tree, empty, ne, nw, se, sw }
import ./tile { Tile, empty_tile, tile_level }

// A block that has been built.
pub type Built = distinct Int

// The block with no live cells, at every level.
pub const blank = Built(0)

pub type Builder {
  store: Store,
  // The level of each block on the stack.
  levels: List<u8>,
}
  claim @store.is_sound() and @store.stack.size == @levels.size >= 1
  claim @store.stack[0] is :blank
  claim every at in 1..@levels.size { @store.stack[at].fits(@levels[at]) }

// `text` is all that the blocks will be made from.
pub fn Builder.new(rule: Rule, memory_limit: Int, text: [u8]) -> Builder fails OutOfMemory {
  var store = Store.new(rule, memory_limit, Hasher.for_text(text))
  store.keep_held(0)
  store.hold([empty])
  Builder { store, levels: [0] }
}

pub fn Builder.leaf(edit self, tile: Tile) -> Built fails OutOfMemory {
  if tile == empty_tile { return blank }

  @store.reserve(Room { leaves: 1 })
  leaf = @store.leaf(tile)
  @store.hold([leaf])
  @levels.push(tile_level)
  Built(@levels.size - 1)
}

// Builds the block of this level that has these quadrants.
pub fn Builder.join(edit self, parts: [Built; 4], level: Int) -> Built fails OutOfMemory {
  require @are_quadrants(parts, level)

  if parts == [blank; 4] { return blank }

  @store.reserve(Room { branches: 1 })
  branch = @store.join(ids_of(@store, parts), level)
  @store.hold([branch])
  @levels.push(u8(level))
  Built(@levels.size - 1)
}

// Returns the store, with these quadrants around the origin as its pattern.
pub fn Builder.finish(take self, parts: [Built; 4], level: Int) -> Store {
  require @are_quadrants(parts, level)
  claim result.is_sound()

  var store = take @store
  store.set_pattern(Tree { level, quadrants: ids_of(store, parts) })
  store.free_held()
  store
}

pub fn Builder.are_quadrants(self, parts: [Built; 4], level: Int) -> Bool {
  level > tile_level
    and @fits(parts[nw], level - 1)
    and @fits(parts[ne], level - 1)
    and @fits(parts[sw], level - 1)
    and @fits(parts[se], level - 1)
}

fn Builder.fits(self, part: Built, level: Int) -> Bool {
  part == blank or @levels.get(Int(part)) is some(own) and own == level
}

fn ids_of(store: Store, parts: [Built; 4]) -> Quadrants {
  [
    store.held[Int(parts[nw])],
    store.held[Int(parts[ne])],
    store.held[Int(parts[sw])],
    store.held[Int(parts[se])],
  ]
}
