// A whole pattern, as a square of blocks around the origin with empty space outside it.

import ../geometry { Cell }
import ./block { Block, in_corner, joined_at }
import ./store {
  Room, Store, Tree, empty, empty_tree, ne, nw, se, sw, empty_is_blank, held_are_known,
  parts_are_named, pattern_is_named,
}
import ./tile { tile_level, tile_width, word_of }

// Where a block is on the plane, with `left` and `top` counted in tiles. No cell is further beyond
// an Int's coordinates than its universe's generation, which is an Int, so those always fit.
pub data Place { level: Int, left: Int, top: Int }

// Returns the square of this level that has the origin in its middle.
pub fn Place.centered(level: Int) -> Place {
  start = -(1 << (level - 1 - tile_level))
  Place { level, left: start, top: start }
}

pub inline fn Place.tiles_wide(self) -> Int { 1 << (@level - tile_level) }

pub inline fn Place.quadrant(self, which: Int) -> Place {
  half = @tiles_wide() >> 1
  Place { level: @level - 1, left: @left + (which & 1) * half, top: @top + (which >> 1) * half }
}

// Holds the quadrants of the pattern, padded with empty space to a square of this level.
pub fn hold_padded(edit store: Store, level: Int) {
  proved require store.is_sound(), store.is_idle(), store.pattern.level <= level
  claim store.is_sound(), store.pattern.level == old store.pattern.level
  claim if succeeds { store.goals.size == 0 and holds_pattern(store, level) }

  proof pattern_is_named(store)
  store.hold(store.pattern.quadrants)
  for inner in store.pattern.level..level {
    // Each pass doubles the square, and leaves its cells where they are.
    invariant store.is_sound(), holds_pattern(store, inner)

    spec parts = store.stack
    store.reserve(Room { branches: 4 })
    for which in 0..4 {
      invariant store.is_sound(), store.stack.size == 4
      invariant every at in 0..4 {
        store.stack[at] == if at < which { in_corner(parts[at], at) } else { parts[at] }
      }

      // The part that touches the origin is in the opposite corner of its quadrant.
      var quadrants = [empty; 4]
      quadrants[se - which] = store.held[which]
      proof held_are_known(store, which, 1)
      proof empty_is_blank(store.legend)
      prove store.legend.names_parts(quadrants, in_corner(parts[which], which))
      padded = store.join(quadrants, inner)
      store.put(which, [padded])
    }

    proof block.padding_adds_nothing(store.stack, parts, inner)
  }
}

spec fn holds_pattern(store: Store, level: Int) -> Bool {
  store.stack.size == 4
    and joined_at(store.stack, 0).has_cells_of(store.cells)
    and every which in 0..4 { store.stack[which].fits(level - 1) }
}

// Returns the same pattern in the smallest square that holds it.
pub fn trimmed(store: Store, roomy: Tree) -> Tree {
  spec cells = store.legend.joined(roomy.quadrants)
  proved require store.is_sound(), store.legend.names_tree(roomy, cells)
  claim store.legend.names_tree(result, store.legend.joined(result.quadrants))
  claim store.legend.joined(result.quadrants).has_cells_of(cells)

  var tree = roomy
  while tree.level > empty_tree.level and has_empty_border(store, tree) {
    // Only empty space is cut off.
    invariant store.legend.joined(tree.quadrants).has_cells_of(cells)

    spec whole = store.legend.joined(tree.quadrants)
    proof block.middle_fits(whole, tree.level)
    proof block.middle_has_all(whole, tree.level)
    tree = Tree {
      level: tree.level - 1,
      quadrants: store.middle(tree.quadrants, proof_only(tree.level)),
    }
  }

  tree
}

fn has_empty_border(store: Store, tree: Tree) -> Bool {
  spec whole = store.legend.joined(tree.quadrants)
  proved require store.is_sound(), store.legend.names_tree(tree, whole), tree.level > tile_level + 1
  claim if result { whole.has_blank_border() }

  proof parts_are_named(store.legend, tree.quadrants, whole, tree.level)
  proof empty_is_blank(store.legend)
  for outer, quadrant in tree.quadrants {
    // The quadrants so far are blank, apart from the part of each that touches the middle.
    invariant every done in 0..outer {
      every inner in 0..4 { inner == 3 - done or whole.part(done).part(inner) is :blank }
    }

    for inner, part in store.parts_of(quadrant, proof_only(tree.level - 1)) {
      if part != empty and inner != se - outer { return false }
    }
  }

  true
}

// Some live cells in one row of one tile. `left` is counted in tiles, and `y` in cells.
type Strip { left: Int, y: Int, cells: u32 }

// Returns the store's pattern with `cells` alive as well.
pub fn with_cells(edit store: Store, cells: [Cell]) -> Tree {
  proved require store.is_sound(), store.is_idle()
  claim store.is_sound()
  claim if succeeds {
    store.legend.names_tree(result, store.legend.joined(result.quadrants))
  }

  var strips = strips_of(cells), level = store.pattern.level
  for strip in strips {
    level = max(level, max(level_around(strip.left), level_around(strip.y >> tile_level)))
  }

  hold_padded(edit store, level)
  paint_quadrants(edit store, Place.centered(level), edit strips)
  proof block.joined_fits(store.stack[nw], store.stack[ne], store.stack[sw], store.stack[se], level)
  Tree { level, quadrants: store.held_quadrants(0) }
}

// Cells usually come a row at a time, and then there are far fewer strips than cells.
fn strips_of(cells: [Cell]) -> List<Strip> {
  var strips = List<Strip>(), at: Size = 0
  while at < cells.size {
    (left, y) = (cells[at].x >> tile_level, cells[at].y)
    var bits: u32 = 0
    while at < cells.size and ((cells[at].x >> tile_level) ^ left) | (cells[at].y ^ y) == 0 {
      bits |= u32(1) << (cells[at].x & (tile_width - 1))
      at += 1
    }

    strips.push(Strip { left, y, cells: bits })
  }

  strips
}

// Returns the level of the smallest centered square that has this row or column of tiles.
pub inline fn level_around(position: Int) -> Int {
  max(position, -1 - position).bit_width() + tile_level + 1
}

// Paints the last four blocks that are held. All of the strips are inside `place`, and they're left
// in another order.
fn paint_quadrants(edit store: Store, place: Place, edit strips: [Strip]) {
  spec top = old store.stack.size - 4
  proved require store.is_sound(),
    top >= 0,
    every at in top..top + 4 { store.stack[at].fits(place.level - 1) }
  claim store.is_sound()
  claim if succeeds {
    store.stack.size == top + 4 and every at in 0..top + 4 {
      if at < top {
        store.stack[at] == (old store.stack)[at]
      } else {
        store.stack[at].fits(place.level - 1)
      }
    }
  }

  center = place.quadrant(se)
  south = move_to_front(edit strips, strip => (strip.y >> tile_level) < center.top)
  northeast = move_to_front(edit strips[..south], strip => strip.left < center.left)
  southeast = south + move_to_front(edit strips[south..], strip => strip.left < center.left)
  starts = [0, northeast, south, southeast, strips.size]

  first = store.held.size - 4
  for which in 0..4 {
    invariant store.is_sound(), store.stack.size == top + 4
    invariant every at in 0..top + 4 {
      if at < top {
        store.stack[at] == (old store.stack)[at]
      } else {
        store.stack[at].fits(place.level - 1)
      }
    }

    (start, end) = (starts[which], starts[which + 1])
    if start == end { continue }

    // allow(may-not-terminate): each call is one level down, from `max_pattern_level` at most.
    paint(edit store, first + which, place.quadrant(which), edit strips[start..end])
  }
}

// Replaces the block at one position of the stack.
fn paint(edit store: Store, at: Int, place: Place, edit strips: [Strip]) {
  proved require store.is_sound(), 0 <= at < store.stack.size, store.stack[at].fits(place.level)
  claim store.is_sound()
  claim if succeeds {
    store.stack.size == old store.stack.size
      and store.stack[at].fits(place.level)
      and every other in 0..store.stack.size {
        if other != at { store.stack[other] == (old store.stack)[other] }
      }
  }

  if place.level > tile_level {
    top = store.held.size
    store.hold(store.parts_of(store.held[at], proof_only(place.level)))
    paint_quadrants(edit store, place, edit strips)
    proof block.joined_at_fits(store.stack, top, place.level)
    store.join_held(top, place.level)
    store.put(at, [store.held[top]])
    return store.keep_held(top)
  }

  var rows = store.tile(store.held[at])
  for strip in strips { rows[word_of(strip.y & (tile_width - 1))] |= strip.cells }
  store.reserve(Room { leaves: 1 })
  leaf = store.leaf(rows)
  store.put(at, [leaf])
}

// Returns how many strips passed the test. It always swaps, since a branch would be unpredictable.
inline fn move_to_front(edit strips: [Strip], test: fn(Strip) -> Bool) -> Size {
  var moved: Size = 0
  for at in 0..strips.size {
    passes = test(strips[at])
    strips.swap(moved, at)
    moved += Int(passes)
  }

  moved
}
