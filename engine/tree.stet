// A whole pattern, as a square of blocks around the origin with empty space outside it.

import ../geometry { Cell }
import ./store { Room, Store, Tree, empty, empty_tree, ne, nw, se, sw }
import ./tile { tile_level, tile_width, word_of }

// Where a block is on the plane, with `left` and `top` counted in tiles. Cells start at Ints, and
// move at most one step in each of an Int's worth of generations, so those always fit.
pub data Place { level: Int, left: Int, top: Int }

// Returns the square of this level that has the origin in its middle.
pub fn Place.centered(level: Int) -> Place {
  start = -(1 << (level - 1 - tile_level))
  Place { level, left: start, top: start }
}

pub inline fn Place.tiles_wide(self) -> Int { 1 << (@level - tile_level) }

pub inline fn Place.quadrant(self, which: Int) -> Place {
  half = @tiles_wide() >> 1
  Place { level: @level - 1, left: @left + (which & 1) * half, top: @top + (which >> 1) * half }
}

// Starts a piece of work, by holding just the quadrants of the pattern in a square of this level.
pub fn hold_padded(edit store: Store, level: Int) {
  store.release_all()
  store.hold(store.pattern.quadrants)
  for inner in store.pattern.level..level {
    store.reserve(Room { branches: 4 })
    for which in 0..4 {
      // The part that touches the origin is in the opposite corner of its quadrant.
      var quadrants = [empty; 4]
      quadrants[se - which] = store.held[which]
      padded = store.join(quadrants, inner)
      store.put(which, [padded])
    }
  }
}

// Returns the same pattern in the smallest square that holds it.
pub fn trimmed(store: Store, roomy: Tree) -> Tree {
  var tree = roomy
  while tree.level > empty_tree.level and has_empty_border(store, tree) {
    tree = Tree { level: tree.level - 1, quadrants: store.middle(tree.quadrants) }
  }

  tree
}

fn has_empty_border(store: Store, tree: Tree) -> Bool {
  for outer, quadrant in tree.quadrants {
    for inner, part in store.quadrants(quadrant) {
      if part != empty and inner != se - outer { return false }
    }
  }

  true
}

// Some live cells in one row of one tile. `left` is counted in tiles, and `y` in cells.
type Strip { left: Int, y: Int, cells: u32 }

// Returns the store's pattern with `cells` alive as well.
pub fn with_cells(edit store: Store, cells: [Cell]) -> Tree {
  var strips = strips_of(cells), level = store.pattern.level
  for strip in strips {
    level = max(level, max(level_around(strip.left), level_around(strip.y >> tile_level)))
  }

  hold_padded(edit store, level)
  paint_quadrants(edit store, Place.centered(level), edit strips)
  Tree { level, quadrants: store.held_quadrants(0) }
}

// Cells usually come a row at a time, and then there are far fewer strips than cells.
fn strips_of(cells: [Cell]) -> List<Strip> {
  var strips = List<Strip>(), at: Size = 0
  while at < cells.size {
    (left, y) = (cells[at].x >> tile_level, cells[at].y)
    var bits: u32 = 0
    while at < cells.size and ((cells[at].x >> tile_level) ^ left) | (cells[at].y ^ y) == 0 {
      bits |= u32(1) << (cells[at].x & (tile_width - 1))
      at += 1
    }

    strips.push(Strip { left, y, cells: bits })
  }

  strips
}

// Returns the level of the smallest centered square that has this row or column of tiles.
inline fn level_around(position: Int) -> Int {
  max(position, -1 - position).bit_width() + tile_level + 1
}

// Paints the last four blocks that are held. All of the strips are inside `place`, and they're left
// in another order.
fn paint_quadrants(edit store: Store, place: Place, edit strips: [Strip]) {
  center = place.quadrant(se)
  south = move_to_front(edit strips, strip => (strip.y >> tile_level) < center.top)
  northeast = move_to_front(edit strips[..south], strip => strip.left < center.left)
  southeast = south + move_to_front(edit strips[south..], strip => strip.left < center.left)
  starts = [0, northeast, south, southeast, strips.size]

  first = store.held.size - 4
  for which in 0..4 {
    (start, end) = (starts[which], starts[which + 1])
    if start == end { continue }

    // allow(may-not-terminate): each call is one level down, and there are fewer than 70 levels.
    paint(edit store, first + which, place.quadrant(which), edit strips[start..end])
  }
}

// Replaces the block at one position of the stack.
fn paint(edit store: Store, at: Int, place: Place, edit strips: [Strip]) {
  if place.level > tile_level {
    top = store.held.size
    store.hold(store.quadrants(store.held[at]))
    paint_quadrants(edit store, place, edit strips)
    store.join_held(top, place.level)
    store.put(at, [store.held[top]])
    return store.keep_held(top)
  }

  var rows = store.tile(store.held[at])
  for strip in strips { rows[word_of(strip.y & (tile_width - 1))] |= strip.cells }
  store.reserve(Room { leaves: 1 })
  leaf = store.leaf(rows)
  store.put(at, [leaf])
}

// Returns how many strips passed the test. It always swaps, since a branch would be unpredictable.
inline fn move_to_front(edit strips: [Strip], test: fn(Strip) -> Bool) -> Size {
  var moved: Size = 0
  for at in 0..strips.size {
    passes = test(strips[at])
    strips.swap(moved, at)
    moved += Int(passes)
  }

  moved
}
