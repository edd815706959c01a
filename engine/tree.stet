// A whole pattern, as a square of blocks around the origin with empty space outside it.

import ../geometry { Cell }
import ./store { Room, Store, Tree, empty, empty_tree, ne, nw, se, sw }
import ./tile { tile_level, tile_width, word_of }

// Where a block is on the plane. Cells start at Ints, and move at most one step in each of an Int's
// worth of generations, so no pattern can reach the end of an i128.
pub data Place { level: Int, left: i128, top: i128 }

pub fn Place.width(self) -> i128 { i128(1) << @level }

pub fn Place.quadrant(self, which: Int) -> Place {
  half = @width() / 2
  Place { level: @level - 1, left: @left + which % 2 * half, top: @top + which / 2 * half }
}

fn Place.has(self, cell: Cell) -> Bool {
  0 <= cell.x - @left < @width() and 0 <= cell.y - @top < @width()
}

// Returns the square of this level that has the origin in its middle.
pub fn Place.centered(level: Int) -> Place {
  start = -(i128(1) << (level - 1))
  Place { level, left: start, top: start }
}

// Starts a piece of work, by holding just the quadrants of the pattern in a square of this level.
pub fn hold_padded(edit store: Store, level: Int) {
  store.release_all()
  store.held.extend(store.pattern.quadrants)
  for inner in store.pattern.level..level {
    store.reserve(Room { branches: 4 })
    for which in 0..4 {
      // The part that touches the origin is in the opposite corner of its quadrant.
      var quadrants = [empty; 4]
      quadrants[se - which] = store.held[which]
      store.held[which] = store.join(quadrants, inner)
    }
  }
}

// Returns the same pattern in the smallest square that holds it.
pub fn trimmed(store: Store, roomy: Tree) -> Tree {
  var tree = roomy
  while tree.level > empty_tree.level and has_empty_border(store, tree) {
    tree = Tree { level: tree.level - 1, quadrants: store.middle(tree.quadrants) }
  }

  tree
}

fn has_empty_border(store: Store, tree: Tree) -> Bool {
  for outer, quadrant in tree.quadrants {
    for inner, part in store.quadrants(quadrant) {
      if part != empty and inner != se - outer { return false }
    }
  }

  true
}

// Returns the store's pattern with `cells` alive as well.
pub fn with_cells(edit store: Store, cells: [Cell]) -> Tree {
  var level = store.pattern.level
  for cell in cells {
    while not Place.centered(level).has(cell) { level += 1 }
  }

  hold_padded(edit store, level)
  var shuffled = copy cells
  paint_quadrants(edit store, Place.centered(level), edit shuffled)
  Tree { level, quadrants: store.held_quadrants(0) }
}

// Paints the last four blocks that are held. All of the cells are inside `place`, and they're left
// in another order.
fn paint_quadrants(edit store: Store, place: Place, edit cells: [Cell]) {
  center = place.quadrant(se)
  south = move_to_front(edit cells, cell => cell.y < center.top)
  northeast = move_to_front(edit cells[..south], cell => cell.x < center.left)
  southeast = south + move_to_front(edit cells[south..], cell => cell.x < center.left)
  starts = [0, northeast, south, southeast, cells.size]

  first = store.held.size - 4
  for which in 0..4 {
    (start, end) = (starts[which], starts[which + 1])

    // allow(may-not-terminate): each call is one level down, and there are fewer than 70 levels.
    paint(edit store, first + which, place.quadrant(which), edit cells[start..end])
  }
}

// Replaces the block at one position of the stack.
fn paint(edit store: Store, at: Int, place: Place, edit cells: [Cell]) {
  if cells.is_empty() { return }
  if place.level > tile_level {
    top = store.held.size
    store.held.extend(store.quadrants(store.held[at]))
    paint_quadrants(edit store, place, edit cells)
    store.join_held(top, place.level)
    store.held[at] = store.held[top]
    return store.held.truncate(top)
  }

  var rows = store.tile(store.held[at])
  for cell in cells {
    rows[word_of(cell.y.floor_mod(tile_width))] |= u32(1) << cell.x.floor_mod(tile_width)
  }

  store.reserve(Room { leaves: 1 })
  store.held[at] = store.leaf(rows)
}

// Returns how many cells passed the test.
inline fn move_to_front(edit cells: [Cell], test: fn(Cell) -> Bool) -> Size {
  var moved: Size = 0
  for at in 0..cells.size {
    if test(cells[at]) {
      cells.swap(moved, at)
      moved += 1
    }
  }

  moved
}
