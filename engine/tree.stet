// A whole pattern, as a square of blocks around the origin with empty space outside it.

import ../geometry { Cell }
import ./store { Id, Quadrants, Store, empty, empty_quadrants, ne, nw, se, sw }
import ./tile { tile_level, tile_width }

// The square is 2^level cells wide, and its four quadrants meet at the origin.
pub data Tree { level: Int, quadrants: Quadrants }

pub const empty_tree = Tree { level: tile_level + 1, quadrants: empty_quadrants }

// Where a block is on the plane. Cells start at Ints, and move at most one step in each of an Int's
// worth of generations, so no pattern can reach the end of an i128.
pub data Place { level: Int, left: i128, top: i128 }

pub fn Place.width(self) -> i128 { i128(1) << @level }

pub fn Place.quadrant(self, which: Int) -> Place {
  half = @width() / 2
  Place { level: @level - 1, left: @left + which % 2 * half, top: @top + which / 2 * half }
}

fn Place.has(self, cell: Cell) -> Bool {
  0 <= cell.x - @left < @width() and 0 <= cell.y - @top < @width()
}

pub fn Tree.place(self) -> Place {
  start = -(i128(1) << (@level - 1))
  Place { level: @level, left: start, top: start }
}

// Returns the same pattern in a square that's twice as wide.
pub fn Tree.padded(self, edit store: Store) -> Tree {
  quadrants = [
    store.join([empty, empty, empty, @quadrants[nw]]),
    store.join([empty, empty, @quadrants[ne], empty]),
    store.join([empty, @quadrants[sw], empty, empty]),
    store.join([@quadrants[se], empty, empty, empty]),
  ]

  Tree { level: @level + 1, quadrants }
}

// Returns the same pattern in the smallest square that holds it.
pub fn Tree.trimmed(self, store: Store) -> Tree {
  var tree = self
  while tree.level > empty_tree.level and tree.has_empty_border(store) {
    tree = Tree { level: tree.level - 1, quadrants: store.middle(tree.quadrants) }
  }

  tree
}

fn Tree.has_empty_border(self, store: Store) -> Bool {
  for outer, quadrant in @quadrants {
    for inner, part in store.quadrants(quadrant) {
      // The part that touches the origin is in the opposite corner of its quadrant.
      if part != empty and inner != se - outer { return false }
    }
  }

  true
}

// Returns this pattern with `cells` alive as well.
pub fn Tree.with_cells(self, edit store: Store, cells: [Cell]) -> Tree {
  var tree = self
  for cell in cells {
    while not tree.place().has(cell) { tree = tree.padded(edit store) }
  }

  var shuffled = copy cells
  tree.quadrants = paint_quadrants(edit store, tree.quadrants, tree.place(), edit shuffled)
  tree
}

// All of the cells are inside `place`. They're left in another order.
fn paint_quadrants(
  edit store: Store,
  quadrants: Quadrants,
  place: Place,
  edit cells: [Cell],
) -> Quadrants {
  center = place.quadrant(se)
  south = move_to_front(edit cells, cell => cell.y < center.top)
  northeast = move_to_front(edit cells[..south], cell => cell.x < center.left)
  southeast = south + move_to_front(edit cells[south..], cell => cell.x < center.left)
  starts = [0, northeast, south, southeast, cells.size]

  var painted = quadrants
  for which, edit block in painted {
    (start, end) = (starts[which], starts[which + 1])

    // allow(may-not-terminate): each call is one level down, and there are fewer than 70 levels.
    block = paint(edit store, block, place.quadrant(which), edit cells[start..end])
  }

  painted
}

fn paint(edit store: Store, block: Id, place: Place, edit cells: [Cell]) -> Id {
  if cells.is_empty() { return block }
  if place.level > tile_level {
    held = store.held_count()
    quadrants = paint_quadrants(edit store, store.quadrants(block), place, edit cells)
    painted = store.join(quadrants)
    return store.release_after(held, painted)
  }

  var rows = store.tile(block)
  for cell in cells {
    rows[cell.y.floor_mod(tile_width)] |= u16(1) << cell.x.floor_mod(tile_width)
  }

  store.leaf(rows)
}

// Returns how many cells passed the test.
inline fn move_to_front(edit cells: [Cell], test: fn(Cell) -> Bool) -> Size {
  var moved: Size = 0
  for at in 0..cells.size {
    if test(cells[at]) {
      cells.swap(moved, at)
      moved += 1
    }
  }

  moved
}
