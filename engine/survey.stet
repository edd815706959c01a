// Finds where a pattern's live cells are.

import ../geometry { Area, Cell }
import ./store { Id, Store, empty }
import ./tile { tile_level }
import ./tree { Place, Tree }

// Calls `visit` with each live cell in the area.
pub fn each_cell<E>(store: Store, tree: Tree, area: Area, visit: fn(Cell) fails E) fails E {
  for which, block in tree.quadrants {
    each_cell_of(store, block, tree.place().quadrant(which), area, visit)
  }
}

fn each_cell_of<E>(store: Store, block: Id, place: Place, area: Area, visit: fn(Cell) fails E)
    fails E {
  if block == empty or not overlaps(place, area) { return }
  if place.level > tile_level {
    for which, quadrant in store.quadrants(block) {
      each_cell_of(store, quadrant, place.quadrant(which), area, visit)
    }

    return
  }

  for y, row in store.tile(block) {
    var unseen = row
    while unseen != 0 {
      cell = Place { level: 0, left: place.left + unseen.trailing_zeros(), top: place.top + y }
      if overlaps(cell, area) { visit(Cell { x: Int(cell.left), y: Int(cell.top) }) }
      unseen &= unseen - 1  // This clears the lowest bit that's set.
    }
  }
}

fn overlaps(place: Place, area: Area) -> Bool {
  max(place.left, area.left) <= min(place.left + place.width() - 1, area.right)
    and max(place.top, area.top) <= min(place.top + place.width() - 1, area.bottom)
}
