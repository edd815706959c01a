// The large random patterns that the benchmark and the programs in test/ run.

import hashlife { Cell }
import random

// Returns a square at the origin in which about half of the cells are alive.
pub fn soup(width: Int) -> List<Cell> {
  var rng = random.new(width), cells = List<Cell>()
  for y in 0..width {
    for x in 0..width {
      if rng.next() & 1 == 1 { cells.push(Cell { x, y }) }
    }
  }

  cells
}
