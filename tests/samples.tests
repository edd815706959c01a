// Patterns and helpers that several tests use.

import hashlife { Area, Cell }
import ./model { Cells }

pub const first = Int.min_value()
pub const last = Int.max_value()
pub const everywhere = Area { left: first, top: first, right: last, bottom: last }

// Lists the model's cells in the order that the package does.
pub fn listed(cells: Cells) -> List<Cell> {
  cells.map(((x, y)) => Cell { x, y }).sorted_by(cell => (cell.y, cell.x))
}

pub fn modeled(cells: [Cell]) -> Cells { Set.of(cells.map(cell => (cell.x, cell.y))) }
