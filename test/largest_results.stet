// Asks for lists and views on each side of the default allowance, which the ordinary tests can't
// afford to build.

import hashlife { Area, Cell, Rule, Universe }
import ./checks { check, is_refused }

fn from_origin(columns: Int, rows: Int) -> Area {
  Area { left: 0, top: 0, right: columns - 1, bottom: rows - 1 }
}

fn lists(square: Universe) {
  cells = square.cells_in(from_origin(8192, 8192))
  check("a list of just 1 GiB is whole", cells.size == 1 << 26)
  check("it's in order", cells.is_sorted_by(cell => (cell.y, cell.x)))
  check("one more cell is refused", is_refused(() => {
    _ = square.cells_in(from_origin((1 << 26) + 1, 1))
  }))
}

fn views(square: Universe) {
  box = square.bounding_box() else panic("the square has cells")
  view = square.view(box, 8192, 8192)
  check("a view of 8192 a side is given", view.zoom == 18 and view.columns == 7630)

  var shown = 0
  for row in 0..view.rows {
    for column in 0..view.columns { shown += view.population_at(column, row) }
  }

  check("it shows every cell", shown == square.population())
  check("the next zoom is refused", is_refused(() => { _ = square.view(box, 16_384, 16_384) }))
}

fn main() {
  var square = Universe.new(Rule.parse("B12345678/S012345678"), [Cell { x: 0, y: 0 }])
  square.jump(10.pow(9))
  lists(square)
  views(square)
}
