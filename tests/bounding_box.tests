import hashlife { Area, Cell, Rule, Universe }
import ./samples { everywhere, first, glider, last, life, moved, soup }

fn plain_box(cells: [Cell]) -> Area? {
  xs = cells.map(cell => cell.x)
  ys = cells.map(cell => cell.y)
  Area { left: try xs.min(), top: try ys.min(), right: try xs.max(), bottom: try ys.max() }
}

test "the box touches the outermost cells, wherever they are" (cells: List<Cell>) {
  expect Universe.new(Rule.life(), cells).bounding_box() == plain_box(cells)
}

test "the box follows a pattern as it changes" (seed: u16, corner: (i8, i8), generations: u8) {
  var universe = Universe.new(Rule.life(), moved(soup(seed, 10), corner.0, corner.1))
  universe.jump(generations)
  expect universe.bounding_box() == plain_box(universe.cells_in(everywhere))
}

test "a pattern that has died out has no box" {
  var universe = life("OO")
  universe.jump(1)
  expect universe.bounding_box() is none
}

test "a solid square as wide as an Int is measured at once" {
  var universe = Universe.new(samples.flood(), [Cell { x: -1, y: 0 }])
  universe.jump(last)
  expect universe.bounding_box() == Area { left: first, top: -last, right: last - 1, bottom: last }
}

test "a coordinate that's too large is reported, on any side" {
  cell = each(
    Cell { x: first, y: 0 },
    Cell { x: 0, y: first },
    Cell { x: last, y: 0 },
    Cell { x: 0, y: last },
  )
  var universe = Universe.new(samples.flood(), [cell])
  universe.jump(1)
  expect universe.bounding_box() fails :coordinate
  expect universe.population() == 9 and universe.cells_in(everywhere).size == 6
}

test "a glider flies past the largest Int, and doesn't come back on the other side" {
  var universe = Universe.new(Rule.life(), moved(hashlife.cells_of(glider), last - 2, last - 2))
  universe.jump(each(100, last))
  expect universe.population() == 5 and universe.cells_in(everywhere).is_empty()
}
