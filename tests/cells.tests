import hashlife { Area, BadDrawing, Cell, Rule, Universe }
import ./samples { everywhere, first, last, listed, modeled }

test "a universe has the cells that it was given" (early: List<Cell>, late: List<Cell>) {
  var universe = Universe.new(Rule.life(), early)
  universe.add(late)
  expected = listed(modeled(early + late))
  expect universe.cells_in(everywhere) == expected
  expect universe.population() == expected.size
}

test "only the cells in an area are listed" (points: List<(i8, i8)>, corners: [i8; 4]) {
  (xs, ys) = (corners[..2].sorted(), corners[2..].sorted())
  cells = listed(Set.of(points.map(((x, y)) => (Int(x), Int(y)))))
  area = Area { left: xs[0], top: ys[0], right: xs[1], bottom: ys[1] }
  inside = cells.filter(cell => xs[0] <= cell.x <= xs[1] and ys[0] <= cell.y <= ys[1])
  expect Universe.new(Rule.life(), cells).cells_in(area) == inside
}

test "cells can be at the ends of an Int" {
  cell = Cell { x: each(first, -1, 0, last), y: each(first, -1, 0, last) }
  universe = Universe.new(Rule.life(), [cell, cell])
  expect universe.cells_in(everywhere) == [cell] and universe.population() == 1
  expect universe.cells_in(Area { left: cell.x, top: cell.y, right: cell.x, bottom: cell.y })
    == [cell]
}

data Enough {}

test "a visit to each cell stops when it fails" {
  universe = Universe.new(Rule.life(), hashlife.cells_of("OOO"))
  var visits = 0
  expect universe.each_cell(everywhere, _ => {
    visits += 1
    if visits == 2 { fail Enough {} }
  }) fails Enough {}

  expect visits == 2
}

test "an area that runs along a huge pattern, and has none of its cells, is listed at once" {
  radius = 10.pow(12)
  var universe = Universe.new(samples.flood(), [Cell { x: 0, y: 0 }])
  universe.jump(radius)
  expect universe.cells_in(Area { ..everywhere, left: radius + 1 }).is_empty()
}

test "a drawing is read from its top left corner" {
  expect hashlife.cells_of(".O\r\n\n* #o") == listed(Set.of([(1, 0), (0, 2), (2, 2), (3, 2)]))
  expect hashlife.cells_of("..\n.O2O") fails BadDrawing { line: 2, column: 3 }
}
