import hashlife { Area, BadDrawing, Cell, Rule, Universe }
import ./samples {
  Landmark, area_between, area_near, cells_inside, everywhere, first, last, lattice, listed,
  modeled, overlap, soup, square,
}

test "a universe has the cells that it was given" (early: List<Cell>, late: List<Cell>) {
  var universe = Universe.new(Rule.life(), early)
  universe.add(late)
  expected = listed(modeled(early + late))
  expect universe.cells_in(everywhere) == expected
  expect universe.population() == expected.size
}

test "only the cells in an area are listed" (points: List<(i8, i8)>, corners: [i8; 4]) {
  cells = points.map(((x, y)) => Cell { x, y })
  area = area_between(corners.map(edge => Int(edge)))
  expect Universe.new(Rule.life(), cells).cells_in(area) == cells_inside(cells, area)
}

test "cells can be at the ends of an Int" {
  cell = Cell { x: each(first, -1, 0, last), y: each(first, -1, 0, last) }
  universe = Universe.new(Rule.life(), [cell, cell])
  expect universe.cells_in(everywhere) == [cell] and universe.population() == 1
  expect universe.cells_in(Area { left: cell.x, top: cell.y, right: cell.x, bottom: cell.y })
    == [cell]
}

data Enough {}

test "a visit to each cell stops when it fails" {
  universe = Universe.new(Rule.life(), hashlife.cells_of("OOO"))
  var visits = 0
  expect universe.each_cell(everywhere, _ => {
    visits += 1
    if visits == 2 { fail Enough {} }
  }) fails Enough {}

  expect visits == 2
}

test "an area that runs along a huge pattern, and has none of its cells, is listed at once" {
  radius = each(10.pow(12), 10.pow(18) + 7)
  universe = square(radius)
  for area in samples.areas_around(radius) {
    expect universe.cells_in(area).is_empty() and count_up_to(1, universe, area) == 0
  }
}

// Returns how many cells were visited, giving up at `enough`.
fn count_up_to(enough: Int, universe: Universe, area: Area) -> Int {
  var visits = 0
  universe.each_cell(area, _ => {
    visits += 1
    if visits == enough { fail Enough {} }
  }) catch Enough(_) {}

  visits
}

test "a visit takes time for the cells that it finds, however long the area's edges are" (
  radius: Size,
  edges: [(Landmark, i8); 4],
) {
  area = area_near(radius, edges)
  expect count_up_to(500, square(radius), area) == min(overlap(area, radius), 500)
}

type Lane = Int where 0 <= it <= 15

// Under this rule, a soup that's 4 wide becomes copies of itself, which at every 16th generation
// are a multiple of 16 cells apart. The outermost ones have moved a cell in each generation.
test "so does a visit to a row or a column that runs between the cells" (
  periods: Size,
  lane: Lane,
  is_row: Bool,
) {
  cells = soup(1, 4) + List.filled_by(4, n => Cell { x: n, y: n })
  var universe = Universe.new(Rule.parse("B1357/S1357"), cells)
  universe.jump(16 * periods)
  at = 16 * periods + lane
  area = if is_row {
    Area { ..everywhere, top: at, bottom: at }
  } else {
    Area { ..everywhere, left: at, right: at }
  }

  expect count_up_to(1, universe, area) == Int(lane < 4)
}

test "a block that's repeated is listed wherever it is, whichever edges of the area cut it" (
  points: [(u16, u16); 2],
  corners: [i8; 4],
) {
  (cells, area) = (lattice(points, 5), area_between(corners.map(edge => Int(edge))))
  expect Universe.new(Rule.life(), cells).cells_in(area) == cells_inside(cells, area)
}

test "a drawing is read from its top left corner" {
  expect hashlife.cells_of(".O\r\n\n* #o") == listed(Set.of([(1, 0), (0, 2), (2, 2), (3, 2)]))
  expect hashlife.cells_of("..\n.O2O") fails BadDrawing { line: 2, column: 3 }
}
