// Patterns and helpers that several tests use.

import hashlife { Area, Cell, Rule, Universe }
import random
import ./model { Cells }

pub const first = Int.min_value()
pub const last = Int.max_value()
pub const everywhere = Area { left: first, top: first, right: last, bottom: last }

// It moves one cell right and one down in every four generations.
pub const glider = ".O.\n..O\nOOO"

// A macrocell's blocks for that glider, with its top left corner at (2, 2).
pub const glider_blocks = "$$...*$....*$..***$\n4 0 0 0 1\n"

pub const r_pentomino = ".OO\nOO.\n.O."

// Gosper's gun, which emits a glider every 30 generations.
pub const gun = """
  ........................O...........
  ......................O.O...........
  ............OO......OO............OO
  ...........O...O....OO............OO
  OO........O.....O...OO..............
  OO........O...O.OO....O.O...........
  ..........O.....O.......O...........
  ...........O...O....................
  ............OO......................
  """

// Every cell that's alive or has a live neighbor is alive in the next generation.
pub fn flood() -> Rule { Rule.parse("B12345678/S012345678") }

// Returns a universe that's solid from (-radius, -radius) to (radius, radius).
pub fn square(radius: Int) -> Universe {
  var universe = Universe.new(flood(), [Cell { x: 0, y: 0 }])
  universe.jump(radius)
  universe
}

// The whole plane to the left of a centered square, above it, to its right and below it.
pub fn areas_around(radius: Int) -> [Area; 4] {
  [
    Area { ..everywhere, right: -radius - 1 },
    Area { ..everywhere, bottom: -radius - 1 },
    Area { ..everywhere, left: radius + 1 },
    Area { ..everywhere, top: radius + 1 },
  ]
}

pub fn life(drawing: Str) -> Universe { Universe.new(Rule.life(), hashlife.cells_of(drawing)) }

pub fn moved(cells: [Cell], right: Int, down: Int) -> List<Cell> {
  cells.map(cell => Cell { x: cell.x + right, y: cell.y + down })
}

// Returns a square at the origin in which about half of the cells are alive.
pub fn soup(seed: Int, width: Int) -> List<Cell> {
  var rng = random.new(seed)
  List
    .filled_by(width * width, n => Cell { x: n % width, y: n / width })
    .filter(_ => rng.chance(0.5))
}

// Returns 8 by 8 copies of some points, 2^bits cells apart and centered on the origin.
pub fn lattice(points: [(u16, u16)], bits: Int) -> List<Cell> {
  motif = points.map(((x, y)) => Cell { x: Int(x) % (1 << bits), y: Int(y) % (1 << bits) })
  List.filled_by(64, n => moved(motif, (n % 8 - 4) << bits, (n / 8 - 4) << bits)).join([])
}

// Lists the model's cells in the order that the package does.
pub fn listed(cells: Cells) -> List<Cell> {
  cells.map(((x, y)) => Cell { x, y }).sorted_by(cell => (cell.y, cell.x))
}

pub fn modeled(cells: [Cell]) -> Cells { Set.of(cells.map(cell => (cell.x, cell.y))) }

pub fn area_between(edges: [Int]) -> Area {
  (xs, ys) = (edges[..2].sorted(), edges[2..].sorted())
  Area { left: xs[0], top: ys[0], right: xs[1], bottom: ys[1] }
}

// An edge is at a square's own edge or its middle, give or take a few cells.
pub type Landmark = Int where -1 <= it <= 1

pub fn area_near(radius: Int, edges: [(Landmark, i8)]) -> Area {
  area_between(edges.map(((landmark, offset)) => landmark * radius + offset))
}

// Counts the cells of `square(radius)` that are in an area.
pub fn overlap(area: Area, radius: Int) -> i128 {
  columns = max(min(area.right, radius) - max(area.left, -radius) + 1, 0)
  rows = max(min(area.bottom, radius) - max(area.top, -radius) + 1, 0)
  i128(columns) * rows
}

pub fn box_of(universe: Universe) -> Area { universe.bounding_box() else panic("it died out") }

pub fn cells_inside(cells: [Cell], area: Area) -> List<Cell> {
  listed(modeled(cells))
    .filter(cell => area.left <= cell.x <= area.right and area.top <= cell.y <= area.bottom)
}

// Returns all that a caller can tell from opening a text: its universe's macrocell, or its failure.
pub fn outcome_of(text: [u8]) -> Text {
  Universe.parse(text).to_macrocell() catch error { "{error}" }
}
