// Runs the package at sizes that are too slow for the ordinary tests.

import hashlife { Area, Cell, Rule, Universe }
import random

fn check(what: Str, holds: Bool) {
  if not holds { panic("wrong: {what}") }
  Console.print("ok: {what}")
}

fn soup(width: Int) -> List<Cell> {
  var rng = random.new(1), cells = List<Cell>()
  for n in 0..width * width {
    if rng.chance(0.5) { cells.push(Cell { x: n % width, y: n / width }) }
  }

  cells
}

// Steps Life on a flat grid, with a margin that the soup can't cross in the time.
fn plain_life(cells: [Cell], soup_width: Int, generations: Int) -> List<Cell> {
  margin = generations + 1
  width = soup_width + 2 * margin
  var grid = List.filled(width * width, u8(0)), next = copy grid
  for cell in cells { grid[(cell.y + margin) * width + cell.x + margin] = 1 }
  for _ in 0..generations {
    for at in width + 1..grid.size - width - 1 {
      above = grid[at - width - 1] + grid[at - width] + grid[at - width + 1]
      below = grid[at + width - 1] + grid[at + width] + grid[at + width + 1]
      neighbors = above + grid[at - 1] + grid[at + 1] + below
      next[at] = if neighbors == 3 or (neighbors == 2 and grid[at] == 1) { 1 } else { 0 }
    }

    swap(edit grid, edit next)
  }

  var alive = List<Cell>()
  for at, state in grid {
    if state == 1 {
      alive.push(Cell { x: at % width - margin, y: at / width - margin })
    }
  }

  alive
}

fn box_of(universe: Universe) -> Area { universe.bounding_box() else panic("it died out") }

fn all_cells(universe: Universe) -> List<Cell> { universe.cells_in(box_of(universe)) }

fn half_a_million_cells() {
  cells = soup(1000)
  expected = plain_life(cells, 1000, 150)
  var universe = Universe.new(Rule.life(), cells, memory_limit: 2 << 20)
  universe.jump(150)
  check("a large soup in 2 MiB matches single steps", all_cells(universe) == expected)

  // This one discards long before it reaches its limit.
  var watched = Universe.new(Rule.life(), cells)
  for _ in 0..150 { watched.jump(1) }
  check("so does one that takes a generation at a time", all_cells(watched) == expected)

  view = universe.view(box_of(universe), 200, 200)
  var shown = 0
  for n in 0..view.columns * view.rows {
    shown += view.population_at(n % view.columns, n / view.columns)
  }

  check("its view shows every cell", shown == universe.population())
}

fn billions_of_generations() {
  var roomy = Universe.new(Rule.life(), soup(256))
  var cramped = Universe.new(Rule.life(), soup(256), memory_limit: 1 << 20)
  roomy.jump(7_000_000_021)
  for _ in 0..7 { cramped.jump(1_000_000_003) }
  check("one jump matches seven in 1 MiB", all_cells(roomy) == all_cells(cramped))
}

// Under Fredkin's rule, a pattern becomes nine copies of itself after a power of two generations.
fn the_furthest_future() {
  (cells, distance) = (soup(20), 1 << 62)
  var universe = Universe.new(Rule.parse("B1357/S02468"), cells)
  universe.jump(distance)

  var copies = List<Cell>()
  for n in 0..9 {
    (right, down) = ((n % 3 - 1) * distance, (n / 3 - 1) * distance)
    copies.append(cells.map(cell => Cell { x: cell.x + right, y: cell.y + down }))
  }

  copies.sort_by(cell => (cell.y, cell.x))
  check("a soup is copied after 2^62 generations", all_cells(universe) == copies)
}

fn main() {
  half_a_million_cells()
  billions_of_generations()
  the_furthest_future()
}
