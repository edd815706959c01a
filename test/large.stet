// Runs the package at sizes that are too slow for the ordinary tests. processors.sh runs it again
// with other vector widths and numbers of cores.

import hashlife { Area, Cell, OutOfMemory, Rule, TooMuchWork, Universe }
import ../bench/soups { soup }
import ./checks { check }

// Takes single steps on a flat grid, with a margin that the soup can't cross in the time.
fn stepped(rule: Rule, cells: [Cell], soup_width: Int, generations: Int) -> List<Cell> {
  margin = generations + 1
  width = soup_width + 2 * margin
  var grid = List.filled(width * width, u8(0)), next = copy grid
  for cell in cells { grid[(cell.y + margin) * width + cell.x + margin] = 1 }
  outcomes = List.filled_by(18, n => u8(rule.is_alive_next(n >= 9, n % 9)))
  for _ in 0..generations {
    for at in width + 1..grid.size - width - 1 {
      above = grid[at - width - 1] + grid[at - width] + grid[at - width + 1]
      below = grid[at + width - 1] + grid[at + width] + grid[at + width + 1]
      neighbors = above + grid[at - 1] + grid[at + 1] + below
      next[at] = outcomes[9 * grid[at] + neighbors]
    }

    swap(edit grid, edit next)
  }

  var alive = List<Cell>()
  for at, state in grid {
    if state == 1 {
      alive.push(Cell { x: at % width - margin, y: at / width - margin })
    }
  }

  alive
}

fn box_of(universe: Universe) -> Area { universe.bounding_box() else panic("it died out") }

fn all_cells(universe: Universe) -> List<Cell> { universe.cells_in(box_of(universe)) }

fn half_a_million_cells() {
  cells = soup(1000)
  expected = stepped(Rule.life(), cells, 1000, 150)
  var universe = Universe.new(Rule.life(), cells, memory_limit: 2 << 20)
  universe.jump(150)
  check("a large soup in 2 MiB matches single steps", all_cells(universe) == expected)

  // This one discards long before it reaches its limit.
  var watched = Universe.new(Rule.life(), cells)
  for _ in 0..150 { watched.jump(1) }
  check("so does one that takes a generation at a time", all_cells(watched) == expected)

  view = universe.view(box_of(universe), 200, 200)
  var shown = 0
  for n in 0..view.columns * view.rows {
    shown += view.population_at(n % view.columns, n / view.columns)
  }

  check("its view shows every cell", shown == universe.population())
}

// Each of the three circuits is used, on batches that are large enough to go to several cores.
fn other_rules() {
  cells = soup(600)
  for text in ["B3/S23", "B36/S23", "B2/S", "B3678/S34678", "B1357/S02468", "B45/S0178"] {
    rule = Rule.parse(text)
    expected = stepped(rule, cells, 600, 77)
    var once = Universe.new(rule, cells), in_short_spans = copy once
    once.jump(77)
    for _ in 0..7 { in_short_spans.jump(11) }
    check("one jump under {text} matches single steps", all_cells(once) == expected)
    check("so do seven short ones", all_cells(in_short_spans) == expected)
    check_views(once, expected)
  }
}

// The closest zooms have vector code of their own.
fn check_views(universe: Universe, cells: [Cell]) {
  for max_pixels in [1000, 500, 250, 125, 60, 30] {
    view = universe.view(box_of(universe), max_pixels, max_pixels)
    var counts = List.filled(view.columns * view.rows, 0)
    for cell in cells {
      (column, row) =
        ((cell.x - view.area.left) >> view.zoom, (cell.y - view.area.top) >> view.zoom)
      counts[row * view.columns + column] += 1
    }

    shown = List.filled_by(counts.size, n => view.population_at(n % view.columns, n / view.columns))
    check("its view at zoom {view.zoom} has the right counts", shown == counts)
  }
}

fn failing_partway() {
  (rule, cells) = (Rule.parse("B36/S23"), soup(600))
  expected = stepped(rule, cells, 600, 100)

  var hasty = Universe.new(rule, cells, memory_limit: 1 << 20), max_work = 100
  while hasty.generation == 0 {
    hasty.jump(100, max_work) catch TooMuchWork(_) {
      check("a jump that's given up after {max_work} changes no cell", all_cells(hasty) == cells)
      max_work *= 2
    }
  }

  check("it then matches single steps", max_work > 1000 and all_cells(hasty) == expected)

  var cramped = Universe.new(rule, cells, memory_limit: 90_000), failures = 0
  while cramped.generation == 0 {
    cramped.jump(100) catch OutOfMemory(error) {
      check(
        "a jump that runs out of {error.memory_limit} changes no cell",
        all_cells(cramped) == cells,
      )
      cramped.raise_memory_limit(error.memory_limit + 15_000)
      failures += 1
    }
  }

  check("it then matches single steps", failures >= 3 and all_cells(cramped) == expected)
}

fn billions_of_generations() {
  var roomy = Universe.new(Rule.life(), soup(256))
  var cramped = Universe.new(Rule.life(), soup(256), memory_limit: 1 << 20)
  roomy.jump(7_000_000_021)
  for _ in 0..7 { cramped.jump(1_000_000_003) }
  check("one jump matches seven in 1 MiB", all_cells(roomy) == all_cells(cramped))
}

// Under Fredkin's rule, a pattern becomes nine copies of itself after a power of two generations.
fn the_furthest_future() {
  (cells, distance) = (soup(20), 1 << 62)
  var universe = Universe.new(Rule.parse("B1357/S02468"), cells)
  universe.jump(distance)

  var copies = List<Cell>()
  for n in 0..9 {
    (right, down) = ((n % 3 - 1) * distance, (n / 3 - 1) * distance)
    copies.append(cells.map(cell => Cell { x: cell.x + right, y: cell.y + down }))
  }

  copies.sort_by(cell => (cell.y, cell.x))
  check("a soup is copied after 2^62 generations", all_cells(universe) == copies)
}

fn main() {
  half_a_million_cells()
  other_rules()
  failing_partway()
  billions_of_generations()
  the_furthest_future()
}
