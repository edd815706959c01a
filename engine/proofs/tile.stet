// Why stepping a grid gives the cells that single steps would.

part of tile

// One digit of each row's sums, with a spare line at each end.
type Digits = [[u64; 8]; 10]

spec fn are_added(ones: Digits, twos: Digits, grid: Grid) -> Bool {
  opaque

  every j in 0..10 {
    every k in 0..8 {
      if 0 <= 8 * k + j - 1 < 64 {
        is_across((ones[j][k], twos[j][k]), row_of(grid, 8 * k + j - 1))
      }
    }
  }
}

proof fn rows_are_added(ones: Digits, twos: Digits, grid: Grid) {
  require every j in 1..9 {
    every k in 0..8 { is_across((ones[j][k], twos[j][k]), grid[j - 1][k]) }
  }

  require every k in 1..8 { is_across((ones[0][k], twos[0][k]), grid[7][k - 1]) }
  require every k in 0..7 { is_across((ones[9][k], twos[9][k]), grid[0][k + 1]) }
  claim are_added(ones, twos, grid)
}

spec fn row_of(grid: Grid, y: Int) -> u64 {
  if 0 <= y < 64 { grid[y % 8][y / 8] } else { 0 }
}

spec fn grid_has(grid: Grid, x: Int, y: Int) -> Bool { has_bit(row_of(grid, y), x) }

// Counts the live cells in a three by three square.
spec fn nine_at(grid: Grid, x: Int, y: Int) -> Int {
  adder.trio_at(row_of(grid, y - 1), x)
    + adder.trio_at(row_of(grid, y), x)
    + adder.trio_at(row_of(grid, y + 1), x)
}

// Says that `next` is a row after one step. The top and bottom rows can be anything.
spec fn row_follows(next: u64, grid: Grid, rule: Rule, y: Int) -> Bool {
  opaque

  not 0 < y < 63 or every x in 0..64 {
    has_bit(next, x)
      == rule.is_alive_next(grid_has(grid, x, y), nine_at(grid, x, y) - Int(grid_has(grid, x, y)))
  }
}

spec fn follows(next: Grid, grid: Grid, rule: Rule) -> Bool {
  every y in 0..64 { row_follows(row_of(next, y), grid, rule, y) }
}

// Each generation spoils one more cell along each edge.
spec fn is_right(grid: Grid, square: Block, rule: Rule, steps: Int) -> Bool {
  opaque

  every y in steps..64 - steps {
    every x in steps..64 - steps {
      grid_has(grid, x, y) == square.has_after(rule, steps, x - 32, y - 32)
    }
  }
}

proof fn row_is_stepped(
  next: u64,
  grid: Grid,
  rule: Rule,
  ones: Digits,
  twos: Digits,
  j: Int,
  k: Int,
  sums: Sums,
) {
  require 0 <= j < 8, 0 <= k < 8, are_added(ones, twos, grid)
  require adder.is_total(
    sums,
    (ones[j][k], twos[j][k]),
    (ones[j + 1][k], twos[j + 1][k]),
    (ones[j + 2][k], twos[j + 2][k]),
  )
  require adder.obeys(rule, sums, grid[j][k], next)
  claim row_follows(next, grid, rule, 8 * k + j)

  y = 8 * k + j
  if 0 < y < 63 {
    trios_add_up(
      sums,
      (ones[j][k], twos[j][k]),
      (ones[j + 1][k], twos[j + 1][k]),
      (ones[j + 2][k], twos[j + 2][k]),
      grid,
      y,
    )
  }
}

proof fn trios_add_up(
  sums: Sums,
  above: (u64, u64),
  beside: (u64, u64),
  below: (u64, u64),
  grid: Grid,
  y: Int,
) {
  require adder.is_total(sums, above, beside, below)
  require is_across(above, row_of(grid, y - 1)),
    is_across(beside, row_of(grid, y)),
    is_across(below, row_of(grid, y + 1))
  claim every x in 0..64 { sums.at(x) == nine_at(grid, x, y) }
}

proof fn starts_right(grid: Grid, rule: Rule, nw: [u32], ne: [u32], sw: [u32], se: [u32]) {
  require every y in 0..64 {
    every x in 0..64 { grid_has(grid, x, y) == square_has(nw, ne, sw, se, x, y) }
  }

  claim is_right(grid, square_of(nw, ne, sw, se), rule, 0)
}

proof fn stays_right(next: Grid, grid: Grid, square: Block, rule: Rule, steps: Int) {
  require steps >= 0, is_right(grid, square, rule, steps), follows(next, grid, rule)
  claim is_right(next, square, rule, steps + 1)

  prove every y in steps + 1..63 - steps {
    every x in steps + 1..63 - steps {
      grid_has(next, x, y) == square.has_after(rule, steps + 1, x - 32, y - 32)
    }
  } by {
    cell_stays_right(next, grid, square, rule, steps, x, y)
  }
}

proof fn cell_stays_right(
  next: Grid,
  grid: Grid,
  square: Block,
  rule: Rule,
  steps: Int,
  x: Int,
  y: Int,
) {
  require steps >= 0,
    is_right(grid, square, rule, steps),
    row_follows(row_of(next, y), grid, rule, y)
  require steps < x < 63 - steps, steps < y < 63 - steps
  claim grid_has(next, x, y) == square.has_after(rule, steps + 1, x - 32, y - 32)

  prove every j in y - 1..y + 2 {
    adder.trio_at(row_of(grid, j), x)
      == Int(square.has_after(rule, steps, x - 33, j - 32))
        + Int(square.has_after(rule, steps, x - 32, j - 32))
        + Int(square.has_after(rule, steps, x - 31, j - 32))
  }
}

proof fn tile_shows(rows: [u32], square: Block, rule: Rule, steps: Int) {
  require rows.size == 32,
    every y in 0..32 {
      every x in 0..32 {
        tile_has(rows, x, y) == square.has_after(rule, steps, x - 16, y - 16)
      }
    }

  claim tiled(rows).is_future(square, rule, tile_level + 1, steps)
}

// Returns the tile in the middle of four. `between_shows` says that it has the right cells.
pub spec fn between(nw: Block, ne: Block, sw: Block, se: Block) -> Block {
  opaque

  tiled(middle_of(rows_of(nw), rows_of(ne), rows_of(sw), rows_of(se)))
}

spec fn rows_of(tile: Block) -> [u32] {
  claim result.size == 32

  if tile is :tile(rows) and rows.size == 32 { rows } else { empty_tile }
}

pub proof fn between_tiles(nw: [u32], ne: [u32], sw: [u32], se: [u32]) {
  require nw.size == 32, ne.size == 32, sw.size == 32, se.size == 32
  claim between(tiled(nw), tiled(ne), tiled(sw), tiled(se)) == tiled(middle_of(nw, ne, sw, se))
}

pub proof fn between_blanks() { claim between(:blank, :blank, :blank, :blank) is :blank }

pub proof fn between_shows(nw: Block, ne: Block, sw: Block, se: Block, rule: Rule) {
  require nw.fits(tile_level), ne.fits(tile_level), sw.fits(tile_level), se.fits(tile_level)
  claim between(nw, ne, sw, se).is_future(block.joined(nw, ne, sw, se), rule, tile_level + 1, 0)

  (a, b, c, d) = (rows_of(nw), rows_of(ne), rows_of(sw), rows_of(se))
  middle = middle_of(a, b, c, d)
  prove every y in 0..32 {
    every x in 0..32 {
      tile_has(middle, x, y) == square_of(a, b, c, d).has_after(rule, 0, x - 16, y - 16)
    }
  } by {
    block.cells_of_square(a, b, c, d, x + 16, y + 16)
  }

  tile_shows(middle, square_of(a, b, c, d), rule, 0)
}
