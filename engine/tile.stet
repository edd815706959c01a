// The smallest blocks, whose cells are bits and whose futures are worked out directly.

import ../rule { Counts, Rule }

// A block of level n is 2^n cells wide.
pub const tile_level = 4
pub const tile_width = 1 << tile_level

// Item y is a row, counted from the top, and its bit x is a cell, counted from the left.
pub type Tile = [u16; tile_width]

pub const empty_tile: Tile = [0; tile_width]

pub data Square { nw: Tile, ne: Tile, sw: Tile, se: Tile }

// A square's rows, with a dead row above and below so that all 32 rows are stepped alike.
type Grid = [u32; 34]

// A number for each of a row's cells, in binary, with a word for each digit.
type Sums { ones: u32, twos: u32, fours: u32, eights: u32 }

// Returns the middle tile of a square of four, after some generations. A cell can only affect its
// neighbors, so nothing outside the square can reach its middle in 8 generations.
pub simd fn middle_after(rule: Rule, square: Square, generations: Int) -> Tile {
  require 0 <= generations <= 8
  claim every y in 0..16 {
    every x in 0..16 {
      has(result[y], x) == is_alive_after(rule, square, generations, x + 8, y + 8)
    }
  }

  var grid = grid_of(square)
  for done in 0..generations {
    // Each generation spoils one more cell along each edge.
    invariant every y in done..32 - done {
      every x in done..32 - done {
        has(grid[y + 1], x) == is_alive_after(rule, square, done, x, y)
      }
    }

    grid = next_grid(rule, grid)
  }

  var middle = empty_tile
  for y in 0..16 { middle[y] = middle_half(grid[y + 9]) }
  middle
}

inline fn grid_of(square: Square) -> Grid {
  claim every y in 0..32 {
    every x in 0..32 { has(result[y + 1], x) == is_alive(square, x, y) }
  }

  var grid: Grid = [0; 34]
  for y in 0..16 { grid[y + 1] = side_by_side(square.nw[y], square.ne[y]) }
  for y in 0..16 { grid[y + 17] = side_by_side(square.sw[y], square.se[y]) }
  grid
}

inline fn side_by_side(west: u16, east: u16) -> u32 {
  claim every x in 0..32 { has(result, x) == (has(west, x) or has(east, x - 16)) } by bits

  u32(west) | (u32(east) << 16)
}

inline fn middle_half(row: u32) -> u16 {
  claim every x in 0..16 { has(result, x) == has(row, x + 8) } by bits

  u16.wrap(row >> 8)
}

inline fn next_grid(rule: Rule, grid: Grid) -> Grid {
  claim every y in 0..32 {
    every x in 0..32 {
      has(result[y + 1], x)
        == rule.is_alive_next(has(grid[y + 1], x), neighbors(grid[y], grid[y + 1], grid[y + 2], x))
    }
  }

  var next: Grid = [0; 34]
  for y in 0..32 {
    next[y + 1] = next_row(rule, grid[y], grid[y + 1], grid[y + 2])
  }

  next
}

// Steps 32 cells at once.
inline fn next_row(rule: Rule, above: u32, row: u32, below: u32) -> u32 {
  claim every x in 0..32 {
    has(result, x) == rule.is_alive_next(has(row, x), neighbors(above, row, below, x))
  }

  sums = count_neighbors(above, row, below)
  choose(row, is_in(sums, rule.survival), is_in(sums, rule.birth))
}

inline fn count_neighbors(above: u32, row: u32, below: u32) -> Sums {
  claim every x in 0..32 { sum_at(result, x) == neighbors(above, row, below, x) } by bits

  (above_ones, above_twos) = add(above <<% 1, above, above >> 1)
  (beside_ones, beside_twos) = add(row <<% 1, 0, row >> 1)
  (below_ones, below_twos) = add(below <<% 1, below, below >> 1)
  (ones, carried_twos) = add(above_ones, beside_ones, below_ones)
  (other_twos, other_fours) = add(above_twos, beside_twos, below_twos)
  (twos, carried_fours) = add(carried_twos, other_twos, 0)
  (fours, eights) = add(carried_fours, other_fours, 0)
  Sums { ones, twos, fours, eights }
}

// Returns the positions whose sums are among `counts`.
inline fn is_in(sums: Sums, counts: Counts) -> u32 {
  claim every x in 0..32 {
    if sum_at(sums, x) <= 8 { has(result, x) == ((counts >> sum_at(sums, x)) & 1 == 1) }
  } by bits

  zero_or_one = choose(sums.ones, all_if_has(counts, 1), all_if_has(counts, 0))
  two_or_three = choose(sums.ones, all_if_has(counts, 3), all_if_has(counts, 2))
  four_or_five = choose(sums.ones, all_if_has(counts, 5), all_if_has(counts, 4))
  six_or_seven = choose(sums.ones, all_if_has(counts, 7), all_if_has(counts, 6))
  under_four = choose(sums.twos, two_or_three, zero_or_one)
  four_to_seven = choose(sums.twos, six_or_seven, four_or_five)
  choose(sums.eights, all_if_has(counts, 8), choose(sums.fours, four_to_seven, under_four))
}

// Adds three bits in each position, and returns the low and the high digits of the sums.
inline fn add(a: u32, b: u32, c: u32) -> (u32, u32) { (a ^ b ^ c, (a & b) | (c & (a ^ b))) }

inline fn choose(condition: u32, if_set: u32, if_clear: u32) -> u32 {
  claim every x in 0..32 {
    has(result, x) == if has(condition, x) { has(if_set, x) } else { has(if_clear, x) }
  } by bits

  if_clear ^ (condition & (if_set ^ if_clear))
}

inline fn all_if_has(counts: Counts, count: Int) -> u32 {
  require 0 <= count <= 8

  u32(0) -% u32((counts >> count) & 1)
}

// The claims are written in terms of these definitions, which take one cell at a time.

// What single steps would give, on an unbounded plane that has just this square.
spec fn is_alive_after(rule: Rule, square: Square, generations: Int, x: Int, y: Int) -> Bool {
  if generations <= 0 { return is_alive(square, x, y) }
  before = generations - 1
  count = Int(is_alive_after(rule, square, before, x - 1, y - 1))
    + Int(is_alive_after(rule, square, before, x, y - 1))
    + Int(is_alive_after(rule, square, before, x + 1, y - 1))
    + Int(is_alive_after(rule, square, before, x - 1, y))
    + Int(is_alive_after(rule, square, before, x + 1, y))
    + Int(is_alive_after(rule, square, before, x - 1, y + 1))
    + Int(is_alive_after(rule, square, before, x, y + 1))
    + Int(is_alive_after(rule, square, before, x + 1, y + 1))

  rule.is_alive_next(is_alive_after(rule, square, before, x, y), count)
}

spec fn is_alive(square: Square, x: Int, y: Int) -> Bool {
  (0 <= y < 16 and (has(square.nw[y], x) or has(square.ne[y], x - 16)))
    or (16 <= y < 32 and (has(square.sw[y - 16], x) or has(square.se[y - 16], x - 16)))
}

spec fn has(row: u32, x: Int) -> Bool { 0 <= x < 32 and (row >> x) & 1 == 1 }

spec fn neighbors(above: u32, row: u32, below: u32, x: Int) -> Int {
  Int(has(above, x - 1))
    + Int(has(above, x))
    + Int(has(above, x + 1))
    + Int(has(row, x - 1))
    + Int(has(row, x + 1))
    + Int(has(below, x - 1))
    + Int(has(below, x))
    + Int(has(below, x + 1))
}

spec fn sum_at(sums: Sums, x: Int) -> Int {
  Int(has(sums.ones, x))
    + 2 * Int(has(sums.twos, x))
    + 4 * Int(has(sums.fours, x))
    + 8 * Int(has(sums.eights, x))
}
