// The smallest blocks, whose cells are bits and whose futures are worked out directly.

import cpu/simd512
import ../rule { Rule }
import ./adder { Sums, add, next_by_any_rule, next_in_high_life, next_in_life, total }

// A block of level n is 2^n cells wide.
pub const tile_level = 5
pub const tile_width = 1 << tile_level

// Each word is a row, and its bit x is a cell, counted from the left. `word_of` gives their order.
pub type Tile = [u32; tile_width]

pub const empty_tile: Tile = [0; tile_width]

// Every eighth row is kept together. A vector of them then has all of its upper neighbors in one
// other vector, and its lower ones in a third, so stepping it needs almost no shuffles.
pub inline fn word_of(y: Int) -> Int { y % 8 * 4 + y / 8 }

// A square of four tiles, with row y in `grid[y % 8][y / 8]`.
type Grid = [[u64; 8]; 8]

// Returns the middle tile of a square of four, after some generations. A cell can only affect its
// neighbors, so nothing outside the square can reach its middle in 16 generations.
pub inline fn middle_after(
  rule: Rule,
  nw: [u32],
  ne: [u32],
  sw: [u32],
  se: [u32],
  generations: Int,
) -> Tile {
  require nw.size == 32, ne.size == 32, sw.size == 32, se.size == 32, 0 <= generations <= 16

  simd512.enable()
  var grid: Grid = [[0; 8]; 8]
  for j in 0..8 {
    var west = [u32(0); 8], east = [u32(0); 8]
    for k in 0..8 {
      west[k] = if k < 4 { nw[4 * j + k] } else { sw[4 * j + k - 4] }
    }

    for k in 0..8 {
      east[k] = if k < 4 { ne[4 * j + k] } else { se[4 * j + k - 4] }
    }

    for k in 0..8 { grid[j][k] = u64(west[k]) | (u64(east[k]) << 32) }
  }

  if rule == Rule.life() {
    for _ in 0..generations {
      grid = next_grid(grid, (sums, row) => next_in_life(sums, row))
    }
  } else if rule == Rule.high_life() {
    for _ in 0..generations {
      grid = next_grid(grid, (sums, row) => next_in_high_life(sums, row))
    }
  } else {
    for _ in 0..generations {
      grid = next_grid(grid, (sums, row) => next_by_any_rule(rule, sums, row))
    }
  }

  var middle = empty_tile
  for j in 0..8 {
    var halves = [u32(0); 8]
    for k in 0..8 { halves[k] = u32.wrap(grid[j][k] >> 16) }
    for k in 0..4 { middle[4 * j + k] = halves[k + 2] }
  }

  middle
}

// Returns the middle tile of a square of four, as it is now.
pub inline fn middle_of(nw: [u32], ne: [u32], sw: [u32], se: [u32]) -> Tile {
  require nw.size == 32, ne.size == 32, sw.size == 32, se.size == 32

  var middle = empty_tile
  for half in 0..2 {
    var north = [u32(0); 16], south = [u32(0); 16], mixed = [u32(0); 16]
    for k in 0..16 {
      north[k] = (nw[16 * half + k] >> 16) | (ne[16 * half + k] <<% 16)
    }

    for k in 0..16 {
      south[k] = (sw[16 * half + k] >> 16) | (se[16 * half + k] <<% 16)
    }

    for k in 0..16 {
      mixed[k] = if k % 4 < 2 { north[k ^ 2] } else { south[k ^ 2] }
    }

    for k in 0..16 { middle[16 * half + k] = mixed[k] }
  }

  middle
}

// The top and bottom rows are taken to be neighbors, which only spoils cells that are spoiled
// anyway.
inline fn next_grid(grid: Grid, next_row: fn(Sums, u64) -> u64) -> Grid {
  var ones = [[u64(0); 8]; 10], twos = [[u64(0); 8]; 10]
  for j in 0..8 {
    for k in 0..8 {
      (ones[j + 1][k], twos[j + 1][k]) = add(grid[j][k] <<% 1, grid[j][k], grid[j][k] >> 1)
    }
  }

  for k in 0..8 { ones[0][k] = ones[8][(k + 7) % 8] }
  for k in 0..8 { twos[0][k] = twos[8][(k + 7) % 8] }
  for k in 0..8 { ones[9][k] = ones[1][(k + 1) % 8] }
  for k in 0..8 { twos[9][k] = twos[1][(k + 1) % 8] }

  var next: Grid = [[0; 8]; 8]
  for j in 0..8 {
    for k in 0..8 {
      sums = total(
        (ones[j][k], twos[j][k]),
        (ones[j + 1][k], twos[j + 1][k]),
        (ones[j + 2][k], twos[j + 2][k]),
      )
      next[j][k] = next_row(sums, grid[j][k])
    }
  }

  next
}
