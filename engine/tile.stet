// The smallest blocks, whose cells are bits and whose futures are worked out directly.

part proofs/tile

import cpu/simd512
import ../rule { Rule }
import ./adder {
  Sums, add_across, is_across, next_by_any_rule, next_in_high_life, next_in_life, total,
}
import ./block { Block, square_has, square_of, tile_has, tiled }

// A block of level n is 2^n cells wide.
pub const tile_level = 5
pub const tile_width = 1 << tile_level

// Each word is a row, and its bit x is a cell, counted from the left. `word_of` gives their order.
pub type Tile = [u32; tile_width]

pub const empty_tile: Tile = [0; tile_width]

// Every eighth row is kept together. A vector of them then has all of its upper neighbors in one
// other vector, and its lower ones in a third, so stepping it needs almost no shuffles.
pub inline fn word_of(y: Int) -> Int { y % 8 * 4 + y / 8 }

// A square of four tiles, with row y in `grid[y % 8][y / 8]`.
type Grid = [[u64; 8]; 8]

// Returns the middle tile of a square of four, after some generations. A cell can only affect its
// neighbors, so nothing outside the square can reach its middle in 16 generations.
pub inline fn middle_after(
  rule: Rule,
  nw: [u32],
  ne: [u32],
  sw: [u32],
  se: [u32],
  generations: Int,
) -> Tile {
  require nw.size == 32, ne.size == 32, sw.size == 32, se.size == 32, 0 <= generations <= 16
  claim tiled(result).is_future(square_of(nw, ne, sw, se), rule, tile_level + 1, generations)

  simd512.enable()
  spec square = square_of(nw, ne, sw, se)
  var grid = grid_of(nw, ne, sw, se)
  proof starts_right(grid, rule, nw, ne, sw, se)
  if rule == Rule.life() {
    for done in 0..generations {
      // The cells that are right shrink by one on each side. So they do in the other two loops.
      invariant is_right(grid, square, rule, done)

      spec before = grid
      grid = next_grid(grid, proof_only(rule), (sums, row) => next_in_life(sums, row))
      proof stays_right(grid, before, square, rule, done)
    }
  } else if rule == Rule.high_life() {
    for _ in 0..generations {
      grid = next_grid(grid, proof_only(rule), (sums, row) => next_in_high_life(sums, row))
    }
  } else {
    for _ in 0..generations {
      grid = next_grid(grid, proof_only(rule), (sums, row) => next_by_any_rule(rule, sums, row))
    }
  }

  prove is_right(grid, square, rule, generations)
  middle = middle_of_grid(grid)
  proof tile_shows(middle, square, rule, generations)
  middle
}

inline fn grid_of(nw: [u32], ne: [u32], sw: [u32], se: [u32]) -> Grid {
  require nw.size == 32, ne.size == 32, sw.size == 32, se.size == 32
  claim every y in 0..64 {
    every x in 0..64 { grid_has(result, x, y) == square_has(nw, ne, sw, se, x, y) }
  }

  var grid: Grid = [[0; 8]; 8]
  for j in 0..8 {
    invariant every i in 0..j {
      every k in 0..8 {
        grid[i][k]
          == if k < 4 {
            side_by_side(nw[4 * i + k], ne[4 * i + k])
          } else {
            side_by_side(sw[4 * i + k - 4], se[4 * i + k - 4])
          }
      }
    }

    var west = [u32(0); 8], east = [u32(0); 8]
    for k in 0..8 {
      west[k] = if k < 4 { nw[4 * j + k] } else { sw[4 * j + k - 4] }
    }

    for k in 0..8 {
      east[k] = if k < 4 { ne[4 * j + k] } else { se[4 * j + k - 4] }
    }

    for k in 0..8 { grid[j][k] = side_by_side(west[k], east[k]) }
  }

  grid
}

inline fn side_by_side(west: u32, east: u32) -> u64 {
  claim every x in 0..64 {
    has_bit(result, x) == if x < 32 { has_bit32(west, x) } else { has_bit32(east, x - 32) }
  } by bits

  u64(west) | (u64(east) << 32)
}

inline fn middle_of_grid(grid: Grid) -> Tile {
  claim every y in 0..32 {
    every x in 0..32 { tile_has(result, x, y) == grid_has(grid, x + 16, y + 16) }
  }

  var middle = empty_tile
  for j in 0..8 {
    invariant every i in 0..j {
      every k in 0..4 { middle[4 * i + k] == middle_half(grid[i][k + 2]) }
    }

    var halves = [u32(0); 8]
    for k in 0..8 { halves[k] = middle_half(grid[j][k]) }
    for k in 0..4 { middle[4 * j + k] = halves[k + 2] }
  }

  middle
}

inline fn middle_half(row: u64) -> u32 {
  claim every x in 0..32 { has_bit32(result, x) == has_bit(row, x + 16) } by bits

  u32.wrap(row >> 16)
}

// Returns the middle tile of a square of four, as it is now.
pub inline fn middle_of(nw: [u32], ne: [u32], sw: [u32], se: [u32]) -> Tile {
  require nw.size == 32, ne.size == 32, sw.size == 32, se.size == 32
  claim every y in 0..32 {
    every x in 0..32 {
      tile_has(result, x, y) == square_has(nw, ne, sw, se, x + 16, y + 16)
    }
  }

  claim every at in 0..32 {
    result[at]
      == if at % 4 < 2 {
        straddling(nw[at + 2], ne[at + 2])
      } else {
        straddling(sw[at - 2], se[at - 2])
      }
  }

  claim never panics

  var middle = empty_tile
  for half in 0..2 {
    invariant every at in 0..16 * half {
      middle[at]
        == if at % 4 < 2 {
          straddling(nw[at + 2], ne[at + 2])
        } else {
          straddling(sw[at - 2], se[at - 2])
        }
    }

    var north = [u32(0); 16], south = [u32(0); 16], mixed = [u32(0); 16]
    for k in 0..16 { north[k] = straddling(nw[16 * half + k], ne[16 * half + k]) }

    for k in 0..16 { south[k] = straddling(sw[16 * half + k], se[16 * half + k]) }

    for k in 0..16 {
      mixed[k] = if k % 4 < 2 { north[k ^ 2] } else { south[k ^ 2] }
    }

    prove every k in 0..16 {
      k ^ 2 == if k % 4 < 2 { k + 2 } else { k - 2 }
    }

    prove every k in 0..16 {
      mixed[k] == if k % 4 < 2 { north[k + 2] } else { south[k - 2] }
    }

    for k in 0..16 { middle[16 * half + k] = mixed[k] }
  }

  middle
}

// Returns the middle of a row that runs across two tiles.
inline fn straddling(west: u32, east: u32) -> u32 {
  claim every x in 0..32 {
    has_bit32(result, x) == if x < 16 { has_bit32(west, x + 16) } else { has_bit32(east, x - 16) }
  } by bits

  (west >> 16) | (east <<% 16)
}

// The top and bottom rows are taken to be neighbors, which only spoils cells that are spoiled
// anyway.
inline fn next_grid(grid: Grid, rule: ProofOnly<Rule>, next_row: fn(Sums, u64) -> u64) -> Grid {
  proved require every sums: Sums {
    every row: u64 { adder.obeys(rule, sums, row, next_row(sums, row)) }
  }

  claim follows(result, grid, rule)

  var ones = [[u64(0); 8]; 10], twos = [[u64(0); 8]; 10]
  for j in 0..8 {
    invariant every i in 1..j + 1 {
      every k in 0..8 { is_across((ones[i][k], twos[i][k]), grid[i - 1][k]) }
    }

    for k in 0..8 { (ones[j + 1][k], twos[j + 1][k]) = add_across(grid[j][k]) }
  }

  for k in 0..8 { ones[0][k] = ones[8][(k + 7) % 8] }
  for k in 0..8 { twos[0][k] = twos[8][(k + 7) % 8] }
  for k in 0..8 { ones[9][k] = ones[1][(k + 1) % 8] }
  for k in 0..8 { twos[9][k] = twos[1][(k + 1) % 8] }

  // The spare lines have the rows above the first line's, and below the last one's.
  prove every k in 1..8 { is_across((ones[0][k], twos[0][k]), grid[7][k - 1]) }
  prove every k in 0..7 { is_across((ones[9][k], twos[9][k]), grid[0][k + 1]) }
  proof rows_are_added(ones, twos, grid)

  var next: Grid = [[0; 8]; 8]
  for j in 0..8 {
    invariant every i in 0..j {
      every k in 0..8 { row_follows(next[i][k], grid, rule, 8 * k + i) }
    }

    for k in 0..8 {
      sums = total(
        (ones[j][k], twos[j][k]),
        (ones[j + 1][k], twos[j + 1][k]),
        (ones[j + 2][k], twos[j + 2][k]),
      )
      next[j][k] = next_row(sums, grid[j][k])
      proof row_is_stepped(next[j][k], grid, rule, ones, twos, j, k, sums)
    }
  }

  next
}
