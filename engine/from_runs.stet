// Makes a pattern from runs of live cells, in time for their number and not for their lengths.
//
// It builds a band of rows at a time, from bands of half the height. A band's blocks only change
// near the end of a run, so each stretch of equal blocks is built once, however long it is.

import ../geometry { Run }
import ./builder { Builder, Built, blank }
import ./store { Store }
import ./tile { empty_tile, tile_level, tile_width, word_of }
import ./tree { level_around }

// A band has this block from `column` until the next Stretch, and is blank before its first one.
// Columns are counted in blocks.
data Stretch { column: Int, block: Built }

// The runs have to be in order of their rows, and mustn't overlap.
pub fn store_of(runs: [Run], take builder: Builder) -> Store {
  claim if succeeds { result.is_sound() }

  var level = tile_level + 1
  for run in runs {
    for at in [run.y, run.left, run.right] { level = max(level, level_around(at >> tile_level)) }
  }

  middle = runs.partition_point(run => run.y < 0)
  north = band_of(runs[..middle], level - 1, edit builder)
  south = band_of(runs[middle..], level - 1, edit builder)
  builder.finish(quadrants_at(north, south, -1), level)
}

// Builds the blocks of this level, for runs that are all in one row of them.
fn band_of(runs: [Run], level: Int, edit builder: Builder) -> List<Stretch> {
  if runs.is_empty() { return [] }
  if level == tile_level { return band_of_tiles(flips_of(runs), edit builder) }

  middle = runs.partition_point(run => (run.y >> (level - 1)) & 1 == 0)

  // allow(may-not-terminate): each call is one level down, from `max_pattern_level` at most.
  north = band_of(runs[..middle], level - 1, edit builder)
  south = band_of(runs[middle..], level - 1, edit builder)

  // A change halfway through a block makes it differ from the blocks on both sides.
  var columns = List<Int>()
  for half in [north[..], south[..]] {
    for stretch in half {
      columns.extend([stretch.column >> 1, (stretch.column + 1) >> 1])
    }
  }

  columns.sort()
  columns.dedup()
  columns.map(column => {
    Stretch { column, block: builder.join(quadrants_at(north, south, 2 * column), level) }
  })
}

// Returns the blocks of two bands, in this column and the next.
fn quadrants_at(north: [Stretch], south: [Stretch], column: Int) -> [Built; 4] {
  [
    block_at(north, column),
    block_at(north, column + 1),
    block_at(south, column),
    block_at(south, column + 1),
  ]
}

fn block_at(band: [Stretch], column: Int) -> Built {
  begun = band.partition_point(stretch => stretch.column <= column)
  if begun == 0 { blank } else { band[begun - 1].block }
}

// What the ends of runs do to one row of a tile. Each end flips all the cells after it, so an odd
// number of them flips that row in all the tiles to the right too.
type Flip { column: Int, word: u8, cells: u32, is_odd: Bool }

// Returns the flips from left to right.
fn flips_of(runs: [Run]) -> List<Flip> {
  var flips = List<Flip>()
  for run in runs {
    word = u8(word_of(run.y & (tile_width - 1)))
    from_left = u32.max_value() <<% (run.left & (tile_width - 1))
    after_right = ~u32(1) <<% (run.right & (tile_width - 1))
    for (x, cells) in [(run.left, from_left), (run.right, after_right)] {
      column = x >> tile_level
      if edit flips.last() is some(flip) and flip.column == column and flip.word == word {
        (flip.cells, flip.is_odd) = (flip.cells ^ cells, not flip.is_odd)
      } else {
        flips.push(Flip { column, word, cells, is_odd: true })
      }
    }
  }

  flips.sort_by_int(flip => flip.column)
  flips
}

fn band_of_tiles(flips: [Flip], edit builder: Builder) -> List<Stretch> {
  // `passing` has the rows whose runs go on past the column that was built last.
  var band = List<Stretch>(), passing = empty_tile, at: Size = 0
  while at < flips.size {
    column = flips[at].column
    var tile = copy passing
    while flips.get(at) is some(flip) and flip.column == column {
      tile[flip.word] ^= flip.cells
      if flip.is_odd { passing[flip.word] ^= u32.max_value() }
      at += 1
    }

    band.push(Stretch { column, block: builder.leaf(tile) })
    if flips.get(at)?.column != column + 1 {
      band.push(Stretch { column: column + 1, block: builder.leaf(passing) })
    }
  }

  band
}
