// The Hashlife method. A block's cells decide its middle half for as many generations as a quarter
// of its width, which is its reach. That future is put together from the futures of smaller blocks.

import ../limits { TooMuchWork }
import ../rule { Rule }
import ./store { Id, Quadrants, Store, empty, ne, nw, se, sw }
import ./tile { Square, tile_level }
import ./tree { Tree }

// `work` counts the futures that had to be worked out because they weren't remembered.
type Job { rule: Rule, max_work: Int, work: Int = 0 }

// Returns the pattern after some generations. The store must only ever be used with this rule.
pub fn jump(edit store: Store, rule: Rule, tree: Tree, generations: Int, max_work: Int) -> Tree {
  require generations >= 0

  // A pattern spreads by at most one cell in a generation. If it starts in the middle quarter, it
  // stays in the middle half for as many generations as an eighth of the width.
  var roomy = tree.padded(edit store).padded(edit store)
  while roomy.level - 3 < generations.bit_width() { roomy = roomy.padded(edit store) }

  var job = Job { rule, max_work }
  middle = future(edit store, edit job, roomy.level, roomy.quadrants, generations)
  Tree { level: roomy.level - 1, quadrants: store.quadrants(middle) }.trimmed(store)
}

// Returns the middle half of the block that has these quadrants, after some generations.
fn future(
  edit store: Store,
  edit job: Job,
  level: Int,
  quadrants: Quadrants,
  generations: Int,
) -> Id {
  // allow(may-not-terminate): each call is one level down, and there are fewer than 70 levels.
  if generations == 0 { return work_out(edit store, edit job, level, quadrants, 0) }
  held = store.held_count()
  block = store.join(quadrants)
  if block == empty { return empty }

  is_whole_reach = is_at_least_power(generations, level - 2)
  if store.recall(block, generations, is_whole_reach) is some(known) {
    return store.release_after(held, known)
  }

  if job.work >= job.max_work { fail TooMuchWork { max_work: job.max_work } }
  job.work += 1
  middle = work_out(edit store, edit job, level, quadrants, generations)
  store.remember(block, generations, is_whole_reach, middle)
  store.release_after(held, middle)
}

fn work_out(
  edit store: Store,
  edit job: Job,
  level: Int,
  quadrants: Quadrants,
  generations: Int,
) -> Id {
  if level == tile_level + 1 {
    return store.leaf(tile.middle_after(job.rule, square_of(store, quadrants), generations))
  }

  if generations == 0 { return store.join(store.middle(quadrants)) }

  // The time passes in two stages, each within the reach of a block of the level below. The first
  // takes all of that reach or none, so a jump asks each level for just two spans of time.
  early = if is_at_least_power(generations, level - 3) { 1 << (level - 3) } else { 0 }
  halfway = futures<3>(edit store, edit job, level - 1, sixteenths_of(store, quadrants), early)
  finished = futures<2>(edit store, edit job, level - 1, halfway, generations - early)
  store.join(finished)
}

// Returns the future of each two by two part of a grid that's n + 1 blocks wide.
inline fn futures<n>(
  edit store: Store,
  edit job: Job,
  level: Int,
  grid: [Id],
  generations: Int,
) -> [Id; n * n] {
  if generations > 0 {
    for at in 0..n * n {
      store.prepare_to_join(two_by_two(grid, n + 1, at / n, at % n))
    }
  }

  var middles = [empty; n * n]
  for at in 0..n * n {
    part = two_by_two(grid, n + 1, at / n, at % n)
    middles[at] = future(edit store, edit job, level, part, generations)
  }

  middles
}

// Says whether n >= 2^power, even if that's too large for an Int.
fn is_at_least_power(n: Int, power: Int) -> Bool { n.bit_width() > power }

fn square_of(store: Store, quadrants: Quadrants) -> Square {
  Square {
    nw: store.tile(quadrants[nw]),
    ne: store.tile(quadrants[ne]),
    sw: store.tile(quadrants[sw]),
    se: store.tile(quadrants[se]),
  }
}

// Returns the quadrants' own quadrants, as four rows of four.
fn sixteenths_of(store: Store, quadrants: Quadrants) -> [Id; 16] {
  var grid = [empty; 16]
  for outer, quadrant in quadrants {
    for inner, part in store.quadrants(quadrant) {
      row = outer / 2 * 2 + inner / 2
      column = outer % 2 * 2 + inner % 2
      grid[4 * row + column] = part
    }
  }

  grid
}

inline fn two_by_two(grid: [Id], width: Int, row: Int, column: Int) -> Quadrants {
  at = width * row + column
  [grid[at], grid[at + 1], grid[at + width], grid[at + width + 1]]
}
