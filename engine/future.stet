// The Hashlife method. A block's cells decide its middle half for as many generations as a quarter
// of its width, which is its reach. That future is put together from the futures of smaller blocks.

import ../limits { TooMuchWork }
import ../rule { Rule }
import ./store { Id, Quadrants, Room, Store, Tree, ne, nw, se, sw }
import ./tile { Square, tile_level }
import ./tree

// `work` counts the futures that had to be worked out because they weren't remembered.
type Job { rule: Rule, max_work: Int, work: Int = 0 }

// Returns the store's pattern after some generations. A store must only ever be used with one rule.
pub fn jump(edit store: Store, rule: Rule, generations: Int, max_work: Int) -> Tree {
  require generations >= 0

  if generations == 0 { return store.pattern }

  // A pattern spreads by at most one cell in a generation. If it starts in the middle quarter, it
  // stays in the middle half for as many generations as an eighth of the width.
  level = max(store.pattern.level + 2, generations.bit_width() + 3)
  tree.hold_padded(edit store, level)

  var job = Job { rule, max_work }
  advance(edit store, edit job, level, 0, generations)
  tree.trimmed(store, Tree { level: level - 1, quadrants: store.quadrants(store.held[0]) })
}

// From `start` on, the stack has the quadrants of some blocks of this level. This replaces each
// four with the middle half of their block, after some generations.
fn advance(edit store: Store, edit job: Job, level: Int, start: Size, generations: Int) {
  count = (store.held.size - start) / 4
  for n in 0..count {
    at = start + 4 * n
    middle = store.recall(store.held_quadrants(at), generations) else {
      if job.work >= job.max_work { fail TooMuchWork { max_work: job.max_work } }
      job.work += 1

      // allow(may-not-terminate): each call is one level down, and there are fewer than 70 levels.
      work_out(edit store, edit job, level, at, generations)
      store.reserve(Room { futures: 1 })
      found = store.held.pop() else panic("the future was just worked out")
      store.remember(store.held_quadrants(at), generations, found)
      found
    }

    store.held[start + n] = middle
  }

  store.held.truncate(start + count)
}

// Holds the future of the block whose quadrants are at one position of the stack.
fn work_out(edit store: Store, edit job: Job, level: Int, at: Int, generations: Int) {
  if level == tile_level + 1 {
    store.reserve(Room { leaves: 1 })
    square = square_of(store, store.held_quadrants(at))
    return store.held.push(store.leaf(tile.middle_after(job.rule, square, generations)))
  }

  start = store.held.size
  if generations == 0 {
    store.held.extend(store.middle(store.held_quadrants(at)))
    return store.join_held(start, level - 1)
  }

  // The time passes in two stages, each within the reach of a block of the level below. The first
  // takes all of that reach or none, so a jump asks each level for just two spans of time.
  early = if (generations - 1).bit_width() > level - 3 { 1 << (level - 3) } else { 0 }
  store.held.extend(overlapping<3>(sixteenths_of(store, store.held_quadrants(at))))
  advance(edit store, edit job, level - 1, start, early)

  halfway = overlapping<2>(store.held[start..])
  store.held.truncate(start)
  store.held.extend(halfway)
  advance(edit store, edit job, level - 1, start, generations - early)
  store.join_held(start, level - 1)
}

fn square_of(store: Store, quadrants: Quadrants) -> Square {
  Square {
    nw: store.tile(quadrants[nw]),
    ne: store.tile(quadrants[ne]),
    sw: store.tile(quadrants[sw]),
    se: store.tile(quadrants[se]),
  }
}

// Returns the quadrants' own quadrants, as four rows of four.
inline fn sixteenths_of(store: Store, quadrants: Quadrants) -> [Id; 16] {
  [a, b, e, f] = store.quadrants(quadrants[nw])
  [c, d, g, h] = store.quadrants(quadrants[ne])
  [i, j, m, n] = store.quadrants(quadrants[sw])
  [k, l, o, p] = store.quadrants(quadrants[se])
  [a, b, c, d, e, f, g, h, i, j, k, l, m, n, o, p]
}

// Returns the quadrants of each two by two part of a grid that's n + 1 blocks wide.
inline fn overlapping<n>(grid: [Id]) -> [Id; 4 * n * n] {
  require grid.size == (n + 1) * (n + 1)

  var parts = [grid[0]; 4 * n * n]
  for part in 0..n * n {
    corner = part / n * (n + 1) + part % n
    parts[4 * part + nw] = grid[corner]
    parts[4 * part + ne] = grid[corner + 1]
    parts[4 * part + sw] = grid[corner + n + 1]
    parts[4 * part + se] = grid[corner + n + 2]
  }

  parts
}
