// The Hashlife method. A block's cells decide its middle half for as many generations as a quarter
// of its width, which is its reach. That future is put together from the futures of smaller blocks.
//
// It goes breadth first, through a batch of blocks of one level at a time. So the parts that they
// share are worked out once however little is remembered, and each loop has a lot to do.

import ../limits { OutOfMemory, TooMuchWork }
import ./store { Batch, Id, Quadrants, Store, Tree, empty, ne, nw, se, sw }
import ./tile { tile_level }
import ./tree

// `work` counts the futures that had to be worked out because they weren't remembered.
type Job { max_work: Int, work: Int = 0, is_batched: Bool = true }

// Returns the store's pattern after some generations.
pub fn jump(edit store: Store, generations: Int, max_work: Int) -> Tree {
  require generations >= 0

  if generations == 0 { return store.pattern }

  // A pattern spreads by at most one cell in a generation. If it starts in the middle quarter, it
  // stays in the middle half for as many generations as an eighth of the width.
  level = max(store.pattern.level + 2, generations.bit_width() + 3)
  var job = Job { max_work }

  // A jump that may be given up has to leave as much as it can for the next try.
  store.keeps_all = max_work < Int.max_value()
  advance_pattern(edit store, edit job, level, generations) catch OutOfMemory(_) {
    // Less is in use at any moment if the blocks are taken one at a time.
    job.is_batched = false
    advance_pattern(edit store, edit job, level, generations)
  }

  tree.trimmed(store, Tree { level: level - 1, quadrants: store.quadrants(store.held[0]) })
}

fn advance_pattern(edit store: Store, edit job: Job, level: Int, generations: Int) {
  tree.hold_padded(edit store, level)
  advance(edit store, edit job, level, 0, generations)
}

// From `start` on, the stack has the quadrants of some blocks of this level. This replaces each
// four with the middle half of their block, after some generations.
fn advance(edit store: Store, edit job: Job, level: Int, start: Size, generations: Int) {
  count = (store.held.size - start) / 4
  if generations == 0 {
    for at in start..store.held.size by 4 {
      middle = store.middle(store.held_quadrants(at))
      store.put(at, middle)
    }

    return store.join_held(start, level - 1)
  }

  var done: Size = 0
  while done < count {
    size = min(count - done, job.batch_limit(store))
    batch = store.recall(start + 4 * done, start + done, size, generations, proof_only(level))
    done += size
    if batch.size == 0 { continue }

    // Work is counted once it's finished, so a jump that's given up has always made progress.
    job.check_room_for(batch)

    // allow(may-not-terminate): each call is one level down, and there are fewer than 70 levels.
    work_out(edit store, edit job, level, batch, generations)
    store.finish(batch)
    job.check_room_for(batch)
    job.work += batch.size
  }

  store.keep_held(start + count)
}

inline fn Job.batch_limit(self, store: Store) -> Size {
  if @is_batched and @work < @max_work { min(store.batch_limit(), @max_work - @work) } else { 1 }
}

inline fn Job.check_room_for(self, batch: Batch) {
  if @work + batch.size > @max_work { fail TooMuchWork { max_work: @max_work } }
}

// Holds the middle of each future in a batch.
fn work_out(edit store: Store, edit job: Job, level: Int, batch: Batch, generations: Int) {
  start = store.held.size
  if level == tile_level + 1 {
    for n in 0..batch.size { store.hold(store.block_in(batch, n)) }
    return store.step_held<2>(start, generations)
  }

  // The time passes in two stages, each within the reach of a block of the level below. The first
  // takes all of that reach or none, so a jump asks each level for just two spans of time.
  early = if (generations - 1).bit_width() > level - 3 { 1 << (level - 3) } else { 0 }
  if early == 0 and level == tile_level + 2 {
    // It's quicker to step each of the middle tiles among its neighbors than to look up the parts.
    for n in 0..batch.size {
      store.hold(neighborhoods(sixteenths_of(store, store.block_in(batch, n))))
    }

    store.step_held<3>(start, generations)
    return store.join_held(start, level - 1)
  }

  for n in 0..batch.size {
    store.hold(overlapping<3>(sixteenths_of(store, store.block_in(batch, n))))
  }

  advance(edit store, edit job, level - 1, start, early)

  // Nine middles become the sixteen quadrants of four blocks, so the last ones have to move first.
  store.pad_held(start + 16 * batch.size)
  for n in reverse 0..batch.size {
    halfway = overlapping<2>(store.held[start + 9 * n..][..9])
    store.put(start + 16 * n, halfway)
  }

  advance(edit store, edit job, level - 1, start, generations - early)
  store.join_held(start, level - 1)
}

// Returns the quadrants' own quadrants, as four rows of four.
inline fn sixteenths_of(store: Store, quadrants: Quadrants) -> [Id; 16] {
  [a, b, e, f] = store.quadrants(quadrants[nw])
  [c, d, g, h] = store.quadrants(quadrants[ne])
  [i, j, m, n] = store.quadrants(quadrants[sw])
  [k, l, o, p] = store.quadrants(quadrants[se])
  [a, b, c, d, e, f, g, h, i, j, k, l, m, n, o, p]
}

// Returns the quadrants of each two by two part of a grid that's n + 1 blocks wide.
inline fn overlapping<n>(grid: [Id]) -> [Id; 4 * n * n] {
  require grid.size == (n + 1) * (n + 1)

  var parts = [grid[0]; 4 * n * n]
  for part in 0..n * n {
    corner = part / n * (n + 1) + part % n
    parts[4 * part + nw] = grid[corner]
    parts[4 * part + ne] = grid[corner + 1]
    parts[4 * part + sw] = grid[corner + n + 1]
    parts[4 * part + se] = grid[corner + n + 2]
  }

  parts
}

// Returns the three by three square around each of the middle blocks of a four by four grid.
inline fn neighborhoods(grid: [Id; 16]) -> [Id; 36] {
  var squares = [empty; 36]
  for which in 0..4 {
    for at in 0..9 {
      squares[9 * which + at] = grid[(which / 2 + at / 3) * 4 + which % 2 + at % 3]
    }
  }

  squares
}
