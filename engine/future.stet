// The Hashlife method. A block's cells decide its middle half for as many generations as a quarter
// of its width, which is its reach. That future is put together from the futures of smaller blocks.
//
// It goes breadth first, through a batch of blocks of one level at a time. So the parts that they
// share are worked out once however little is remembered, and each loop has a lot to do.

part proofs/future, proofs/frames

import ../limits { OutOfMemory, TooMuchWork }
import ../rule { Rule }
import ./block { Block, Point, Scene, differs_within, joined_at }
import ./store {
  Batch, Goal, Id, Legend, Quadrants, Request, Stacks, Store, Tree, empty, ne, nw, se, sw,
  between_at, empty_batch_is_done, is_stepped, parts_are_named, pattern_is_named, stepped_alike,
}
import ./tile { tile_level }
import ./tree

// A jump that's under way. The rest of it is on the store's stacks, where nothing is discarded. So
// after a try is given up, the next can carry on from the same place, however short memory is.
pub type Job {
  generations: Int,
  // The level of the square that the pattern is in the middle of.
  level: Int,
  is_batched: Bool,
  frames: List<Frame> = [],
  // What the first frame was asked for.
  whole: ProofOnly<Request>,
}

// What's being done for each of a batch's blocks, and to how many parts of it. The time passes in
// two stages, which look up the futures of smaller blocks, and the last four of those are joined.
// The smallest blocks have their tiles stepped instead. Only joining and stepping count as work.
table Stage     | parts: Int | is_work: Bool {
  early         | 9          | false
  late          | 4          | false
  joining       | 1          | true
  tiles         | 1          | true
  neighborhoods | 4          | true
}

// A batch that's being worked out. Each frame but the last is waiting for the next one's batch.
type Frame {
  batch: Batch,
  level: Int,
  generations: Int,
  stage: Stage,
  // Where the stage's parts are on the stack, and how many of them have been dealt with.
  start: Size,
  done: Size = 0,
  // The store's stacks when the batch was made, and its blocks when the stage began.
  origin: ProofOnly<Stacks>,
  inputs: ProofOnly<List<Block>>,
}

// Returns the store's pattern after some generations. If that's too much work, it leaves the job in
// `paused`, and carries on with it if the next call is for as many generations.
pub fn jump(edit store: Store, edit paused: Job?, generations: Int, max_work: Int) -> Tree {
  require generations > 0
  proved require store.is_sound(), can_resume(paused, store)
  claim store.is_sound(), can_resume(paused, store)
  claim (paused is not none) == (fails TooMuchWork)
  claim if succeeds {
    later = store.legend.joined(result.quadrants)
    store.legend.names_tree(result, later) and later.is_after(store.cells, store.rule, generations)
  }

  // If another jump or an `add` comes between two tries, the futures are all that the second has.
  store.keeps_all = max_work < Int.max_value()
  if paused?.generations != generations { abandon(edit store, edit paused) }
  is_batched = paused?.is_batched else true
  var work_left = max_work
  job = {
    earlier = paused.take() else Job.begin(edit store, generations, is_batched)
    earlier.carried_on(edit store, edit work_left)
  } catch OutOfMemory(error) {
    if not is_batched { fail error }

    // Less is in use at any moment if the blocks are taken one at a time.
    Job.begin(edit store, generations, is_batched: false).carried_on(edit store, edit work_left)
  }

  if not job.frames.is_empty() {
    paused = job
    fail TooMuchWork { max_work }
  }

  proof job_is_done(job, store)
  level = job.level - 1
  tree.trimmed(store, Tree { level, quadrants: store.parts_of(store.held[0], proof_only(level)) })
}

// Lets go of any job that's paused, but remembers the futures that it has worked out.
pub fn abandon(edit store: Store, edit paused: Job?) {
  proved require store.is_sound(), can_resume(paused, store)
  claim store.is_sound(), paused is none

  job = paused.take() else return
  if job.frames.last() is some(frame) and frame.stage.is_work {
    frame.hold_middles(edit store) catch OutOfMemory(_) { return }
    store.salvage(frame.batch, frame.blocks_done())
  }
}

fn Job.begin(edit store: Store, generations: Int, is_batched: Bool) -> Job {
  proved require store.is_sound(), generations > 0
  claim store.is_sound()
  claim if succeeds { result.is_in(store) and result.generations == generations }

  // A pattern spreads by at most one cell in a generation. If it starts in the middle quarter, it
  // stays in the middle half for as many generations as an eighth of the width.
  level = max(store.pattern.level + 2, generations.bit_width() + 3)
  tree.hold_padded(edit store, level)
  batch = store.recall(0, 0, 1, generations, proof_only(level))
  var job = Job { generations, level, is_batched, whole: batch.request }
  take_on(edit store, edit job.frames, batch, level, generations, job.whole)
  job
}

// Goes on until there's no frame left, or there's more work to do and none left for it. Where it
// stops makes no difference to the store, so short tries fit and finish just where a long one does.
fn Job.carried_on(take self, edit store: Store, edit work_left: Int) -> Job {
  proved require store.is_sound(), @is_in(store)
  claim store.is_sound()
  claim if succeeds { result.is_in(store) and result.generations == @generations }

  var job = self
  while job.frames.last() is some(last) and (work_left > 0 or last.is_worked_out()) {
    take_step(edit store, edit job.frames, edit work_left, job.is_batched, job.whole)
  }

  job
}

// Moves the last frame on.
inline fn take_step(
  edit store: Store,
  edit frames: List<Frame>,
  edit work_left: Int,
  is_batched: Bool,
  whole: ProofOnly<Request>,
) {
  proved require store.is_sound(), frames.size > 0, are_current(frames, whole, store.stacks())
  claim store.is_sound(), store.pattern.level == old store.pattern.level
  claim if succeeds { are_current(frames, whole, store.stacks()) }

  var frame = frames.remove(frames.size - 1)
  if frame.is_worked_out() {
    frame.hold_middles(edit store)
    frame.finish(edit store)
    proof frames_go_on(frames, whole, frame.origin, frame.batch, store.stacks())
  } else if frame.stage.is_work {
    count = min(frame.batch.size - frame.blocks_done(), work_left)
    frame.work_out(edit store, count)
    work_left -= count
    frames.push(frame)
  } else if frame.done < frame.part_count() {
    batch = frame.look_up(edit store, if is_batched { store.batch_limit() } else { 1 })
    frames.push(frame)
    take_on(edit store, edit frames, batch, frame.level - 1, frame.stage_span(), whole)
  } else {
    frame.begin_next_stage(edit store)
    frames.push(frame)
  }
}

// Adds a frame for the batch that has just been made, unless all of its futures were remembered.
fn take_on(
  edit store: Store,
  edit frames: List<Frame>,
  batch: Batch,
  level: Int,
  generations: Int,
  whole: ProofOnly<Request>,
) {
  spec origin = (old store).stacks()
  proved require store.is_sound(), is_new(origin, batch, level, generations)
  proved require are_waiting(frames, whole, origin, batch)
  claim store.is_sound(), store.pattern.level == old store.pattern.level
  claim if succeeds { are_current(frames, whole, store.stacks()) }

  if batch.size == 0 {
    proof empty_batch_is_done(store, batch)
  } else {
    frames.push(Frame.begin(edit store, batch, level, generations))
  }
}

// The early stage takes all of the reach of a block of the level below, or none. So a jump asks
// each level for just two spans of time.
inline fn early_span(level: Int, generations: Int) -> Int {
  // Neither stage is too long for the level below.
  claim if level > tile_level and 0 < generations <= block.width(level - 2) {
    0 <= result <= block.width(level - 3) and 0 < generations - result <= block.width(level - 3)
  }

  if (generations - 1).bit_width() > level - 3 { 1 << (level - 3) } else { 0 }
}

inline fn Frame.stage_span(self) -> Int {
  early = early_span(@level, @generations)
  if @stage is :early { early } else { @generations - early }
}

inline fn Frame.part_count(self) -> Int { @stage.parts * @batch.size }

inline fn Frame.blocks_done(self) -> Size { @done / @stage.parts }

inline fn Frame.is_worked_out(self) -> Bool { @stage.is_work and @done >= @part_count() }

fn Frame.begin(edit store: Store, batch: Batch, level: Int, generations: Int) -> Frame {
  spec origin = (old store).stacks()
  proved require store.is_sound(), is_new(origin, batch, level, generations)
  claim store.is_sound(), store.pattern.level == old store.pattern.level
  claim if succeeds {
    result.is_current(store.stacks()) and result.is_for(origin, batch)
  }

  (start, early) = (store.held.size, early_span(level, generations))
  stage: Stage = if level == tile_level + 1 {
    hold_blocks(edit store, batch)
    :tiles
  } else if level == tile_level + 2 and early == 0 {
    // It's quicker to step each of the middle tiles among its neighbors than to look up the parts.
    hold_neighborhoods(edit store, batch)
    :neighborhoods
  } else {
    hold_ninths(edit store, batch, proof_only(level))
    :early
  }

  var frame = Frame {
    batch,
    level,
    generations,
    stage,
    start,
    origin: proof_only(origin),
    inputs: proof_only(store.stack),
  }

  if stage is :early and early == 0 {
    take_middles(edit store, level - 1, start)
    proof grid_moves_on<3>(store.stack, frame.inputs, start, frame.goals(), store.rule, level, 0, 0)
    frame.begin_late(edit store)
  }

  frame
}

// Looks up the futures of the stage's next parts, and returns the batch of those that are missing.
fn Frame.look_up(edit self, edit store: Store, most: Size) -> Batch {
  proved require store.is_sound(), @is_current(store.stacks())
  proved require not @stage.is_work, @done < @part_count()
  claim store.is_sound(), store.pattern.level == old store.pattern.level
  claim @is_for(old @origin, old @batch)
  claim if succeeds {
    is_new(store.stacks(), result, @level - 1, @stage_span()) and @waits_for(store.stacks(), result)
  }

  size = min(@part_count() - @done, most)
  (from, to) = (@start + 4 * @done, @start + @done)
  prove every n in 0..size {
    joined_at(store.stack, from + 4 * n) == joined_at(@inputs, from + 4 * n)
  }

  prove every n in 0..size { joined_at(store.stack, from + 4 * n).fits(@level - 1) }
  batch = store.recall(from, to, size, @stage_span(), proof_only(@level - 1))
  @done += size
  batch
}

inline fn Frame.begin_next_stage(edit self, edit store: Store) {
  proved require store.is_sound(), @is_current(store.stacks())
  proved require not @stage.is_work, @done >= @part_count()
  claim store.is_sound(), @is_current(store.stacks()), @is_for(old @origin, old @batch)

  if @stage is :early {
    @end_stage<3>(edit store)
    return @begin_late(edit store)
  }

  @end_stage<2>(edit store)
  proof grids_are_futures(store.stack, @start, @goals(), store.rule, @level, @generations)
  (@stage, @done) = (:joining, 0)
  @inputs = proof_only(store.stack)
}

// Leaves just the futures of the stage's parts, which are a grid that's n wide for each block.
inline fn Frame.end_stage<n>(self, edit store: Store) {
  proved require store.is_sound(), @is_current(store.stacks())
  proved require not @stage.is_work, @stage.parts == n * n, @done >= @part_count()
  claim store.is_sound(), @has_grids<n>(store.stacks())

  store.keep_held(@start + @part_count())
  proof grid_moves_on<n>(
    store.stack,
    @inputs,
    @start,
    @goals(),
    store.rule,
    @level,
    @passed(),
    @stage_span(),
  )
}

inline fn Frame.begin_late(edit self, edit store: Store) {
  proved require store.is_sound(), @stage is :early, @has_grids<3>(store.stacks())
  claim store.is_sound(), @is_current(store.stacks()), @is_for(old @origin, old @batch)

  regroup(edit store, @start, @batch, proof_only(@level), proof_only(@stage_span()))
  (@stage, @done) = (:late, 0)
  @inputs = proof_only(store.stack)
}

// Works out the futures of so many more of the batch's blocks.
inline fn Frame.work_out(edit self, edit store: Store, count: Size) {
  proved require store.is_sound(), @is_current(store.stacks())
  proved require @stage.is_work, @blocks_done() + count <= @batch.size
  claim store.is_sound(), store.pattern.level == old store.pattern.level
  claim if succeeds {
    @is_current(store.stacks()) and @is_for(old @origin, old @batch)
  }

  end = (@blocks_done() + count) * @stage.parts
  spec before = store.stack
  match @stage {
    :tiles => store.step_held<2>(@start, @done, end, @generations)
    :neighborhoods => store.step_held<3>(@start, @done, end, @generations)
    else => store.join_some(@start, @done, end, @level - 1)
  }

  proof work_goes_on(self, before, store.stack, end)
  @done = end
}

// Leaves just the middle of each future that has been worked out.
inline fn Frame.hold_middles(self, edit store: Store) {
  proved require store.is_sound(), @is_current(store.stacks()), @stage.is_work
  claim store.is_sound(), store.pattern.level == old store.pattern.level
  claim if succeeds { @has_middles(store.stacks(), @blocks_done()) }

  store.keep_held(@start + @done)
  if @stage is :neighborhoods {
    spec goals = @goals()[..@blocks_done()]
    proof neighborhoods_move_on(store.stack, @inputs, @start, goals, store.rule, @generations)
    proof grids_are_futures(store.stack, @start, goals, store.rule, @level, @generations)
    store.join_held(@start, @level - 1)
  }
}

inline fn Frame.finish(self, edit store: Store) {
  proved require store.is_sound(), @has_middles(store.stacks(), @batch.size)
  claim store.is_sound(), is_finished(@origin, @batch, store.stacks())

  store.finish(@batch)
}

// From `start` on, the stack has the quadrants of some blocks of this level. This replaces each
// four with the middle half of their block.
inline fn take_middles(edit store: Store, level: Int, start: Size) {
  spec blocks = (old store.stack.size - start) / 4
  proved require store.is_sound(), start <= store.stack.size, all_fit(store.stack, start, level - 1)
  proved require level > tile_level + 1, store.stack.size == start + 4 * blocks
  claim store.is_sound(), store.pattern.level == old store.pattern.level
  claim if succeeds {
    store.stack.size == start + blocks
      and begins_with(store.stack, old store.stack, start)
      and are_futures(store.stack, old store.stack, start, blocks, store.rule, level, 0)
  }

  for n in 0..(store.held.size - start) / 4 {
    invariant every at in 0..store.stack.size {
      if not start <= at < start + 4 * n { store.stack[at] == (old store.stack)[at] }
    }

    invariant every k in 0..n {
      joined_at(store.stack, start + 4 * k)
        .is_future(joined_at(old store.stack, start + 4 * k), store.rule, level, 0)
    }

    at = start + 4 * n
    spec (before, whole) = (store.stack, joined_at(old store.stack, at))
    proof middle_is_future(whole, store.rule, level)
    middle = store.middle(store.held_quadrants(at), proof_only(level))
    store.put(at, middle)
    prove every k in 0..n {
      joined_at(store.stack, start + 4 * k) == joined_at(before, start + 4 * k)
    } by {
      block.joined_alike(store.stack, before, start + 4 * k)
    }
  }

  store.join_held(start, level - 1)
}

// Holds the four tiles of each block in a batch.
inline fn hold_blocks(edit store: Store, batch: Batch) {
  spec goals = (old store).goals_of(batch)
  spec start = old store.stack.size
  proved require is_ready(store, batch, tile_level + 1)
  claim has_more(store, old store.stack, 4 * batch.size, tile_level)
  claim every k in 0..batch.size { joined_at(store.stack, start + 4 * k) == goals[k].block }

  for n in 0..batch.size {
    invariant every k in 0..n { joined_at(store.stack, start + 4 * k) == goals[k].block }

    quadrants = store.block_in(batch, n)
    proof parts_are_named(store.legend, quadrants, goals[n].block, tile_level + 1)
    store.hold(quadrants)
  }
}

// Holds the nine tiles around each of the four in the middle of each block.
inline fn hold_neighborhoods(edit store: Store, batch: Batch) {
  spec goals = (old store).goals_of(batch)
  spec start = old store.stack.size
  proved require is_ready(store, batch, tile_level + 2)
  claim has_more(store, old store.stack, 36 * batch.size, tile_level)
  claim every k in 0..batch.size {
    are_neighborhoods(store.stack, start + 36 * k, goals[k], store.rule)
  }

  for n in 0..batch.size {
    grid = sixteenths_of(
      store,
      store.block_in(batch, n),
      proof_only(goals[n]),
      proof_only(tile_level + 2),
    )
    squares = neighborhoods(grid)
    proof neighborhoods_are_placed(store.legend, grid, squares, goals[n], store.rule)
    store.hold(squares)
  }
}

// Holds the quadrants of nine overlapping parts of each block.
inline fn hold_ninths(edit store: Store, batch: Batch, level: ProofOnly<Int>) {
  spec goals = (old store).goals_of(batch)
  spec start = old store.stack.size
  proved require is_ready(store, batch, level), level > tile_level + 1
  claim has_more(store, old store.stack, 36 * batch.size, level - 2)
  claim every k in 0..batch.size {
    are_overlapping<3>(store.stack, start + 36 * k, goals[k], store.rule, level, 0)
  }

  for n in 0..batch.size {
    invariant every k in 0..n {
      are_overlapping<3>(store.stack, start + 36 * k, goals[k], store.rule, level, 0)
    }

    grid = sixteenths_of(store, store.block_in(batch, n), proof_only(goals[n]), level)
    ninths = overlapping<3>(grid)
    proof parts_are_placed<3>(store.legend, grid, ninths, goals[n], store.rule, level, 0)
    store.hold(ninths)
  }
}

// Nine middles become the sixteen quadrants of four blocks, so the last ones have to move first.
inline fn regroup(
  edit store: Store,
  start: Size,
  batch: Batch,
  level: ProofOnly<Int>,
  early: ProofOnly<Int>,
) {
  spec goals = (old store).goals_of(batch)
  proved require store.is_sound(),
    batch.is_last(store.goals.size),
    store.stack.size == start + 9 * batch.size
  proved require every k in 0..batch.size {
    is_grid<3>(store.stack, start + 9 * k, goals[k], store.rule, level, early)
  }

  claim store.is_sound(), store.stack.size == start + 16 * batch.size
  claim begins_with(store.stack, old store.stack, start), all_fit(store.stack, start, level - 2)
  claim every k in 0..batch.size {
    are_overlapping<2>(store.stack, start + 16 * k, goals[k], store.rule, level, early)
  }

  store.pad_held(start + 16 * batch.size)
  for n in reverse 0..batch.size {
    invariant begins_with(store.stack, old store.stack, start + 9 * n),
      all_fit(store.stack, start + 16 * n, level - 2)
    invariant every k in n..batch.size {
      are_overlapping<2>(store.stack, start + 16 * k, goals[k], store.rule, level, early)
    }

    halfway = overlapping<2>(store.held[start + 9 * n..][..9])
    proof held_are_a_grid(store, old store.stack, start + 9 * n, goals[n], level, early)
    store.put(start + 16 * n, halfway)
  }
}

// Returns the quadrants' own quadrants, as four rows of four.
inline fn sixteenths_of(
  store: Store,
  quadrants: Quadrants,
  goal: ProofOnly<Goal>,
  level: ProofOnly<Int>,
) -> [Id; 16] {
  proved require store.is_sound(),
    store.legend.names_parts(quadrants, goal.block),
    goal.block.fits(level),
    level > tile_level + 1
  claim names_grid<4>(store.legend, result, goal, store.rule, level, 0)

  proof parts_are_named(store.legend, quadrants, goal.block, level)
  [a, b, e, f] = store.parts_of(quadrants[nw], proof_only(level - 1))
  [c, d, g, h] = store.parts_of(quadrants[ne], proof_only(level - 1))
  [i, j, m, n] = store.parts_of(quadrants[sw], proof_only(level - 1))
  [k, l, o, p] = store.parts_of(quadrants[se], proof_only(level - 1))
  grid = [a, b, c, d, e, f, g, h, i, j, k, l, m, n, o, p]
  proof sixteenths_are_placed(store.legend, grid, goal, store.rule, level)
  grid
}

// Returns the quadrants of each two by two part of a grid that's n + 1 blocks wide.
inline fn overlapping<n>(grid: [Id]) -> [Id; 4 * n * n] {
  require grid.size == (n + 1) * (n + 1)
  claim every part in 0..n * n { is_part_of<n>(result, grid, part) }

  var parts = [grid[0]; 4 * n * n]
  for part in 0..n * n {
    corner = part / n * (n + 1) + part % n
    parts[4 * part + nw] = grid[corner]
    parts[4 * part + ne] = grid[corner + 1]
    parts[4 * part + sw] = grid[corner + n + 1]
    parts[4 * part + se] = grid[corner + n + 2]
  }

  parts
}

// Returns the three by three square around each of the middle blocks of a four by four grid.
inline fn neighborhoods(grid: [Id; 16]) -> [Id; 36] {
  claim every which in 0..4 {
    every at in 0..9 { result[9 * which + at] == grid[neighbor(which, at)] }
  }

  var squares = [empty; 36]
  for which in 0..4 {
    for at in 0..9 {
      squares[9 * which + at] = grid[(which / 2 + at / 3) * 4 + which % 2 + at % 3]
    }
  }

  squares
}
