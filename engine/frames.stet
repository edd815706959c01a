// The Hashlife method. A block's cells decide its middle half for as many generations as a quarter
// of its width, which is its reach. That future is put together from the futures of smaller blocks.
//
// It goes breadth first, through a batch of blocks of one level at a time. So the parts that they
// share are worked out once however little is remembered, and each loop has a lot to do.

part of jumping

// What's being done for each of a batch's blocks, and to how many parts of it. The time passes in
// two stages, which look up the futures of smaller blocks, and the last four of those are joined.
// The smallest blocks have their tiles stepped instead. Only joining and stepping count as work.
table Stage     | parts: Int | is_work: Bool {
  early         | 9          | false
  late          | 4          | false
  joining       | 1          | true
  tiles         | 1          | true
  neighborhoods | 4          | true
}

// A batch that's being worked out. Each frame but the last is waiting for the next one's batch.
type Frame {
  batch: Batch,
  level: Int,
  generations: Int,
  stage: Stage,
  // Where the stage's parts are on the stack, and how many of them have been dealt with.
  start: Size,
  done: Size = 0,
  // The store's stacks when the batch was made, and its blocks when the stage began.
  origin: ProofOnly<Stacks>,
  inputs: ProofOnly<List<Block>>,
}

// Moves the last frame on.
inline fn take_step(
  edit store: Store,
  edit frames: List<Frame>,
  edit work_left: Int,
  is_batched: Bool,
  whole: ProofOnly<Request>,
) {
  proved require store.is_sound(), frames.size > 0, are_current(frames, whole, store.stacks())
  claim store.is_sound(), store.pattern.level == old store.pattern.level
  claim if succeeds { are_current(frames, whole, store.stacks()) }

  var frame = frames.remove(frames.size - 1)
  if frame.is_worked_out() {
    frame.hold_middles(edit store)
    frame.finish(edit store)
    proof frames_go_on(frames, whole, frame.origin, frame.batch, store.stacks())
  } else if frame.stage.is_work {
    count = min(frame.batch.size - frame.blocks_done(), work_left)
    frame.work_out(edit store, count)
    work_left -= count
    frames.push(frame)
  } else if frame.done < frame.part_count() {
    batch = frame.look_up(edit store, if is_batched { store.batch_limit() } else { 1 })
    frames.push(frame)
    take_on(edit store, edit frames, batch, frame.level - 1, frame.stage_span(), whole)
  } else {
    frame.begin_next_stage(edit store)
    frames.push(frame)
  }
}

// Adds a frame for the batch that has just been made, unless all of its futures were remembered.
fn take_on(
  edit store: Store,
  edit frames: List<Frame>,
  batch: Batch,
  level: Int,
  generations: Int,
  whole: ProofOnly<Request>,
) {
  spec origin = (old store).stacks()
  proved require store.is_sound(), is_new(origin, batch, level, generations)
  proved require are_waiting(frames, whole, origin, batch)
  claim store.is_sound(), store.pattern.level == old store.pattern.level
  claim if succeeds { are_current(frames, whole, store.stacks()) }

  if batch.size == 0 {
    proof empty_batch_is_done(store, batch)
  } else {
    frames.push(Frame.begin(edit store, batch, level, generations))
  }
}

// The early stage takes all of the reach of a block of the level below, or none. So a jump asks
// each level for just two spans of time.
inline fn early_span(level: Int, generations: Int) -> Int {
  // Neither stage is too long for the level below.
  claim if level > tile_level and 0 < generations <= block.width(level - 2) {
    0 <= result <= block.width(level - 3) and 0 < generations - result <= block.width(level - 3)
  }

  if (generations - 1).bit_width() > level - 3 { 1 << (level - 3) } else { 0 }
}

inline fn Frame.stage_span(self) -> Int {
  early = early_span(@level, @generations)
  if @stage is :early { early } else { @generations - early }
}

inline fn Frame.part_count(self) -> Int { @stage.parts * @batch.size }

inline fn Frame.blocks_done(self) -> Size { @done / @stage.parts }

inline fn Frame.is_worked_out(self) -> Bool { @stage.is_work and @done >= @part_count() }

fn Frame.begin(edit store: Store, batch: Batch, level: Int, generations: Int) -> Frame {
  spec origin = (old store).stacks()
  proved require store.is_sound(), is_new(origin, batch, level, generations)
  claim store.is_sound(), store.pattern.level == old store.pattern.level
  claim if succeeds {
    result.is_current(store.stacks()) and result.is_for(origin, batch)
  }

  (start, early) = (store.held.size, early_span(level, generations))
  stage: Stage = if level == tile_level + 1 {
    hold_blocks(edit store, batch)
    :tiles
  } else if level == tile_level + 2 and early == 0 {
    // It's quicker to step each of the middle tiles among its neighbors than to look up the parts.
    hold_neighborhoods(edit store, batch)
    :neighborhoods
  } else {
    hold_ninths(edit store, batch, proof_only(level))
    :early
  }

  var frame = Frame {
    batch,
    level,
    generations,
    stage,
    start,
    origin: proof_only(origin),
    inputs: proof_only(store.stack),
  }

  if stage is :early and early == 0 {
    take_middles(edit store, level - 1, start)
    proof grid_moves_on<3>(store.stack, frame.inputs, start, frame.goals(), store.rule, level, 0, 0)
    frame.begin_late(edit store)
  }

  frame
}

// Looks up the futures of the stage's next parts, and returns the batch of those that are missing.
fn Frame.look_up(edit self, edit store: Store, most: Size) -> Batch {
  proved require store.is_sound(), @is_current(store.stacks())
  proved require not @stage.is_work, @done < @part_count()
  claim store.is_sound(), store.pattern.level == old store.pattern.level
  claim @is_for(old @origin, old @batch)
  claim if succeeds {
    is_new(store.stacks(), result, @level - 1, @stage_span()) and @waits_for(store.stacks(), result)
  }

  size = min(@part_count() - @done, most)
  (from, to) = (@start + 4 * @done, @start + @done)
  prove every n in 0..size {
    joined_at(store.stack, from + 4 * n) == joined_at(@inputs, from + 4 * n)
  }

  prove every n in 0..size { joined_at(store.stack, from + 4 * n).fits(@level - 1) }
  batch = store.recall(from, to, size, @stage_span(), proof_only(@level - 1))
  @done += size
  batch
}

inline fn Frame.begin_next_stage(edit self, edit store: Store) {
  proved require store.is_sound(), @is_current(store.stacks())
  proved require not @stage.is_work, @done >= @part_count()
  claim store.is_sound(), @is_current(store.stacks()), @is_for(old @origin, old @batch)

  if @stage is :early {
    @end_stage<3>(edit store)
    return @begin_late(edit store)
  }

  @end_stage<2>(edit store)
  proof grids_are_futures(store.stack, @start, @goals(), store.rule, @level, @generations)
  (@stage, @done) = (:joining, 0)
  @inputs = proof_only(store.stack)
}

// Leaves just the futures of the stage's parts, which are a grid that's n wide for each block.
inline fn Frame.end_stage<n>(self, edit store: Store) {
  proved require store.is_sound(), @is_current(store.stacks())
  proved require not @stage.is_work, @stage.parts == n * n, @done >= @part_count()
  claim store.is_sound(), @has_grids<n>(store.stacks())

  store.keep_held(@start + @part_count())
  proof grid_moves_on<n>(
    store.stack,
    @inputs,
    @start,
    @goals(),
    store.rule,
    @level,
    @passed(),
    @stage_span(),
  )
}

inline fn Frame.begin_late(edit self, edit store: Store) {
  proved require store.is_sound(), @stage is :early, @has_grids<3>(store.stacks())
  claim store.is_sound(), @is_current(store.stacks()), @is_for(old @origin, old @batch)

  regroup(edit store, @start, @batch, proof_only(@level), proof_only(@stage_span()))
  (@stage, @done) = (:late, 0)
  @inputs = proof_only(store.stack)
}

// Works out the futures of so many more of the batch's blocks.
inline fn Frame.work_out(edit self, edit store: Store, count: Size) {
  proved require store.is_sound(), @is_current(store.stacks())
  proved require @stage.is_work, @blocks_done() + count <= @batch.size
  claim store.is_sound(), store.pattern.level == old store.pattern.level
  claim if succeeds {
    @is_current(store.stacks()) and @is_for(old @origin, old @batch)
  }

  end = (@blocks_done() + count) * @stage.parts
  spec before = store.stack
  match @stage {
    :tiles => store.step_held<2>(@start, @done, end, @generations)
    :neighborhoods => store.step_held<3>(@start, @done, end, @generations)
    else => store.join_some(@start, @done, end, @level - 1)
  }

  proof work_goes_on(self, before, store.stack, end)
  @done = end
}

// Leaves just the middle of each future that has been worked out.
inline fn Frame.hold_middles(self, edit store: Store) {
  proved require store.is_sound(), @is_current(store.stacks()), @stage.is_work
  claim store.is_sound(), store.pattern.level == old store.pattern.level
  claim if succeeds { @has_middles(store.stacks(), @blocks_done()) }

  store.keep_held(@start + @done)
  if @stage is :neighborhoods {
    spec goals = @goals()[..@blocks_done()]
    proof neighborhoods_move_on(store.stack, @inputs, @start, goals, store.rule, @generations)
    proof grids_are_futures(store.stack, @start, goals, store.rule, @level, @generations)
    store.join_held(@start, @level - 1)
  }
}

inline fn Frame.finish(self, edit store: Store) {
  proved require store.is_sound(), @has_middles(store.stacks(), @batch.size)
  claim store.is_sound(), is_finished(@origin, @batch, store.stacks())

  store.finish(@batch)
}

// Remembers the futures that have been worked out so far, for a frame that won't be finished.
fn Frame.salvage(self, edit store: Store) {
  proved require store.is_sound(), @is_current(store.stacks())
  claim store.is_sound()

  if not @stage.is_work { return }

  // Joining the middles takes room. Without it, these futures are forgotten, which only costs work.
  // That mustn't fail the caller's `add` or jump, which may well fit once the stacks are cleared.
  @hold_middles(edit store) catch OutOfMemory(_) { return }
  store.salvage(@batch, @blocks_done())
}
