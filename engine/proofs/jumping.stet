// Why a job that has no frames left holds the whole pattern's future.

part of jumping

// Says that a job is under way in this store, and is for its pattern.
spec fn Job.is_in(self, store: Store) -> Bool {
  @whole.to == 0
    and @whole.level == @level
    and @whole.generations == @generations
    and @whole.blocks.size == 1
    and @whole.blocks[0].fits(@level)
    and @whole.blocks[0].has_cells_of(store.cells)
    and store.pattern.level + 2 <= @level
    and 0 < @generations <= block.width(@level - 3)
    and are_current(@frames, @whole, store.stacks())
}

pub spec fn can_resume(paused: Job?, store: Store) -> Bool {
  if paused is some(job) { job.is_in(store) } else { true }
}

proof fn job_is_done(job: Job, store: Store) {
  require store.is_sound(), job.is_in(store), job.frames.size == 0
  claim store.stack.size >= 1 and store.stack[0].fits(job.level - 1)
  claim store.stack[0].is_after(store.cells, store.rule, job.generations)

  future_is_whole(
    store.stack[0],
    job.whole.blocks[0],
    store.cells,
    store.rule,
    store.pattern.level,
    job.level,
    job.generations,
  )
}

// The middle half of the padded square has all that the pattern can become in the time.
proof fn future_is_whole(
  middle: Block,
  padded: Block,
  pattern: Block,
  rule: Rule,
  own_level: Int,
  level: Int,
  steps: Int,
) {
  require pattern.fits(own_level),
    padded.fits(level),
    padded.has_cells_of(pattern),
    middle.is_future(padded, rule, level, steps)
  require own_level + 2 <= level, 0 <= steps <= block.width(level - 3)
  claim middle.is_after(pattern, rule, steps), middle.fits(level - 1)

  block.future_shows(middle, padded, Scene { start: pattern, rule, steps: 0 }, level, 0, 0, steps)
  prove every cell: Point {
    middle.has(cell.x, cell.y) == pattern.has_after(rule, steps, cell.x, cell.y)
  } by {
    // The middle has no cells beyond its edges, and the pattern can't have spread that far.
    if not block.is_within(cell.x, cell.y, block.width(level - 2)) {
      block.is_empty_outside(middle, level - 1, cell.x, cell.y)
      block.spreads_slowly(pattern, own_level, rule, steps, cell.x, cell.y)
    }
  }
}
