// Why finishing each frame in turn, from the last, gives the future that the first was asked for.
// All that's said of a frame that's waiting is about the past, so nothing above it can disturb
// that.

part of jumping

// Says that this batch has just been made, for futures of this level and span.
spec fn is_new(stacks: Stacks, batch: Batch, level: Int, generations: Int) -> Bool {
  stacks.awaits(batch)
    and batch.request.level == level
    and batch.request.generations == generations
    and level > tile_level
    and 0 < generations <= block.width(level - 2)
    and every n in 0..stacks.goals.size { stacks.goals[n].block.level() >= level }
}

// Says that a batch has gone from the stacks, and has left the futures that it was asked for.
spec fn is_finished(origin: Stacks, batch: Batch, stacks: Stacks) -> Bool {
  request = batch.request
  end = request.to + request.blocks.size
  stacks.rule == origin.rule
    and batch.follows(stacks.goals.size, stacks.waiters.size)
    and keeps_goals(origin, stacks)
    and stacks.stack.size == origin.stack.size
    and 0 <= request.to
    and end <= stacks.stack.size
    and request.is_met(stacks.stack[request.to..end], stacks.rule)
    and differs_within(stacks.stack, origin.stack, request.to, end)
}

// Says that the goals and the waiters begin with those of some shorter stacks.
spec fn keeps_goals(longer: Stacks, shorter: Stacks) -> Bool {
  shorter.goals.size <= longer.goals.size
    and shorter.waiters.size <= longer.waiters.size
    and longer.goals[..shorter.goals.size] == shorter.goals
    and longer.waiters[..shorter.waiters.size] == shorter.waiters
}

spec fn Frame.is_for(self, origin: Stacks, batch: Batch) -> Bool {
  identical(@origin, origin) and identical(@batch, batch)
}

spec fn Frame.goals(self) -> [Goal] { @origin.goals[max(@origin.goals.size - @batch.size, 0)..] }

// Returns the generations that passed before this stage.
spec fn Frame.passed(self) -> Int {
  if @stage is :late { early_span(@level, @generations) } else { 0 }
}

// Says that the stacks are as they were when the batch was made, apart from the blocks on top.
spec fn Frame.rests_on(self, stacks: Stacks) -> Bool {
  is_new(@origin, @batch, @level, @generations)
    and @start == @origin.stack.size
    and stacks.rule == @origin.rule
    and stacks.goals == @origin.goals
    and stacks.waiters == @origin.waiters
    and begins_with(stacks.stack, @origin.stack, @start)
}

// Says that the stage began with the quadrants of an n by n grid of parts for each block.
spec fn Frame.has_parts<n>(self) -> Bool {
  @level > tile_level + 1
    and @stage_span() > 0
    and @inputs.size == @start + 4 * n * n * @batch.size
    and all_fit(@inputs, @start, @level - 2)
    and every k in 0..@goals().size {
      are_overlapping<n>(
        @inputs,
        @start + 4 * n * n * k,
        @goals()[k],
        @origin.rule,
        @level,
        @passed(),
      )
    }
}

// Says that the stage began with what it needs for each block.
spec fn Frame.has_inputs(self) -> Bool {
  opaque

  (goals, rule) = (@goals(), @origin.rule)
  match @stage {
    :early => @has_parts<3>()
    :late => @has_parts<2>()
    :joining => @inputs.size == @start + 4 * @batch.size and every k in 0..goals.size {
      joined_at(@inputs, @start + 4 * k).is_future(goals[k].block, rule, @level, @generations)
    }
    :tiles => @level == tile_level + 1
      and @inputs.size == @start + 4 * @batch.size
      and all_fit(@inputs, @start, tile_level)
      and every k in 0..goals.size { joined_at(@inputs, @start + 4 * k) == goals[k].block }
    :neighborhoods => @level == tile_level + 2
      and @generations <= 16
      and @inputs.size == @start + 36 * @batch.size
      and all_fit(@inputs, @start, tile_level)
      and every k in 0..goals.size { are_neighborhoods(@inputs, @start + 36 * k, goals[k], rule) }
  }
}

// Says that some of the stage's parts have been replaced with what it makes of these inputs.
spec fn Frame.has_made(self, stack: [Block], inputs: [Block], first: Int, end: Int) -> Bool {
  rule = @origin.rule
  0 <= first and @start + end <= stack.size and every n in first..end {
    (made, four) = (stack[@start + n], joined_at(inputs, @start + 4 * n))
    match @stage {
      :early | :late => made.is_future(four, rule, @level - 1, @stage_span())
      :joining => made == four
      :tiles => is_stepped(made, inputs, @start + 4 * n, 2, rule, @generations)
      :neighborhoods => is_stepped(made, inputs, @start + 9 * n, 3, rule, @generations)
    }
  }
}

// Says that the first so many parts are done, and those that haven't been reached are still there.
spec fn Frame.has_done(self, stack: [Block], count: Int) -> Bool {
  @has_inputs()
    and count <= @done <= @part_count()
    and (@stage is not :neighborhoods or @done % 4 == 0)
    and @has_made(stack, @inputs, 0, count)
    and differs_within(stack, @inputs, @start, @start + @done)
}

// Says that this is the frame to move on next.
spec fn Frame.is_current(self, stacks: Stacks) -> Bool {
  opaque

  @rests_on(stacks) and @has_done(stacks.stack, @done)
}

// Says that a batch was made for the last parts that this frame looked up.
spec fn Frame.waits_for(self, origin: Stacks, batch: Batch) -> Bool {
  opaque

  request = batch.request
  first = request.to - @start
  @rests_on(Stacks { ..origin, goals: @origin.goals, waiters: @origin.waiters })
    and batch.follows(@origin.goals.size, @origin.waiters.size)
    and keeps_goals(origin, @origin)
    and not @stage.is_work
    and 0 <= first
    and first + request.blocks.size == @done
    and @has_done(origin.stack, first)
    and request.level == @level - 1
    and request.generations == @stage_span()
    and every n in first..@done {
      request.blocks[n - first] == joined_at(@inputs, @start + 4 * n)
    }
}

// Says that the stage is over, and has left an n by n grid of futures for each block.
spec fn Frame.has_grids<n>(self, stacks: Stacks) -> Bool {
  steps = @passed() + @stage_span()
  @rests_on(stacks)
    and @level > tile_level + 1
    and stacks.stack.size == @start + n * n * @batch.size
    and every k in 0..@goals().size {
      is_grid<n>(stacks.stack, @start + n * n * k, @goals()[k], stacks.rule, @level, steps)
    }
}

spec fn Frame.has_middles(self, stacks: Stacks, count: Int) -> Bool {
  @rests_on(stacks)
    and 0 <= count <= @goals().size
    and stacks.stack.size == @start + count
    and every k in 0..count {
      stacks.stack[@start + k].is_future(@goals()[k].block, stacks.rule, @level, @generations)
    }
}

// Says that the last frame waits for this batch, and each of the others for the next one's.
spec fn are_waiting(frames: [Frame], whole: Request, origin: Stacks, batch: Batch) -> Bool {
  opaque

  last = frames.last() else return batch.request == whole
  last.waits_for(origin, batch)
    and are_waiting(frames[..frames.size - 1], whole, last.origin, last.batch)
}

// Says that the frames are on their way to meeting a request, or have met it if none is left.
spec fn are_current(frames: [Frame], whole: Request, stacks: Stacks) -> Bool {
  opaque

  end = whole.to + whole.blocks.size
  last = frames.last() else return 0 <= whole.to
    and end <= stacks.stack.size
    and whole.is_met(stacks.stack[whole.to..end], stacks.rule)

  last.is_current(stacks) and are_waiting(frames[..frames.size - 1], whole, last.origin, last.batch)
}

// The parts that were just dealt with were still as they were when the stage began.
proof fn work_goes_on(frame: Frame, before: [Block], stack: [Block], end: Int) {
  (start, inputs) = (frame.start, frame.inputs)

  require frame.stage.is_work, frame.has_done(before, frame.done), end <= frame.part_count()
  require frame.has_made(stack, before, frame.done, end)

  claim frame.has_made(stack, inputs, frame.done, end)

  prove every n in frame.done..end { frame.has_made(stack, inputs, n, n + 1) } by {
    (made, rule) = (stack[start + n], frame.origin.rule)
    match frame.stage {
      :tiles => stepped_alike(made, before, inputs, start + 4 * n, 2, rule, frame.generations)
      :neighborhoods =>
        stepped_alike(made, before, inputs, start + 9 * n, 3, rule, frame.generations)
      else => block.joined_alike(before, inputs, start + 4 * n)
    }
  }
}

// Finishing a batch gives the frame that was waiting for it the futures of its last parts.
proof fn frames_go_on(
  frames: [Frame],
  whole: Request,
  origin: Stacks,
  batch: Batch,
  stacks: Stacks,
) {
  require are_waiting(frames, whole, origin, batch), is_finished(origin, batch, stacks)
  claim are_current(frames, whole, stacks)
}
