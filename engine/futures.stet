// The futures that are remembered. Each is found by the quadrants of the block that it's for, so
// that block, which mostly overlaps others, needn't be stored.

part of store

// Counts the futures that have been added. It wraps around, and a very old future may then pass for
// a new one, which only means that it's kept for longer.
type Time = u32

// A future's words are a block's quadrants, two for a number of generations, the id of the block's
// middle half after that long, and the Time at which it was last used.
const future_generations = 4
const future_middle = 6
const future_last_used = 7
const future_words = 8

// A position of the stack that will get the middle of its batch's nth future.
pub type Waiter { at: u32, nth: u32 }

// Some futures that are in the table but haven't been worked out. They're all different. Batches
// are finished in reverse order.
pub type Batch {
  pub readonly size: Size,
  first_unfinished: Size,
  first_waiter: Size,
  pub readonly request: ProofOnly<Request>,
}

// Looks up the futures of `count` blocks, whose quadrants are on the stack from `from` on. Their
// middles go on the stack from `to` on, at once if they're remembered, and otherwise when the batch
// that's returned is finished.
pub fn Store.recall(
  edit self,
  from: Size,
  to: Size,
  count: Size,
  generations: Int,
  level: ProofOnly<Int>,
) -> Batch {
  require to <= from, generations >= 0
  spec request = Request { blocks: blocks_at(old @stack, from, count), level, generations, to }
  proved require @is_sound(), from + 4 * count <= @stack.size, request.is_proper()

  // A future that's still being worked out mustn't be taken for one that's remembered.
  proved require @has_goals_above(level)
  claim @is_sound(), @pattern.level == old @pattern.level
  claim if succeeds {
    result.request == request
      and result.follows(old @goals.size, old @waiters.size)
      and @awaits(result)
      and @goals[..old @goals.size] == old @goals
      and @waiters[..old @waiters.size] == old @waiters
      and @stack.size == old @stack.size
      and every at in 0..@stack.size {
        if not to <= at < to + count { @stack[at] == (old @stack)[at] }
      }
  }

  @reserve(Room { futures: count })
  @reserve_stacks(count)
  marks = Marks { future: @futures.count, unfinished: @unfinished.size, waiter: @waiters.size }
  var done: Size = 0
  while done < count {
    // Each answer so far is right, or is waiting for one of the batch's futures.
    invariant @is_gathering(marks, request, @stack[to..to + done])
    invariant every at in 0..@stack.size {
      if not to <= at < to + done { @stack[at] == (old @stack)[at] }
    }

    size = min(count - done, group_size)
    prove every n in 0..size {
      joined_at(@stack, from + 4 * done + 4 * n) == request.blocks[done + n]
    } by {
      block.joined_alike(@stack, old @stack, from + 4 * (done + n))
    }

    @recall_group(from + 4 * done, to + done, size, u64(generations), marks, proof_only(request))
    done += size
  }

  Batch {
    size: @futures.count - marks.future,
    first_unfinished: marks.unfinished,
    first_waiter: marks.waiter,
    request: proof_only(request),
  }
}

// Where the batch that's being made starts, among the futures and on two of the stacks.
type Marks { future: Size, unfinished: Size, waiter: Size }

fn Store.recall_group(
  edit self,
  from: Size,
  to: Size,
  count: Size,
  generations: u64,
  marks: Marks,
  request: ProofOnly<Request>,
) {
  spec done = to - request.to
  proved require @is_sound(), count <= group_size, to <= from, from + 4 * count <= @stack.size
  proved require 0 <= request.to <= to,
    done + count <= request.blocks.size,
    generations == request.generations
  proved require every n in 0..count { joined_at(@stack, from + 4 * n) == request.blocks[done + n] }
  proved require @is_gathering(marks, request, @stack[request.to..to])
  claim @is_sound(),
    @stack.size == old @stack.size,
    @is_gathering(marks, request, @stack[request.to..to + count])
  claim @goals[..marks.unfinished] == (old @goals)[..marks.unfinished],
    @waiters[..marks.waiter] == (old @waiters)[..marks.waiter]
  claim every at in 0..@stack.size {
    if not to <= at < to + count { @stack[at] == (old @stack)[at] }
  }

  searches = prepare(@futures, @words, @hasher, @held[from..][..4 * count], generations)
  proof searches_are_for(self, searches, from, count)
  var middles = [empty; group_size]
  spec var answers = @stack[request.to..to] + blanks(searches.next(0, count))
  proof blanks_are_answered(
    request,
    @goals[marks.unfinished..],
    @waiters[marks.waiter..],
    @stack[request.to..to],
    @rule,
    searches.next(0, count),
  )
  for at in 0..searches.count {
    invariant @is_sound(),
      @is_gathering(marks, request, answers),
      answers.size == done + searches.next(at, count)
    invariant every n in 0..done { answers[n] == @stack[request.to + n] }
    invariant every n in 0..count {
      @legend.means(middles[n], if done + n < answers.size { answers[done + n] } else { :blank })
    }

    n = Int(searches.blocks[at])
    proof search_is_next(searches, @stack, from, count, at)
    middles[n] = @recall_one(
      @held_quadrants(from + 4 * n),
      searches.hashes[at],
      generations,
      to + n,
      marks,
      request,
      proof_only(answers),
    )
    spec answers = answers + [@legend.block(middles[n])]
    spec skipped = searches.next(at + 1, count) - n - 1
    proof blanks_are_answered(
      request,
      @goals[marks.unfinished..],
      @waiters[marks.waiter..],
      answers,
      @rule,
      skipped,
    )
    spec answers = answers + blanks(skipped)
  }

  @put(to, middles[..count])
}

// Returns a future's middle if it's remembered. Otherwise `position` of the stack will wait for it.
inline fn Store.recall_one(
  edit self,
  quadrants: Quadrants,
  hash: u32,
  generations: u64,
  position: Size,
  marks: Marks,
  request: ProofOnly<Request>,
  answers: ProofOnly<List<Block>>,
) -> Id {
  proved require @is_sound(),
    @is_gathering(marks, request, answers),
    generations == request.generations
  proved require answers.size < request.blocks.size, position == request.to + answers.size
  proved require @legend.names_parts(quadrants, request.blocks[answers.size]),
    request.blocks[answers.size] is not :blank
  claim @is_sound(),
    @legend.knows(result),
    @is_gathering(marks, request, answers + [@legend.block(result)])
  claim @goals[..marks.unfinished] == (old @goals)[..marks.unfinished],
    @waiters[..marks.waiter] == (old @waiters)[..marks.waiter]

  entry = @future_for(quadrants, hash, generations)
  proof future_is_gathered(old self, self, marks, request, answers, entry)
  spec found = self
  edit future = @words[@futures.start_of(entry)..][..future_words]
  unused_for = @now -% replace(edit future[future_last_used], @now)
  middle = Id(future[future_middle])
  proof future_is_touched(found, @words, entry)
  if entry < marks.future {
    @thrift.late_recalls += Int(unused_for > marks.future / 3)

    // A future from before this batch is finished, so its middle is the answer.
    proof one_is_remembered(
      request,
      @goals[marks.unfinished..],
      @waiters[marks.waiter..],
      answers,
      @rule,
      @legend.block(middle),
    )
    return middle
  }

  waiter = Waiter { at: u32(position), nth: u32(entry - marks.future) }
  proof one_is_awaited(
    request,
    @goals[marks.unfinished..],
    @waiters[marks.waiter..],
    answers,
    @rule,
    waiter,
  )
  @waiters.push(waiter)
  empty
}

// Returns the entry for a future, adding it as an unfinished one if it's new.
inline fn Store.future_for(edit self, quadrants: Quadrants, hash: u32, generations: u64) -> Int {
  spec goal = Goal { block: (old @legend).joined(quadrants), generations }
  proved require @is_sound(), @legend.names_parts(quadrants, goal.block)
  claim @is_sound(), @has_found(old self, goal, result)

  fresh = @futures.count
  entry = @futures.find_or_add(edit @words, hash, future => is_for(future, quadrants, generations))
  if entry == fresh {
    edit future = @words[@futures.start_of(entry)..][..future_words]
    put_quadrants(edit future, quadrants)
    put_pair(edit future[future_generations..], generations)
    future[future_middle] = u32(empty)
    @unfinished.push(u32(entry))
    @goals = proof_only(@goals + [goal])
    @memos = proof_only(@memos + [Memo { block: goal.block, generations, middle: :blank }])
    proof future_is_added(old self, self, quadrants, generations)
  } else {
    proof future_is_stored(self, entry)
  }

  entry
}

// Returns the quadrants of one of the blocks whose futures are in a batch.
pub inline fn Store.block_in(self, batch: Batch, n: Int) -> Quadrants {
  proved require @is_sound(), batch.is_last(@goals.size), 0 <= n < batch.size
  claim @legend.names_parts(result, @goals[@goals.size - batch.size + n].block)

  entry = @unfinished[batch.first_unfinished + n]
  quadrants_in(@words[@futures.start_of(entry)..])
}

// Takes the middles of a batch's futures off the top of the stack, and remembers them.
pub fn Store.finish(edit self, batch: Batch) {
  spec request = batch.request
  spec top = old @stack.size - batch.size
  proved require @is_sound(), @awaits(batch), request.to + request.blocks.size <= top
  proved require request.are_reached(@goals[@goals.size - batch.size..], @stack[top..], @rule)
  claim @is_sound(), @stack.size == top, batch.follows(@goals.size, @waiters.size)
  claim @goals == (old @goals)[..@goals.size], @waiters == (old @waiters)[..@waiters.size]
  claim request.is_met(@stack[request.to..request.to + request.blocks.size], @rule)
  claim every at in 0..top {
    if not request.to <= at < request.to + request.blocks.size { @stack[at] == (old @stack)[at] }
  }

  start = @held.size - batch.size
  spec (goals, middles) = (@goals[batch.first_unfinished..], @stack[start..])
  @remember(batch.first_unfinished, start, proof_only(request))

  spec end = request.to + request.blocks.size
  for at in batch.first_waiter..@waiters.size {
    invariant request.is_under_way(goals, @waiters[at..], @stack[request.to..end], @rule)
    invariant every place in 0..@stack.size {
      if not request.to <= place < end { @stack[place] == (old @stack)[place] }
    }

    waiter = @waiters[at]
    @put(waiter.at, [@held[start + waiter.nth]])
  }

  @waiters.truncate(batch.first_waiter)
  @keep_held(start)
}

// Remembers just the first so many of a batch's futures, whose middles are on top of the stack. The
// jump that they were for can't go on.
pub fn Store.salvage(edit self, batch: Batch, count: Size) {
  spec goals = (old self).goals_of(batch)
  proved require @is_sound(), @awaits(batch), count <= min(batch.size, @stack.size)
  proved require batch.request.are_reached(goals[..count], @stack[@stack.size - count..], @rule)
  claim @is_sound()

  @keep_unfinished(batch.first_unfinished + count)
  @remember(batch.first_unfinished, @held.size - count, batch.request)
}

// Gives the unfinished futures from `first` on the middles that are held from `start` on.
inline fn Store.remember(edit self, first: Size, start: Size, request: ProofOnly<Request>) {
  proved require @is_sound(), first <= @goals.size, start <= @stack.size
  proved require request.are_goals(@goals[first..]),
    request.are_reached(@goals[first..], @stack[start..], @rule)
  claim @is_sound(), @goals == (old @goals)[..first]

  count = @held.size - start
  @now +%= u32(count)
  @thrift.futures_added += count
  for n in 0..count {
    invariant @is_sound(), @are_settled(first, first + n)

    entry = @unfinished[first + n]
    spec before = self
    edit future = @words[@futures.start_of(entry)..][..future_words]
    future[future_middle] = u32(@held[start + n])
    future[future_last_used] = @now
    @memos =
      proof_only(@memos.with_item_at(entry, Memo { ..@memos[entry], middle: @stack[start + n] }))
    proof future_is_finished(before, self, first, first + n, @held[start + n])
  }

  @unfinished.truncate(first)
  @goals = proof_only(@goals[..first])
}

// Lets go of all that the last call held, and removes any futures that it left unfinished.
pub fn Store.clear_stacks(edit self) {
  proved require @is_sound()
  claim @is_sound(), @is_idle()

  @keep_unfinished(0)
  @waiters.clear()
  @keep_held(0)
}

// Removes all but the first so many of the unfinished futures.
inline fn Store.keep_unfinished(edit self, count: Size) {
  proved require @is_sound(), count <= @goals.size
  claim @is_sound(), @goals == (old @goals)[..count]

  // They're in the table's order, so the future that takes each one's place is a finished one.
  while @unfinished.size > count and @unfinished.last() is some(entry) {
    invariant @is_sound(), count <= @goals.size, @goals == (old @goals)[..@goals.size]

    spec before = self
    @futures.swap_remove(edit @words, entry, future => hash_of_future(@hasher, future))
    @unfinished.truncate(@unfinished.size - 1)
    @goals = proof_only(@goals[..@goals.size - 1])
    @memos = proof_only(swap_removed(@memos, entry))
    proof goal_is_dropped(before.memos, @rule, before.unfinished, before.goals)
  }
}

inline fn is_for(future: [u32], quadrants: Quadrants, generations: u64) -> Bool {
  claim if result {
    future.size >= 6
      and (every which in 0..4 { Id(future[which]) == quadrants[which] })
      and generations == future[future_generations] + id_count * Int(future[future_generations + 1])
  }

  are_same(quadrants_in(future), quadrants) and pair_in(future[future_generations..]) == generations
}

inline fn hash_of_future(hasher: Hasher, future: [u32]) -> u32 {
  hash_of(hasher, quadrants_in(future), pair_in(future[future_generations..]))
}
