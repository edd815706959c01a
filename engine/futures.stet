// The futures that are remembered. Each is found by the quadrants of the block that it's for, so
// that block, which mostly overlaps others, needn't be stored.

part of store

// Counts the futures that have been added. It wraps around, and a very old future may then pass for
// a new one, which only means that it's kept for longer.
type Time = u32

// A future's words are a block's quadrants, two for a number of generations, the id of the block's
// middle half after that long, and the Time at which it was last used.
const future_generations = 4
const future_middle = 6
const future_last_used = 7
const future_words = 8

// No jump is this long, so a future that has it is never found.
const abandoned = u64.max_value()

// A position of the stack that will get the middle of its batch's nth future.
type Waiter { at: u32, nth: u32 }

// Some futures that are in the table but haven't been worked out. They're all different. Batches
// are finished in reverse order.
pub type Batch { pub readonly size: Size, first_unfinished: Size, first_waiter: Size }

// Looks up the futures of `count` blocks, whose quadrants are on the stack from `from` on. Their
// middles go on the stack from `to` on, at once if they're remembered, and otherwise when the batch
// that's returned is finished.
pub fn Store.recall(edit self, from: Size, to: Size, count: Size, generations: Int) -> Batch {
  require to <= from, generations >= 0

  @reserve(Room { futures: count })
  @reserve_stacks(count)
  (first, first_unfinished, first_waiter) = (@futures.count, @unfinished.size, @waiters.size)
  for done in 0..count by group_size {
    @recall_group(
      from + 4 * done,
      to + done,
      min(count - done, group_size),
      u64(generations),
      first,
    )
  }

  Batch { size: @futures.count - first, first_unfinished, first_waiter }
}

// The futures from `first` on belong to the batch that's being made.
fn Store.recall_group(edit self, from: Size, to: Size, count: Size, generations: u64, first: Size) {
  blocks = @held[from..][..4 * count]
  searches = prepare(@futures, @words, blocks, generations)
  var middles = [empty; group_size]
  for at in 0..searches.count {
    n = Int(searches.blocks[at])
    (quadrants, fresh) = (nth_quadrants(blocks, n), @futures.count)
    entry = @futures.find_or_add(edit @words, searches.hashes[at], future => {
      is_for(future, quadrants, generations)
    })

    edit future = @words[@futures.start_of(entry)..][..future_words]
    unused_for = @now -% replace(edit future[future_last_used], @now)
    if entry < first {
      @thrift.late_recalls += Int(unused_for > first / 3)
      middles[n] = Id(future[future_middle])
      continue
    }

    @waiters.push(Waiter { at: u32(to + n), nth: u32(entry - first) })
    if entry == fresh {
      @unfinished.push(u32(entry))
      put_quadrants(edit future, quadrants)
      put_pair(edit future[future_generations..], generations)
      future[future_middle] = u32(empty)
    }
  }

  @held[to..][..count].copy_from(middles[..count])
}

// Returns the quadrants of one of the blocks whose futures are in a batch.
pub inline fn Store.block_in(self, batch: Batch, n: Int) -> Quadrants {
  quadrants_in(@words[@futures.start_of(@unfinished[batch.first_unfinished + n])..])
}

// Takes the middles of a batch's futures off the top of the stack, and remembers them.
pub fn Store.finish(edit self, batch: Batch) {
  (first, start) = (batch.first_unfinished, @held.size - batch.size)
  @now +%= u32(batch.size)
  @thrift.futures_added += batch.size
  for n, middle in @held[start..] {
    edit future = @words[@futures.start_of(@unfinished[first + n])..][..future_words]
    future[future_middle] = u32(middle)
    future[future_last_used] = @now
  }

  for waiter in @waiters[batch.first_waiter..] { @held[waiter.at] = @held[start + waiter.nth] }

  @unfinished.truncate(first)
  @waiters.truncate(batch.first_waiter)
  @held.truncate(start)
}

// Lets go of all that the last call held, and of any batches that it left unfinished.
pub fn Store.release_all(edit self) {
  for entry in @unfinished {
    put_pair(edit @words[@futures.start_of(entry) + future_generations..], abandoned)
  }

  @unfinished.clear()
  @waiters.clear()
  @held.clear()
}

inline fn is_for(future: [u32], quadrants: Quadrants, generations: u64) -> Bool {
  are_same(quadrants_in(future), quadrants) and pair_in(future[future_generations..]) == generations
}

inline fn hash_of_future(future: [u32]) -> u32 {
  hash_of(quadrants_in(future), pair_in(future[future_generations..]))
}
