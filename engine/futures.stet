// The futures that are remembered. Each is found by the quadrants of the block that it's for, so
// that block, which mostly overlaps others, needn't be stored.

part of store

// Counts the futures that have been added. It wraps around, and a very old future may then pass for
// a new one, which only means that it's kept for longer.
type Time = u32

// A future's words are a block's quadrants, two for a number of generations, the id of the block's
// middle half after that long, and the Time at which it was last used.
const future_generations = 4
const future_middle = 6
const future_last_used = 7
const future_words = 8

pub fn Store.recall(edit self, quadrants: Quadrants, generations: Int) -> Id? {
  if is_empty(quadrants) { return empty }
  entry = try @futures.find(@words, hash_of(quadrants, u64(generations)), future => {
    is_for(future, quadrants, u64(generations))
  })

  edit future = @words[@futures.start_of(entry)..][..future_words]
  future[future_last_used] = @now
  Id(future[future_middle])
}

pub fn Store.remember(edit self, quadrants: Quadrants, generations: Int, middle: Id) {
  @now +%= 1
  entry = @futures.find_or_add(edit @words, hash_of(quadrants, u64(generations)), _ => false)
  edit future = @words[@futures.start_of(entry)..][..future_words]
  put_quadrants(edit future, quadrants)
  put_pair(edit future[future_generations..], u64(generations))
  future[future_middle] = u32(middle)
  future[future_last_used] = @now
}

inline fn is_for(future: [u32], quadrants: Quadrants, generations: u64) -> Bool {
  are_same(quadrants_in(future), quadrants) and pair_in(future[future_generations..]) == generations
}

inline fn hash_of_future(future: [u32]) -> u32 {
  hash_of(quadrants_in(future), pair_in(future[future_generations..]))
}
