// Keeps a store within its memory limit. It makes room by growing, if the limit allows and that
// would help, and otherwise by discarding. Either way, its words are divided among its tables
// again.

part of store

// A number of each kind of entry.
pub data Room { leaves: Int = 0, branches: Int = 0, futures: Int = 0 }

const bytes_per_leaf = 4 * (leaf_words + table.slots_per_entry)
const bytes_per_branch = 4 * (branch_words + table.slots_per_entry)
const bytes_per_future = 4 * (future_words + table.slots_per_entry)

// What a new store has room for, which is enough for a small pattern and a short jump.
const first_capacity = Room { leaves: 12, branches: 28, futures: 26 }

// The least limit is a promise to callers, so it isn't worked out from the sizes above. It was once
// 64 blocks of 62 bytes. `first_capacity` has to fit in what it leaves beside the stacks' share.
const min_memory_limit = 3968

expect first_capacity.bytes() <= min_memory_limit - min_memory_limit / stacks_divisor

// With no more than this, the entries can be numbered by u32s.
const max_numbered_bytes = bytes_per_branch * ((1 << 32) - 1)

fn Room.plus(self, other: Room) -> Room {
  Room {
    leaves: @leaves + other.leaves,
    branches: @branches + other.branches,
    futures: @futures + other.futures,
  }
}

fn Room.bytes(self) -> Int {
  @leaves * bytes_per_leaf + @branches * bytes_per_branch + @futures * bytes_per_future
}

// Each kind of entry gets this part of the free bytes even if it's been little used, so that a
// change in the work doesn't at once make the store lay itself out again.
const even_share_divisor = 32
const kinds_of_entry = 3

// Divides some bytes among the kinds of entry, mostly as this room is, but leaving none out.
fn Room.scaled_to(self, bytes: Int) -> Room {
  (whole, even_share) = (@bytes(), bytes / even_share_divisor)
  rest = bytes - kinds_of_entry * even_share
  Room {
    leaves: even_share / bytes_per_leaf + Int(i128(@leaves) * rest / whole),
    branches: even_share / bytes_per_branch + Int(i128(@branches) * rest / whole),
    futures: even_share / bytes_per_future + Int(i128(@futures) * rest / whole),
  }
}

// Larger batches are no faster.
const max_batch = 4096
const max_drafts = 1024

// The part of the limit that's set aside for the stacks, the drafts and the fingerprints.
const stacks_divisor = 16
const max_bytes_for_stacks = 8 << 20

fn Store.bytes_for_stacks(self) -> Int { min(@memory_limit / stacks_divisor, max_bytes_for_stacks) }

// Drafts of leaves get up to a quarter of those bytes.
fn Store.draft_limit(self) -> Size {
  (@bytes_for_stacks() / 4 / bytes_per_leaf).clamp(1, max_drafts)
}

// For each Waiter, the stacks may also have an unfinished future and the quadrants of nine blocks.
const held_per_waiter = 9 * 4
const stack_bytes_per_waiter = 8 + 4 + 4 * held_per_waiter

fn Store.waiter_limit(self) -> Int {
  others = @draft_limit() * bytes_per_leaf + @thrift.max_bytes(@memory_limit)
  max(@bytes_for_stacks() - others, 0) / stack_bytes_per_waiter
}

// Returns how many futures may be looked up together, leaving some of the stacks for lower levels.
pub inline fn Store.batch_limit(self) -> Size {
  ((@waiter_limit() - @waiters.size) / 2).clamp(1, max_batch)
}

// Call this before a batch is made. A list that grew by doubling could take twice its share, so
// once the stacks may be half full, they're given all of it.
inline fn Store.reserve_stacks(edit self, more_waiters: Size) {
  claim identical(self, old self)

  // Batches of one go on even beyond the waiters' limit, but there's at most one for each level.
  limit = @waiter_limit() + max_level
  if 2 * (@waiters.size + more_waiters + 1) <= limit { return }
  reserve_up_to(edit @waiters, limit)
  reserve_up_to(edit @unfinished, limit)
  reserve_up_to(edit @held, held_per_waiter * limit)
}

inline fn reserve_up_to<T>(edit list: List<T>, size: Int) {
  if list.size < size { list.reserve_exact(size - list.size) }
}

pub fn Store.raise_memory_limit(edit self, memory_limit: Int) {
  require memory_limit >= @memory_limit

  @memory_limit = memory_limit
}

// Makes sure that so many more entries can be added.
pub inline fn Store.reserve(edit self, more: Room) {
  proved require @is_sound()
  claim @is_sound(), @pattern.level == old @pattern.level

  fits = @leaves.count + more.leaves <= @leaves.capacity
    and @branches.count + more.branches <= @branches.capacity
    and @futures.count + more.futures <= @futures.capacity

  if not fits { @make_room(more) }
}

fn Store.used(self) -> Room {
  Room { leaves: @leaves.count, branches: @branches.count, futures: @futures.count }
}

fn Store.bytes(self) -> Int { 4 * @words.size }

// The next three say how full a store may be, from the first remedy to the last. Laying it out
// takes time for all of its entries, so each has to leave room for many more.

// A store that can grow stays half free, so it's seldom laid out.
fn roomy_size_for(entries: Room) -> Int { 2 * entries.bytes() }

// One that's over three quarters full discards, since just dividing the rest again would gain
// little.
fn Store.max_before_discarding(self) -> Int { @bytes() - @bytes() / 4 }

// With less than an eighth to work in even then, nearly all of the time would go on discarding. So
// the store is out of memory.
fn Store.max_in_use(self) -> Int { @bytes() - @bytes() / 8 }

fn Store.make_room(edit self, more: Room) {
  proved require @is_sound()
  claim @is_sound(), @pattern.level == old @pattern.level

  wanted = @used().plus(more)
  if roomy_size_for(wanted) > @bytes() and @bytes() < @max_bytes() { @grow_or_thin_out(more) }

  if @used().plus(more).bytes() > @max_before_discarding() {
    @discard(@max_in_use() - more.bytes())
  }

  fits = @used().plus(more).bytes() <= @max_in_use()
  needed = if fits { @used().plus(more) } else { @used() }
  @lay_out(needed.plus(wanted.scaled_to(@bytes() - needed.bytes())))
  if not fits { fail OutOfMemory { memory_limit: @memory_limit } }
}

// Leaves half of the store free, if the limit allows.
fn Store.grow_or_thin_out(edit self, more: Room) {
  proved require @is_sound()
  claim @is_sound(), @pattern.level == old @pattern.level

  if not @thrift.should_grow(@bytes()) and @may_discard_early { @discard(@bytes() - more.bytes()) }

  bytes = roomy_size_for(@used().plus(more))
  if bytes > @bytes() { @grow_to(bytes) }
}

fn Store.max_bytes(self) -> Int {
  min(@memory_limit - @bytes_for_stacks(), max_numbered_bytes) / 4 * 4
}

// Grows to at least this size, or to the limit. Each size is half of the next, up to the limit, so
// that even a move to a new allocation stays within it.
fn Store.grow_to(edit self, bytes: Int) {
  claim @words.size >= old @words.size, 4 * @words.size >= min(bytes, (old self).max_bytes())
  claim every at in 0..@words.size { @words[at] == ((old @words).get(at) else 0) }

  var size = @max_bytes() / 4
  while 4 * (size / 2) >= bytes { size /= 2 }
  @words.reserve_exact(size - @words.size)
  @words.grow_to(size, 0)
}

fn Store.lay_out(edit self, capacity: Room) {
  require @leaves.count <= capacity.leaves,
    @branches.count <= capacity.branches,
    @futures.count <= capacity.futures
  require capacity.bytes() <= @bytes(), capacity.leaves + capacity.branches <= id_count
  proved require @is_sound()
  claim @is_sound(), @pattern.level == old @pattern.level

  first_branch = leaf_words * capacity.leaves
  first_future = first_branch + branch_words * capacity.branches

  // In this order, neither table lands on the other before that has moved.
  futures_go_first = first_branch > @branches.start
  if futures_go_first {
    @futures.move_to(edit @words, first_future, capacity.futures)
  }

  proof table.entries_are_kept(@branches, old @words, @words)
  @branches.move_to(edit @words, first_branch, capacity.branches)
  @futures.move_to(edit @words, first_future, capacity.futures)
  @leaves.move_to(edit @words, 0, capacity.leaves)
  @index_tables()
}

fn Store.index_tables(edit self) {
  proved require @leaves.end() <= @futures.limit(),
    @branches.end() <= @futures.limit(),
    @futures.count <= @futures.capacity
  claim @futures.limit() <= min(@leaves.first_slot, min(@branches.first_slot, @futures.first_slot))
  claim @leaves.entries(@words) == (old @leaves).entries(old @words)
  claim @branches.entries(@words) == (old @branches).entries(old @words)
  claim @futures.entries(@words) == (old @futures).entries(old @words)

  leaf_slots = @first_slot()
  branch_slots = leaf_slots + table.slots_per_entry * @leaves.capacity
  future_slots = branch_slots + table.slots_per_entry * @branches.capacity
  @leaves.index(edit @words, leaf_slots, leaf => leaf[leaf_hash])
  @branches.index(edit @words, branch_slots, branch => hash_of(@hasher, quadrants_in(branch)))
  @futures.index(edit @words, future_slots, future => hash_of_future(@hasher, future))
}

fn Store.first_slot(self) -> Int { @futures.start_of(@futures.capacity) }
