// Keeps a store within its memory limit. It grows until it reaches the limit, and from then on it
// makes room by discarding the futures that were used least recently.

part of store

// A Block, one and a half Slots, a Tick and a mark.
const bytes_per_block = 48 + 12 + 1 + 1

const min_blocks = 64

// Time is measured in added blocks. A tick wraps around, and a very old future may then pass for a
// new one, which only means that it's kept for longer.
type Tick = u8

const ticks_to_fill = 16

// The blocks that will be kept. If a block is marked, then so are all of its parts.
type Marks { is_marked: List<Bool>, count: Int, max_count: Int }

pub fn Store.raise_memory_limit(edit self, memory_limit: Int) {
  require memory_limit >= @memory_limit

  @memory_limit = memory_limit
}

fn Store.max_blocks(self) -> Int { min(@memory_limit / bytes_per_block, Int(unknown)) }

fn Store.count_addition(edit self) {
  @added_this_tick += 1
  if @added_this_tick * ticks_to_fill >= @max_blocks() {
    @added_this_tick = 0
    @now +%= 1
  }
}

fn Store.make_room(edit self) {
  if @blocks.size < @max_blocks() { @grow() } else { @discard() }
}

// About doubles the store, by steps that end exactly at its limit.
fn Store.grow(edit self) {
  var size = @max_blocks()
  while size / 2 > max(@blocks.size, min_blocks) { size /= 2 }

  // The old table goes first, so that the two are never in memory together.
  @slots = []
  @blocks.reserve_exact(size - @blocks.size)
  @blocks.grow_to(size, :vacant)
  @last_used.reserve_exact(size - @last_used.size)
  @last_used.grow_to(size, 0)
  @slots = List.filled(size + size / 2, unused_slot)
  @fill_slots()
}

// Vacates blocks that aren't held. The others keep their ids.
fn Store.discard(edit self) {
  // With less than an eighth to work in, nearly all of the time would go on discarding.
  size = @blocks.size
  var marks = Marks { is_marked: List.filled(size, false), count: 1, max_count: size - size / 8 }
  marks.is_marked[Int(empty)] = true
  for id in @held {
    if not @mark(edit marks, id) { fail OutOfMemory { memory_limit: @memory_limit } }
  }

  // Half of what's left goes to remembered futures, and half to new blocks.
  marks.max_count = (marks.count + size) / 2
  @mark_recent_futures(edit marks)

  for at, edit block in @blocks {
    if not marks.is_marked[at] { block = :vacant }
    if edit block is :branch(branch) {
      branch.after_whole_reach = marks.if_kept(branch.after_whole_reach)
      branch.after_less = marks.if_kept(branch.after_less)
    }
  }

  @slots.fill(unused_slot)
  @fill_slots()
  @next_vacant = 0
}

// Marks blocks that have futures, along with those futures, until there's no room for more. The
// ones that were used most recently come first.
fn Store.mark_recent_futures(self, edit marks: Marks) {
  for age in 0..2 * ticks_to_fill {
    tick = @now -% Tick(age)
    for at, last_used in @last_used {
      if last_used != tick { continue }
      :branch(branch) = @blocks[at] else continue
      for future in [branch.after_whole_reach, branch.after_less] {
        if future == unknown { continue }
        if not (@mark(edit marks, Id(at)) and @mark(edit marks, future)) { return }
      }
    }
  }
}

// Marks a block after all of its parts, or returns false if there isn't room for them.
fn Store.mark(self, edit marks: Marks, id: Id) -> Bool {
  if marks.is_marked[Int(id)] { return true }
  if @blocks[Int(id)] is :branch(branch) {
    for quadrant in branch.quadrants {
      // allow(may-not-terminate): each call is one level down, and there are fewer than 70 levels.
      if not @mark(edit marks, quadrant) { return false }
    }
  }

  if marks.count >= marks.max_count { return false }
  marks.is_marked[Int(id)] = true
  marks.count += 1
  true
}

fn Marks.if_kept(self, future: Id) -> Id {
  if future != unknown and @is_marked[Int(future)] { future } else { unknown }
}
