import sim
import ../tests/samples
import ../geometry { Cell, Run }
import ./builder { Builder }
import ./jumping { Job }
import ./from_runs
import ./tree

fn numbered_tile(number: Int) -> Tile {
  var tile = empty_tile
  tile[number % 32] = u32(number / 32 + 1)
  tile
}

fn Store.numbered_leaf(edit self, number: Int) -> Id {
  @reserve(Room { leaves: 1 })
  @leaf(numbered_tile(number))
}

// Holds the block of the next level that has this leaf in each quadrant.
fn Store.hold_four_of(edit self, number: Int) {
  start = @held.size
  leaf = @numbered_leaf(number)
  @held.extend([leaf; 4])
  @join_held(start, tile_level + 1)
}

// Looks up a future of the first block that's held, for a new position at the top of the stack.
fn Store.recall_first(edit self, generations: Int) -> Batch {
  top = @held.size
  @held.extend(@quadrants(@held[0]))
  batch = @recall(top, top, 1, generations, proof_only(tile_level + 1))
  @held.truncate(top + 1)
  batch
}

// Makes up a future for the first block that's held, and keeps nothing else of it.
fn Store.invent_future(edit self, generations: Int, number: Int) {
  batch = @recall_first(generations)
  leaf = @numbered_leaf(number)
  @held.push(leaf)
  @finish(batch)
  @held.truncate(1)
}

fn Store.recalled_tile(edit self, generations: Int) -> Tile? {
  batch = @recall_first(generations)
  id = @held.pop() else panic("the future has a position")
  if batch.size == 0 { @tile(id) } else { none }
}

test "blocks with no live cells are all the same block" {
  var store = Store.new(Rule.life(), 1 << 20)
  expect store.leaf(empty_tile) == empty and store.join(empty_quadrants, 9) == empty
  expect store.tile(empty) == empty_tile and store.quadrants(empty) == empty_quadrants
  expect store.population(empty, each(tile_level, 9)).number() == 0
}

test "equal blocks are stored once, however much the store grows" {
  var store = Store.new(Rule.life(), 1 << 20)
  leaves = List.filled_by(1000, n => store.numbered_leaf(n))
  branches = leaves.map(leaf => {
    store.reserve(Room { branches: 1 })
    store.join([leaf, empty, leaves[0], leaf], tile_level + 1)
  })

  expect Set.of(leaves + branches).size == 2000
  store.reserve(Room { branches: 1 })
  for n, leaf in leaves {
    expect store.numbered_leaf(n) == leaf and store.tile(leaf) == numbered_tile(n)
    expect store.join([leaf, empty, leaves[0], leaf], tile_level + 1) == branches[n]
    expect store.quadrants(branches[n]) == [leaf, empty, leaves[0], leaf]
  }
}

test "a solid block's population is exact until it's too large" {
  var store = Store.new(Rule.life(), 1 << 20), block = store.leaf([0xffff_ffff; 32])
  for level in tile_level..70 {
    expect store.population(block, level).number() == 4.checked_pow(level)
    store.reserve(Room { branches: 1 })
    block = store.join([block; 4], level + 1)
  }
}

test "a store stays within its limit, and keeps what's held, whichever entries fill it" {
  memory_limit = each(4000, 10_000, 99_999)
  var store = Store.new(Rule.life(), memory_limit)
  store.hold_four_of(0)
  for n in 1..9000 {
    match n / 3000 {
      0 => _ = store.numbered_leaf(n)
      1 => store.invent_future(n, 1)
      else => store.hold_four_of(n)
    }

    store.held.truncate(1)
    expect 4 * store.words.size + store.bytes_for_stacks() <= memory_limit
  }

  store.hold_four_of(0)
  expect store.held[0] == store.held[1]
  expect store.tile(store.quadrants(store.held[0])[se]) == numbered_tile(0)
  expect memory_limit - 100 <= 4 * store.words.size + store.bytes_for_stacks()
}

test "a future that keeps being recalled is kept, and one that isn't is discarded" {
  var store = Store.new(Rule.life(), 10_000)
  store.hold_four_of(0)
  (busy, idle) = each((1, 2), (2, 1))
  for generations in [1, 2] { store.invent_future(generations, generations) }
  for n in 3..1000 {
    store.invent_future(n, n)
    expect store.recalled_tile(busy) == numbered_tile(busy)
  }

  expect store.recalled_tile(idle) is none
}

test "a batch has each block once, and outlasts any amount of discarding" {
  var store = Store.new(Rule.life(), 10_000)
  store.hold_four_of(0)
  for n in 1..20 { store.invent_future(n, n) }
  store.reserve(Room { leaves: 2 })
  (a, b) = (store.numbered_leaf(1), store.numbered_leaf(2))
  for id in [a, empty, b, a] { store.held.extend([id; 4]) }
  batch = store.recall(1, 1, 4, 8, proof_only(tile_level + 1))
  store.held.truncate(5)
  for n in 3..1000 { _ = store.numbered_leaf(n) }

  expect batch.size == 2
  for n in 0..2 { store.held.push(store.block_in(batch, n)[se]) }
  store.finish(batch)
  expect store.held[1..].map(id => store.tile(id))
    == [numbered_tile(1), empty_tile, numbered_tile(2), numbered_tile(1)]
}

test "a future that was never finished isn't recalled" {
  var store = Store.new(Rule.life(), 10_000)
  store.hold_four_of(0)
  _ = store.recall_first(8)
  store.clear_stacks()
  store.hold_four_of(0)
  expect store.recalled_tile(8) is none
}

// Returns a store with a large limit, which starts to weigh up growing while it's still small.
fn thrifty_store() -> Store {
  var store = Store.new(Rule.life(), 1 << 30)
  store.thrift = Thrift.new(min_bytes: 20_000)
  store.hold_four_of(0)
  store
}

test "a store whose futures are never needed again stays small, unless it has to keep them all" {
  var store = thrifty_store()
  store.may_discard_early = each(false, true)
  for n in 1..5000 { store.invent_future(n, n) }
  expect (store.bytes() < 40_000) == store.may_discard_early
  expect (store.recalled_tile(1) == numbered_tile(1)) != store.may_discard_early
}

test "a store that recalls its old futures grows, and loses none" {
  var store = thrifty_store()
  for n in 2..5000 {
    store.invent_future(n, n)
    if n >= 4 { expect store.recalled_tile(n / 2) == numbered_tile(n / 2) }
  }
}

test "a store that keeps making the blocks that it has discarded grows until it holds them" {
  var store = thrifty_store(), added = 0
  for _ in 0..20 {
    added = 0
    for n in 1..2000 {
      store.hold_four_of(n)
      batch = store.recall_last()
      added += batch.size
      if batch.size > 0 {
        store.held.push(store.held[1])
        store.finish(batch)
      }

      store.held.truncate(1)
    }
  }

  expect added == 0
}

// Looks up a future of a block that's made of four of the last one that's held.
fn Store.recall_last(edit self) -> Batch {
  top = @held.size
  @held.extend([@held[top - 1]; 4])
  batch = @recall(top, top, 1, 1, proof_only(tile_level + 1))
  @held.truncate(top + 1)
  batch
}

// Returns how many items a list has room for, by filling it until it has to grow.
fn room_in<T: Copy + Owned>(edit list: List<T>, filler: T) -> Int {
  while sim.bytes_allocated(() => list.push(filler)) == 0 {}
  list.size - 1
}

// Returns what the allocator has given to a store's lists, which never shrink. It spoils the store.
fn Store.bytes_in_lists(edit self) -> Int {
  4 * room_in(edit @words, 0)
    + 4 * room_in(edit @held, empty)
    + 4 * room_in(edit @unfinished, 0)
    + 8 * room_in(edit @waiters, Waiter { at: 0, nth: 0 })
    + 4 * leaf_words * room_in(edit @drafts, Draft {})
}

// README.md gives this figure.
const allowed_excess = 11 << 10

test "a pattern that's been built leaves no stack behind, however many blocks it took" {
  lines = List.filled_by(5000, y => Run { y: 40 * y, left: 0, right: 99 })
  var store = from_runs.store_of(lines, Builder.new(Rule.life(), 20_000, ""))
  expect store.bytes_in_lists() <= 20_000
}

test "a real jump's tables, stacks, drafts and fingerprints are within the limit together" {
  set_time_limit(120s)
  (memory_limit, rule, width, generations) = each(
    (4000, "B3/S23", 3, 1 << 10),
    (20_000, "B3/S23", 30, 1 << 62),
    (100_000, "B3/S23", 200, 1000),
    (150_000, "B2/S", 20, 1 << 62),
    (300_000, "B36/S23", 300, 300),
    (600_000, "B1357/S02468", 300, (1 << 62) - 1),
    (1_000_000, "B3/S23", 600, 1 << 40),
    (1_450_000, "B3/S23", 700, 200),
    (3_200_000, "B3/S23", 1000, 1 << 40),
  )

  var store = store_with(Rule.parse(rule), samples.soup(1, width), memory_limit)
  var paused: Job? = none
  _ = jumping.jump(edit store, edit paused, generations, 30_000) catch _ { store.pattern }

  // Whatever the jump came to, the tables may go on to take all that they're allowed.
  store.grow_to(store.max_bytes())
  bytes = store.bytes_in_lists() + store.thrift.max_bytes(memory_limit)
  expect memory_limit - memory_limit / 16 <= bytes <= memory_limit + allowed_excess
}

// The rest is for other modules' tests, which can't see inside a store.

pub fn store_with(rule: Rule, cells: [Cell], memory_limit: Int) -> Store {
  var store = Store.new(rule, memory_limit)
  store.pattern = tree.with_cells(edit store, cells)
  store
}

// A store's time is the number of futures that it has worked out.
pub fn work_done(store: Store) -> Int { store.now }

pub fn have_same_tables(store: Store, other: Store) -> Bool {
  store.words == other.words and store.used() == other.used()
}

pub fn leaf_slots(store: Store) -> List<Int> { slots_of(store, store.leaves) }

pub fn branch_slots(store: Store) -> List<Int> { slots_of(store, store.branches) }

// Returns the number of the entry in each of a table's slots, or 0 if it's unused.
fn slots_of<width>(store: Store, entries: Table<width>) -> List<Int> {
  store.words[entries.first_slot..][..table.slots_per_entry * entries.capacity].map(
    slot => Int(slot) % (1 << entries.capacity.bit_width())
  )
}

// Expects each future to have one slot, and to be found by a search.
pub fn check_future_slots(edit store: Store) {
  slots = store.words[store.futures.first_slot..][..table.slots_per_entry * store.futures.capacity]
  expect slots.count(slot => slot != 0) == store.futures.count - 1
  for entry in 1..store.futures.count {
    wanted = copy store.words[store.futures.start_of(entry)..][..future_words]
    found = store.futures.find_or_add(
      edit store.words,
      hash_of_future(store.hasher, wanted),
      f => f == wanted,
    )
    expect found == entry
  }
}
