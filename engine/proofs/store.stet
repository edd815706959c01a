// Why a store stays sound as its words change.

part of store

pub proof fn empty_is_blank(legend: Legend) {
  require legend.is_proper()
  claim legend.means(empty, :blank), legend.leaves.size >= 1, legend.branches.size >= 1
  claim legend.leaves[0] is :blank, legend.branches[0] is :blank
}

pub proof fn held_are_known(store: Store, start: Int, count: Int) {
  require store.is_sound(), 0 <= start, start + count <= store.stack.size
  claim every at in start..start + count { store.legend.means(store.held[at], store.stack[at]) }
}

proof fn branch_is_stored(store: Store, id: Id) {
  require store.is_sound(), store.legend.knows(id), store.legend.block(id) is not :tile(_)

  (words, start) = (store.words, store.branches.start + branch_words * Int(id))
  claim start + branch_words <= store.branches.end()
  claim store.legend.spells(
    Id(words[start]),
    Id(words[start + 1]),
    Id(words[start + 2]),
    Id(words[start + 3]),
    store.legend.block(id),
  )
}

proof fn leaf_is_stored(store: Store, id: Id) {
  require store.is_sound(),
    store.legend.knows(id),
    store.legend.block(id) is not :branch(_, _, _, _, _)

  entry = if id == empty { 0 } else { id_count - Int(id) }
  claim entry < store.leaves.count
  claim store.legend.block(id)
    == tiled(store.words[leaf_words * entry..leaf_words * entry + tile_width])
}

// Adding a block doesn't disturb what was stored.
proof fn survives_addition(store: Store, legend: Legend) {
  require store.is_sound(), legend.extends(store.legend)

  (branches, futures) = (store.branches.entries(store.words), store.futures.entries(store.words))
  claim legend.has_futures(futures, store.memos),
    legend.names(store.held, store.stack),
    legend.names_tree(store.pattern, store.cells)
  claim every entry in 0..branches.size {
    legend.is_branch(branches[entry], entry, store.legend.branches[entry])
  }
}

// Says that a table is as it was, but for one more entry.
spec fn has_grown<width>(table: Table<width>, earlier: Table<width>) -> Bool {
  table.count == earlier.count + 1
    and table.count <= table.capacity
    and table.capacity == earlier.capacity
    and table.start == earlier.start
    and table.first_slot == earlier.first_slot
}

// Says that of the tables' words, only those from `start` to `end` may have changed.
spec fn Store.differs_within(self, words: [u32], start: Int, end: Int) -> Bool {
  words.size == @words.size and every at in 0..min(@futures.limit(), words.size) {
    if not start <= at < end { words[at] == @words[at] }
  }
}

proof fn branch_is_added(earlier: Store, store: Store, quadrants: Quadrants) {
  whole = earlier.legend.joined(quadrants)
  (entry, start) = (earlier.branches.count, earlier.branches.end())

  require earlier.is_sound(), earlier.legend.names_parts(quadrants, whole), whole is not :blank
  require identical(store, Store {
    ..earlier,
    words: store.words,
    branches: store.branches,
    legend: store.legend,
  })

  require has_grown(store.branches, earlier.branches),
    earlier.differs_within(store.words, start, start + branch_words)
  require every which in 0..4 { store.words[start + which] == u32(quadrants[which]) }
  require store.legend == Legend { ..earlier.legend, branches: earlier.legend.branches + [whole] }

  claim store.is_sound(), store.legend.extends(earlier.legend), store.legend.means(Id(entry), whole)

  survives_addition(earlier, store.legend)
  table.entry_is_written(earlier.branches, earlier.words, store.branches, store.words, entry)
}

proof fn leaf_is_added(earlier: Store, store: Store, rows: [u32]) {
  (entry, start) = (earlier.leaves.count, earlier.leaves.end())

  require earlier.is_sound(), tiled(rows) is not :blank
  require identical(store, Store {
    ..earlier,
    words: store.words,
    leaves: store.leaves,
    legend: store.legend,
  })

  require has_grown(store.leaves, earlier.leaves),
    earlier.differs_within(store.words, start, start + leaf_words)
  require store.words[start..start + tile_width] == rows
  require store.legend == Legend { ..earlier.legend, leaves: earlier.legend.leaves + [tiled(rows)] }

  claim store.is_sound(),
    store.legend.extends(earlier.legend),
    store.legend.means(Id(id_count - entry), tiled(rows))

  survives_addition(earlier, store.legend)
  table.entry_is_written(earlier.leaves, earlier.words, store.leaves, store.words, entry)
}

// Returns which block of the group is searched for next, or the group's size after the last.
spec fn Searches.next(self, at: Int, size: Int) -> Int {
  if 0 <= at < min(@count, group_size) { Int(@blocks[at]) } else { size }
}

spec fn is_empty_at(ids: [Id], n: Int) -> Bool {
  opaque

  0 <= 4 * n <= ids.size - 4
    and ids[4 * n] == empty
    and ids[4 * n + 1] == empty
    and ids[4 * n + 2] == empty
    and ids[4 * n + 3] == empty
}

// Says that these are all of the first `size` blocks that aren't empty, in order.
spec fn Searches.are_in(self, ids: [Id], size: Int) -> Bool {
  @count <= size <= group_size
    and (every n in 0..@next(0, size) { is_empty_at(ids, n) })
    and every at in 0..@count {
      @blocks[at] < @next(at + 1, size) <= size
        and not is_empty_at(ids, @blocks[at])
        and every n in @blocks[at] + 1..@next(at + 1, size) { is_empty_at(ids, n) }
    }
}

// The same, in terms of the stack.
spec fn Searches.are_for(self, stack: [Block], from: Int, size: Int) -> Bool {
  opaque

  @count <= size <= group_size and every at in 0..@count { @step_is_right(stack, from, size, at) }
}

spec fn Searches.step_is_right(self, stack: [Block], from: Int, size: Int, at: Int) -> Bool {
  (found, next) = (@next(at, size), @next(at + 1, size))
  found < next <= size
    and joined_at(stack, from + 4 * found) is not :blank
    and every n in found + 1..next { joined_at(stack, from + 4 * n) is :blank }
}

proof fn search_is_next(searches: Searches, stack: [Block], from: Int, size: Int, at: Int) {
  require searches.are_for(stack, from, size), 0 <= at < searches.count
  claim searches.count <= group_size, searches.step_is_right(stack, from, size, at)
}

proof fn searches_are_for(store: Store, searches: Searches, from: Int, size: Int) {
  require store.is_sound(), 0 <= from, 0 <= size, from + 4 * size <= store.held.size

  ids = store.held[from..][..4 * size]

  require searches.are_in(ids, size)

  claim searches.are_for(store.stack, from, size)
  claim every n in 0..searches.next(0, size) { joined_at(store.stack, from + 4 * n) is :blank }

  prove every n in 0..size {
    is_empty_at(ids, n) == (joined_at(store.stack, from + 4 * n) is :blank)
  }
}

pub proof fn stepped_alike(
  middle: Block,
  tiles: [Block],
  others: [Block],
  at: Int,
  width: Int,
  rule: Rule,
  generations: Int,
) {
  end = at + if width == 2 { 4 } else { 9 }

  require is_stepped(middle, tiles, at, width, rule, generations),
    0 <= at,
    end <= min(tiles.size, others.size)
  require every place in at..end { tiles[place] == others[place] }

  claim is_stepped(middle, others, at, width, rule, generations)
}

proof fn empty_nine_stays_empty(store: Store, at: Int, generations: Int) {
  require store.has_squares(at, 1, 3),
    generations >= 0,
    every place in at..at + 9 { store.held[place] == empty }
  claim is_stepped(tiled(empty_tile), store.stack, at, 3, store.rule, generations)

  held_are_known(store, at, 9)
  tile.between_blanks()
  block.blank_stays_blank(store.rule, tile_level + 1, generations)
}

pub proof fn parts_are_named(legend: Legend, ids: Quadrants, whole: Block, level: Int) {
  require legend.names_parts(ids, whole), whole.fits(level), level > tile_level
  claim legend.has_parts(ids, whole, level)
}

pub proof fn pattern_is_named(store: Store) {
  require store.is_sound()
  claim store.legend.has_parts(store.pattern.quadrants, store.cells, store.pattern.level)
  claim store.legend.names_parts(store.pattern.quadrants, store.cells)
}
