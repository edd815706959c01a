// Why a store stays sound as its words change.

part of store

pub proof fn empty_is_blank(legend: Legend) {
  require legend.is_proper()
  claim legend.means(empty, :blank), legend.leaves.size >= 1, legend.branches.size >= 1
  claim legend.leaves[0] is :blank, legend.branches[0] is :blank
}

// An id's range tells what kind of block it is.
pub proof fn kind_of(legend: Legend, id: Id) {
  require legend.is_proper(), legend.knows(id)

  block = legend.block(id)
  claim (block is :blank) == (id == empty)
  claim (block is :branch(_, _, _, _, _)) == (1 <= Int(id) < legend.branches.size)
  claim if block is not :tile(_) {
    Int(id) < legend.branches.size and block == legend.branches[Int(id)]
  }

  claim if block is :tile(_) {
    id_count - Int(id) < legend.leaves.size and block == legend.leaves[id_count - Int(id)]
  }

  unfold legend.is_proper()
  unfold legend.knows(id)
  unfold legend.block(id)
}

pub proof fn spelled_blank(legend: Legend, a: Id, b: Id, c: Id, d: Id, whole: Block) {
  require legend.is_proper(), legend.spells(a, b, c, d, whole)
  claim (whole is :blank) == (a == empty and b == empty and c == empty and d == empty)

  block.parts_of_joined(legend.block(a), legend.block(b), legend.block(c), legend.block(d))
  kind_of(legend, a)
  kind_of(legend, b)
  kind_of(legend, c)
  kind_of(legend, d)
}

proof fn tables_are_kept(store: Store, words: [u32]) {
  require store.is_laid_out(), store.futures.limit() <= words.size
  require every at in 0..store.futures.limit() { words[at] == store.words[at] }
  claim store.leaves.entries(words) == store.leaves.entries(store.words)
  claim store.branches.entries(words) == store.branches.entries(store.words)
  claim store.futures.entries(words) == store.futures.entries(store.words)

  table.entries_are_kept(store.leaves, store.words, words)
  table.entries_are_kept(store.branches, store.words, words)
  table.entries_are_kept(store.futures, store.words, words)
}

proof fn starts_sound(store: Store) {
  require store.words.size >= first_words, every word in store.words { word == 0 }
  require store.leaves.start == 0,
    store.branches.start == leaf_words,
    store.futures.start == leaf_words + branch_words
  require store.leaves.count == 1, store.branches.count == 1, store.futures.count == 1
  require store.leaves.capacity == 1, store.branches.capacity == 1, store.futures.capacity == 1
  require store.leaves.first_slot == first_words,
    store.branches.first_slot == first_words,
    store.futures.first_slot == first_words
  require store.legend.leaves == [Block.blank],
    store.legend.branches == [Block.blank],
    store.memos == [first_memo()]
  require store.held.size == 0,
    store.stack.size == 0,
    store.unfinished.size == 0,
    store.goals.size == 0
  require store.pattern == empty_tree, store.cells is :blank
  claim store.is_sound()

  prove store.legend.is_proper()

  empty_is_blank(store.legend)
  block.parts_of_joined(:blank, :blank, :blank, :blank)
  block.blank_fits(tile_level + 1)
  table.entry_of(store.leaves, store.words, 0)
  table.entry_of(store.branches, store.words, 0)
  table.entry_of(store.futures, store.words, 0)
  prove is_leaf(store.words[0..leaf_words], :blank)
  prove store.legend.is_branch(store.branches.entries(store.words)[0], 0, :blank)
  prove store.legend.is_memo(store.futures.entries(store.words)[0], first_memo())
}

pub proof fn held_is_known(store: Store, at: Int) {
  require store.is_sound(), 0 <= at < store.held.size
  claim store.legend.means(store.held[at], store.stack[at])

  unfold store.legend.names(store.held, store.stack)
}

proof fn branch_is_known(legend: Legend, entry: Int) {
  require legend.is_proper(), 0 <= entry < min(legend.branches.size, id_count)
  claim legend.knows(Id(entry)), legend.block(Id(entry)) is not :tile(_)
}

proof fn branch_is_stored(store: Store, id: Id) {
  require store.is_sound(), store.legend.knows(id), store.legend.block(id) is not :tile(_)

  (words, start) = (store.words, store.branches.start + branch_words * Int(id))
  claim start + branch_words <= store.branches.end()
  claim store.legend.spells(
    Id(words[start]),
    Id(words[start + 1]),
    Id(words[start + 2]),
    Id(words[start + 3]),
    store.legend.block(id),
  )

  kind_of(store.legend, id)
  entries = store.branches.entries(words)
  table.entry_of(store.branches, words, Int(id))
  unfold store.legend.has_branches(entries)
  unfold store.legend.is_branch(entries[Int(id)], Int(id), store.legend.block(id))
}

proof fn leaf_is_stored(store: Store, id: Id) {
  require store.is_sound(),
    store.legend.knows(id),
    store.legend.block(id) is not :branch(_, _, _, _, _)

  entry = if id == empty { 0 } else { id_count - Int(id) }
  claim entry < store.leaves.count
  claim store.legend.block(id)
    == tiled(store.words[leaf_words * entry..leaf_words * entry + tile_width])

  kind_of(store.legend, id)
  empty_is_blank(store.legend)
  entries = store.leaves.entries(store.words)
  table.entry_of(store.leaves, store.words, entry)
  unfold store.legend.has_leaves(entries)
  unfold is_leaf(entries[entry], store.legend.block(id))
  prove entries[entry][..tile_width]
    == store.words[leaf_words * entry..leaf_words * entry + tile_width]
}

// Adding a block doesn't disturb what was stored.
proof fn survives_addition(store: Store, legend: Legend) {
  require store.is_sound(), legend.extends(store.legend)

  (branches, futures) = (store.branches.entries(store.words), store.futures.entries(store.words))
  claim legend.has_futures(futures, store.memos),
    legend.names(store.held, store.stack),
    legend.names_tree(store.pattern, store.cells)
  claim every entry in 0..branches.size {
    legend.is_branch(branches[entry], entry, store.legend.branches[entry])
  }

  unfold store.legend.has_branches(branches)
  unfold store.legend.has_futures(futures, store.memos)
  prove every entry in 0..branches.size {
    legend.is_branch(branches[entry], entry, store.legend.branches[entry])
  } by {
    branch_survives(store.legend, legend, branches[entry], entry, store.legend.branches[entry])
  }

  prove every entry in 0..futures.size { legend.is_memo(futures[entry], store.memos[entry]) } by {
    memo_survives(store.legend, legend, futures[entry], store.memos[entry])
  }

  unfold legend.extends(store.legend)
  unfold store.legend.names(store.held, store.stack)
  unfold store.legend.names_tree(store.pattern, store.cells)
}

proof fn branch_survives(earlier: Legend, legend: Legend, words: [u32], entry: Int, block: Block) {
  require legend.extends(earlier), earlier.is_branch(words, entry, block)
  claim legend.is_branch(words, entry, block)
}

proof fn memo_survives(earlier: Legend, legend: Legend, words: [u32], memo: Memo) {
  require legend.extends(earlier), earlier.is_memo(words, memo)
  claim legend.is_memo(words, memo)
}

proof fn legend_gains_branch(earlier: Legend, block: Block) {
  require earlier.is_proper(),
    earlier.leaves.size + earlier.branches.size < id_count,
    block is :branch(_, _, _, _, _)

  legend = Legend { ..earlier, branches: earlier.branches + [block] }
  claim legend.is_proper(), legend.extends(earlier), legend.means(Id(earlier.branches.size), block)

  unfold earlier.is_proper()
  prove every id: Id {
    if earlier.knows(id) { legend.means(id, earlier.block(id)) }
  } by {
    unfold earlier.knows(id)
    unfold earlier.block(id)
    unfold legend.knows(id)
    unfold legend.block(id)
  }
}

proof fn legend_gains_leaf(earlier: Legend, block: Block) {
  require earlier.is_proper(),
    1 <= earlier.leaves.size,
    earlier.leaves.size + earlier.branches.size < id_count,
    block is :tile(_)

  legend = Legend { ..earlier, leaves: earlier.leaves + [block] }
  claim legend.is_proper(),
    legend.extends(earlier),
    legend.means(Id(id_count - earlier.leaves.size), block)

  unfold earlier.is_proper()
  prove every id: Id {
    if earlier.knows(id) { legend.means(id, earlier.block(id)) }
  } by {
    unfold earlier.knows(id)
    unfold earlier.block(id)
    unfold legend.knows(id)
    unfold legend.block(id)
  }
}

// Says that a table is as it was, but for one more entry.
spec fn has_grown<width>(table: Table<width>, earlier: Table<width>) -> Bool {
  table.count == earlier.count + 1
    and table.count <= table.capacity
    and table.capacity == earlier.capacity
    and table.start == earlier.start
    and table.first_slot == earlier.first_slot
}

// Says that of the tables' words, only those from `start` to `end` may have changed.
spec fn Store.differs_within(self, words: [u32], start: Int, end: Int) -> Bool {
  words.size == @words.size and every at in 0..min(@futures.limit(), words.size) {
    if not start <= at < end { words[at] == @words[at] }
  }
}

proof fn branch_is_added(earlier: Store, store: Store, quadrants: Quadrants) {
  whole = earlier.legend.joined(quadrants)
  (entry, start) = (earlier.branches.count, earlier.branches.end())

  require earlier.is_sound(), earlier.legend.names_parts(quadrants, whole), whole is not :blank
  require identical(store, Store {
    ..earlier,
    words: store.words,
    branches: store.branches,
    legend: store.legend,
  })

  require has_grown(store.branches, earlier.branches),
    earlier.differs_within(store.words, start, start + branch_words)
  require every which in 0..4 { store.words[start + which] == u32(quadrants[which]) }
  require store.legend == Legend { ..earlier.legend, branches: earlier.legend.branches + [whole] }

  claim store.is_sound(), store.legend.extends(earlier.legend), store.legend.means(Id(entry), whole)

  legend = earlier.legend
  block.parts_of_joined(
    legend.block(quadrants[nw]),
    legend.block(quadrants[ne]),
    legend.block(quadrants[sw]),
    legend.block(quadrants[se]),
  )
  legend_gains_branch(legend, whole)
  survives_addition(earlier, store.legend)
  table.entries_are_kept(store.leaves, earlier.words, store.words)
  table.entries_are_kept(store.futures, earlier.words, store.words)
  table.entry_is_written(earlier.branches, earlier.words, store.branches, store.words, entry)
  words = store.words[start..start + branch_words]
  prove every which in 0..4 { Id(words[which]) == quadrants[which] }
  prove every which in 0..4 {
    legend.block(quadrants[which]) is not :branch(_, _, _, _, _) or words[which] < entry
  } by {
    kind_of(legend, quadrants[which])
  }

  branch_survives(legend, store.legend, words, entry, whole)
  prove store.legend.has_branches(store.branches.entries(store.words))
  prove store.legend.has_leaves(store.leaves.entries(store.words)) by {
    unfold legend.has_leaves(store.leaves.entries(store.words))
  }
}

proof fn leaf_is_added(earlier: Store, store: Store, rows: [u32]) {
  (entry, start) = (earlier.leaves.count, earlier.leaves.end())

  require earlier.is_sound(), tiled(rows) is not :blank
  require identical(store, Store {
    ..earlier,
    words: store.words,
    leaves: store.leaves,
    legend: store.legend,
  })

  require has_grown(store.leaves, earlier.leaves),
    earlier.differs_within(store.words, start, start + leaf_words)
  require store.words[start..start + tile_width] == rows
  require store.legend == Legend { ..earlier.legend, leaves: earlier.legend.leaves + [tiled(rows)] }

  claim store.is_sound(),
    store.legend.extends(earlier.legend),
    store.legend.means(Id(id_count - entry), tiled(rows))

  unfold tiled(rows)
  legend_gains_leaf(earlier.legend, tiled(rows))
  survives_addition(earlier, store.legend)
  table.entries_are_kept(store.branches, earlier.words, store.words)
  table.entries_are_kept(store.futures, earlier.words, store.words)
  table.entry_is_written(earlier.leaves, earlier.words, store.leaves, store.words, entry)
  words = store.words[start..start + leaf_words]
  prove words[..tile_width] == rows
  prove is_leaf(words, tiled(rows))
  prove store.legend.has_branches(store.branches.entries(store.words))
  prove store.legend.has_leaves(store.leaves.entries(store.words)) by {
    unfold earlier.legend.has_leaves(earlier.leaves.entries(earlier.words))
  }
}

proof fn leaf_is_known(legend: Legend, entry: Int, id: Id) {
  require legend.is_proper(),
    0 <= entry < legend.leaves.size,
    Int(id) == if entry == 0 { 0 } else { id_count - entry }
  claim legend.knows(id), legend.block(id) is not :branch(_, _, _, _, _)

  unfold legend.is_proper()
  unfold legend.block(id)
}

// Returns which block of the group is searched for next, or the group's size after the last.
spec fn Searches.next(self, at: Int, size: Int) -> Int {
  if 0 <= at < min(@count, group_size) { Int(@blocks[at]) } else { size }
}

spec fn is_empty_at(ids: [Id], n: Int) -> Bool {
  opaque

  0 <= 4 * n <= ids.size - 4
    and ids[4 * n] == empty
    and ids[4 * n + 1] == empty
    and ids[4 * n + 2] == empty
    and ids[4 * n + 3] == empty
}

// Says that these are all of the first `size` blocks that aren't empty, in order.
spec fn Searches.are_in(self, ids: [Id], size: Int) -> Bool {
  @count <= size <= group_size
    and (every n in 0..@next(0, size) { is_empty_at(ids, n) })
    and every at in 0..@count {
      @blocks[at] < @next(at + 1, size) <= size
        and not is_empty_at(ids, @blocks[at])
        and every n in @blocks[at] + 1..@next(at + 1, size) { is_empty_at(ids, n) }
    }
}

proof fn one_more_search(earlier: Searches, searches: Searches, ids: [Id], n: Int) {
  require earlier.are_in(ids, n),
    n < group_size,
    searches.count == earlier.count + Int(not is_empty_at(ids, n))
  require searches.blocks[earlier.count] == n,
    every at in 0..earlier.count { searches.blocks[at] == earlier.blocks[at] }
  claim searches.are_in(ids, n + 1)
}

// The same, in terms of the stack.
spec fn Searches.are_for(self, stack: [Block], from: Int, size: Int) -> Bool {
  opaque

  @count <= size <= group_size and every at in 0..@count { @step_is_right(stack, from, size, at) }
}

spec fn Searches.step_is_right(self, stack: [Block], from: Int, size: Int, at: Int) -> Bool {
  (found, next) = (@next(at, size), @next(at + 1, size))
  found < next <= size
    and joined_at(stack, from + 4 * found) is not :blank
    and every n in found + 1..next { joined_at(stack, from + 4 * n) is :blank }
}

proof fn search_is_next(searches: Searches, stack: [Block], from: Int, size: Int, at: Int) {
  require searches.are_for(stack, from, size), 0 <= at < searches.count
  claim searches.count <= group_size, searches.step_is_right(stack, from, size, at)
}

proof fn searches_are_for(store: Store, searches: Searches, from: Int, size: Int) {
  require store.is_sound(), 0 <= from, 0 <= size, from + 4 * size <= store.held.size

  ids = store.held[from..][..4 * size]

  require searches.are_in(ids, size)

  claim searches.are_for(store.stack, from, size)
  claim every n in 0..searches.next(0, size) { joined_at(store.stack, from + 4 * n) is :blank }

  prove every n in 0..size {
    is_empty_at(ids, n) == (joined_at(store.stack, from + 4 * n) is :blank)
  } by {
    at = from + 4 * n
    held_is_known(store, at)
    held_is_known(store, at + 1)
    held_is_known(store, at + 2)
    held_is_known(store, at + 3)
    unfold joined_at(store.stack, at)
    unfold is_empty_at(ids, n)
    spelled_blank(
      store.legend,
      store.held[at],
      store.held[at + 1],
      store.held[at + 2],
      store.held[at + 3],
      joined_at(store.stack, at),
    )
  }

  prove every at in 0..searches.count { searches.step_is_right(store.stack, from, size, at) }
}

proof fn held_are_tiles(store: Store, start: Int, count: Int) {
  require store.is_sound(), 0 <= start, start + count <= store.stack.size
  claim every at in start..start + count { store.legend.means(store.held[at], store.stack[at]) }

  unfold store.legend.names(store.held, store.stack)
}

proof fn stepped_alike(
  middle: Block,
  tiles: [Block],
  others: [Block],
  at: Int,
  width: Int,
  rule: Rule,
  generations: Int,
) {
  end = at + if width == 2 { 4 } else { 9 }

  require is_stepped(middle, tiles, at, width, rule, generations),
    0 <= at,
    end <= min(tiles.size, others.size)
  require every place in at..end { tiles[place] == others[place] }

  claim is_stepped(middle, others, at, width, rule, generations)

  block.joined_alike(tiles, others, at)
  prove square_at(tiles, at, width) == square_at(others, at, width)
}

proof fn empty_nine_stays_empty(store: Store, at: Int, generations: Int) {
  require store.has_squares(at, 1, 3),
    generations >= 0,
    every place in at..at + 9 { store.held[place] == empty }
  claim is_stepped(tiled(empty_tile), store.stack, at, 3, store.rule, generations)

  held_are_tiles(store, at, 9)
  empty_is_blank(store.legend)
  prove every place in at..at + 9 { store.stack[place] is :blank }
  tile.between_blanks()
  block.parts_of_joined(:blank, :blank, :blank, :blank)
  block.blank_stays_blank(store.rule, tile_level + 1, generations)
  prove tiled(empty_tile) is :blank
  prove square_at(store.stack, at, 3) is :blank
}

pub proof fn parts_are_named(legend: Legend, ids: Quadrants, whole: Block, level: Int) {
  require legend.names_parts(ids, whole), whole.fits(level), level > tile_level
  claim legend.has_parts(ids, whole, level)

  block.parts_of_joined(
    legend.block(ids[nw]),
    legend.block(ids[ne]),
    legend.block(ids[sw]),
    legend.block(ids[se]),
  )
  block.parts_fit(whole, level)
}

pub proof fn pattern_is_named(store: Store) {
  require store.is_sound()
  claim store.legend.has_parts(store.pattern.quadrants, store.cells, store.pattern.level)
  claim store.legend.names_parts(store.pattern.quadrants, store.cells)

  unfold store.legend.names_tree(store.pattern, store.cells)
  parts_are_named(store.legend, store.pattern.quadrants, store.cells, store.pattern.level)
}
