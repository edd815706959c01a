// What a store's words stand for. Its proof-only fields hold blocks as plain values, which have no
// ids and so stay the same through a discard. A store is sound if its words agree with them.

part of store

// The block that each leaf and each branch stands for.
pub spec data Legend { leaves: List<Block>, branches: List<Block> }

// A future that's being worked out.
pub spec data Goal { block: Block, generations: Int }

// An entry in the table of futures.
spec data Memo { block: Block, generations: Int, middle: Block }

pub spec fn Store.is_sound(self) -> Bool {
  @is_laid_out()
    and @has_entries()
    and are_true(@memos, @rule, @unfinished)
    and are_goals(@unfinished, @memos, @goals)
    and @held.size == @stack.size
    and @legend.names(@held, @stack)
    and @legend.names_tree(@pattern, @cells)
}

// Says that no work is under way, so nothing is held and every future is finished.
pub spec fn Store.is_idle(self) -> Bool { @stack.size == 0 and @goals.size == 0 }

spec fn Store.has_entries(self) -> Bool {
  @legend.has_leaves(@leaves.entries(@words))
    and @legend.has_branches(@branches.entries(@words))
    and @legend.has_futures(@futures.entries(@words), @memos)
}

// The tables don't overlap, and there's an id for every block that they have room for.
spec fn Store.is_laid_out(self) -> Bool {
  @leaves.start == 0
    and @leaves.limit() <= @branches.start
    and @branches.limit() <= @futures.start
    and @futures.limit() <= min(@words.size, @leaves.first_slot)
    and @futures.limit() <= min(@branches.first_slot, @futures.first_slot)
    and 1 <= @leaves.count <= @leaves.capacity
    and 1 <= @branches.count <= @branches.capacity
    and 1 <= @futures.count <= @futures.capacity
    and @leaves.capacity + @branches.capacity <= id_count
    and @legend.is_proper()
    and @legend.leaves.size == @leaves.count
    and @legend.branches.size == @branches.count
    and @memos.size == @futures.count
}

// Only the first leaf and the first branch are blank.
pub spec fn Legend.is_proper(self) -> Bool {
  opaque

  @leaves.size >= 1
    and @branches.size >= 1
    and @leaves.size + @branches.size <= id_count
    and @leaves[0] is :blank
    and @branches[0] is :blank
    and (every entry in 1..@leaves.size { @leaves[entry] is :tile(_) })
    and (every entry in 1..@branches.size { @branches[entry] is :branch(_, _, _, _, _) })
}

pub spec fn Legend.knows(self, id: Id) -> Bool {
  opaque

  Int(id) < @branches.size or id_count - Int(id) < @leaves.size
}

pub spec fn Legend.block(self, id: Id) -> Block {
  opaque

  if Int(id) < @branches.size { return @branches[Int(id)] }
  @leaves.get(id_count - Int(id)) else :blank
}

pub spec fn Legend.means(self, id: Id, block: Block) -> Bool { @knows(id) and @block(id) == block }

pub spec fn Legend.names(self, ids: [Id], blocks: [Block]) -> Bool {
  opaque

  ids.size == blocks.size and every at in 0..ids.size { @means(ids[at], blocks[at]) }
}

// Says that these ids are the quadrants of a block.
pub spec fn Legend.spells(self, a: Id, b: Id, c: Id, d: Id, block: Block) -> Bool {
  @knows(a)
    and @knows(b)
    and @knows(c)
    and @knows(d)
    and block == joined(@block(a), @block(b), @block(c), @block(d))
}

pub spec fn Legend.joined(self, ids: Quadrants) -> Block {
  joined(@block(ids[nw]), @block(ids[ne]), @block(ids[sw]), @block(ids[se]))
}

pub spec fn Legend.names_parts(self, ids: Quadrants, block: Block) -> Bool {
  @spells(ids[nw], ids[ne], ids[sw], ids[se], block)
}

pub spec fn Legend.names_tree(self, tree: Tree, block: Block) -> Bool {
  opaque

  @names_parts(tree.quadrants, block) and tree.level > tile_level and block.fits(tree.level)
}

// Says that blocks may have been added, but every id means what it did.
pub spec fn Legend.extends(self, earlier: Legend) -> Bool {
  opaque

  every id: Id {
    if earlier.knows(id) { @means(id, earlier.block(id)) }
  }
}

spec fn Legend.has_leaves(self, entries: [[u32]]) -> Bool {
  opaque

  entries.size == @leaves.size
    and every entry in 0..entries.size { is_leaf(entries[entry], @leaves[entry]) }
}

spec fn is_leaf(words: [u32], block: Block) -> Bool {
  opaque

  words.size == leaf_words and block == tiled(words[..tile_width])
}

spec fn Legend.has_branches(self, entries: [[u32]]) -> Bool {
  opaque

  entries.size == @branches.size
    and every entry in 0..entries.size { @is_branch(entries[entry], entry, @branches[entry]) }
}

// A branch comes after any branch that's a part of it.
spec fn Legend.is_branch(self, words: [u32], entry: Int, block: Block) -> Bool {
  opaque

  words.size == branch_words
    and @spells(Id(words[nw]), Id(words[ne]), Id(words[sw]), Id(words[se]), block)
    and every which in 0..4 {
      @block(Id(words[which])) is not :branch(_, _, _, _, _) or words[which] < entry
    }
}

spec fn Legend.has_futures(self, entries: [[u32]], memos: [Memo]) -> Bool {
  opaque

  entries.size == memos.size
    and every entry in 0..entries.size { @is_memo(entries[entry], memos[entry]) }
}

spec fn Legend.is_memo(self, words: [u32], memo: Memo) -> Bool {
  opaque

  words.size == future_words
    and @spells(Id(words[nw]), Id(words[ne]), Id(words[sw]), Id(words[se]), memo.block)
    and memo.generations
      == words[future_generations] + id_count * Int(words[future_generations + 1])
    and @means(Id(words[future_middle]), memo.middle)
}

// Every future that's remembered is what single steps give, unless it's still being worked out.
spec fn are_true(memos: [Memo], rule: Rule, unfinished: [u32]) -> Bool {
  opaque

  memos.size >= 1 and memos[0] == first_memo() and every entry in 1..memos.size {
    memos[entry].is_settled(rule) or is_listed(entry, unfinished)
  }
}

spec fn first_memo() -> Memo { Memo { block: :blank, generations: 0, middle: :blank } }

spec fn Memo.is_settled(self, rule: Rule) -> Bool {
  @middle.is_future(@block, rule, @block.level(), @generations)
}

spec fn is_listed(entry: Int, entries: [u32]) -> Bool {
  opaque

  any at in 0..entries.size { entries[at] == entry }
}

spec fn are_goals(unfinished: [u32], memos: [Memo], goals: [Goal]) -> Bool {
  opaque

  unfinished.size == goals.size and every at in 0..goals.size {
    1 <= unfinished[at] < memos.size
      and memos[unfinished[at]].block == goals[at].block
      and memos[unfinished[at]].generations == goals[at].generations
      and every earlier in 0..at { unfinished[earlier] < unfinished[at] }
  }
}

// Says that these ids are the quadrants of a proper block of that level.
pub spec fn Legend.has_parts(self, ids: Quadrants, block: Block, level: Int) -> Bool {
  block.fits(level) and level > tile_level and every which in 0..4 {
    @means(ids[which], block.part(which)) and block.part(which).fits(level - 1)
  }
}

pub spec fn Legend.is_tile(self, id: Id) -> Bool { @knows(id) and @block(id).fits(tile_level) }

// Says that from `start` on, the stack has so many squares of leaves.
spec fn Store.has_squares(self, start: Int, count: Int, width: Int) -> Bool {
  end = start + count * if width == 2 { 4 } else { 9 }
  @is_sound()
    and (width == 2 or width == 3)
    and 0 <= start
    and end <= @stack.size
    and every at in start..end { @stack[at].fits(tile_level) }
}

// Returns the tile in the middle of four of nine, given the top left one.
pub spec fn between_at(tiles: [Block], at: Int) -> Block {
  if 0 <= at <= tiles.size - 5 {
    tile.between(tiles[at], tiles[at + 1], tiles[at + 3], tiles[at + 4])
  } else {
    :blank
  }
}

// Returns the block of four tiles that's in the middle of a square two or three wide.
pub spec fn square_at(tiles: [Block], at: Int, width: Int) -> Block {
  if width == 2 { return joined_at(tiles, at) }
  joined(
    between_at(tiles, at),
    between_at(tiles, at + 1),
    between_at(tiles, at + 3),
    between_at(tiles, at + 4),
  )
}

pub spec fn is_stepped(
  middle: Block,
  tiles: [Block],
  at: Int,
  width: Int,
  rule: Rule,
  generations: Int,
) -> Bool {
  opaque

  middle.is_future(square_at(tiles, at, width), rule, tile_level + 1, generations)
}

// The blocks whose futures a batch was asked for, and where on the stack their middles go.
pub spec data Request { blocks: List<Block>, level: Int, generations: Int, to: Int }

pub spec fn blocks_at(stack: [Block], from: Int, count: Int) -> [Block] {
  opaque

  claim result.size == max(count, 0)
  claim every n in 0..count { result[n] == joined_at(stack, from + 4 * n) }

  range_list(0, max(count, 0)).map(n => joined_at(stack, from + 4 * n))
}

pub spec fn Request.is_proper(self) -> Bool {
  @level > tile_level
    and 0 <= @generations <= Int.max_value()
    and @to >= 0
    and every n in 0..@blocks.size { @blocks[n].fits(@level) }
}

pub spec fn Request.is_met(self, answers: [Block], rule: Rule) -> Bool {
  answers.size == @blocks.size
    and every n in 0..answers.size { answers[n].is_future(@blocks[n], rule, @level, @generations) }
}

pub spec fn Request.are_goals(self, goals: [Goal]) -> Bool {
  every n in 0..goals.size {
    goals[n].generations == @generations
      and goals[n].block.fits(@level)
      and goals[n].block.level() == @level
  }
}

pub spec fn Request.are_reached(self, goals: [Goal], middles: [Block], rule: Rule) -> Bool {
  opaque

  middles.size == goals.size and every n in 0..goals.size {
    middles[n].is_future(goals[n].block, rule, @level, @generations)
  }
}

// Says that each answer so far is right, or else is waiting for the goal that will give it.
pub spec fn Request.is_under_way(
  self,
  goals: [Goal],
  waiters: [Waiter],
  answers: [Block],
  rule: Rule,
) -> Bool {
  opaque

  answers.size <= @blocks.size
    and (every at in 0..waiters.size {
      waiter = waiters[at]
      @to <= waiter.at < @to + answers.size
        and waiter.nth < goals.size
        and goals[waiter.nth].block == @blocks[waiter.at - @to]
    })
    and every n in 0..answers.size {
      answers[n].is_future(@blocks[n], rule, @level, @generations) or is_awaited(@to + n, waiters)
    }
}

spec fn is_awaited(position: Int, waiters: [Waiter]) -> Bool {
  opaque

  any at in 0..waiters.size { waiters[at].at == position }
}

pub spec fn Store.has_goals_above(self, level: Int) -> Bool {
  every n in 0..@goals.size { @goals[n].block.level() > level }
}

// Says that the store had so many goals and waiters before the batch was made.
pub spec fn Batch.follows(self, goals: Int, waiters: Int) -> Bool {
  @first_unfinished == goals and @first_waiter == waiters
}

pub spec fn Batch.is_last(self, goals: Int) -> Bool { @first_unfinished + @size == goals }

// What a jump that's under way has in a store. None of it is changed by a discard.
pub spec data Stacks { rule: Rule, stack: List<Block>, goals: List<Goal>, waiters: List<Waiter> }

pub spec fn Store.stacks(self) -> Stacks {
  Stacks { rule: @rule, stack: @stack, goals: @goals, waiters: @waiters }
}

pub spec fn Store.awaits(self, batch: Batch) -> Bool { @stacks().awaits(batch) }

// Says that this is the last batch that was made, and that finishing it will meet its request.
pub spec fn Stacks.awaits(self, batch: Batch) -> Bool {
  request = batch.request
  end = request.to + request.blocks.size
  batch.is_last(@goals.size)
    and batch.first_waiter <= @waiters.size
    and 0 <= request.to
    and end <= @stack.size
    and request.are_goals(@goals[batch.first_unfinished..])
    and request.is_under_way(
      @goals[batch.first_unfinished..],
      @waiters[batch.first_waiter..],
      @stack[request.to..end],
      @rule,
    )
}

// Returns the goals of the last batch that was made.
pub spec fn Store.goals_of(self, batch: Batch) -> [Goal] {
  @goals[max(@goals.size - batch.size, 0)..]
}
