// Why every future that's recalled is the one that was asked for, and has been worked out.

part of store

// Says that a batch is being made, and has given these answers so far.
spec fn Store.is_gathering(self, marks: Marks, request: Request, answers: [Block]) -> Bool {
  marks.unfinished <= @goals.size
    and marks.waiter <= @waiters.size
    and @futures.count - marks.future == @goals.size - marks.unfinished
    and request.is_proper()
    and request.are_goals(@goals[marks.unfinished..])
    and are_split(marks, request.level, @unfinished, @goals)
    and request.is_under_way(@goals[marks.unfinished..], @waiters[marks.waiter..], answers, @rule)
}

// The goals of earlier batches are of higher levels, and this one's are the last in the table.
spec fn are_split(marks: Marks, level: Int, unfinished: [u32], goals: [Goal]) -> Bool {
  opaque

  unfinished.size == goals.size and every at in 0..goals.size {
    if at < marks.unfinished {
      goals[at].block.level() > level
    } else {
      unfinished[at] == marks.future + at - marks.unfinished
    }
  }
}

spec fn blanks(count: Int) -> [Block] {
  opaque

  claim result.size == max(count, 0), every n in 0..count { result[n] is :blank }

  range_list(0, max(count, 0)).map(_ => Block.blank)
}

proof fn blanks_are_answered(
  request: Request,
  goals: [Goal],
  waiters: [Waiter],
  answers: [Block],
  rule: Rule,
  count: Int,
) {
  require request.is_proper(), request.is_under_way(goals, waiters, answers, rule)
  require 0 <= count <= request.blocks.size - answers.size
  require every n in answers.size..answers.size + count { request.blocks[n] is :blank }
  claim request.is_under_way(goals, waiters, answers + blanks(count), rule)

  block.blank_stays_blank(rule, request.level, request.generations)
}

proof fn one_is_remembered(
  request: Request,
  goals: [Goal],
  waiters: [Waiter],
  answers: [Block],
  rule: Rule,
  middle: Block,
) {
  require request.is_under_way(goals, waiters, answers, rule), answers.size < request.blocks.size
  require middle.is_future(request.blocks[answers.size], rule, request.level, request.generations)
  claim request.is_under_way(goals, waiters, answers + [middle], rule)
}

proof fn one_is_awaited(
  request: Request,
  goals: [Goal],
  waiters: [Waiter],
  answers: [Block],
  rule: Rule,
  waiter: Waiter,
) {
  require request.is_under_way(goals, waiters, answers, rule), answers.size < request.blocks.size
  require waiter.at == request.to + answers.size,
    waiter.nth < goals.size,
    goals[waiter.nth].block == request.blocks[answers.size]
  claim request.is_under_way(goals, waiters + [waiter], answers + [Block.blank], rule)
}

pub proof fn empty_batch_is_done(store: Store, batch: Batch) {
  require store.awaits(batch), batch.size == 0

  request = batch.request
  answers = store.stack[request.to..request.to + request.blocks.size]
  claim request.is_met(answers, store.rule), batch.follows(store.goals.size, store.waiters.size)
}

proof fn future_is_stored(store: Store, entry: Int) {
  require store.is_laid_out(), store.has_entries(), 0 <= entry < store.futures.count

  start = store.futures.start + future_words * entry
  claim store.legend.spells_memo(store.words, start, store.memos[entry])
}

spec fn Legend.spells_memo(self, words: [u32], start: Int, memo: Memo) -> Bool {
  0 <= start <= words.size - future_words
    and @spells(
      Id(words[start]),
      Id(words[start + 1]),
      Id(words[start + 2]),
      Id(words[start + 3]),
      memo.block,
    )
    and memo.generations
      == words[start + future_generations] + id_count * Int(words[start + future_generations + 1])
    and @means(Id(words[start + future_middle]), memo.middle)
}

// One future's words were written, and they stand for its memo.
proof fn future_is_written(
  earlier: Store,
  futures: Table<future_words>,
  words: [u32],
  entry: Int,
  memo: Memo,
) {
  start = earlier.futures.start + future_words * entry

  require earlier.is_laid_out(),
    earlier.has_entries(),
    earlier.differs_within(words, start, start + future_words)
  require if entry == earlier.futures.count {
    has_grown(futures, earlier.futures)
  } else {
    0 <= entry < futures.count and identical(futures, earlier.futures)
  }

  require earlier.legend.spells_memo(words, start, memo)

  memos = if entry < earlier.memos.size {
    earlier.memos.with_item_at(entry, memo)
  } else {
    earlier.memos + [memo]
  }

  claim earlier.legend.has_leaves(earlier.leaves.entries(words)),
    earlier.legend.has_branches(earlier.branches.entries(words))
  claim earlier.legend.has_futures(futures.entries(words), memos)
}

proof fn future_is_touched(store: Store, words: [u32], entry: Int) {
  start = store.futures.start + future_words * entry

  require store.is_sound(),
    0 <= entry < store.futures.count,
    store.differs_within(words, start + future_last_used, start + future_words)

  claim store.legend.has_leaves(store.leaves.entries(words)),
    store.legend.has_branches(store.branches.entries(words))
  claim store.legend.has_futures(store.futures.entries(words), store.memos)
  claim store.legend.means(Id(words[start + future_middle]), store.memos[entry].middle)

  future_is_written(store, store.futures, words, entry, store.memos[entry])
}

// Says that an entry is for this goal, and either was there already or is the only one that's new.
spec fn Store.has_found(self, earlier: Store, goal: Goal, entry: Int) -> Bool {
  0 <= entry < @memos.size
    and @memos[entry].block == goal.block
    and @memos[entry].generations == goal.generations
    and if entry < earlier.futures.count {
      @futures.count == earlier.futures.count
        and @goals == earlier.goals
        and @unfinished == earlier.unfinished
    } else {
      entry == earlier.futures.count
        and @futures.count == entry + 1
        and entry < id_count
        and @goals == earlier.goals + [goal]
        and @unfinished == earlier.unfinished + [u32(entry)]
    }
}

proof fn future_is_added(earlier: Store, store: Store, quadrants: Quadrants, generations: Int) {
  goal = Goal { block: earlier.legend.joined(quadrants), generations }
  memo = Memo { block: goal.block, generations, middle: :blank }
  entry = earlier.futures.count
  start = earlier.futures.end()

  require earlier.is_sound(), earlier.legend.names_parts(quadrants, goal.block), entry < id_count
  require identical(store, Store {
    ..earlier,
    words: store.words,
    futures: store.futures,
    unfinished: store.unfinished,
    goals: store.goals,
    memos: store.memos,
  })

  require has_grown(store.futures, earlier.futures),
    earlier.differs_within(store.words, start, start + future_words)
  require every which in 0..4 { store.words[start + which] == u32(quadrants[which]) }
  require generations
    == store.words[start + future_generations]
      + id_count * Int(store.words[start + future_generations + 1])
  require store.words[start + future_middle] == 0,
    store.unfinished == earlier.unfinished + [u32(entry)]
  require store.goals == earlier.goals + [goal], store.memos == earlier.memos + [memo]

  claim store.is_sound()

  future_is_written(earlier, store.futures, store.words, entry, memo)
  goal_is_listed(earlier.memos, store.rule, earlier.unfinished, earlier.goals, goal, u32(entry))
}

proof fn goal_is_listed(
  memos: [Memo],
  rule: Rule,
  unfinished: [u32],
  goals: [Goal],
  goal: Goal,
  entry: u32,
) {
  require are_true(memos, rule, unfinished),
    are_goals(unfinished, memos, goals),
    entry == memos.size

  more_memos = memos + [Memo { block: goal.block, generations: goal.generations, middle: :blank }]
  more = unfinished + [entry]
  claim are_true(more_memos, rule, more), are_goals(more, more_memos, goals + [goal])
}

// An entry from before the batch has been worked out, since the unfinished ones are of other
// levels.
proof fn future_is_gathered(
  earlier: Store,
  store: Store,
  marks: Marks,
  request: Request,
  answers: [Block],
  entry: Int,
) {
  require earlier.is_gathering(marks, request, answers), answers.size < request.blocks.size

  wanted = request.blocks[answers.size]

  require store.is_sound(),
    store.rule == earlier.rule,
    store.waiters == earlier.waiters,
    wanted is not :blank
  require store.has_found(earlier, Goal { block: wanted, generations: request.generations }, entry)

  claim store.is_gathering(marks, request, answers),
    store.goals[..marks.unfinished] == earlier.goals[..marks.unfinished]
  claim if entry < marks.future {
    store.memos[entry].middle.is_future(wanted, store.rule, request.level, request.generations)
  } else {
    store.goals[marks.unfinished..][entry - marks.future].block == wanted
  }
}

// Says that a range of the unfinished futures needn't be listed any longer.
spec fn Store.are_settled(self, from: Int, to: Int) -> Bool {
  have_settled(@memos, @rule, @unfinished, from, to)
}

spec fn have_settled(memos: [Memo], rule: Rule, unfinished: [u32], from: Int, to: Int) -> Bool {
  0 <= from and to <= unfinished.size and every at in from..to {
    unfinished[at] < memos.size and memos[unfinished[at]].is_settled(rule)
  }
}

proof fn future_is_finished(earlier: Store, store: Store, from: Int, at: Int, middle: Id) {
  require earlier.is_sound(),
    earlier.are_settled(from, at),
    from <= at < min(earlier.unfinished.size, earlier.goals.size)

  entry = Int(earlier.unfinished[at])
  goal = earlier.goals[at]
  start = earlier.futures.start + future_words * entry

  require entry < earlier.futures.count,
    identical(store, Store { ..earlier, words: store.words, memos: store.memos })
  require earlier.differs_within(store.words, start + future_middle, start + future_words),
    store.words[start + future_middle] == u32(middle)
  require earlier.legend.knows(middle),
    earlier.legend.block(middle)
      .is_future(goal.block, store.rule, goal.block.level(), goal.generations)

  memo = Memo { ..earlier.memos[entry], middle: earlier.legend.block(middle) }

  require store.memos == earlier.memos.with_item_at(entry, memo)

  claim store.is_sound(), store.are_settled(from, at + 1)

  future_is_written(earlier, store.futures, store.words, entry, memo)
}

spec fn swap_removed(memos: [Memo], entry: Int) -> [Memo] {
  if 0 <= entry < memos.size {
    memos.with_item_at(entry, memos[memos.size - 1])[..memos.size - 1]
  } else {
    memos
  }
}

proof fn goal_is_dropped(memos: [Memo], rule: Rule, unfinished: [u32], goals: [Goal]) {
  require are_true(memos, rule, unfinished), are_goals(unfinished, memos, goals)
  require unfinished.size >= 1, goals.size == unfinished.size

  left = unfinished.size - 1
  kept = swap_removed(memos, unfinished[left])
  claim are_true(kept, rule, unfinished[..left]), are_goals(unfinished[..left], kept, goals[..left])
}
