// Discards the futures that were used least recently, and the blocks that nothing needs. It keeps
// its notes in the tables' slots, which have to be filled again afterward anyway.

part of store

// How long an entry has gone unused, in steps of about a twentieth of the futures that are stored.
type Age = u32

const in_use: Age = 0
const oldest: Age = 63
const unreachable: Age = 64

// Where there's a word for each future and each block. Leaves are in reverse order, just before
// the branches, so that either kind of id is found by one sum.
type Notes { first_future: Size, first_block: Size, last_leaf: u32, end: Size }

inline fn Notes.of_block(self, id: u32) -> Int {
  claim result == @place_of(id)

  @first_block + Int(id +% @last_leaf)
}

inline fn Notes.of_leaf(self, entry: Int) -> Int {
  claim if 0 <= entry <= @last_leaf { result == @origin() - entry }

  @of_block(u32(leaf_id(entry)))
}

// Keeps what's in use. The most recently used futures, with their blocks, get a third
// of what that leaves of `max_kept` bytes.
fn Store.discard(edit self, max_kept: Int) {
  proved require @is_sound()
  claim @is_sound(), @pattern.level == old @pattern.level

  first_block = @first_slot() + @futures.count
  notes = Notes {
    first_future: @first_slot(),
    first_block,
    last_leaf: u32(@leaves.count - 1),
    end: first_block + @leaves.count - 1 + @branches.count,
  }

  bytes_by_age = @note_ages(notes)
  var spare = (max_kept - bytes_by_age[in_use]) / 3, last_kept = in_use
  while last_kept < oldest and bytes_by_age[last_kept + 1] <= spare {
    last_kept += 1
    spare -= bytes_by_age[last_kept]
  }

  spec noted = self
  if @bytes() < @max_bytes() { @tell_thrift(notes, last_kept) }
  proof ages_are_kept(noted, self, notes)
  @compact(notes, last_kept)
}

// Reports the fingerprint of each branch that's about to be dropped.
fn Store.tell_thrift(edit self, notes: Notes, last_kept: Age) {
  claim @words.size == old @words.size
  claim every at in 0..min(notes.end, @words.size) { @words[at] == (old @words)[at] }

  fingerprints = Notes { ..notes, first_block: notes.end }
  edit words = @words[..]
  for entry in 0..@leaves.count {
    words[fingerprints.of_leaf(entry)] = words[@leaves.start_of(entry) + leaf_hash]
  }

  for entry in 1..@branches.count {
    var parts = quadrants_in(words[@branches.start_of(entry)..])
    for edit id in parts { id = Id(words[fingerprints.of_block(u32(id))]) }
    fingerprint = hash_of(@hasher, parts)
    words[fingerprints.of_block(u32(entry))] = fingerprint
    if words[notes.of_block(u32(entry))] > last_kept { @thrift.note_discarded(fingerprint) }
  }
}

type BytesByAge = [Int; unreachable + 1]

// A block is as young as the youngest thing that needs it.
fn Store.note_ages(edit self, notes: Notes) -> BytesByAge {
  proved require @is_sound(), notes.are_for(self)
  claim @is_sound(), @has_ages(notes)

  var bytes = [0; unreachable + 1]
  @note_roots(notes)
  proof branches_come_after_parts(@legend, @branches.entries(@words))
  age_futures(@futures, edit @words, notes, @now, edit bytes)
  age_branches(@branches, edit @words, notes, edit bytes)
  for entry in 0..@leaves.count { bytes[@words[notes.of_leaf(entry)]] += bytes_per_leaf }
  bytes
}

// Notes what's in use, and that nothing else is needed so far.
inline fn Store.note_roots(edit self, notes: Notes) {
  proved require @is_laid_out(), notes.are_for(self), are_goals(@unfinished, @memos, @goals)
  claim @has_roots(notes), @words.size == old @words.size
  claim every at in 0..notes.first_future { @words[at] == (old @words)[at] }

  edit words = @words[..]
  words[notes.first_future..notes.end].fill(unreachable)
  for entry in @unfinished { words[notes.first_future + entry] = in_use }

  need(edit words, notes, u32(empty), in_use)
  need_all(edit words, notes, @pattern.quadrants, in_use)
  need_all(edit words, notes, @held, in_use)
}

inline fn age_futures(
  futures: Table<future_words>,
  edit words: [u32],
  notes: Notes,
  now: Time,
  edit bytes: BytesByAge,
) {
  spec entries = futures.entries(old words)
  proved require futures.end() <= notes.first_future,
    notes.first_block == notes.first_future + futures.count
  proved require notes.first_block <= words.size, futures.count >= 1
  claim notes.are_needed(words, entries, notes.first_future, 1, futures.count)
  claim every at in 0..words.size {
    if at < notes.first_future {
      words[at] == (old words)[at]
    } else {
      words[at] <= (old words)[at]
    }
  }

  step_bits = (futures.count / 32).bit_width()
  for entry in 1..futures.count {
    invariant notes.are_needed(words, entries, notes.first_future, 1, entry)
    invariant every at in 0..words.size {
      if at < notes.first_future {
        words[at] == (old words)[at]
      } else {
        words[at] <= (old words)[at]
      }
    }

    start = futures.start_of(entry)
    steps = (now -% words[start + future_last_used]) >> step_bits
    age = min(words[notes.first_future + entry], min(steps, oldest - 1) + 1)
    words[notes.first_future + entry] = age
    bytes[age] += bytes_per_future
    need_parts(edit words, notes, start, age)
    need(edit words, notes, words[start + future_middle], age)
    proof table.entry_of(futures, old words, entry)
  }
}

// Going backward, a branch is reached after all of those that it's a part of.
inline fn age_branches(
  branches: Table<branch_words>,
  edit words: [u32],
  notes: Notes,
  edit bytes: BytesByAge,
) {
  spec entries = branches.entries(old words)
  proved require branches.end() <= notes.first_block, notes.end == notes.origin() + branches.count
  proved require notes.end <= words.size,
    come_after_parts(entries),
    notes.is_needed(words, 0, in_use)
  proved require notes.last_leaf + branches.count <= id_count
  claim notes.are_needed(words, entries, notes.origin(), 0, branches.count)
  claim notes.are_younger(words, old words)

  for entry in reverse 0..branches.count {
    // The branches that are done have passed on their ages, and those can't change again.
    invariant notes.are_needed(words, entries, notes.origin(), entry, branches.count)
    invariant notes.are_younger(words, old words)

    age = words[notes.of_block(u32(entry))]
    bytes[age] += bytes_per_branch
    spec before = words
    need_parts(edit words, notes, branches.start_of(entry), age)
    proof table.entry_of(branches, old words, entry)

    prove every later in entry..branches.count {
      words[notes.origin() + later] == before[notes.origin() + later]
    }
  }
}

// Passes an age on to the four blocks whose ids are at `start`.
inline fn need_parts(edit words: [u32], notes: Notes, start: Int, age: Age) {
  proved require 0 <= start, start + 4 <= notes.first_block <= words.size
  claim notes.are_younger(words, old words)
  claim every which in 0..4 { notes.is_needed(words, (old words)[start + which], age) }
  claim every at in 0..words.size {
    words[at] == (old words)[at]
      or at == notes.place_of((old words)[start + nw])
      or at == notes.place_of((old words)[start + ne])
      or at == notes.place_of((old words)[start + sw])
      or at == notes.place_of((old words)[start + se])
  }

  [a, b, c, d] = quadrants_in(words[start..])
  need(edit words, notes, u32(a), age)
  need(edit words, notes, u32(b), age)
  need(edit words, notes, u32(c), age)
  need(edit words, notes, u32(d), age)
}

inline fn need_all(edit words: [u32], notes: Notes, ids: [Id], age: Age) {
  claim notes.are_younger(words, old words)
  claim every at in 0..ids.size { notes.is_needed(words, u32(ids[at]), age) }

  for id in ids { need(edit words, notes, u32(id), age) }
}

inline fn need(edit words: [u32], notes: Notes, id: u32, age: Age) {
  at = notes.of_block(id)
  words[at] = min(words[at], age)
}

// Drops what's older than `last_kept`, and moves the rest together, in the same order. As an entry
// moves, its note changes from its age to its new number.
fn Store.compact(edit self, notes: Notes, last_kept: Age) {
  proved require @is_sound(), notes.are_for(self), @has_ages(notes)
  claim @is_sound(), @pattern.level == old @pattern.level

  spec (before, plan) = (self, @plan(notes, last_kept))
  proof plan_is_noted(self, notes, last_kept)
  proof plan_is_closed(self, notes, last_kept, plan)
  proof new_legend_is_proper(plan)
  prove @memos[0] == first_memo()

  compact_leaves(edit @leaves, edit @words, notes, last_kept, proof_only(plan))
  compact_branches(edit @branches, edit @words, notes, last_kept, proof_only(plan))
  proof table.entries_are_kept(@futures, before.words, @words)
  compact_futures(edit @futures, edit @words, notes, last_kept, proof_only(plan), @memos)

  renumber_unfinished(edit @unfinished, @words, notes)
  renumber_all(edit @pattern.quadrants, @words, notes, proof_only(plan))
  renumber_all(edit @held, @words, notes, proof_only(plan))
  proof memos_are_sifted(@memos, @rule, @goals, plan.futures, before.unfinished, @unfinished)
  proof tree_is_renumbered(plan, before.pattern, @pattern, @cells)
  proof ids_are_renumbered(plan, before.held, @held, @stack)
  @legend = proof_only(plan.new_legend())
  @memos = proof_only(sifted(@memos, plan.futures, plan.futures.size))
}

inline fn compact_leaves(
  edit leaves: Table<leaf_words>,
  edit words: [u32],
  notes: Notes,
  last_kept: Age,
  plan: ProofOnly<Plan>,
) {
  spec entries = (old leaves).entries(old words)
  proved require notes.say(words, plan, last_kept), plan.legend.has_leaves(entries)
  proved require leaves.end() <= notes.first_future, leaves.count == plan.leaves.size
  claim leaves.count == rank(plan.leaves, plan.leaves.size)
  claim plan.new_legend().has_leaves(leaves.entries(words)), notes.have_new_ids(words, plan, 1)
  claim every at in (old leaves).end()..words.size {
    if not notes.first_block <= at <= notes.origin() { words[at] == (old words)[at] }
  }

  spec blocks = plan.new_legend().leaves
  proof item_is_sifted(plan.legend.leaves, plan.leaves, 0, plan.leaves.size)
  words[notes.of_block(u32(empty))] = u32(empty)
  var kept = 1
  for entry in 1..leaves.count {
    invariant kept == rank(plan.leaves, entry), 1 <= kept <= blocks.size
    invariant every number in 0..kept { is_leaf(leaves.entries(words)[number], blocks[number]) }
    invariant every later in entry..leaves.count { leaves.entries(words)[later] == entries[later] }
    invariant words[notes.origin()] == 0
    invariant every done in 1..entry {
      if plan.leaves[done] {
        words[notes.origin() - done] == id_count - rank(plan.leaves, done)
      }
    }

    invariant every at in leaves.end()..words.size {
      if not notes.origin() - entry < at <= notes.origin() { words[at] == (old words)[at] }
    }

    if words[notes.of_leaf(entry)] > last_kept { continue }
    words[notes.of_leaf(entry)] = u32(leaf_id(kept))
    leaves.copy_entry(edit words, entry, kept)
    proof item_is_sifted(plan.legend.leaves, plan.leaves, entry, plan.leaves.size)
    kept += 1
  }

  leaves.truncate(kept, proof_only(words))
}

inline fn compact_branches(
  edit branches: Table<branch_words>,
  edit words: [u32],
  notes: Notes,
  last_kept: Age,
  plan: ProofOnly<Plan>,
) {
  spec entries = (old branches).entries(old words)
  proved require notes.have_new_ids(words, plan, 1),
    plan.legend.has_branches(entries),
    plan.keeps_links(entries, plan.branches)
  proved require branches.end() <= notes.first_future, branches.count == plan.branches.size
  proved require every entry in 1..branches.count {
    plan.branches[entry] == (words[notes.origin() + entry] <= last_kept)
  }

  claim branches.count == rank(plan.branches, plan.branches.size)
  claim plan.new_legend().has_branches(branches.entries(words)),
    notes.have_new_ids(words, plan, plan.branches.size)
  claim every at in 0..notes.first_block {
    if not branches.start <= at < (old branches).end() { words[at] == (old words)[at] }
  }

  spec legend = plan.new_legend()
  proof new_legend_is_proper(plan)
  proof first_branch_is_kept(plan, entries[0])
  var kept = 1
  for entry in 1..branches.count {
    invariant kept == rank(plan.branches, entry), 1 <= kept <= legend.branches.size
    invariant every number in 0..kept {
      legend.is_branch(branches.entries(words)[number], number, legend.branches[number])
    }

    invariant every later in entry..branches.count {
      branches.entries(words)[later] == entries[later]
    }

    invariant notes.have_new_ids(words, plan, entry)
    invariant every at in 0..words.size {
      if not branches.start <= at < branches.end()
          and not notes.origin() <= at < notes.origin() + entry {
        words[at] == (old words)[at]
      }
    }

    if words[notes.of_block(u32(entry))] > last_kept { continue }
    words[notes.of_block(u32(entry))] = u32(kept)
    proof branch_links_are_done(plan, entries, entry)
    move_entry(branches, edit words, notes, entry, kept, plan, proof_only(entry + 1))
    proof branch_is_renumbered(plan, entries[entry], branches.entries(words)[kept], entry)
    kept += 1
  }

  branches.truncate(kept, proof_only(words))
}

inline fn compact_futures(
  edit futures: Table<future_words>,
  edit words: [u32],
  notes: Notes,
  last_kept: Age,
  plan: ProofOnly<Plan>,
  memos: ProofOnly<List<Memo>>,
) {
  spec entries = (old futures).entries(old words)
  proved require notes.have_new_ids(words, plan, plan.branches.size),
    plan.legend.has_futures(entries, memos),
    plan.keeps_links(entries, plan.futures)
  proved require futures.end() <= notes.first_future,
    futures.count == plan.futures.size,
    memos.size == futures.count,
    memos[0] == first_memo()
  proved require every entry in 1..futures.count {
    plan.futures[entry] == (words[notes.first_future + entry] <= last_kept)
  }

  claim futures.count == rank(plan.futures, plan.futures.size), futures.count >= 1
  claim plan.new_legend()
    .has_futures(futures.entries(words), sifted(memos, plan.futures, memos.size))
  claim every entry in 1..memos.size {
    if plan.futures[entry] {
      words[notes.first_future + entry] == rank(plan.futures, entry)
    }
  }

  claim every at in 0..words.size {
    if not futures.start <= at < notes.first_block { words[at] == (old words)[at] }
  }

  spec (legend, kept_memos) = (plan.new_legend(), sifted(memos, plan.futures, memos.size))
  proof item_is_sifted(memos, plan.futures, 0, memos.size)
  proof first_memo_is_kept(plan, entries[0])
  var kept = 1
  for entry in 1..futures.count {
    invariant kept == rank(plan.futures, entry), 1 <= kept <= kept_memos.size
    invariant every number in 0..kept {
      legend.is_memo(futures.entries(words)[number], kept_memos[number])
    }

    invariant every later in entry..futures.count {
      futures.entries(words)[later] == entries[later]
    }

    // The note on each future that's been moved is its new number.
    invariant every done in 1..entry {
      if plan.futures[done] { words[notes.first_future + done] == rank(plan.futures, done) }
    }

    invariant every at in 0..words.size {
      if not futures.start <= at < notes.first_future + entry { words[at] == (old words)[at] }
    }

    if words[notes.first_future + entry] > last_kept { continue }
    spec before = words
    words[notes.first_future + entry] = u32(kept)
    proof table.entries_are_kept(futures, before, words)
    move_entry(futures, edit words, notes, entry, kept, plan, proof_only(plan.branches.size))
    proof item_is_sifted(memos, plan.futures, entry, memos.size)
    proof memo_is_renumbered(plan, entries[entry], futures.entries(words)[kept], memos[entry])
    kept += 1
  }

  futures.truncate(kept, proof_only(words))
}

// Moves a branch or a future, and renumbers its ids. The branches before `done` have been moved.
inline fn move_entry<width>(
  entries: Table<width>,
  edit words: [u32],
  notes: Notes,
  from: Int,
  to: Int,
  plan: ProofOnly<Plan>,
  done: ProofOnly<Int>,
) {
  spec earlier = entries.entries(old words)
  proved require width == branch_words or width == future_words
  proved require 0 <= to <= from < entries.count, entries.end() <= notes.first_block
  proved require notes.have_new_ids(words, plan, done), plan.has_moved_links(earlier[from], done)
  claim plan.renumbers(earlier[from], entries.entries(words)[to])
  claim every other in 0..entries.count {
    if other != to { entries.entries(words)[other] == earlier[other] }
  }

  claim every at in 0..words.size {
    if not entries.start <= at < entries.end() { words[at] == (old words)[at] }
  }

  claim notes.have_new_ids(words, plan, done)

  entries.copy_entry(edit words, from, to)
  spec copied = words
  start = entries.start_of(to)
  renumber_links<width>(edit words, notes, start)
  proof table.entry_of(entries, copied, to)
  proof table.entry_is_written(entries, copied, entries, words, to)
  proof new_ids_are_kept(notes, old words, copied, plan, done)
  proof new_ids_are_kept(notes, old words, words, plan, done)
  proof links_are_renumbered(notes, copied, plan, done, earlier[from], words[start..start + width])
}

inline fn renumber_links<width>(edit words: [u32], notes: Notes, start: Int) {
  proved require width == branch_words or width == future_words
  proved require 0 <= start, start + width <= notes.first_block <= words.size
  claim notes.renumber(old words, (old words)[start..start + width], words[start..start + width])
  claim every at in 0..words.size {
    if not start <= at < start + width { words[at] == (old words)[at] }
  }

  renumber(edit words, notes, start + nw)
  renumber(edit words, notes, start + ne)
  renumber(edit words, notes, start + sw)
  renumber(edit words, notes, start + se)
  if width == future_words { renumber(edit words, notes, start + future_middle) }
}

inline fn renumber(edit words: [u32], notes: Notes, at: Int) {
  words[at] = words[notes.of_block(words[at])]
}

inline fn renumber_unfinished(edit entries: [u32], words: [u32], notes: Notes) {
  claim every at in 0..entries.size {
    words.get(notes.first_future + (old entries)[at]) == entries[at]
  }

  for edit entry in entries { entry = words[notes.first_future + entry] }
}

inline fn renumber_all(edit ids: [Id], words: [u32], notes: Notes, plan: ProofOnly<Plan>) {
  proved require notes.have_new_ids(words, plan, plan.branches.size), plan.keeps_all(ids)
  claim every at in 0..ids.size { u32(ids[at]) == plan.new_id(u32((old ids)[at])) }

  for edit id in ids { id = Id(words[notes.of_block(u32(id))]) }
}
