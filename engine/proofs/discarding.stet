// Why discarding leaves every id that it renumbers meaning what it did.

part of store

// Which entries of each table are kept, and what the blocks stood for beforehand.
spec data Plan { legend: Legend, leaves: List<Bool>, branches: List<Bool>, futures: List<Bool> }

// Counts the entries that are kept before this one, which gives its new number.
spec fn rank(keeps: [Bool], entry: Int) -> Int {
  claim 0 <= result <= max(entry, 0)

  if entry <= 0 { 0 } else { rank(keeps, entry - 1) + Int(keeps.get(entry - 1) == true) }
}

// Returns the items that are kept, of those before `end`.
spec fn sifted<T: Exact>(items: [T], keeps: [Bool], end: Int) -> [T] {
  opaque

  require 0 <= end <= items.size, items.size == keeps.size
  claim result.size == rank(keeps, end)

  if end == 0 { return [] }
  earlier = sifted(items, keeps, end - 1)
  if keeps[end - 1] { earlier + [items[end - 1]] } else { earlier }
}

// Returns the entry before `end` that gets this new number.
spec fn source(keeps: [Bool], end: Int, number: Int) -> Int {
  opaque

  require 0 <= end <= keeps.size, 0 <= number < rank(keeps, end)
  claim 0 <= result < end and keeps[result] and rank(keeps, result) == number

  if number < rank(keeps, end - 1) { source(keeps, end - 1, number) } else { end - 1 }
}

proof fn item_is_sifted<T: Exact>(items: [T], keeps: [Bool], entry: Int, end: Int) {
  require 0 <= entry < end <= items.size, items.size == keeps.size, keeps[entry]
  decreases end
  claim rank(keeps, entry) < rank(keeps, end)
  claim sifted(items, keeps, end)[rank(keeps, entry)] == items[entry]

  if entry + 1 < end { item_is_sifted(items, keeps, entry, end - 1) }
}

spec fn Plan.is_proper(self) -> Bool {
  @legend.is_proper()
    and @leaves.size == @legend.leaves.size
    and @branches.size == @legend.branches.size
    and @leaves.size >= 1
    and @branches.size >= 1
    and @futures.size >= 1
    and @leaves.size + @branches.size <= id_count
    and @leaves[0]
    and @branches[0]
    and @futures[0]
}

spec fn Plan.new_legend(self) -> Legend {
  require @is_proper()

  Legend {
    leaves: sifted(@legend.leaves, @leaves, @leaves.size),
    branches: sifted(@legend.branches, @branches, @branches.size),
  }
}

spec fn Plan.keeps(self, id: u32) -> Bool {
  opaque

  if id < @branches.size { @branches[id] } else { @leaves.get(id_count - id) == true }
}

spec fn Plan.new_id(self, id: u32) -> Int {
  opaque

  if id < @branches.size { rank(@branches, id) } else { id_count - rank(@leaves, id_count - id) }
}

// Says whether this word of a branch or a future is an id.
spec fn is_link(field: Int) -> Bool { 0 <= field < 4 or field == future_middle }

// Whatever a kept entry links to is kept too.
spec fn Plan.keeps_links(self, entries: [[u32]], keeps: [Bool]) -> Bool {
  opaque

  entries.size == keeps.size and every entry in 1..entries.size {
    every field in 0..entries[entry].size {
      if keeps[entry] and is_link(field) { @keeps(entries[entry][field]) }
    }
  }
}

spec fn Plan.renumbers(self, earlier: [u32], words: [u32]) -> Bool {
  words.size == earlier.size and every field in 0..words.size {
    if is_link(field) {
      @keeps(earlier[field]) and words[field] == @new_id(earlier[field])
    } else {
      words[field] == earlier[field]
    }
  }
}

proof fn new_legend_is_proper(plan: Plan) {
  require plan.is_proper()

  legend = plan.new_legend()
  claim legend.is_proper(), legend.leaves.size >= 1, legend.branches.size >= 1
  claim legend.leaves[0] is :blank, legend.branches[0] is :blank

  (leaves, branches) = (plan.leaves, plan.branches)
  prove every number in 1..legend.leaves.size { legend.leaves[number] is :tile(_) } by {
    item_is_sifted(plan.legend.leaves, leaves, source(leaves, leaves.size, number), leaves.size)
  }
}

// This is the heart of it: a block's new id means what its old one did.
proof fn id_is_renumbered(plan: Plan, id: u32, number: u32) {
  require plan.is_proper(), plan.keeps(id), number == plan.new_id(id)
  claim plan.new_legend().means(Id(number), plan.legend.block(Id(id)))

  // A branch or a leaf keeps its place among those of its kind that are kept.
  if id < plan.branches.size {
    item_is_sifted(plan.legend.branches, plan.branches, id, plan.branches.size)
  } else {
    item_is_sifted(plan.legend.leaves, plan.leaves, id_count - id, plan.leaves.size)
  }
}

proof fn parts_are_renumbered(plan: Plan, earlier: [u32], words: [u32], block: Block) {
  require plan.is_proper(), plan.renumbers(earlier, words), words.size >= 4
  require plan.legend.spells(
    Id(earlier[nw]),
    Id(earlier[ne]),
    Id(earlier[sw]),
    Id(earlier[se]),
    block,
  )
  claim plan.new_legend().spells(Id(words[nw]), Id(words[ne]), Id(words[sw]), Id(words[se]), block)

  id_is_renumbered(plan, earlier[nw], words[nw])
  id_is_renumbered(plan, earlier[ne], words[ne])
  id_is_renumbered(plan, earlier[sw], words[sw])
  id_is_renumbered(plan, earlier[se], words[se])
}

proof fn branch_is_renumbered(plan: Plan, earlier: [u32], words: [u32], entry: Int) {
  require plan.is_proper(), 0 <= entry < plan.branches.size, plan.branches[entry]
  require plan.legend.is_branch(earlier, entry, plan.legend.branches[entry]),
    plan.renumbers(earlier, words)

  legend = plan.new_legend()
  number = rank(plan.branches, entry)
  claim number < legend.branches.size and legend.is_branch(words, number, legend.branches[number])

  item_is_sifted(plan.legend.branches, plan.branches, entry, plan.branches.size)
  parts_are_renumbered(plan, earlier, words, plan.legend.branches[entry])
  prove every which in 0..4 {
    legend.block(Id(words[which])) is not :branch(_, _, _, _, _) or words[which] < number
  } by {
    id = earlier[which]
    id_is_renumbered(plan, id, words[which])
  }
}

proof fn memo_is_renumbered(plan: Plan, earlier: [u32], words: [u32], memo: Memo) {
  require plan.is_proper(), plan.legend.is_memo(earlier, memo), plan.renumbers(earlier, words)
  claim plan.new_legend().is_memo(words, memo)

  parts_are_renumbered(plan, earlier, words, memo.block)
  id_is_renumbered(plan, earlier[future_middle], words[future_middle])
}

// The first entry of each table stays as it is.
proof fn first_branch_is_kept(plan: Plan, words: [u32]) {
  require plan.is_proper(), plan.legend.is_branch(words, 0, plan.legend.branches[0])
  claim plan.new_legend().is_branch(words, 0, :blank)
}

proof fn first_memo_is_kept(plan: Plan, words: [u32]) {
  require plan.is_proper(), plan.legend.is_memo(words, first_memo())
  claim plan.new_legend().is_memo(words, first_memo())
}

proof fn memos_are_sifted(
  memos: [Memo],
  rule: Rule,
  goals: [Goal],
  keeps: [Bool],
  earlier: [u32],
  unfinished: [u32],
) {
  require are_true(memos, rule, earlier), are_goals(earlier, memos, goals)
  require keeps.size == memos.size, keeps.size >= 1, keeps[0], unfinished.size == earlier.size
  require every at in 0..earlier.size {
    keeps.get(earlier[at]) == true and unfinished[at] == rank(keeps, earlier[at])
  }

  kept = sifted(memos, keeps, keeps.size)
  claim are_true(kept, rule, unfinished), are_goals(unfinished, kept, goals)

  unfold are_goals(earlier, memos, goals)
  prove every at in 0..goals.size {
    1 <= unfinished[at] < kept.size and kept[unfinished[at]] == memos[earlier[at]]
  } by {
    item_is_sifted(memos, keeps, earlier[at], keeps.size)
  }
}

// Where the note on the empty block is. Those on leaves are before it, and those on branches after.
spec fn Notes.origin(self) -> Int { @first_block + @last_leaf }

spec fn Notes.place_of(self, id: u32) -> Int {
  if id + @last_leaf < id_count { @origin() + id } else { @origin() + id - id_count }
}

spec fn Notes.are_for(self, store: Store) -> Bool {
  @first_future == store.futures.limit()
    and @first_block == @first_future + store.futures.count
    and @last_leaf == store.leaves.count - 1
    and @end == @origin() + store.branches.count
}

spec fn Notes.suit(self, plan: Plan, words: [u32]) -> Bool {
  plan.is_proper()
    and @end <= words.size
    and @first_block == @first_future + plan.futures.size
    and @last_leaf == plan.leaves.size - 1
    and @end == @origin() + plan.branches.size
}

// Says that a block's note is no older than this.
spec fn Notes.is_needed(self, words: [u32], id: u32, age: Int) -> Bool {
  @place_of(id) < words.size and words[@place_of(id)] <= age
}

// Says that no entry is younger than what it links to. Their notes start at `first`.
spec fn Notes.are_needed(
  self,
  words: [u32],
  entries: [[u32]],
  first: Int,
  from: Int,
  to: Int,
) -> Bool {
  0 <= first
    and 0 <= from
    and to <= entries.size
    and first + to <= words.size
    and every entry in from..to {
      every field in 0..entries[entry].size {
        if is_link(field) {
          @is_needed(words, entries[entry][field], words[first + entry])
        }
      }
    }
}

// Says that what the store is using is noted as such.
spec fn Store.has_roots(self, notes: Notes) -> Bool {
  notes.end <= @words.size
    and notes.is_needed(@words, 0, in_use)
    and (every which in 0..4 {
      notes.is_needed(@words, u32(@pattern.quadrants[which]), in_use)
    })
    and (every at in 0..@held.size { notes.is_needed(@words, u32(@held[at]), in_use) })
    and (every at in 0..@unfinished.size {
      @words.get(notes.first_future + @unfinished[at]) == in_use
    })
}

spec fn Store.has_ages(self, notes: Notes) -> Bool {
  opaque

  @has_roots(notes)
    and notes.are_needed(@words, @futures.entries(@words), notes.first_future, 1, @futures.count)
    and notes.are_needed(@words, @branches.entries(@words), notes.origin(), 1, @branches.count)
}

// Says that the only change is that some of the notes on blocks were made younger.
spec fn Notes.are_younger(self, words: [u32], earlier: [u32]) -> Bool {
  words.size == earlier.size and every at in 0..words.size {
    if at < @first_block { words[at] == earlier[at] } else { words[at] <= earlier[at] }
  }
}

spec fn come_after_parts(branches: [[u32]]) -> Bool {
  every entry in 0..branches.size {
    branches[entry].size == branch_words
      and every which in 0..4 { not max(entry, 1) <= branches[entry][which] < branches.size }
  }
}

proof fn branches_come_after_parts(legend: Legend, branches: [[u32]]) {
  require legend.is_proper(), legend.has_branches(branches)
  claim come_after_parts(branches)
}

// Says that the plan is to keep what's no older than `last_kept`.
spec fn Notes.say(self, words: [u32], plan: Plan, last_kept: Age) -> Bool {
  @suit(plan, words)
    and (every entry in 1..plan.leaves.size {
      plan.leaves[entry] == (words[@origin() - entry] <= last_kept)
    })
    and (every entry in 1..plan.branches.size {
      plan.branches[entry] == (words[@origin() + entry] <= last_kept)
    })
    and (every entry in 1..plan.futures.size {
      plan.futures[entry] == (words[@first_future + entry] <= last_kept)
    })
}

spec fn Store.plan(self, notes: Notes, last_kept: Age) -> Plan {
  opaque

  Plan {
    legend: @legend,
    leaves: range_list(0, @leaves.count)
      .map(entry => entry == 0 or (@words.get(notes.origin() - entry) else 0) <= last_kept),
    branches: range_list(0, @branches.count)
      .map(entry => entry == 0 or (@words.get(notes.origin() + entry) else 0) <= last_kept),
    futures: range_list(0, @futures.count)
      .map(entry => entry == 0 or (@words.get(notes.first_future + entry) else 0) <= last_kept),
  }
}

proof fn plan_is_noted(store: Store, notes: Notes, last_kept: Age) {
  require store.is_laid_out(), notes.are_for(store), notes.end <= store.words.size

  plan = store.plan(notes, last_kept)
  claim plan.legend == store.legend, notes.say(store.words, plan, last_kept)
}

spec fn Legend.knows_links(self, entries: [[u32]]) -> Bool {
  every entry in 0..entries.size {
    every field in 0..entries[entry].size {
      if is_link(field) { @knows(Id(entries[entry][field])) }
    }
  }
}

proof fn links_are_known(legend: Legend, branches: [[u32]], futures: [[u32]], memos: [Memo]) {
  require legend.has_branches(branches), legend.has_futures(futures, memos)
  claim legend.knows_links(branches), legend.knows_links(futures)
}

spec fn Plan.keeps_all(self, ids: [Id]) -> Bool {
  every at in 0..ids.size { @keeps(u32(ids[at])) }
}

// Nothing that's dropped is needed by anything that's kept.
proof fn plan_is_closed(store: Store, notes: Notes, last_kept: Age, plan: Plan) {
  require store.is_sound(), notes.are_for(store), store.has_ages(notes)
  require plan.legend == store.legend, notes.say(store.words, plan, last_kept)

  (branches, futures) = (store.branches.entries(store.words), store.futures.entries(store.words))
  claim plan.keeps_links(branches, plan.branches), plan.keeps_links(futures, plan.futures)
  claim plan.keeps_all(store.held), plan.keeps_all(store.pattern.quadrants)
  claim every at in 0..store.unfinished.size {
    store.unfinished[at] >= 1 and plan.futures.get(store.unfinished[at]) == true
  }

  links_are_known(store.legend, branches, futures, store.memos)
}

// Says that the kept leaves, and the kept branches before `end`, have their new ids as their notes.
spec fn Notes.have_new_ids(self, words: [u32], plan: Plan, end: Int) -> Bool {
  @suit(plan, words)
    and 1 <= end <= plan.branches.size
    and (every entry in 1..plan.leaves.size {
      if plan.leaves[entry] {
        words[@origin() - entry] == id_count - rank(plan.leaves, entry)
      }
    })
    and (every entry in 0..end {
      if plan.branches[entry] { words[@origin() + entry] == rank(plan.branches, entry) }
    })
}

proof fn ids_are_renumbered(plan: Plan, earlier: [Id], ids: [Id], blocks: [Block]) {
  require plan.is_proper(),
    plan.legend.names(earlier, blocks),
    plan.keeps_all(earlier),
    ids.size == earlier.size
  require every at in 0..ids.size { u32(ids[at]) == plan.new_id(u32(earlier[at])) }
  claim plan.new_legend().names(ids, blocks)

  prove every at in 0..ids.size { plan.new_legend().means(ids[at], blocks[at]) } by {
    id_is_renumbered(plan, u32(earlier[at]), u32(ids[at]))
  }
}

proof fn tree_is_renumbered(plan: Plan, earlier: Tree, tree: Tree, block: Block) {
  require plan.is_proper(),
    plan.legend.names_tree(earlier, block),
    plan.keeps_all(earlier.quadrants),
    tree.level == earlier.level
  require every at in 0..4 {
    u32(tree.quadrants[at]) == plan.new_id(u32(earlier.quadrants[at]))
  }

  claim plan.new_legend().names_tree(tree, block)

  id_is_renumbered(plan, u32(earlier.quadrants[nw]), u32(tree.quadrants[nw]))
  id_is_renumbered(plan, u32(earlier.quadrants[ne]), u32(tree.quadrants[ne]))
  id_is_renumbered(plan, u32(earlier.quadrants[sw]), u32(tree.quadrants[sw]))
  id_is_renumbered(plan, u32(earlier.quadrants[se]), u32(tree.quadrants[se]))
}

proof fn new_ids_are_kept(notes: Notes, earlier: [u32], words: [u32], plan: Plan, end: Int) {
  require notes.have_new_ids(earlier, plan, end), words.size == earlier.size
  require every at in notes.first_block..notes.end { words[at] == earlier[at] }
  claim notes.have_new_ids(words, plan, end)
}

// Says that all that an entry links to is kept, and is a leaf or one of the branches before `end`.
spec fn Plan.has_moved_links(self, words: [u32], end: Int) -> Bool {
  opaque

  every field in 0..words.size {
    if is_link(field) {
      @keeps(words[field]) and not end <= words[field] < @branches.size
    }
  }
}

proof fn branch_links_are_done(plan: Plan, entries: [[u32]], entry: Int) {
  require plan.is_proper(),
    plan.legend.has_branches(entries),
    plan.keeps_links(entries, plan.branches)
  require 1 <= entry < plan.branches.size, plan.branches[entry]
  claim entry < entries.size and plan.has_moved_links(entries[entry], entry + 1)
}

// Says that each of an entry's ids was replaced with its note.
spec fn Notes.renumber(self, words: [u32], earlier: [u32], entry: [u32]) -> Bool {
  entry.size == earlier.size and every field in 0..entry.size {
    if is_link(field) {
      words.get(@place_of(earlier[field])) == entry[field]
    } else {
      entry[field] == earlier[field]
    }
  }
}

proof fn links_are_renumbered(
  notes: Notes,
  words: [u32],
  plan: Plan,
  end: Int,
  earlier: [u32],
  entry: [u32],
) {
  require notes.have_new_ids(words, plan, end),
    plan.has_moved_links(earlier, end),
    notes.renumber(words, earlier, entry)
  claim plan.renumbers(earlier, entry)
}

proof fn ages_are_kept(noted: Store, store: Store, notes: Notes) {
  require identical(store, Store { ..noted, words: store.words, thrift: store.thrift })
  require noted.is_sound(),
    notes.are_for(noted),
    noted.has_ages(notes),
    store.words.size == noted.words.size
  require every at in 0..min(notes.end, store.words.size) { store.words[at] == noted.words[at] }
  claim store.is_sound(), store.has_ages(notes)

  (branches, futures) = (noted.branches.entries(noted.words), noted.futures.entries(noted.words))
  prove every id: u32 {
    if noted.legend.knows(Id(id)) { notes.place_of(id) < notes.end }
  }

  links_are_known(noted.legend, branches, futures, noted.memos)
}
