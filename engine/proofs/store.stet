// Why a store stays sound as its words change.

part of store

pub proof fn empty_is_blank(legend: Legend) {
  require legend.is_proper()
  claim legend.means(empty, :blank), legend.leaves.size >= 1, legend.branches.size >= 1
  claim legend.leaves[0] is :blank, legend.branches[0] is :blank
}

// An id's range tells what kind of block it is.
pub proof fn kind_of(legend: Legend, id: Id) {
  require legend.is_proper(), legend.knows(id)

  block = legend.block(id)
  claim (block is :blank) == (id == empty)
  claim (block is :branch(_, _, _, _, _)) == (1 <= Int(id) < legend.branches.size)
  claim if block is not :tile(_) {
    Int(id) < legend.branches.size and block == legend.branches[Int(id)]
  }

  claim if block is :tile(_) {
    id_count - Int(id) < legend.leaves.size and block == legend.leaves[id_count - Int(id)]
  }

  unfold legend.is_proper()
  unfold legend.knows(id)
  unfold legend.block(id)
}

pub proof fn spelled_blank(legend: Legend, a: Id, b: Id, c: Id, d: Id, whole: Block) {
  require legend.is_proper(), legend.spells(a, b, c, d, whole)
  claim (whole is :blank) == (a == empty and b == empty and c == empty and d == empty)

  block.parts_of_joined(legend.block(a), legend.block(b), legend.block(c), legend.block(d))
  kind_of(legend, a)
  kind_of(legend, b)
  kind_of(legend, c)
  kind_of(legend, d)
}

proof fn tables_are_kept(store: Store, words: [u32]) {
  require store.is_laid_out(), store.futures.limit() <= words.size
  require every at in 0..store.futures.limit() { words[at] == store.words[at] }
  claim store.leaves.entries(words) == store.leaves.entries(store.words)
  claim store.branches.entries(words) == store.branches.entries(store.words)
  claim store.futures.entries(words) == store.futures.entries(store.words)

  table.entries_are_kept(store.leaves, store.words, words)
  table.entries_are_kept(store.branches, store.words, words)
  table.entries_are_kept(store.futures, store.words, words)
}

proof fn starts_sound(store: Store) {
  require store.words.size >= first_words, every word in store.words { word == 0 }
  require store.leaves.start == 0,
    store.branches.start == leaf_words,
    store.futures.start == leaf_words + branch_words
  require store.leaves.count == 1, store.branches.count == 1, store.futures.count == 1
  require store.leaves.capacity == 1, store.branches.capacity == 1, store.futures.capacity == 1
  require store.leaves.first_slot == first_words,
    store.branches.first_slot == first_words,
    store.futures.first_slot == first_words
  require store.legend.leaves == [Block.blank],
    store.legend.branches == [Block.blank],
    store.memos == [first_memo()]
  require store.held.size == 0,
    store.stack.size == 0,
    store.unfinished.size == 0,
    store.goals.size == 0
  require store.pattern == empty_tree, store.cells is :blank
  claim store.is_sound()

  prove store.legend.is_proper()

  empty_is_blank(store.legend)
  block.parts_of_joined(:blank, :blank, :blank, :blank)
  block.blank_fits(tile_level + 1)
  table.entry_of(store.leaves, store.words, 0)
  table.entry_of(store.branches, store.words, 0)
  table.entry_of(store.futures, store.words, 0)
  prove is_leaf(store.words[0..leaf_words], :blank)
  prove store.legend.is_branch(store.branches.entries(store.words)[0], 0, :blank)
  prove store.legend.is_memo(store.futures.entries(store.words)[0], first_memo())
}
