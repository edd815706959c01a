// Holds square blocks of cells, and never the same one twice, so equal blocks have equal ids. It
// also remembers the futures that were worked out for them.
//
// Room for new entries has to be reserved first. That may discard blocks and renumber the rest, so
// the only ids that outlast a call of `reserve` are those in `pattern` and `held`. The prover holds
// callers to that: a call that stores an id requires `legend` to know it, and `reserve` makes no
// claim about what the new legend knows.

part leaves, futures, memory, discarding, soundness, proofs/store, proofs/futures, proofs/discarding

import ../limits { OutOfMemory }
import ../rule { Rule }
import ./block { Block, differs_within, joined, joined_at, tiled }
import ./count { Count }
import ./hashing { Hasher, default_hasher }
import ./levels { max_level }
import ./table { Table }
import ./thrift { Thrift }
import ./tile { Tile, empty_tile, tile_level, tile_width }

// Branches are numbered upward from 0, and leaves downward from it, wrapping around. So an id only
// ever belongs to one level.
pub type Id = distinct u32

const id_count = 1 << 32

// The block with no live cells, at every level. It's both the first branch and the first leaf.
pub const empty = Id(0)

// The four blocks that make up a block of the next level.
pub type Quadrants = [Id; 4]

pub const nw = 0
pub const ne = 1
pub const sw = 2
pub const se = 3

pub const empty_quadrants: Quadrants = [empty; 4]

// A whole pattern. It's a square that's 2^level cells wide, whose quadrants meet at the origin.
pub data Tree { level: Int, quadrants: Quadrants }

pub const empty_tree = Tree { level: tile_level + 1, quadrants: empty_quadrants }

// A branch's words are its quadrants, and two for its population. It always comes after any branch
// that's a part of it.
const branch_population = 4
const branch_words = 6

// A new store has entry 0 of each table.
const first_words = leaf_words + branch_words + future_words

pub type Store {
  // The rule that its futures follow.
  pub readonly rule: Rule,
  pub readonly pattern: Tree = empty_tree,
  // A stack of the blocks that the call under way, or a paused jump, is working on.
  pub readonly held: List<Id> = [],
  pub readonly memory_limit: Int,
  // Unless this is set, nothing is discarded until the store has reached its limit.
  pub may_discard_early: Bool = true,
  thrift: Thrift = Thrift.new(),
  hasher: Hasher,
  // The entries of the three tables, and then their slots.
  words: List<u32> = [],
  leaves: Table<leaf_words> = Table.new(0, first_words),
  branches: Table<branch_words> = Table.new(leaf_words, first_words),
  futures: Table<future_words> = Table.new(leaf_words + branch_words, first_words),
  // The entries of the futures that are being worked out, batch after batch.
  unfinished: List<u32> = [],
  pub readonly waiters: List<Waiter> = [],
  drafts: List<Draft> = [],
  now: Time = 0,
  // What all of that stands for. `cells` is the pattern, `stack` is what's held, `memos` are the
  // futures, and `goals` are the unfinished ones.
  pub readonly legend: ProofOnly<Legend> =
    proof_only(Legend { leaves: [:blank], branches: [:blank] }),
  pub readonly cells: ProofOnly<Block> = proof_only(:blank),
  pub readonly stack: ProofOnly<List<Block>> = proof_only([]),
  memos: ProofOnly<List<Memo>> = proof_only([first_memo()]),
  pub readonly goals: ProofOnly<List<Goal>> = proof_only([]),
}

pub fn Store.new(rule: Rule, memory_limit: Int, hasher: Hasher = default_hasher) -> Store {
  claim if succeeds {
    result.is_sound() and result.rule == rule and result.cells is :blank
  }

  if memory_limit < min_memory_limit { fail OutOfMemory { memory_limit } }
  var store = Store { rule, memory_limit, hasher }
  store.grow_to(first_capacity.bytes())
  store.lay_out(first_capacity)
  store
}

pub inline fn Store.quadrants(self, id: Id) -> Quadrants {
  claim if @is_sound() and @legend.knows(id) and @legend.block(id) is not :tile(_) {
    @legend.names_parts(result, @legend.block(id))
  }

  quadrants_in(@words[@branches.start_of(Int(id))..])
}

// The same, with more of a claim, for a block whose level is known.
pub inline fn Store.parts_of(self, id: Id, level: ProofOnly<Int>) -> Quadrants {
  proved require @is_sound(), @legend.knows(id), @legend.block(id).fits(level), level > tile_level
  claim @legend.has_parts(result, @legend.block(id), level),
    @legend.names_parts(result, @legend.block(id))

  @quadrants(id)
}

// Returns the quadrants of the block in the middle of these four, which are above the lowest level.
pub inline fn Store.middle(self, quadrants: Quadrants, level: ProofOnly<Int>) -> Quadrants {
  spec whole = @legend.joined(quadrants)
  proved require @is_sound(),
    @legend.names_parts(quadrants, whole),
    whole.fits(level),
    level > tile_level + 1
  claim @legend.names_parts(result, whole.middle())

  proof parts_are_named(@legend, quadrants, whole, level)
  [
    @parts_of(quadrants[nw], proof_only(level - 1))[se],
    @parts_of(quadrants[ne], proof_only(level - 1))[sw],
    @parts_of(quadrants[sw], proof_only(level - 1))[ne],
    @parts_of(quadrants[se], proof_only(level - 1))[nw],
  ]
}

pub inline fn Store.population(self, id: Id, level: Int) -> Count {
  if level == tile_level {
    Count.of(@words[@start_of_leaf(id) + leaf_population])
  } else {
    Count.from_bits(pair_in(@words[@branches.start_of(Int(id)) + branch_population..]))
  }
}

// Returns the population of a block of this level, which needn't be in the store.
pub inline fn Store.total_population(self, quadrants: Quadrants, level: Int) -> Count {
  north = @population(quadrants[nw], level - 1).plus(@population(quadrants[ne], level - 1))
  south = @population(quadrants[sw], level - 1).plus(@population(quadrants[se], level - 1))
  north.plus(south)
}

// Returns the block of this level that has these quadrants, adding it if it's new.
pub fn Store.join(edit self, quadrants: Quadrants, level: Int) -> Id {
  spec whole = (old @legend).joined(quadrants)
  proved require @is_sound(), @legend.names_parts(quadrants, whole)
  claim @is_sound(), @legend.extends(old @legend), @legend.means(result, whole)

  if is_empty(quadrants) {
    empty
  } else {
    @branch_for(quadrants, hash_of(@hasher, quadrants), level)
  }
}

inline fn Store.branch_for(edit self, quadrants: Quadrants, hash: u32, level: Int) -> Id {
  spec whole = (old @legend).joined(quadrants)
  proved require @is_sound(), @legend.names_parts(quadrants, whole), whole is not :blank
  claim @is_sound(), @legend.extends(old @legend), @legend.means(result, whole)

  fresh = @branches.count
  entry = @branches.find_or_add(edit @words, hash, branch => {
    are_same(quadrants_in(branch), quadrants)
  })

  if entry == fresh {
    population = @total_population(quadrants, level)
    edit branch = @words[@branches.start_of(entry)..][..branch_words]
    put_quadrants(edit branch, quadrants)
    put_pair(edit branch[branch_population..], population.bits())
    @legend = proof_only(Legend { ..@legend, branches: @legend.branches + [whole] })
    proof branch_is_added(old self, self, quadrants)
  } else {
    proof branch_is_stored(self, Id(entry))
  }

  Id(entry)
}

// Makes this the pattern.
pub fn Store.set_pattern(edit self, tree: Tree) {
  proved require @is_sound(), @legend.names_tree(tree, @legend.joined(tree.quadrants))
  claim @is_sound(), @cells == @legend.joined(tree.quadrants)

  @pattern = tree
  @cells = proof_only(@legend.joined(tree.quadrants))
}

// Puts blocks on top of the stack.
pub inline fn Store.hold(edit self, ids: [Id]) {
  proved require @is_sound(), every id in ids { @legend.knows(id) }
  claim @is_sound(), @stack.size == old @stack.size + ids.size
  claim every at in 0..@stack.size {
    @stack[at]
      == if at < old @stack.size {
        (old @stack)[at]
      } else {
        @legend.block(ids[at - old @stack.size])
      }
  }

  @held.extend(ids)
  @stack = proof_only(@stack + ids.map(id => @legend.block(id)))
}

// Replaces the blocks on the stack from `start` on.
pub inline fn Store.put(edit self, start: Int, ids: [Id]) {
  proved require @is_sound(), every id in ids { @legend.knows(id) }
  claim @is_sound(), @stack.size == old @stack.size, 0 <= start <= @stack.size - ids.size
  claim every at in 0..@stack.size {
    @stack[at]
      == if start <= at < start + ids.size {
        @legend.block(ids[at - start])
      } else {
        (old @stack)[at]
      }
  }

  @held[start..][..ids.size].copy_from(ids)
  @stack =
    proof_only(@stack[..start] + ids.map(id => @legend.block(id)) + @stack[start + ids.size..])
}

// Lets go of all but the first so many blocks on the stack.
pub inline fn Store.keep_held(edit self, count: Size) {
  proved require @is_sound(), count <= @stack.size
  claim @is_sound(), @stack == (old @stack)[..count]

  @held.truncate(count)
  @stack = proof_only(@stack[..count])
}

// Lets go of all the blocks on the stack, and of the memory that it has grown to.
pub fn Store.free_held(edit self) {
  proved require @is_sound()
  claim @is_sound()

  @held = []
  @stack = proof_only([])
}

// Fills the stack to this size with empty blocks.
pub inline fn Store.pad_held(edit self, size: Size) {
  proved require @is_sound(), size >= @stack.size
  claim @is_sound(),
    @stack.size == size,
    every at in 0..old @stack.size { @stack[at] == (old @stack)[at] }

  @held.grow_to(size, empty)
  @stack = proof_only(@stack + range_list(@stack.size, size).map(_ => Block.blank))
}

// Returns four blocks in a row of the stack.
pub inline fn Store.held_quadrants(self, at: Int) -> Quadrants {
  claim if @is_sound() {
    0 <= at <= @stack.size - 4
      and every which in 0..4 { @legend.means(result[which], @stack[at + which]) }
  }

  nth_quadrants(@held[at..], 0)
}

// Replaces each four blocks on the stack, from `start` on, with the block that they make up.
pub fn Store.join_held(edit self, start: Size, level: Int) {
  proved require @is_sound(), start <= @stack.size
  claim @is_sound()
  claim if succeeds {
    @stack.size == start + (old @stack.size - start) / 4
      and (every at in 0..start { @stack[at] == (old @stack)[at] })
      and (every n in 0..@stack.size - start {
        @stack[start + n] == joined_at(old @stack, start + 4 * n)
      })
  }

  count = (@held.size - start) / 4
  @join_some(start, 0, count, level)
  @keep_held(start + count)
}

// Does that for the blocks from `first` to `end`, and leaves the rest of the stack as it is. It
// makes room for all that are left, so it's no different if they're divided among calls.
pub fn Store.join_some(edit self, start: Size, first: Size, end: Size, level: Int) {
  proved require @is_sound(), first <= end, start + 4 * end <= @stack.size
  claim @is_sound()
  claim if succeeds {
    differs_within(@stack, old @stack, start + first, start + end)
      and every n in first..end { @stack[start + n] == joined_at(old @stack, start + 4 * n) }
  }

  @reserve(Room { branches: (@held.size - start) / 4 - first })
  for done in first..end by group_size {
    // The blocks so far have been joined, and the rest still have their quadrants.
    invariant differs_within(@stack, old @stack, start + first, start + min(done, end))
    invariant every n in first..min(done, end) {
      @stack[start + n] == joined_at(old @stack, start + 4 * n)
    }

    size = min(end - done, group_size)
    spec before = @stack
    @join_group(start + 4 * done, start + done, size, level)
    prove every n in done..done + size {
      @stack[start + n] == joined_at(old @stack, start + 4 * n)
    } by {
      block.joined_alike(before, old @stack, start + 4 * n)
    }
  }
}

inline fn Store.join_group(edit self, from: Size, to: Size, count: Size, level: Int) {
  proved require @is_sound(), count <= group_size, from + 4 * count <= @stack.size
  claim @is_sound(), @stack.size == old @stack.size, to + count <= @stack.size
  claim every at in 0..@stack.size {
    if not to <= at < to + count { @stack[at] == (old @stack)[at] }
  }

  claim every n in 0..count { @stack[to + n] == joined_at(old @stack, from + 4 * n) }

  searches = prepare(@branches, @words, @hasher, @held[from..][..4 * count], 0)
  proof searches_are_for(self, searches, from, count)
  var wholes = [empty; group_size]
  for at in 0..searches.count {
    invariant every n in 0..count {
      @legend.means(
        wholes[n],
        if n < searches.next(at, count) { joined_at(@stack, from + 4 * n) } else { :blank },
      )
    }

    n = Int(searches.blocks[at])
    proof search_is_next(searches, @stack, from, count, at)
    wholes[n] = @branch_for(@held_quadrants(from + 4 * n), searches.hashes[at], level)
  }

  @put(to, wholes[..count])
}

// Blocks are looked up in groups, so that the waits for memory overlap.
const group_size = 72

// The blocks of a group that aren't empty, with their hashes.
type Searches { count: Size, blocks: [u8; group_size], hashes: [u32; group_size] }

// Starts fetching what the searches for a group of blocks will read. `ids` has their quadrants.
inline fn prepare<width>(
  table: Table<width>,
  words: [u32],
  hasher: Hasher,
  ids: [Id],
  generations: u64,
) -> Searches {
  require ids.size <= 4 * group_size
  claim result.are_in(ids, ids.size / 4)

  var searches = Searches { count: 0, blocks: [0; group_size], hashes: [0; group_size] }
  for n in 0..ids.size / 4 {
    invariant searches.are_in(ids, n)

    // Empty blocks come at random, so they're left out without a branch.
    searches.blocks[searches.count] = u8(n)
    searches.count += Int(not is_empty(nth_quadrants(ids, n)))
  }

  for at in 0..searches.count {
    searches.hashes[at] = hash_of(hasher, nth_quadrants(ids, searches.blocks[at]), generations)
    table.prefetch_slot(words, searches.hashes[at])
  }

  for hash in searches.hashes[..searches.count] { table.prefetch_entry(words, hash) }
  searches
}

inline fn nth_quadrants(ids: [Id], n: Int) -> Quadrants {
  four = ids[4 * n..][..4]
  [four[nw], four[ne], four[sw], four[se]]
}

inline fn quadrants_in(words: [u32]) -> Quadrants {
  four = words[..4]
  [Id(four[nw]), Id(four[ne]), Id(four[sw]), Id(four[se])]
}

inline fn put_quadrants(edit words: [u32], quadrants: Quadrants) {
  claim words.size >= 4
  claim every at in 0..words.size {
    words[at] == if at < 4 { u32(quadrants[at]) } else { (old words)[at] }
  }

  edit four = words[..4]
  for which in 0..4 { four[which] = u32(quadrants[which]) }
}

inline fn pair_in(words: [u32]) -> u64 {
  claim words.size >= 2 and result == words[0] + id_count * Int(words[1])

  two = words[..2]
  u64(two[0]) | (u64(two[1]) << 32)
}

inline fn put_pair(edit words: [u32], number: u64) {
  claim words.size >= 2 and number == words[0] + id_count * Int(words[1])
  claim every at in 2..words.size { words[at] == (old words)[at] }

  edit two = words[..2]
  (two[0], two[1]) = (u32.wrap(number), u32(number >> 32))
}

inline fn north_of(quadrants: Quadrants) -> u64 { u64(quadrants[nw]) | (u64(quadrants[ne]) << 32) }

inline fn south_of(quadrants: Quadrants) -> u64 { u64(quadrants[sw]) | (u64(quadrants[se]) << 32) }

// These two take one branch, where `==` would take four.
inline fn is_empty(quadrants: Quadrants) -> Bool {
  claim result
    == (quadrants[nw] == empty
      and quadrants[ne] == empty
      and quadrants[sw] == empty
      and quadrants[se] == empty)

  north_of(quadrants) | south_of(quadrants) == 0
}

inline fn are_same(a: Quadrants, b: Quadrants) -> Bool {
  claim result == (a[nw] == b[nw] and a[ne] == b[ne] and a[sw] == b[sw] and a[se] == b[se])

  (north_of(a) ^ north_of(b)) | (south_of(a) ^ south_of(b)) == 0
}

inline fn hash_of(hasher: Hasher, quadrants: Quadrants, generations: u64 = 0) -> u32 {
  hasher.of_pair(north_of(quadrants), south_of(quadrants), generations)
}
