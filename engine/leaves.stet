// The blocks of the lowest level.

part of store

// A leaf's words are its tile, its hash and its population.
const leaf_hash = tile_width
const leaf_population = tile_width + 1
const leaf_words = tile_width + 2

// A leaf that hasn't been looked up yet.
type Draft { tile: Tile = empty_tile, hash: u32 = 0, population: u32 = 0 }

inline fn leaf_id(entry: Int) -> Id { Id(0 -% u32(entry)) }

inline fn Store.start_of_leaf(self, id: Id) -> Int { @leaves.start_of(0 -% u32(id)) }

pub inline fn Store.rows(self, id: Id) -> [u32] { @words[@start_of_leaf(id)..][..tile_width] }

pub inline fn Store.tile(self, id: Id) -> Tile {
  var tile = empty_tile
  tile.copy_from(@rows(id))
  tile
}

// Returns the leaf that has these cells, adding it if it's new.
pub simd fn Store.leaf(edit self, tile: Tile) -> Id { @leaf_for(Draft.of(tile)) }

// Fewer steps of a square than this take less time than handing them to other cores does.
const min_parallel_steps = 256

// From `start` on, the stack has squares of leaves, each two or three wide and in reading order.
// This replaces each square with the leaf that's in its middle after some generations.
pub fn Store.step_held<width>(edit self, start: Size, generations: Int) {
  area = width * width
  (count, limit) = ((@held.size - start) / area, @draft_limit())
  for done in 0..count by limit {
    size = min(count - done, limit)
    var drafts = @drafts.take()
    if 2 * size > limit { reserve_up_to(edit drafts, limit) }
    drafts.grow_to(size, Draft {})
    ids = @held[start + area * done..][..area * size]
    if size * generations < min_parallel_steps {
      @draft_middles<width>(ids, generations, edit drafts[..size])
    } else {
      drafts[..size].parallel_chunks(4, (first, edit part) => {
        @draft_middles<width>(ids[area * first..], generations, edit part)
      })
    }

    @drafts = drafts
    @hold_drafts(start + done, size)
  }

  @held.truncate(start + count)
}

simd fn Store.draft_middles<width>(self, ids: [Id], generations: Int, edit drafts: [Draft]) {
  for n, edit draft in drafts {
    square = ids[width * width * n..][..width * width]
    draft = if width == 2 {
      @draft_of_four(square, generations)
    } else {
      @draft_of_nine(square, generations)
    }
  }
}

inline fn Store.draft_of_four(self, four: [Id], generations: Int) -> Draft {
  (a, b, c, d) = (@rows(four[nw]), @rows(four[ne]), @rows(four[sw]), @rows(four[se]))
  Draft.of(tile.middle_after(@rule, a, b, c, d, generations))
}

inline fn Store.draft_of_nine(self, nine: [Id], generations: Int) -> Draft {
  if nine.all(id => id == empty) { return Draft {} }
  (a, b, c, d) = (@between(nine, 0), @between(nine, 1), @between(nine, 3), @between(nine, 4))
  Draft.of(tile.middle_after(@rule, a, b, c, d, generations))
}

// Returns the tile in the middle of four of the nine leaves, given the top left one.
inline fn Store.between(self, nine: [Id], at: Int) -> Tile {
  tile.middle_of(@rows(nine[at]), @rows(nine[at + 1]), @rows(nine[at + 3]), @rows(nine[at + 4]))
}

// Puts the leaves for the first drafts on the stack, from `start` on.
simd fn Store.hold_drafts(edit self, start: Size, count: Size) {
  @reserve(Room { leaves: count })
  drafts = @drafts.take()
  for done in 0..count by group_size {
    group = drafts[done..min(done + group_size, count)]
    for draft in group { @leaves.prefetch_slot(@words, draft.hash) }
    for draft in group { @leaves.prefetch_entry(@words, draft.hash) }
    for n, draft in group { @held[start + done + n] = @leaf_for(draft) }
  }

  @drafts = drafts
}

inline fn Store.leaf_for(edit self, draft: Draft) -> Id {
  if draft.population == 0 { return empty }
  fresh = @leaves.count
  entry = @leaves.find_or_add(edit @words, draft.hash, leaf => {
    var differences: u32 = 0
    for at in 0..tile_width { differences |= leaf[at] ^ draft.tile[at] }
    differences == 0
  })

  if entry == fresh {
    edit leaf = @words[@leaves.start_of(entry)..][..leaf_words]
    leaf[..tile_width].copy_from(draft.tile)
    (leaf[leaf_hash], leaf[leaf_population]) = (draft.hash, draft.population)
  }

  leaf_id(entry)
}

// Any numbers would do, so long as they look random.
const hash_keys: Tile = arbitrary_tile()

fn arbitrary_tile() -> Tile {
  var keys = empty_tile
  for at, edit key in keys { key = hash_of_word(u64(hash_of_word(u64(at + 1))) << 16) }
  keys
}

// The hash is NH, from UMAC, whose products are all independent.
inline fn Draft.of(tile: Tile) -> Draft {
  var sum: u64 = 0, population: u64 = 0
  for at in 0..16 {
    sum +%= u64(tile[at] +% hash_keys[at]) * u64(tile[at + 16] +% hash_keys[at + 16])
  }

  for at in 0..32 { population += u64(tile[at].count_ones()) }
  Draft { tile, hash: hash_of_word(sum), population: u32(population) }
}
