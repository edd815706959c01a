// The blocks of the lowest level.

part of store

// A leaf's words are its tile, its hash and its population.
const leaf_hash = tile_width
const leaf_population = tile_width + 1
const leaf_words = tile_width + 2

// A leaf that hasn't been looked up yet.
type Draft { tile: Tile = empty_tile, hash: u32 = 0, population: u32 = 0 }
  claim (@population == 0) == every row in @tile { row == 0 }

inline fn leaf_id(entry: Int) -> Id { Id(0 -% u32(entry)) }

inline fn Store.start_of_leaf(self, id: Id) -> Int { @leaves.start_of(0 -% u32(id)) }

pub inline fn Store.rows(self, id: Id) -> [u32] {
  claim result.size == tile_width
  claim if @is_sound() and @legend.is_tile(id) { tiled(result) == @legend.block(id) }

  proof if @is_sound() and @legend.is_tile(id) { leaf_is_stored(self, id) }

  @words[@start_of_leaf(id)..][..tile_width]
}

pub inline fn Store.tile(self, id: Id) -> Tile {
  var tile = empty_tile
  tile.copy_from(@rows(id))
  tile
}

// Returns the leaf that has these cells, adding it if it's new.
pub simd fn Store.leaf(edit self, tile: Tile) -> Id {
  proved require @is_sound()
  claim @is_sound(), @legend.extends(old @legend), @legend.means(result, tiled(tile))

  @leaf_for(Draft.of(tile, @hasher))
}

// Fewer steps of a square than this take less time than handing them to other cores does.
const min_parallel_steps = 256

// From `start` on, the stack has squares of leaves, each two or three wide and in reading order.
// This steps those from `first` to `end` by some generations, and puts the nth one's middle leaf at
// `start + n`. It makes room at the same points however the squares are divided among calls.
pub fn Store.step_held<width>(edit self, start: Size, first: Size, end: Size, generations: Int) {
  proved require @is_sound(), width == 2 or width == 3
  proved require first <= end, start + width * width * end <= @stack.size
  proved require every at in start + width * width * first..@stack.size {
    @stack[at].fits(tile_level)
  }

  claim @is_sound()
  claim if succeeds {
    differs_within(@stack, old @stack, start + first, start + end) and every n in first..end {
      is_stepped(
        @stack[start + n],
        old @stack,
        start + width * width * n,
        width,
        @rule,
        generations,
      )
    }
  }

  area = width * width
  (count, limit) = ((@held.size - start) / area, @draft_limit())
  var done = first
  while done < end {
    invariant @is_sound(), first <= done <= end
    invariant differs_within(@stack, old @stack, start + first, start + done)
    invariant every n in first..done {
      is_stepped(@stack[start + n], old @stack, start + area * n, width, @rule, generations)
    }

    room = limit - done % limit
    @reserve(Room { leaves: min(count - done, room) })
    size = min(end - done, room)
    var drafts = @drafts.take()
    if 2 * size > limit { reserve_up_to(edit drafts, limit) }
    drafts.grow_to(size, Draft {})
    spec before = @stack
    @draft_all<width>(start + area * done, generations, edit drafts[..size])
    @drafts = drafts
    @hold_drafts(start + done, size)
    prove every n in done..done + size {
      is_stepped(@stack[start + n], old @stack, start + area * n, width, @rule, generations)
    } by {
      stepped_alike(
        @stack[start + n],
        before,
        old @stack,
        start + area * n,
        width,
        @rule,
        generations,
      )
    }

    done += size
  }
}

inline fn Store.draft_all<width>(self, start: Size, generations: Int, edit drafts: [Draft]) {
  proved require @has_squares(start, drafts.size, width)
  claim every n in 0..drafts.size {
    is_stepped(tiled(drafts[n].tile), @stack, start + width * width * n, width, @rule, generations)
  }

  if drafts.size * generations < min_parallel_steps {
    return @draft_middles<width>(start, generations, edit drafts)
  }

  drafts.parallel_chunks(4, (first, edit part) => {
    invariant every n in 0..min(first, drafts.size) {
      is_stepped(
        tiled(drafts[n].tile),
        @stack,
        start + width * width * n,
        width,
        @rule,
        generations,
      )
    }

    @draft_middles<width>(start + width * width * first, generations, edit part)
  })
}

simd fn Store.draft_middles<width>(self, start: Size, generations: Int, edit drafts: [Draft]) {
  proved require @has_squares(start, drafts.size, width)
  claim every n in 0..drafts.size {
    is_stepped(tiled(drafts[n].tile), @stack, start + width * width * n, width, @rule, generations)
  }

  for n, edit draft in drafts {
    at = start + width * width * n
    draft = if width == 2 {
      @draft_of_four(at, generations)
    } else {
      @draft_of_nine(at, generations)
    }
  }
}

inline fn Store.draft_of_four(self, at: Size, generations: Int) -> Draft {
  proved require @has_squares(at, 1, 2)
  claim is_stepped(tiled(result.tile), @stack, at, 2, @rule, generations)

  four = @held[at..][..4]
  proof held_are_known(self, at, 4)
  (a, b, c, d) = (@rows(four[nw]), @rows(four[ne]), @rows(four[sw]), @rows(four[se]))
  Draft.of(tile.middle_after(@rule, a, b, c, d, generations), @hasher)
}

inline fn Store.draft_of_nine(self, at: Size, generations: Int) -> Draft {
  require generations >= 0
  proved require @has_squares(at, 1, 3)
  claim is_stepped(tiled(result.tile), @stack, at, 3, @rule, generations)

  if @held[at..][..9].all(id => id == empty) {
    proof empty_nine_stays_empty(self, at, generations)
    return Draft {}
  }

  (a, b, c, d) = (@between(at), @between(at + 1), @between(at + 3), @between(at + 4))
  Draft.of(tile.middle_after(@rule, a, b, c, d, generations), @hasher)
}

// Returns the tile in the middle of four of nine leaves, given where the top left one is held.
inline fn Store.between(self, at: Size) -> Tile {
  proved require @is_sound(),
    at + 5 <= @stack.size,
    every place in at..at + 5 { @stack[place].fits(tile_level) }
  claim tiled(result) == between_at(@stack, at)

  ids = @held[at..][..5]
  proof held_are_known(self, at, 5)
  (a, b, c, d) = (@rows(ids[0]), @rows(ids[1]), @rows(ids[3]), @rows(ids[4]))
  proof tile.between_tiles(a, b, c, d)
  tile.middle_of(a, b, c, d)
}

// Puts the leaves for the first drafts on the stack, from `start` on. There has to be room for
// them.
simd fn Store.hold_drafts(edit self, start: Size, count: Size) {
  proved require @is_sound(), count <= @drafts.size, start + count <= @stack.size
  claim @is_sound(), @stack.size == old @stack.size
  claim every at in 0..@stack.size {
    @stack[at]
      == if start <= at < start + count {
        tiled((old @drafts)[at - start].tile)
      } else {
        (old @stack)[at]
      }
  }

  drafts = @drafts.take()
  for done in 0..count by group_size {
    group = drafts[done..min(done + group_size, count)]
    for draft in group { @leaves.prefetch_slot(@words, draft.hash) }
    for draft in group { @leaves.prefetch_entry(@words, draft.hash) }
    for n, draft in group {
      invariant every at in 0..@stack.size {
        @stack[at]
          == if start <= at < start + done + n {
            tiled(drafts[at - start].tile)
          } else {
            (old @stack)[at]
          }
      }

      leaf = @leaf_for(draft)
      @put(start + done + n, [leaf])
    }
  }

  @drafts = drafts
}

inline fn Store.leaf_for(edit self, draft: Draft) -> Id {
  proved require @is_sound()
  claim @is_sound(), @legend.extends(old @legend), @legend.means(result, tiled(draft.tile))

  if draft.population == 0 { return empty }
  fresh = @leaves.count
  entry = @leaves.find_or_add(edit @words, draft.hash, leaf => has_tile(leaf, draft.tile))
  if entry == fresh {
    edit leaf = @words[@leaves.start_of(entry)..][..leaf_words]
    leaf[..tile_width].copy_from(draft.tile)
    (leaf[leaf_hash], leaf[leaf_population]) = (draft.hash, draft.population)
    @legend = proof_only(Legend { ..@legend, leaves: @legend.leaves + [tiled(draft.tile)] })
    proof leaf_is_added(old self, self, draft.tile)
  } else {
    proof leaf_is_stored(self, leaf_id(entry))
  }

  leaf_id(entry)
}

inline fn has_tile(leaf: [u32], tile: Tile) -> Bool {
  require leaf.size == leaf_words
  claim result == every at in 0..tile_width { leaf[at] == tile[at] }

  var differences: u32 = 0
  for at in 0..tile_width { differences |= leaf[at] ^ tile[at] }
  differences == 0
}

inline fn Draft.of(tile: Tile, hasher: Hasher) -> Draft {
  claim result.tile == tile

  var population: u64 = 0
  for at in 0..32 { population += u64(tile[at].count_ones()) }
  Draft { tile, hash: hasher.of_tile(tile), population: u32(population) }
}
