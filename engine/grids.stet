// Lays out the parts of a batch's blocks on the store's stack, as the grids that a frame's stages
// work through. Each grid is in reading order.

part of jumping

// From `start` on, the stack has the quadrants of some blocks of this level. This replaces each
// four with the middle half of their block.
inline fn take_middles(edit store: Store, level: Int, start: Size) {
  spec blocks = (old store.stack.size - start) / 4
  proved require store.is_sound(), start <= store.stack.size, all_fit(store.stack, start, level - 1)
  proved require level > tile_level + 1, store.stack.size == start + 4 * blocks
  claim store.is_sound(), store.pattern.level == old store.pattern.level
  claim if succeeds {
    store.stack.size == start + blocks
      and begins_with(store.stack, old store.stack, start)
      and are_futures(store.stack, old store.stack, start, blocks, store.rule, level, 0)
  }

  for n in 0..(store.held.size - start) / 4 {
    invariant every at in 0..store.stack.size {
      if not start <= at < start + 4 * n { store.stack[at] == (old store.stack)[at] }
    }

    invariant every k in 0..n {
      joined_at(store.stack, start + 4 * k)
        .is_future(joined_at(old store.stack, start + 4 * k), store.rule, level, 0)
    }

    at = start + 4 * n
    spec (before, whole) = (store.stack, joined_at(old store.stack, at))
    proof middle_is_future(whole, store.rule, level)
    middle = store.middle(store.held_quadrants(at), proof_only(level))
    store.put(at, middle)
    prove every k in 0..n {
      joined_at(store.stack, start + 4 * k) == joined_at(before, start + 4 * k)
    } by {
      block.joined_alike(store.stack, before, start + 4 * k)
    }
  }

  store.join_held(start, level - 1)
}

// Holds the four tiles of each block in a batch.
inline fn hold_blocks(edit store: Store, batch: Batch) {
  spec goals = (old store).goals_of(batch)
  spec start = old store.stack.size
  proved require is_ready(store, batch, tile_level + 1)
  claim has_more(store, old store.stack, 4 * batch.size, tile_level)
  claim every k in 0..batch.size { joined_at(store.stack, start + 4 * k) == goals[k].block }

  for n in 0..batch.size {
    invariant every k in 0..n { joined_at(store.stack, start + 4 * k) == goals[k].block }

    quadrants = store.block_in(batch, n)
    proof parts_are_named(store.legend, quadrants, goals[n].block, tile_level + 1)
    store.hold(quadrants)
  }
}

// Holds the nine tiles around each of the four in the middle of each block.
inline fn hold_neighborhoods(edit store: Store, batch: Batch) {
  spec goals = (old store).goals_of(batch)
  spec start = old store.stack.size
  proved require is_ready(store, batch, tile_level + 2)
  claim has_more(store, old store.stack, 36 * batch.size, tile_level)
  claim every k in 0..batch.size {
    are_neighborhoods(store.stack, start + 36 * k, goals[k], store.rule)
  }

  for n in 0..batch.size {
    grid = sixteenths_of(
      store,
      store.block_in(batch, n),
      proof_only(goals[n]),
      proof_only(tile_level + 2),
    )
    squares = neighborhoods(grid)
    proof neighborhoods_are_placed(store.legend, grid, squares, goals[n], store.rule)
    store.hold(squares)
  }
}

// Holds the quadrants of nine overlapping parts of each block.
inline fn hold_ninths(edit store: Store, batch: Batch, level: ProofOnly<Int>) {
  spec goals = (old store).goals_of(batch)
  spec start = old store.stack.size
  proved require is_ready(store, batch, level), level > tile_level + 1
  claim has_more(store, old store.stack, 36 * batch.size, level - 2)
  claim every k in 0..batch.size {
    are_overlapping<3>(store.stack, start + 36 * k, goals[k], store.rule, level, 0)
  }

  for n in 0..batch.size {
    invariant every k in 0..n {
      are_overlapping<3>(store.stack, start + 36 * k, goals[k], store.rule, level, 0)
    }

    grid = sixteenths_of(store, store.block_in(batch, n), proof_only(goals[n]), level)
    ninths = overlapping<3>(grid)
    proof parts_are_placed<3>(store.legend, grid, ninths, goals[n], store.rule, level, 0)
    store.hold(ninths)
  }
}

// Nine middles become the sixteen quadrants of four blocks, so the last ones have to move first.
inline fn regroup(
  edit store: Store,
  start: Size,
  batch: Batch,
  level: ProofOnly<Int>,
  early: ProofOnly<Int>,
) {
  spec goals = (old store).goals_of(batch)
  proved require store.is_sound(),
    batch.is_last(store.goals.size),
    store.stack.size == start + 9 * batch.size
  proved require every k in 0..batch.size {
    is_grid<3>(store.stack, start + 9 * k, goals[k], store.rule, level, early)
  }

  claim store.is_sound(), store.stack.size == start + 16 * batch.size
  claim begins_with(store.stack, old store.stack, start), all_fit(store.stack, start, level - 2)
  claim every k in 0..batch.size {
    are_overlapping<2>(store.stack, start + 16 * k, goals[k], store.rule, level, early)
  }

  store.pad_held(start + 16 * batch.size)
  for n in reverse 0..batch.size {
    invariant begins_with(store.stack, old store.stack, start + 9 * n),
      all_fit(store.stack, start + 16 * n, level - 2)
    invariant every k in n..batch.size {
      are_overlapping<2>(store.stack, start + 16 * k, goals[k], store.rule, level, early)
    }

    halfway = overlapping<2>(store.held[start + 9 * n..][..9])
    proof held_are_a_grid(store, old store.stack, start + 9 * n, goals[n], level, early)
    store.put(start + 16 * n, halfway)
  }
}

// Returns the quadrants' own quadrants, as four rows of four.
inline fn sixteenths_of(
  store: Store,
  quadrants: Quadrants,
  goal: ProofOnly<Goal>,
  level: ProofOnly<Int>,
) -> [Id; 16] {
  proved require store.is_sound(),
    store.legend.names_parts(quadrants, goal.block),
    goal.block.fits(level),
    level > tile_level + 1
  claim names_grid<4>(store.legend, result, goal, store.rule, level, 0)

  proof parts_are_named(store.legend, quadrants, goal.block, level)
  [a, b, e, f] = store.parts_of(quadrants[nw], proof_only(level - 1))
  [c, d, g, h] = store.parts_of(quadrants[ne], proof_only(level - 1))
  [i, j, m, n] = store.parts_of(quadrants[sw], proof_only(level - 1))
  [k, l, o, p] = store.parts_of(quadrants[se], proof_only(level - 1))
  grid = [a, b, c, d, e, f, g, h, i, j, k, l, m, n, o, p]
  proof sixteenths_are_placed(store.legend, grid, goal, store.rule, level)
  grid
}

// Returns the quadrants of each two by two part of a grid that's n + 1 blocks wide.
inline fn overlapping<n>(grid: [Id]) -> [Id; 4 * n * n] {
  require grid.size == (n + 1) * (n + 1)
  claim every part in 0..n * n { is_part_of<n>(result, grid, part) }

  var parts = [grid[0]; 4 * n * n]
  for part in 0..n * n {
    corner = part / n * (n + 1) + part % n
    parts[4 * part + nw] = grid[corner]
    parts[4 * part + ne] = grid[corner + 1]
    parts[4 * part + sw] = grid[corner + n + 1]
    parts[4 * part + se] = grid[corner + n + 2]
  }

  parts
}

// Returns the three by three square around each of the middle blocks of a four by four grid.
inline fn neighborhoods(grid: [Id; 16]) -> [Id; 36] {
  claim every which in 0..4 {
    every at in 0..9 { result[9 * which + at] == grid[neighbor(which, at)] }
  }

  var squares = [empty; 36]
  for which in 0..4 {
    for at in 0..9 {
      squares[9 * which + at] = grid[(which / 2 + at / 3) * 4 + which % 2 + at % 3]
    }
  }

  squares
}
