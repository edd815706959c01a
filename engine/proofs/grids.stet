// Why the futures of a block's overlapping parts make up its own.

part of jumping

// Says that this is a part of what a goal's block becomes after some steps, and is two levels below
// it. Its middle is (i, j) eighths of the block's width from the block's.
spec fn is_at(part: Block, goal: Goal, rule: Rule, level: Int, steps: Int, i: Int, j: Int) -> Bool {
  opaque

  eighth = block.width(level - 3)
  part.shows(Scene { start: goal.block, rule, steps }, level - 2, i * eighth, j * eighth)
}

// Says that four blocks in a row of a list are the parts that meet at (i, j).
spec fn meet_at(
  parts: [Block],
  at: Int,
  goal: Goal,
  rule: Rule,
  level: Int,
  steps: Int,
  i: Int,
  j: Int,
) -> Bool {
  0 <= at <= parts.size - 4
    and is_at(parts[at], goal, rule, level, steps, i - 1, j - 1)
    and is_at(parts[at + 1], goal, rule, level, steps, i + 1, j - 1)
    and is_at(parts[at + 2], goal, rule, level, steps, i - 1, j + 1)
    and is_at(parts[at + 3], goal, rule, level, steps, i + 1, j + 1)
}

// Where the nth part of a grid is, if the grid is so many parts wide.
spec fn column<n>(nth: Int) -> Int { 2 * (nth % n) - (n - 1) }

spec fn row<n>(nth: Int) -> Int { 2 * (nth / n) - (n - 1) }

// Says that from `at` on, a list has a grid of parts that's n wide.
spec fn is_grid<n>(
  parts: [Block],
  at: Int,
  goal: Goal,
  rule: Rule,
  level: Int,
  steps: Int,
) -> Bool {
  0 <= at <= parts.size - n * n and every nth in 0..n * n {
    is_at(parts[at + nth], goal, rule, level, steps, column<n>(nth), row<n>(nth))
  }
}

// Says that it has the quadrants of the blocks whose futures will be such a grid.
spec fn are_overlapping<n>(
  parts: [Block],
  at: Int,
  goal: Goal,
  rule: Rule,
  level: Int,
  steps: Int,
) -> Bool {
  every nth in 0..n * n {
    meet_at(parts, at + 4 * nth, goal, rule, level, steps, column<n>(nth), row<n>(nth))
  }
}

// Says that it has the nine tiles around each of the four in the middle of a goal's block.
spec fn are_neighborhoods(tiles: [Block], at: Int, goal: Goal, rule: Rule) -> Bool {
  0 <= at <= tiles.size - 36 and every which in 0..4 {
    every nth in 0..9 {
      is_at(
        tiles[at + 9 * which + nth],
        goal,
        rule,
        tile_level + 2,
        0,
        column<2>(which) + column<3>(nth),
        row<2>(which) + row<3>(nth),
      )
    }
  }
}

spec fn all_fit(blocks: [Block], start: Int, level: Int) -> Bool {
  0 <= start and every at in start..blocks.size { blocks[at].fits(level) }
}

spec fn begins_with(blocks: [Block], earlier: [Block], count: Int) -> Bool {
  count <= min(blocks.size, earlier.size) and every at in 0..count { blocks[at] == earlier[at] }
}

// Says that from `start` on, a list has the future of each four blocks that an earlier one had.
spec fn are_futures(
  blocks: [Block],
  earlier: [Block],
  start: Int,
  count: Int,
  rule: Rule,
  level: Int,
  steps: Int,
) -> Bool {
  0 <= start and start + count <= blocks.size and every n in 0..count {
    blocks[start + n].is_future(joined_at(earlier, start + 4 * n), rule, level, steps)
  }
}

proof fn sixteenth_is_at(goal: Goal, rule: Rule, level: Int, outer: Int, inner: Int) {
  require goal.block.fits(level), level > tile_level + 1, 0 <= outer < 4, 0 <= inner < 4
  claim is_at(
    goal.block.part(outer).part(inner),
    goal,
    rule,
    level,
    0,
    2 * column<2>(outer) + column<2>(inner),
    2 * row<2>(outer) + row<2>(inner),
  )

  scene = Scene { start: goal.block, rule, steps: 0 }
  eighth = block.width(level - 3)
  (x, y) = (block.across(outer, 2 * eighth), block.down(outer, 2 * eighth))
  block.part_shows(goal.block.part(outer), scene, level - 1, x, y, inner)
}

proof fn parts_join(
  parts: [Block],
  at: Int,
  goal: Goal,
  rule: Rule,
  level: Int,
  steps: Int,
  i: Int,
  j: Int,
) {
  require meet_at(parts, at, goal, rule, level, steps, i, j)

  eighth = block.width(level - 3)
  scene = Scene { start: goal.block, rule, steps }
  claim joined_at(parts, at).shows(scene, level - 1, i * eighth, j * eighth)

  block.joined_shows(
    parts[at],
    parts[at + 1],
    parts[at + 2],
    parts[at + 3],
    scene,
    level - 1,
    i * eighth,
    j * eighth,
  )
}

// One stage: the future of four parts is the part where they meet, at a later time.
proof fn part_moves_on(
  middle: Block,
  parts: [Block],
  at: Int,
  goal: Goal,
  rule: Rule,
  level: Int,
  steps: Int,
  more: Int,
  i: Int,
  j: Int,
) {
  require meet_at(parts, at, goal, rule, level, steps, i, j),
    middle.is_future(joined_at(parts, at), rule, level - 1, more)
  require level > tile_level + 1, steps >= 0, 0 <= more <= block.width(level - 3)
  claim is_at(middle, goal, rule, level, steps + more, i, j), middle.fits(level - 2)

  eighth = block.width(level - 3)
  parts_join(parts, at, goal, rule, level, steps, i, j)
  block.future_shows(
    middle,
    joined_at(parts, at),
    Scene { start: goal.block, rule, steps },
    level - 1,
    i * eighth,
    j * eighth,
    more,
  )
}

proof fn grid_moves_on<n>(
  blocks: [Block],
  earlier: [Block],
  start: Int,
  goals: [Goal],
  rule: Rule,
  level: Int,
  steps: Int,
  more: Int,
) {
  require level > tile_level + 1, steps >= 0, 0 <= more <= block.width(level - 3)
  require every k in 0..goals.size {
    are_overlapping<n>(earlier, start + 4 * n * n * k, goals[k], rule, level, steps)
  }

  require are_futures(blocks, earlier, start, n * n * goals.size, rule, level - 1, more)
  claim every k in 0..goals.size {
    is_grid<n>(blocks, start + n * n * k, goals[k], rule, level, steps + more)
  }

  prove every k in 0..goals.size {
    every nth in 0..n * n {
      is_at(
        blocks[start + n * n * k + nth],
        goals[k],
        rule,
        level,
        steps + more,
        column<n>(nth),
        row<n>(nth),
      )
    }
  } by {
    at = n * n * k + nth
    part_moves_on(
      blocks[start + at],
      earlier,
      start + 4 * n * n * k + 4 * nth,
      goals[k],
      rule,
      level,
      steps,
      more,
      column<n>(nth),
      row<n>(nth),
    )
  }
}

// The last grid is the quadrants of the block's future.
proof fn grids_are_futures(
  parts: [Block],
  start: Int,
  goals: [Goal],
  rule: Rule,
  level: Int,
  steps: Int,
) {
  require every k in 0..goals.size {
    is_grid<2>(parts, start + 4 * k, goals[k], rule, level, steps)
  }

  claim every k in 0..goals.size {
    joined_at(parts, start + 4 * k).is_future(goals[k].block, rule, level, steps)
  } by {
    parts_join(parts, start + 4 * k, goals[k], rule, level, steps, 0, 0)
  }
}

proof fn middle_is_future(whole: Block, rule: Rule, level: Int) {
  require whole.fits(level), level > tile_level + 1
  claim whole.middle().is_future(whole, rule, level, 0)

  goal = Goal { block: whole, generations: 0 }

  // The middle is made of each quadrant's innermost part.
  sixteenth_is_at(goal, rule, level, nw, se)
  sixteenth_is_at(goal, rule, level, ne, sw)
  sixteenth_is_at(goal, rule, level, sw, ne)
  sixteenth_is_at(goal, rule, level, se, nw)
  parts: [Block] = [
    whole.part(nw).part(se),
    whole.part(ne).part(sw),
    whole.part(sw).part(ne),
    whole.part(se).part(nw),
  ]
  parts_join(parts, 0, goal, rule, level, 0, 0, 0)
}

proof fn between_is_at(tiles: [Block], at: Int, goal: Goal, rule: Rule, i: Int, j: Int) {
  level = tile_level + 2

  require 0 <= at <= tiles.size - 5
  require is_at(tiles[at], goal, rule, level, 0, i - 1, j - 1),
    is_at(tiles[at + 1], goal, rule, level, 0, i + 1, j - 1)
  require is_at(tiles[at + 3], goal, rule, level, 0, i - 1, j + 1),
    is_at(tiles[at + 4], goal, rule, level, 0, i + 1, j + 1)

  claim is_at(between_at(tiles, at), goal, rule, level, 0, i, j)

  tile.between_shows(tiles[at], tiles[at + 1], tiles[at + 3], tiles[at + 4], rule)
  four: [Block] = [tiles[at], tiles[at + 1], tiles[at + 3], tiles[at + 4]]
  part_moves_on(between_at(tiles, at), four, 0, goal, rule, level, 0, 0, i, j)
}

// Stepping a tile among its neighbors is the same two stages, of which the first takes no time.
proof fn nine_moves_on(
  middle: Block,
  tiles: [Block],
  at: Int,
  goal: Goal,
  rule: Rule,
  steps: Int,
  i: Int,
  j: Int,
) {
  level = tile_level + 2

  require 0 <= at <= tiles.size - 9, 0 <= steps <= 16, is_stepped(middle, tiles, at, 3, rule, steps)
  require every nth in 0..9 {
    is_at(tiles[at + nth], goal, rule, level, 0, i + column<3>(nth), j + row<3>(nth))
  }

  claim is_at(middle, goal, rule, level, steps, i, j)

  between_is_at(tiles, at, goal, rule, i - 1, j - 1)
  between_is_at(tiles, at + 1, goal, rule, i + 1, j - 1)
  between_is_at(tiles, at + 3, goal, rule, i - 1, j + 1)
  between_is_at(tiles, at + 4, goal, rule, i + 1, j + 1)
  four: [Block] = [
    between_at(tiles, at),
    between_at(tiles, at + 1),
    between_at(tiles, at + 3),
    between_at(tiles, at + 4),
  ]
  part_moves_on(middle, four, 0, goal, rule, level, 0, steps, i, j)
}

proof fn neighborhoods_move_on(
  blocks: [Block],
  tiles: [Block],
  start: Int,
  goals: [Goal],
  rule: Rule,
  steps: Int,
) {
  require 0 <= steps <= 16, 0 <= start, start + 4 * goals.size <= blocks.size
  require every k in 0..goals.size { are_neighborhoods(tiles, start + 36 * k, goals[k], rule) }
  require every n in 0..4 * goals.size {
    is_stepped(blocks[start + n], tiles, start + 9 * n, 3, rule, steps)
  }

  claim every k in 0..goals.size {
    is_grid<2>(blocks, start + 4 * k, goals[k], rule, tile_level + 2, steps)
  }

  prove every k in 0..goals.size {
    every which in 0..4 {
      is_at(
        blocks[start + 4 * k + which],
        goals[k],
        rule,
        tile_level + 2,
        steps,
        column<2>(which),
        row<2>(which),
      )
    }
  } by {
    n = 4 * k + which
    nine_moves_on(
      blocks[start + n],
      tiles,
      start + 36 * k + 9 * which,
      goals[k],
      rule,
      steps,
      column<2>(which),
      row<2>(which),
    )
  }
}

// Says that this is the last batch that was made, and its blocks are of this level.
spec fn is_ready(store: Store, batch: Batch, level: Int) -> Bool {
  store.is_sound()
    and batch.is_last(store.goals.size)
    and level > tile_level
    and every k in 0..batch.size { store.goals_of(batch)[k].block.fits(level) }
}

// Says that so many blocks of this level have been put on top of an earlier stack.
spec fn has_more(store: Store, earlier: [Block], count: Int, level: Int) -> Bool {
  store.is_sound()
    and store.stack.size == earlier.size + count
    and begins_with(store.stack, earlier, earlier.size)
    and all_fit(store.stack, earlier.size, level)
}

spec fn names_part(
  legend: Legend,
  id: Id,
  goal: Goal,
  rule: Rule,
  level: Int,
  steps: Int,
  i: Int,
  j: Int,
) -> Bool {
  legend.knows(id) and is_at(legend.block(id), goal, rule, level, steps, i, j)
}

spec fn names_grid<n>(
  legend: Legend,
  ids: [Id],
  goal: Goal,
  rule: Rule,
  level: Int,
  steps: Int,
) -> Bool {
  opaque

  ids.size == n * n and every nth in 0..n * n {
    names_part(legend, ids[nth], goal, rule, level, steps, column<n>(nth), row<n>(nth))
  }
}

spec fn names_overlapping<n>(
  legend: Legend,
  ids: [Id],
  goal: Goal,
  rule: Rule,
  level: Int,
  steps: Int,
) -> Bool {
  opaque

  ids.size == 4 * n * n and every nth in 0..n * n {
    (i, j) = (column<n>(nth), row<n>(nth))
    names_part(legend, ids[4 * nth], goal, rule, level, steps, i - 1, j - 1)
      and names_part(legend, ids[4 * nth + 1], goal, rule, level, steps, i + 1, j - 1)
      and names_part(legend, ids[4 * nth + 2], goal, rule, level, steps, i - 1, j + 1)
      and names_part(legend, ids[4 * nth + 3], goal, rule, level, steps, i + 1, j + 1)
  }
}

spec fn are_known(legend: Legend, ids: [Id], level: Int) -> Bool {
  every at in 0..ids.size { legend.knows(ids[at]) and legend.block(ids[at]).fits(level) }
}

spec fn sixteenth(whole: Block, nth: Int) -> Block {
  whole.part(nth / 8 * 2 + nth % 4 / 2).part(nth / 4 % 2 * 2 + nth % 2)
}

spec fn neighbor(which: Int, nth: Int) -> Int { (which / 2 + nth / 3) * 4 + which % 2 + nth % 3 }

spec fn is_part_of<n>(parts: [Id], grid: [Id], nth: Int) -> Bool {
  corner = nth / n * (n + 1) + nth % n
  0 <= nth < n * n
    and parts.size == 4 * n * n
    and grid.size == (n + 1) * (n + 1)
    and parts[4 * nth] == grid[corner]
    and parts[4 * nth + 1] == grid[corner + 1]
    and parts[4 * nth + 2] == grid[corner + n + 1]
    and parts[4 * nth + 3] == grid[corner + n + 2]
}

proof fn sixteenths_are_placed(legend: Legend, grid: [Id], goal: Goal, rule: Rule, level: Int) {
  require goal.block.fits(level), level > tile_level + 1, grid.size == 16
  require every nth in 0..16 { legend.means(grid[nth], sixteenth(goal.block, nth)) }
  claim names_grid<4>(legend, grid, goal, rule, level, 0)

  prove every nth in 0..16 {
    is_at(sixteenth(goal.block, nth), goal, rule, level, 0, column<4>(nth), row<4>(nth))
  } by {
    sixteenth_is_at(goal, rule, level, nth / 8 * 2 + nth % 4 / 2, nth / 4 % 2 * 2 + nth % 2)
  }
}

proof fn grid_is_known<n>(
  legend: Legend,
  grid: [Id],
  goal: Goal,
  rule: Rule,
  level: Int,
  steps: Int,
) {
  require names_grid<n>(legend, grid, goal, rule, level, steps)
  claim are_known(legend, grid, level - 2)
}

proof fn parts_are_placed<n>(
  legend: Legend,
  grid: [Id],
  parts: [Id],
  goal: Goal,
  rule: Rule,
  level: Int,
  steps: Int,
) {
  require names_grid<n + 1>(legend, grid, goal, rule, level, steps),
    every nth in 0..n * n { is_part_of<n>(parts, grid, nth) }
  claim names_overlapping<n>(legend, parts, goal, rule, level, steps),
    are_known(legend, parts, level - 2)

  grid_is_known<n + 1>(legend, grid, goal, rule, level, steps)
}

proof fn held_are_a_grid(
  store: Store,
  earlier: [Block],
  start: Int,
  goal: Goal,
  level: Int,
  steps: Int,
) {
  require store.is_sound(),
    is_grid<3>(earlier, start, goal, store.rule, level, steps),
    begins_with(store.stack, earlier, start + 9)
  claim names_grid<3>(store.legend, store.held[start..][..9], goal, store.rule, level, steps)
}

proof fn neighborhoods_are_placed(
  legend: Legend,
  grid: [Id],
  squares: [Id],
  goal: Goal,
  rule: Rule,
) {
  level = tile_level + 2

  require names_grid<4>(legend, grid, goal, rule, level, 0), squares.size == 36, grid.size == 16
  require every which in 0..4 {
    every nth in 0..9 { squares[9 * which + nth] == grid[neighbor(which, nth)] }
  }

  claim are_known(legend, squares, tile_level)
  claim every which in 0..4 {
    every nth in 0..9 {
      is_at(
        legend.block(squares[9 * which + nth]),
        goal,
        rule,
        level,
        0,
        column<2>(which) + column<3>(nth),
        row<2>(which) + row<3>(nth),
      )
    }
  }

  prove every at in 0..36 {
    legend.knows(squares[at]) and legend.block(squares[at]).fits(tile_level)
  } by {
    prove squares[9 * (at / 9) + at % 9] == grid[neighbor(at / 9, at % 9)]
  }
}
