// How blocks are put together, and how far a cell's influence reaches.

part of block

pub proof fn parts_of_joined(nw: Block, ne: Block, sw: Block, se: Block) {
  whole = joined(nw, ne, sw, se)
  claim whole.part(0) == nw and whole.part(1) == ne and whole.part(2) == sw and whole.part(3) == se
  claim (whole is :blank) == (nw is :blank and ne is :blank and sw is :blank and se is :blank)
  claim whole is not :tile(_)
}

pub proof fn level_of(block: Block, level: Int) {
  require block.fits(level)
  claim level >= 5, block is :blank or block.level() == level
  claim if level == 5 { block is not :branch(_, _, _, _, _) } else { block is not :tile(_) }
}

pub proof fn blank_fits(level: Int) {
  require level >= 5
  claim Block.blank.fits(level)
}

pub proof fn joined_fits(nw: Block, ne: Block, sw: Block, se: Block, level: Int) {
  require nw.fits(level - 1), ne.fits(level - 1), sw.fits(level - 1), se.fits(level - 1)
  claim joined(nw, ne, sw, se).fits(level)

  level_of(nw, level - 1)
  level_of(ne, level - 1)
  level_of(sw, level - 1)
  level_of(se, level - 1)
  unfold joined(nw, ne, sw, se)
}

pub proof fn parts_fit(block: Block, level: Int) {
  require block.fits(level), level > 5
  claim every which in 0..4 { block.part(which).fits(level - 1) }
  claim block == joined(block.part(0), block.part(1), block.part(2), block.part(3))

  unfold block.fits(level)
  blank_fits(level - 1)
  if block is :branch(_, nw, ne, sw, se) {
    level_of(nw, level - 1)
    level_of(ne, level - 1)
    level_of(sw, level - 1)
    level_of(se, level - 1)
  }
}

// Returns how far a quadrant's middle is to the right of its block's, given half of its width.
pub spec fn across(which: Int, half: Int) -> Int {
  if which == 0 or which == 2 { -half } else { half }
}

pub spec fn down(which: Int, half: Int) -> Int {
  if which < 2 { -half } else { half }
}

pub spec fn quadrant_at(x: Int, y: Int) -> Int { Int(x >= 0) + 2 * Int(y >= 0) }

pub proof fn cell_of_part(block: Block, level: Int, x: Int, y: Int) {
  require block.fits(level), level > 5

  which = quadrant_at(x, y)
  half = width(level - 2)
  claim block.has(x, y) == block.part(which).has(x - across(which, half), y - down(which, half))

  unfold block.fits(level)
  unfold block.has(x, y)
  unfold block.part(which)
}

pub spec fn is_within(x: Int, y: Int, half: Int) -> Bool { -half <= x < half and -half <= y < half }

pub proof fn is_empty_outside(block: Block, level: Int, x: Int, y: Int) {
  require block.fits(level), not is_within(x, y, width(level - 1))
  decreases level
  claim not block.has(x, y)

  level_of(block, level)
  if level > 5 {
    which = quadrant_at(x, y)
    half = width(level - 2)
    parts_fit(block, level)
    cell_of_part(block, level, x, y)
    is_empty_outside(block.part(which), level - 1, x - across(which, half), y - down(which, half))
  } else {
    prove width(4) == 16
    unfold block.has(x, y)
  }
}

// A pattern spreads by at most one cell in a step, because no rule has births in empty space.
pub proof fn spreads_slowly(block: Block, level: Int, rule: Rule, steps: Int, x: Int, y: Int) {
  require block.fits(level), steps >= 0
  require block is :blank or not is_within(x, y, width(level - 1) + steps)
  decreases steps
  claim not block.has_after(rule, steps, x, y)

  if steps > 0 {
    prove every j in y - 1..y + 2 {
      every i in x - 1..x + 2 { not block.has_after(rule, steps - 1, i, j) }
    } by {
      spreads_slowly(block, level, rule, steps - 1, i, j)
    }
  } else if block is not :blank {
    is_empty_outside(block, level, x, y)
  }

  unfold block.has_after(rule, steps, x, y)
}

// Only the cells within so many steps of a cell decide what becomes of it.
proof fn is_local(
  block: Block,
  scene: Scene,
  level: Int,
  x: Int,
  y: Int,
  steps: Int,
  i: Int,
  j: Int,
) {
  require block.shows(scene, level, x, y), scene.steps >= 0, steps >= 0
  require is_within(i, j, width(level - 1) - steps)
  decreases steps
  claim block.has_after(scene.rule, steps, i, j)
    == scene.start.has_after(scene.rule, scene.steps + steps, x + i, y + j)

  if steps > 0 {
    is_local(block, scene, level, x, y, steps - 1, i - 1, j - 1)
    is_local(block, scene, level, x, y, steps - 1, i, j - 1)
    is_local(block, scene, level, x, y, steps - 1, i + 1, j - 1)
    is_local(block, scene, level, x, y, steps - 1, i - 1, j)
    is_local(block, scene, level, x, y, steps - 1, i, j)
    is_local(block, scene, level, x, y, steps - 1, i + 1, j)
    is_local(block, scene, level, x, y, steps - 1, i - 1, j + 1)
    is_local(block, scene, level, x, y, steps - 1, i, j + 1)
    is_local(block, scene, level, x, y, steps - 1, i + 1, j + 1)
    unfold block.has_after(scene.rule, steps, i, j)
    unfold scene.start.has_after(scene.rule, scene.steps + steps, x + i, y + j)
  } else {
    shown_cell(block, scene, level, x, y, i, j)
    unfold block.has_after(scene.rule, steps, i, j)
  }
}

pub proof fn shown_cell(block: Block, scene: Scene, level: Int, x: Int, y: Int, i: Int, j: Int) {
  require block.shows(scene, level, x, y), is_within(i, j, width(level - 1))
  claim block.has(i, j) == scene.start.has_after(scene.rule, scene.steps, x + i, y + j)
}

pub proof fn shown_fits(block: Block, scene: Scene, level: Int, x: Int, y: Int) {
  require block.shows(scene, level, x, y)
  claim block.fits(level)
}

pub proof fn shows_itself(block: Block, rule: Rule, level: Int) {
  require block.fits(level)
  claim block.shows(Scene { start: block, rule, steps: 0 }, level, 0, 0)
}

pub proof fn blank_stays_blank(rule: Rule, level: Int, steps: Int) {
  require level > 5, steps >= 0
  claim Block.blank.is_future(:blank, rule, level, steps)

  blank_fits(level - 1)
  half = width(level - 2)
  prove every j in -half..half {
    every i in -half..half { not Block.blank.has_after(rule, steps, i, j) }
  } by {
    spreads_slowly(:blank, level - 1, rule, steps, i, j)
  }
}

pub proof fn part_shows(block: Block, scene: Scene, level: Int, x: Int, y: Int, which: Int) {
  require block.shows(scene, level, x, y), level > 5, 0 <= which < 4

  half = width(level - 2)
  claim block.part(which).shows(scene, level - 1, x + across(which, half), y + down(which, half))

  shown_fits(block, scene, level, x, y)
  parts_fit(block, level)
  prove width(level - 1) == 2 * half
  (dx, dy) = (across(which, half), down(which, half))
  prove every j in -half..half {
    every i in -half..half {
      block.part(which).has(i, j)
        == scene.start.has_after(scene.rule, scene.steps, x + dx + i, y + dy + j)
    }
  } by {
    prove quadrant_at(dx + i, dy + j) == which
    cell_of_part(block, level, dx + i, dy + j)
    shown_cell(block, scene, level, x, y, dx + i, dy + j)
  }
}

pub proof fn joined_shows(
  nw: Block,
  ne: Block,
  sw: Block,
  se: Block,
  scene: Scene,
  level: Int,
  x: Int,
  y: Int,
) {
  half = width(level - 2)

  require nw.shows(scene, level - 1, x - half, y - half),
    ne.shows(scene, level - 1, x + half, y - half)
  require sw.shows(scene, level - 1, x - half, y + half),
    se.shows(scene, level - 1, x + half, y + half)

  claim joined(nw, ne, sw, se).shows(scene, level, x, y)

  shown_fits(nw, scene, level - 1, x - half, y - half)
  shown_fits(ne, scene, level - 1, x + half, y - half)
  shown_fits(sw, scene, level - 1, x - half, y + half)
  shown_fits(se, scene, level - 1, x + half, y + half)
  level_of(nw, level - 1)
  joined_fits(nw, ne, sw, se, level)
  parts_of_joined(nw, ne, sw, se)
  whole = joined(nw, ne, sw, se)
  prove width(level - 1) == 2 * half
  prove every j in -2 * half..2 * half {
    every i in -2 * half..2 * half {
      whole.has(i, j) == scene.start.has_after(scene.rule, scene.steps, x + i, y + j)
    }
  } by {
    which = quadrant_at(i, j)
    (dx, dy) = (across(which, half), down(which, half))
    cell_of_part(whole, level, i, j)
    shown_cell(whole.part(which), scene, level - 1, x + dx, y + dy, i - dx, j - dy)
  }
}

// The future of a part of a scene is a part of a later scene, if the time is within its reach.
pub proof fn future_shows(
  middle: Block,
  block: Block,
  scene: Scene,
  level: Int,
  x: Int,
  y: Int,
  steps: Int,
) {
  require block.shows(scene, level, x, y), middle.is_future(block, scene.rule, level, steps)
  require scene.steps >= 0, 0 <= steps <= width(level - 2), level > 5
  claim middle.shows(Scene { ..scene, steps: scene.steps + steps }, level - 1, x, y)

  own = Scene { start: block, rule: scene.rule, steps }
  half = width(level - 2)
  shown_fits(middle, own, level - 1, 0, 0)
  prove width(level - 1) == 2 * half
  prove every j in -half..half {
    every i in -half..half {
      middle.has(i, j) == scene.start.has_after(scene.rule, scene.steps + steps, x + i, y + j)
    }
  } by {
    shown_cell(middle, own, level - 1, 0, 0, i, j)
    is_local(block, scene, level, x, y, steps, i, j)
  }
}

pub proof fn joined_alike(blocks: [Block], others: [Block], at: Int) {
  require 0 <= at, at + 4 <= min(blocks.size, others.size)
  require every place in at..at + 4 { blocks[place] == others[place] }
  claim joined_at(blocks, at) == joined_at(others, at)
}

pub proof fn tiled_fits(rows: [u32]) {
  require rows.size == 32
  claim tiled(rows).fits(5)

  unfold tiled(rows)
}

pub proof fn width_rises(level: Int, higher: Int) {
  require level <= higher
  decreases higher - level
  claim width(level) <= width(higher)

  if level < higher { width_rises(level, higher - 1) }
}

pub proof fn same_cells_show(block: Block, other: Block, rule: Rule, level: Int) {
  require block.fits(level), block.has_cells_of(other)
  claim block.shows(Scene { start: other, rule, steps: 0 }, level, 0, 0)

  half = width(level - 1)
  prove every j in -half..half {
    every i in -half..half { block.has(i, j) == other.has_after(rule, 0, i, j) }
  } by {
    same_cell(block, other, Point { x: i, y: j })
  }
}

pub proof fn same_cell(block: Block, other: Block, cell: Point) {
  require block.has_cells_of(other)
  claim block.has(cell.x, cell.y) == other.has(cell.x, cell.y)
}

pub proof fn middle_fits(block: Block, level: Int) {
  require block.fits(level), level > 6
  claim block.middle().fits(level - 1)

  parts_fit(block, level)
  parts_fit(block.part(0), level - 1)
  parts_fit(block.part(1), level - 1)
  parts_fit(block.part(2), level - 1)
  parts_fit(block.part(3), level - 1)
  joined_fits(
    block.part(0).part(3),
    block.part(1).part(2),
    block.part(2).part(1),
    block.part(3).part(0),
    level - 1,
  )
}

pub proof fn middle_has_all(block: Block, level: Int) {
  require block.fits(level), level > 6, block.has_blank_border()
  claim block.middle().has_cells_of(block), block.has_cells_of(block.middle())

  prove every cell: Point {
    block.middle().has(cell.x, cell.y) == block.has(cell.x, cell.y)
  } by {
    middle_has_cell(block, level, cell.x, cell.y)
  }
}

proof fn middle_has_cell(block: Block, level: Int, x: Int, y: Int) {
  require block.fits(level), level > 6, block.has_blank_border()
  claim block.middle().has(x, y) == block.has(x, y)

  (outer, eighth) = (quadrant_at(x, y), width(level - 3))
  prove width(level - 2) == 2 * eighth
  (i, j) = (x - across(outer, 2 * eighth), y - down(outer, 2 * eighth))
  inner = block.part(outer).part(3 - outer)
  middle_fits(block, level)
  parts_fit(block, level)
  parts_fit(block.part(outer), level - 1)
  parts_of_joined(
    block.part(0).part(3),
    block.part(1).part(2),
    block.part(2).part(1),
    block.part(3).part(0),
  )
  prove block.middle().part(outer) == inner
  cell_of_part(block.middle(), level - 1, x, y)
  cell_of_part(block, level, x, y)
  cell_of_part(block.part(outer), level - 1, i, j)
  if quadrant_at(i, j) != 3 - outer {
    prove block.part(outer).part(quadrant_at(i, j)) is :blank
    is_empty_outside(inner, level - 2, x - across(outer, eighth), y - down(outer, eighth))
  }
}

pub proof fn same_cells_are_after(
  block: Block,
  other: Block,
  before: Block,
  rule: Rule,
  steps: Int,
) {
  require block.has_cells_of(other), other.is_after(before, rule, steps)
  claim block.is_after(before, rule, steps)
}

pub proof fn same_cells_chain(a: Block, b: Block, c: Block) {
  require a.has_cells_of(b), b.has_cells_of(c)
  claim a.has_cells_of(c)
}

// Returns a quadrant that has this part next to the origin, and is blank elsewhere.
pub spec fn in_corner(part: Block, which: Int) -> Block {
  joined(
    if which == 3 { part } else { :blank },
    if which == 2 { part } else { :blank },
    if which == 1 { part } else { :blank },
    if which == 0 { part } else { :blank },
  )
}

pub proof fn corner_fits(part: Block, which: Int, level: Int) {
  require part.fits(level - 1), 0 <= which < 4

  corner = in_corner(part, which)
  claim corner.fits(level),
    every inner in 0..4 {
      corner.part(inner) == if inner == 3 - which { part } else { :blank }
    }

  level_of(part, level - 1)
  blank_fits(level - 1)
  a = if which == 3 { part } else { Block.blank }
  b = if which == 2 { part } else { Block.blank }
  c = if which == 1 { part } else { Block.blank }
  d = if which == 0 { part } else { Block.blank }
  joined_fits(a, b, c, d, level)
  parts_of_joined(a, b, c, d)
}

pub proof fn padding_adds_nothing(padded: [Block], parts: [Block], level: Int) {
  require padded.size == 4, parts.size == 4
  require every which in 0..4 {
    parts[which].fits(level - 1) and padded[which] == in_corner(parts[which], which)
  }

  claim joined_at(padded, 0).has_cells_of(joined_at(parts, 0)),
    every which in 0..4 { padded[which].fits(level) }

  corner_fits(parts[0], 0, level)
  corner_fits(parts[1], 1, level)
  corner_fits(parts[2], 2, level)
  corner_fits(parts[3], 3, level)
  level_of(parts[0], level - 1)
  whole = joined(padded[0], padded[1], padded[2], padded[3])
  joined_fits(padded[0], padded[1], padded[2], padded[3], level + 1)
  parts_of_joined(padded[0], padded[1], padded[2], padded[3])
  prove whole == joined_at(padded, 0), whole.middle() == joined_at(parts, 0)
  middle_has_all(whole, level + 1)
}

pub proof fn joined_at_fits(blocks: [Block], at: Int, level: Int) {
  require 0 <= at <= blocks.size - 4, every place in at..at + 4 { blocks[place].fits(level - 1) }
  claim joined_at(blocks, at).fits(level)

  joined_fits(blocks[at], blocks[at + 1], blocks[at + 2], blocks[at + 3], level)
}
