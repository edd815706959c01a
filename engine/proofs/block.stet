// How blocks are put together, and how far a cell's influence reaches.

part of block

pub proof fn parts_of_joined(nw: Block, ne: Block, sw: Block, se: Block) {
  whole = joined(nw, ne, sw, se)
  claim whole.part(0) == nw and whole.part(1) == ne and whole.part(2) == sw and whole.part(3) == se
  claim (whole is :blank) == (nw is :blank and ne is :blank and sw is :blank and se is :blank)
  claim whole is not :tile(_)
}

pub proof fn joined_fits(nw: Block, ne: Block, sw: Block, se: Block, level: Int) {
  require nw.fits(level - 1), ne.fits(level - 1), sw.fits(level - 1), se.fits(level - 1)
  claim joined(nw, ne, sw, se).fits(level)
}

// Returns how far a quadrant's middle is to the right of its block's, given half of its width.
pub spec fn across(which: Int, half: Int) -> Int {
  if which == 0 or which == 2 { -half } else { half }
}

pub spec fn down(which: Int, half: Int) -> Int {
  if which < 2 { -half } else { half }
}

pub spec fn quadrant_at(x: Int, y: Int) -> Int { Int(x >= 0) + 2 * Int(y >= 0) }

pub proof fn cell_of_part(block: Block, level: Int, x: Int, y: Int) {
  require block.fits(level), level > 5

  which = quadrant_at(x, y)
  half = width(level - 2)
  claim block.has(x, y) == block.part(which).has(x - across(which, half), y - down(which, half))
}

pub spec fn is_within(x: Int, y: Int, half: Int) -> Bool { -half <= x < half and -half <= y < half }

pub proof fn is_empty_outside(block: Block, level: Int, x: Int, y: Int) {
  require block.fits(level), not is_within(x, y, width(level - 1))
  decreases level
  claim not block.has(x, y)

  if level > 5 {
    which = quadrant_at(x, y)
    half = width(level - 2)
    is_empty_outside(block.part(which), level - 1, x - across(which, half), y - down(which, half))
  }
}

// A pattern spreads by at most one cell in a step, because no rule has births in empty space.
pub proof fn spreads_slowly(block: Block, level: Int, rule: Rule, steps: Int, x: Int, y: Int) {
  require block.fits(level), steps >= 0
  require block is :blank or not is_within(x, y, width(level - 1) + steps)
  decreases steps
  claim not block.has_after(rule, steps, x, y)

  if steps > 0 {
    prove every j in y - 1..y + 2 {
      every i in x - 1..x + 2 { not block.has_after(rule, steps - 1, i, j) }
    } by {
      spreads_slowly(block, level, rule, steps - 1, i, j)
    }
  } else if block is not :blank {
    is_empty_outside(block, level, x, y)
  }
}

// Only the cells within so many steps of a cell decide what becomes of it.
proof fn is_local(
  block: Block,
  scene: Scene,
  level: Int,
  x: Int,
  y: Int,
  steps: Int,
  i: Int,
  j: Int,
) {
  require block.shows(scene, level, x, y), scene.steps >= 0, steps >= 0
  require is_within(i, j, width(level - 1) - steps)
  decreases steps
  claim block.has_after(scene.rule, steps, i, j)
    == scene.start.has_after(scene.rule, scene.steps + steps, x + i, y + j)

  if steps > 0 {
    is_local(block, scene, level, x, y, steps - 1, i - 1, j - 1)
    is_local(block, scene, level, x, y, steps - 1, i, j - 1)
    is_local(block, scene, level, x, y, steps - 1, i + 1, j - 1)
    is_local(block, scene, level, x, y, steps - 1, i - 1, j)
    is_local(block, scene, level, x, y, steps - 1, i, j)
    is_local(block, scene, level, x, y, steps - 1, i + 1, j)
    is_local(block, scene, level, x, y, steps - 1, i - 1, j + 1)
    is_local(block, scene, level, x, y, steps - 1, i, j + 1)
    is_local(block, scene, level, x, y, steps - 1, i + 1, j + 1)
  }
}

pub proof fn blank_stays_blank(rule: Rule, level: Int, steps: Int) {
  require level > 5, steps >= 0
  claim Block.blank.is_future(:blank, rule, level, steps)

  half = width(level - 2)
  prove every j in -half..half {
    every i in -half..half { not Block.blank.has_after(rule, steps, i, j) }
  } by {
    spreads_slowly(:blank, level - 1, rule, steps, i, j)
  }
}

pub proof fn part_shows(block: Block, scene: Scene, level: Int, x: Int, y: Int, which: Int) {
  require block.shows(scene, level, x, y), level > 5, 0 <= which < 4

  half = width(level - 2)
  claim block.part(which).shows(scene, level - 1, x + across(which, half), y + down(which, half))
}

pub proof fn joined_shows(
  nw: Block,
  ne: Block,
  sw: Block,
  se: Block,
  scene: Scene,
  level: Int,
  x: Int,
  y: Int,
) {
  half = width(level - 2)

  require nw.shows(scene, level - 1, x - half, y - half),
    ne.shows(scene, level - 1, x + half, y - half)
  require sw.shows(scene, level - 1, x - half, y + half),
    se.shows(scene, level - 1, x + half, y + half)

  claim joined(nw, ne, sw, se).shows(scene, level, x, y)

  // Each cell of the whole is a cell of one of its quadrants.
  parts_of_joined(nw, ne, sw, se)
  whole = joined(nw, ne, sw, se)
  prove every j in -2 * half..2 * half {
    every i in -2 * half..2 * half {
      whole.has(i, j) == scene.start.has_after(scene.rule, scene.steps, x + i, y + j)
    }
  } by {
    cell_of_part(whole, level, i, j)
  }
}

// The future of a part of a scene is a part of a later scene, if the time is within its reach.
pub proof fn future_shows(
  middle: Block,
  block: Block,
  scene: Scene,
  level: Int,
  x: Int,
  y: Int,
  steps: Int,
) {
  require block.shows(scene, level, x, y), middle.is_future(block, scene.rule, level, steps)
  require scene.steps >= 0, 0 <= steps <= width(level - 2), level > 5
  claim middle.shows(Scene { ..scene, steps: scene.steps + steps }, level - 1, x, y)

  half = width(level - 2)
  prove every j in -half..half {
    every i in -half..half {
      middle.has(i, j) == scene.start.has_after(scene.rule, scene.steps + steps, x + i, y + j)
    }
  } by {
    is_local(block, scene, level, x, y, steps, i, j)
  }
}

pub proof fn joined_alike(blocks: [Block], others: [Block], at: Int) {
  require 0 <= at, at + 4 <= min(blocks.size, others.size)
  require every place in at..at + 4 { blocks[place] == others[place] }
  claim joined_at(blocks, at) == joined_at(others, at)
}

pub proof fn width_rises(level: Int, higher: Int) {
  require level <= higher
  decreases higher - level
  claim width(level) <= width(higher)

  if level < higher { width_rises(level, higher - 1) }
}

pub proof fn middle_fits(block: Block, level: Int) {
  require block.fits(level), level > 6
  claim block.middle().fits(level - 1)
}

pub proof fn middle_has_all(block: Block, level: Int) {
  require block.fits(level), level > 6, block.has_blank_border()
  claim block.middle().has_cells_of(block), block.has_cells_of(block.middle())

  prove every cell: Point {
    block.middle().has(cell.x, cell.y) == block.has(cell.x, cell.y)
  } by {
    middle_has_cell(block, level, cell.x, cell.y)
  }
}

proof fn middle_has_cell(block: Block, level: Int, x: Int, y: Int) {
  require block.fits(level), level > 6, block.has_blank_border()
  claim block.middle().has(x, y) == block.has(x, y)

  (outer, eighth) = (quadrant_at(x, y), width(level - 3))
  (i, j) = (x - across(outer, 2 * eighth), y - down(outer, 2 * eighth))
  inner = block.part(outer).part(3 - outer)
  middle_fits(block, level)
  cell_of_part(block, level, x, y)
  cell_of_part(block.part(outer), level - 1, i, j)
  if quadrant_at(i, j) != 3 - outer {
    is_empty_outside(inner, level - 2, x - across(outer, eighth), y - down(outer, eighth))
  }
}

// Returns a quadrant that has this part next to the origin, and is blank elsewhere.
pub spec fn in_corner(part: Block, which: Int) -> Block {
  joined(
    if which == 3 { part } else { :blank },
    if which == 2 { part } else { :blank },
    if which == 1 { part } else { :blank },
    if which == 0 { part } else { :blank },
  )
}

pub proof fn corner_fits(part: Block, which: Int, level: Int) {
  require part.fits(level - 1), 0 <= which < 4

  corner = in_corner(part, which)
  claim corner.fits(level),
    every inner in 0..4 {
      corner.part(inner) == if inner == 3 - which { part } else { :blank }
    }
}

pub proof fn padding_adds_nothing(padded: [Block], parts: [Block], level: Int) {
  require padded.size == 4, parts.size == 4
  require every which in 0..4 {
    parts[which].fits(level - 1) and padded[which] == in_corner(parts[which], which)
  }

  claim joined_at(padded, 0).has_cells_of(joined_at(parts, 0)),
    every which in 0..4 { padded[which].fits(level) }

  // The parts make up the middle of the padded square, and all around them is blank.
  corner_fits(parts[0], 0, level)
  corner_fits(parts[1], 1, level)
  corner_fits(parts[2], 2, level)
  corner_fits(parts[3], 3, level)
  whole = joined(padded[0], padded[1], padded[2], padded[3])
  middle_has_all(whole, level + 1)
}

pub proof fn joined_at_fits(blocks: [Block], at: Int, level: Int) {
  require 0 <= at <= blocks.size - 4, every place in at..at + 4 { blocks[place].fits(level - 1) }
  claim joined_at(blocks, at).fits(level)
}
