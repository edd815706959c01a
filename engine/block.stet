// What the engine's claims are about: squares of cells as plain values, and what single steps make
// of them. None of this is compiled, and it shares no code with the engine.

part proofs/block

import ../rule { Rule }

// A square of cells, with the origin in its middle and empty space all around it.
pub spec type Block = blank | tile(List<u32>) | branch(Int, Block, Block, Block, Block)

// Says whether a cell will be alive after some single steps on the unbounded plane.
pub spec fn Block.has_after(self, rule: Rule, steps: Int, x: Int, y: Int) -> Bool {
  opaque

  decreases steps

  if steps <= 0 { return @has(x, y) }
  before = steps - 1
  neighbors = Int(@has_after(rule, before, x - 1, y - 1))
    + Int(@has_after(rule, before, x, y - 1))
    + Int(@has_after(rule, before, x + 1, y - 1))
    + Int(@has_after(rule, before, x - 1, y))
    + Int(@has_after(rule, before, x + 1, y))
    + Int(@has_after(rule, before, x - 1, y + 1))
    + Int(@has_after(rule, before, x, y + 1))
    + Int(@has_after(rule, before, x + 1, y + 1))

  rule.is_alive_next(@has_after(rule, before, x, y), neighbors)
}

// Says whether a cell is alive now.
pub spec fn Block.has(self, x: Int, y: Int) -> Bool {
  opaque

  match self {
    :blank => false
    :tile(rows) => tile_has(rows, x + 16, y + 16)
    :branch(level, nw, ne, sw, se) => {
      shift = width(level - 2)
      if y < 0 {
        if x < 0 { nw.has(x + shift, y + shift) } else { ne.has(x - shift, y + shift) }
      } else {
        if x < 0 { sw.has(x + shift, y - shift) } else { se.has(x - shift, y - shift) }
      }
    }
  }
}

// Here x and y are counted from the tile's top left corner.
pub spec fn tile_has(rows: [u32], x: Int, y: Int) -> Bool {
  rows.size == 32 and 0 <= y < 32 and has_bit32(rows[y % 8 * 4 + y / 8], x)
}

// A block of level n is 2^n cells wide.
pub spec fn width(level: Int) -> Int {
  claim result >= 1
  claim if level >= 0 { result == 1 << level }

  if level <= 0 { 1 } else { 2 * width(level - 1) }
}

// A blank block can stand for one of any level, and has none of its own.
pub spec fn Block.level(self) -> Int {
  match self {
    :blank => 0
    :tile(_) => 5
    :branch(level, _, _, _, _) => level
  }
}

// Returns the block that has these 32 rows.
pub spec fn tiled(rows: [u32]) -> Block {
  opaque

  if every row in rows { row == 0 } { :blank } else { :tile(rows) }
}

// Returns the block that has these quadrants.
pub spec fn joined(nw: Block, ne: Block, sw: Block, se: Block) -> Block {
  opaque

  if nw is :blank and ne is :blank and sw is :blank and se is :blank { return :blank }
  :branch(1 + max(max(nw.level(), ne.level()), max(sw.level(), se.level())), nw, ne, sw, se)
}

// Returns the block whose quadrants are four in a row of a list.
pub spec fn joined_at(blocks: [Block], at: Int) -> Block {
  opaque

  if 0 <= at <= blocks.size - 4 {
    joined(blocks[at], blocks[at + 1], blocks[at + 2], blocks[at + 3])
  } else {
    :blank
  }
}

// Says that only the blocks from `start` to `end` may have changed.
pub spec fn differs_within(blocks: [Block], earlier: [Block], start: Int, end: Int) -> Bool {
  blocks.size == earlier.size and every at in 0..blocks.size {
    if not start <= at < end { blocks[at] == earlier[at] }
  }
}

pub spec fn square_of(nw: [u32], ne: [u32], sw: [u32], se: [u32]) -> Block {
  joined(tiled(nw), tiled(ne), tiled(sw), tiled(se))
}

// Here x and y are counted from the square's top left corner.
pub spec fn square_has(nw: [u32], ne: [u32], sw: [u32], se: [u32], x: Int, y: Int) -> Bool {
  if y < 32 {
    if x < 32 { tile_has(nw, x, y) } else { tile_has(ne, x - 32, y) }
  } else {
    if x < 32 { tile_has(sw, x, y - 32) } else { tile_has(se, x - 32, y - 32) }
  }
}

pub proof fn cells_of_square(nw: [u32], ne: [u32], sw: [u32], se: [u32], x: Int, y: Int) {
  claim square_of(nw, ne, sw, se).has(x - 32, y - 32) == square_has(nw, ne, sw, se, x, y)
}

// Returns a quadrant. They're numbered in reading order.
pub spec fn Block.part(self, which: Int) -> Block {
  opaque

  :branch(_, nw, ne, sw, se) = self else return :blank
  if which == 0 { nw } else if which == 1 { ne } else if which == 2 { sw } else { se }
}

// Returns the middle half of a block whose quadrants aren't tiles.
pub spec fn Block.middle(self) -> Block {
  joined(@part(0).part(3), @part(1).part(2), @part(2).part(1), @part(3).part(0))
}

pub spec fn Block.has_blank_border(self) -> Bool {
  every outer in 0..4 {
    every inner in 0..4 { inner == 3 - outer or @part(outer).part(inner) is :blank }
  }
}

// Says that this is a proper block of that level.
pub spec fn Block.fits(self, level: Int) -> Bool {
  opaque

  match self {
    :blank => level >= 5
    :tile(rows) => level == 5 and rows.size == 32 and self == tiled(rows)
    :branch(own, nw, ne, sw, se) => own == level
      and level > 5
      and not (nw is :blank and ne is :blank and sw is :blank and se is :blank)
      and nw.fits(level - 1)
      and ne.fits(level - 1)
      and sw.fits(level - 1)
      and se.fits(level - 1)
  }
}

// A cell of the plane, which may be beyond an Int's coordinates.
pub spec data Point { x: Int, y: Int }

// Says that this block has exactly the cells that single steps make of another, everywhere.
pub spec fn Block.is_after(self, before: Block, rule: Rule, steps: Int) -> Bool {
  opaque

  every cell: Point {
    @has(cell.x, cell.y) == before.has_after(rule, steps, cell.x, cell.y)
  }
}

pub spec fn Block.has_cells_of(self, other: Block) -> Bool {
  opaque

  every cell: Point { @has(cell.x, cell.y) == other.has(cell.x, cell.y) }
}

// The plane that a block becomes after some single steps.
pub spec data Scene { start: Block, rule: Rule, steps: Int }

// Says that this is the square of a scene that has this level, and has (x, y) in its middle.
pub spec fn Block.shows(self, scene: Scene, level: Int, x: Int, y: Int) -> Bool {
  opaque

  half = width(level - 1)
  @fits(level) and every j in -half..half {
    every i in -half..half {
      @has(i, j) == scene.start.has_after(scene.rule, scene.steps, x + i, y + j)
    }
  }
}

// Says that this is the middle half of a block of that level, after some single steps.
pub spec fn Block.is_future(self, of: Block, rule: Rule, level: Int, steps: Int) -> Bool {
  @shows(Scene { start: of, rule, steps }, level - 1, 0, 0)
}
