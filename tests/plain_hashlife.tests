// A plain Hashlife for jumps that are too long for the model. Its smallest blocks are single cells,
// it works on one block at a time, and it never discards anything. It uses none of the package.

import ./model { Cells, PlainRule }

// A block's quadrants are in reading order. Block 0 is empty at any level, and block 1 is a live
// cell.
type World {
  rule: PlainRule,
  blocks: List<[Int; 4]> = [[0; 4], [0; 4]],
  ids: Map<[Int; 4], Int> = Map(),
  futures: Map<(Int, Int), Int> = Map(),
}

// The cells, and all that they become, have to stay within 2^40 of the origin.
pub fn jumped(rule: PlainRule, cells: Cells, generations: Int) -> Cells {
  var world = World { rule }, block = 0, later = Cells()
  for (x, y) in cells {
    block = world.with_cell(block, 42, x + (1 << 41), y + (1 << 41))
  }

  middle = world.future(block, 42, generations)
  world.collect(middle, 41, -(1 << 40), -(1 << 40), edit later)
  later
}

fn World.join(edit self, quadrants: [Int; 4]) -> Int {
  if quadrants == [0; 4] { return 0 }
  id = @ids.get_or_insert(quadrants, @blocks.size)
  if id == @blocks.size { @blocks.push(quadrants) }
  id
}

fn World.with_cell(edit self, block: Int, level: Int, x: Int, y: Int) -> Int {
  if level == 0 { return 1 }
  half = 1 << (level - 1)
  which = y / half * 2 + x / half
  var quadrants = copy @blocks[block]
  quadrants[which] = @with_cell(quadrants[which], level - 1, x % half, y % half)
  @join(quadrants)
}

fn World.collect(self, block: Int, level: Int, left: Int, top: Int, edit cells: Cells) {
  if block == 0 { return }
  if level == 0 {
    cells.add((left, top))
    return
  }

  half = 1 << (level - 1)
  for which, quadrant in @blocks[block] {
    @collect(quadrant, level - 1, left + which % 2 * half, top + which / 2 * half, edit cells)
  }
}

// Returns the middle half of a block, after at most as many generations as a quarter of its width.
fn World.future(edit self, block: Int, level: Int, generations: Int) -> Int {
  if block == 0 { return 0 }
  if @futures.get((block, generations)) is some(known) { return known }
  grid =
    List.filled_by(16, n => @blocks[@blocks[block][n / 8 * 2 + n % 4 / 2]][n / 4 % 2 * 2 + n % 2])
  quadrants = if generations == 0 {
    [5, 6, 9, 10].map(at => grid[at])
  } else if level == 2 {
    [5, 6, 9, 10].map(at => @next_cell(grid, at))
  } else {
    early = min(generations, 1 << (level - 3))
    halfway = @futures_in(grid, 4, level - 1, early)
    @futures_in(halfway, 3, level - 1, generations - early)
  }

  middle = @join([quadrants[0], quadrants[1], quadrants[2], quadrants[3]])
  @futures[(block, generations)] = middle
  middle
}

// Returns the future of each two by two part of a square grid.
fn World.futures_in(edit self, grid: [Int], width: Int, level: Int, generations: Int) -> List<Int> {
  List.filled_by((width - 1).pow(2), n => {
    at = n / (width - 1) * width + n % (width - 1)
    block = @join([grid[at], grid[at + 1], grid[at + width], grid[at + width + 1]])
    @future(block, level, generations)
  })
}

fn World.next_cell(self, grid: [Int], at: Int) -> Int {
  neighbors = [-5, -4, -3, -1, 1, 3, 4, 5].sum(offset => grid[at + offset])
  Int(if grid[at] == 1 { @rule.survival.has(neighbors) } else { @rule.birth.has(neighbors) })
}
