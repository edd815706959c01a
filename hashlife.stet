// Advances two-state cell patterns on an unbounded plane, by the Hashlife method.

pub module

import ./engine/block
import ./engine/jumping { Job }
import ./engine/store { Store }
import ./engine/survey
import ./engine/tree
import ./formats/lines
import ./formats/read_macrocell
import ./formats/read_rle
import ./formats/write_macrocell
import ./formats/write_rle
import ./geometry
import ./limits
import ./rule
import ./view

pub type Rule = rule.Rule
pub type RuleError = rule.RuleError
pub type Point = block.Point
pub type Cell = geometry.Cell
pub type Area = geometry.Area
pub type BadDrawing = geometry.BadDrawing
pub type MalformedText = lines.MalformedText
pub type View = view.View
pub type Pixels = view.Pixels
pub type Zoom = geometry.Zoom
pub type TooLarge = limits.TooLarge
pub type OutOfMemory = limits.OutOfMemory
pub type TooMuchWork = limits.TooMuchWork
pub type Allowance = limits.Allowance
pub type OverAllowance = limits.OverAllowance

// 256 MiB.
pub const default_memory_limit = 256 << 20

// 1 GiB.
pub const default_allowance = 1 << 30

pub type Generations = Int where it >= 0

// A pattern on an unbounded plane, and the rule that it follows.
pub type Universe {
  pub readonly rule: Rule,
  // The number that it started at or was last set to, plus the generations that have passed since.
  pub readonly generation: Generations = 0,
  store: Store,
  // The last jump, if it was given up for too much work. Its blocks are on the store's stacks.
  paused: Job? = none,
}
  // Its tables hold the cells that `is_alive` speaks of, and every future in them is a true one.
  claim @store.is_sound() and @store.rule == @rule
  claim jumping.can_resume(@paused, @store)

// Says whether a cell is alive, even one that's beyond an Int's coordinates.
pub spec fn Universe.is_alive(self, cell: Point) -> Bool { @store.cells.has(cell.x, cell.y) }

// Says whether a cell would be alive after so many single steps.
pub spec fn Universe.is_alive_after(self, steps: Int, cell: Point) -> Bool {
  @store.cells.has_after(@rule, steps, cell.x, cell.y)
}

// Makes a universe in which `cells` are alive. They may be in any order, and may be repeated.
// Its blocks and their remembered futures never take more than `memory_limit` bytes.
pub fn Universe.new(rule: Rule, cells: [Cell], memory_limit: Int = default_memory_limit) -> Universe
    fails OutOfMemory {
  claim if succeeds { result.rule == rule and result.generation == 0 }

  var universe = Universe { rule, store: Store.new(rule, memory_limit) }
  universe.add(cells)
  universe
}

// Makes a universe that has the rule, the generation and the cells of a text. That's macrocell if
// it starts with [M2], and otherwise it's RLE.
pub fn Universe.parse(text: [u8], memory_limit: Int = default_memory_limit) -> Universe
    fails MalformedText | RuleError | TooLarge | OutOfMemory {
  (store, generation) = if read_macrocell.is_macrocell(text) {
    read_macrocell.read(text, memory_limit)
  } else {
    read_rle.read(text, memory_limit)
  }

  Universe { rule: store.rule, generation, store }
}

// Brings more cells to life. A pattern that's too large for one list can be added in pieces.
pub fn Universe.add(edit self, cells: [Cell]) fails OutOfMemory {
  claim @rule == old @rule, @generation == old @generation
  claim if fails {
    every cell: Point { @is_alive(cell) == (old self).is_alive(cell) }
  }

  jumping.abandon(edit @store, edit @paused)
  pattern = tree.with_cells(edit @store, cells)
  @store.set_pattern(pattern)
}

// Advances the pattern, to exactly the cells that so many single steps would give. It's fastest if
// each jump is the same size as the last, or is a power of two.
//
// A chaotic pattern, or one that barely fits in memory, can take longer than anyone would wait. To
// give up instead, pass `max_work`, the number of block futures that may be worked out. If the same
// jump is then tried again, it carries on from where it stopped.
pub fn Universe.jump(edit self, generations: Generations, max_work: Int = Int.max_value())
    fails TooLarge | OutOfMemory | TooMuchWork {
  claim @rule == old @rule
  claim if succeeds { @generation == old @generation + generations }
  claim if succeeds {
    every cell: Point {
      @is_alive(cell) == (old self).is_alive_after(generations, cell)
    }
  }

  claim if fails { @generation == old @generation }
  claim if fails {
    every cell: Point { @is_alive(cell) == (old self).is_alive(cell) }
  }

  claim (fails TooLarge) == (old @generation + generations > Int.max_value())

  later = @generation.checked_add(generations) else fail TooLarge.generation
  if generations == 0 { return }

  pattern = jumping.jump(edit @store, edit @paused, generations, max_work)
  @store.set_pattern(pattern)
  @generation = later
}

// Changes the count of generations and nothing else, so remembered futures are kept.
//
// It's refused if a live cell is further beyond an Int's coordinates than the new number, since the
// universe's macrocell could then never be read back.
pub fn Universe.set_generation(edit self, generation: Generations) fails TooLarge {
  claim @generation == if succeeds { generation } else { old @generation }
  claim if generation >= old @generation { succeeds }
  claim every cell: Point { @is_alive(cell) == (old self).is_alive(cell) }
  claim @rule == old @rule, @memory_limit() == (old self).memory_limit()
  claim identical(@store, old @store), identical(@paused, old @paused)

  if generation < @generation and survey.is_too_far_out(@store, generation) { fail :coordinate }
  @generation = generation
}

pub fn Universe.memory_limit(self) -> Int { @store.memory_limit }

// Allows more memory, so that a call that ran out can be tried again.
pub fn Universe.raise_memory_limit(edit self, memory_limit: Int) {
  require memory_limit >= @memory_limit()
  claim @memory_limit() == memory_limit, @rule == old @rule, @generation == old @generation
  claim every cell: Point { @is_alive(cell) == (old self).is_alive(cell) }

  @store.raise_memory_limit(memory_limit)
}

// Returns the number of live cells.
pub fn Universe.population(self) -> Int fails TooLarge {
  @store.total_population(@store.pattern.quadrants, @store.pattern.level).number()
    else fail :population
}

// Returns the smallest area that has every live cell, or none if there aren't any.
pub fn Universe.bounding_box(self) -> Area? fails TooLarge {
  Area {
    left: try @edge(:left),
    top: try @edge(:top),
    right: try @edge(:right),
    bottom: try @edge(:bottom),
  }
}

fn Universe.edge(self, side: survey.Side) -> Int? fails TooLarge {
  coordinate = try survey.edge(@store, side)
  Int.of(coordinate) else fail :coordinate
}

// Calls `visit` with each live cell in the area, in no particular order, until a call fails.
pub fn Universe.each_cell<E>(self, area: Area, visit: fn(Cell) fails E) fails E {
  survey.each_cell(@store, area, visit)
}

const bytes_per_cell = 16

// Lists the live cells in the area, row by row from the top left. Each counts as 16 bytes, and the
// list is refused if that comes to more than `allowance`.
pub fn Universe.cells_in(self, area: Area, allowance: Allowance = default_allowance) -> List<Cell>
    fails OverAllowance {
  var cells = List<Cell>()
  if not limits.is_ample(allowance, bytes_per_cell * i128(survey.most_lit(@store, area))) {
    count = survey.count_lit(@store, area, 0, allowance / bytes_per_cell)
      else fail OverAllowance { allowance }

    cells.reserve_exact(count)
  }

  @each_cell(area, cell => cells.push(cell))
  cells.sort_by(cell => (cell.y, cell.x))
  cells
}

// Returns a picture of the area, at the closest zoom at which it fits in so many pixels. It's
// refused if it would hold more than `allowance` bytes, which README.md says how to count.
pub fn Universe.view(
  self,
  area: Area,
  max_columns: Pixels,
  max_rows: Pixels,
  allowance: Allowance = default_allowance,
) -> View fails OverAllowance {
  view.view_of(@store, area, max_columns, max_rows, allowance)
}

// Writes the whole pattern as RLE text, with its rule and its generation. It's refused if it has
// more than `allowance` bytes.
pub fn Universe.to_rle(self, allowance: Allowance = default_allowance) -> Text
    fails TooLarge | OverAllowance {
  claim if succeeds { result.size <= allowance }

  if survey.reach(@store) > Int.max_value() { fail TooLarge.coordinate }
  @rle_in(geometry.everywhere, allowance)
}

// Does the same for just the live cells in an area.
pub fn Universe.rle_in(self, area: Area, allowance: Allowance = default_allowance) -> Text
    fails TooLarge | OverAllowance {
  claim if succeeds { result.size <= allowance }

  write_rle.write(@store, area, @generation, allowance)
}

// Writes the whole pattern as macrocell text, with its rule and its generation. It's refused if it
// has more than `allowance` bytes.
pub fn Universe.to_macrocell(self, allowance: Allowance = default_allowance) -> Text
    fails OverAllowance {
  claim if succeeds { result.size <= allowance }

  write_macrocell.write(@store, @generation, allowance)
}

// Reads a drawing whose top left corner is at (0, 0). O, o, * and # are live cells, and periods and
// spaces are dead ones.
pub fn cells_of(drawing: Str) -> List<Cell> fails BadDrawing { geometry.cells_of(drawing) }
