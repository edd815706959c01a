// Jumps of patterns that fill many tiles.

import hashlife { Cell, OutOfMemory, Rule, TooMuchWork, Universe }
import ./model { PlainRule }
import ./samples { everywhere, listed, modeled, moved, soup }

// Wherever it starts, a soup this wide fills at least four tiles and touches at least sixteen.
const width = 100

// Up to 16 generations are stepped among nine tiles, and more go through two stages.
type ShortJump = Int where 0 <= it <= 20

fn stepped(rule: PlainRule, cells: [Cell], generations: Int) -> List<Cell> {
  listed(model.stepped_on_grid(rule, modeled(cells), generations))
}

fn check_jumps(rule: PlainRule, cells: [Cell], jumps: [Int], memory_limit: Int) {
  var universe = Universe.new(Rule.new(rule.birth, rule.survival), cells, memory_limit)
  var expected = copy cells
  for generations in jumps {
    universe.jump(generations)
    expected = stepped(rule, expected, generations)
    expect universe.cells_in(everywhere) == expected and universe.population() == expected.size
  }
}

test "the two plain steppers agree" (birth: u8, survival: u16, seed: u16, generations: ShortJump) {
  (rule, cells) = (model.plain_rule(birth, survival), modeled(moved(soup(seed, 5), -3, 9)))
  expect model.stepped_on_grid(rule, cells, generations) == model.stepped(rule, cells, generations)
}

test "a soup of many tiles jumps to the cells of single steps, under any rule" (
  birth: u8,
  survival: u16,
  seed: u16,
  corner: (i16, i16),
  jumps: (ShortJump, ShortJump),
  is_cramped: Bool,
) {
  set_time_limit(120s)
  cells = moved(soup(seed, width), corner.0, corner.1)
  memory_limit = if is_cramped { 40_000 } else { 1 << 30 }
  check_jumps(model.plain_rule(birth, survival), cells, [jumps.0, jumps.1], memory_limit)
}

test "so it does under the rules that have their own circuits, and those that are one count away" {
  set_time_limit(120s)
  rule = each(
    PlainRule { birth: [3], survival: [2, 3] },
    PlainRule { birth: [3, 6], survival: [2, 3] },
    PlainRule { birth: [3], survival: [2, 3, 8] },
    PlainRule { birth: [3, 6, 8], survival: [2, 3] },
  )
  check_jumps(rule, moved(soup(1, width), -37, 5), [1, 16, 17, 33], each(40_000, 1 << 30))
}

// A short jump in between must not be given any of the futures that were left unfinished.
test "a large jump that's given up at any point, and tried again, gives the cells of single steps" {
  set_time_limit(120s)
  rule = each(PlainRule { birth: [3], survival: [2, 3] }, PlainRule { birth: [2], survival: [4] })
  cells = moved(soup(2, width), -37, 5)
  (sooner, later) = (stepped(rule, cells, 8), stepped(rule, cells, 40))
  start = Universe.new(Rule.new(rule.birth, rule.survival), cells, each(40_000, 1 << 30))
  var max_work = 0
  loop {
    var universe = copy start
    universe.jump(40, max_work) catch TooMuchWork(_) {}
    if universe.generation == 40 {
      expect max_work >= 40 and universe.cells_in(everywhere) == later
      return
    }

    expect universe.generation == 0 and universe.cells_in(everywhere) == cells
    var detour = copy universe
    detour.jump(8)
    expect detour.cells_in(everywhere) == sooner

    universe.jump(40)
    expect universe.cells_in(everywhere) == later
    max_work += 3
  }
}

test "so does one that runs out of memory again and again, as its limit is raised" {
  set_time_limit(120s)
  rule = each(PlainRule { birth: [3], survival: [2, 3] }, PlainRule { birth: [2], survival: [4] })
  cells = moved(soup(3, width), -37, 5)
  var universe = Universe.new(Rule.new(rule.birth, rule.survival), cells, 6000), failures = 0
  while universe.generation == 0 {
    universe.jump(40) catch OutOfMemory(_) {
      failures += 1
      expect universe.generation == 0 and universe.cells_in(everywhere) == cells
      universe.raise_memory_limit(universe.memory_limit() + 500)
    }
  }

  expect failures >= 5 and universe.cells_in(everywhere) == stepped(rule, cells, 40)
}
