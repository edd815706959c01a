import hashlife { Cell, MalformedText, OutOfMemory, Rule, Universe }
import ./model
import ./samples { everywhere, glider, gun, listed, modeled, moved, r_pentomino, soup }

// These hold a few hundred blocks at most, so a store fills up many times in a test.
type SmallLimit = Int where 4000 <= it <= 16_000

type ShortJump = Int where 0 <= it <= 40
type Step = jump(ShortJump) | add_soup(i8, i8)
type Steps = List<Step> where it.size <= 8

test "a small universe gives a large one's cells, or fails and keeps its own" (
  birth: u8,
  survival: u16,
  memory_limit: SmallLimit,
  steps: Steps,
) {
  plain = model.plain_rule(birth, survival)
  rule = Rule.new(plain.birth, plain.survival)
  var small = Universe.new(rule, soup(0, 8), memory_limit), large = Universe.new(rule, soup(0, 8))
  for step in steps {
    {
      take_step(edit small, step)
      take_step(edit large, step)
    } catch OutOfMemory(error) {
      expect error.memory_limit == memory_limit
    }

    expect small.generation == large.generation and small.population() == large.population()
    expect small.cells_in(everywhere) == large.cells_in(everywhere)
  }
}

fn take_step(edit universe: Universe, step: Step) {
  match step {
    :jump(generations) => universe.jump(generations)
    :add_soup(x, y) => universe.add(moved(soup(x, 8), x, y))
  }
}

// Each limit makes the store fill up at different points in the work.
test "the gun gives what single steps would, under each of many small limits" {
  plain = model.PlainRule { birth: [3], survival: [2, 3] }
  expected = listed(model.stepped(plain, modeled(hashlife.cells_of(gun)), 357))
  for memory_limit in 8000..12_000 by 62 {
    var universe = Universe.new(Rule.life(), hashlife.cells_of(gun), memory_limit)
    for generations in [100, 1, 128, 128] { universe.jump(generations) }
    expect universe.cells_in(everywhere) == expected
  }
}

test "a long jump gives the same cells in a small part of the memory that it could use" {
  cells = hashlife.cells_of(r_pentomino)
  var small = Universe.new(Rule.life(), cells, 100_000), large = Universe.new(Rule.life(), cells)
  small.jump(1_000_000_007)
  large.jump(1_000_000_007)
  expect small.cells_in(everywhere) == large.cells_in(everywhere)
}

test "a jump that doesn't fit changes nothing, and works once there's more memory" {
  cells = hashlife.cells_of(glider)
  var universe = Universe.new(Rule.life(), cells, 4000)
  expect universe.jump(1 << 62) fails OutOfMemory { memory_limit: 4000 }
  expect universe.generation == 0 and universe.cells_in(everywhere) == cells

  universe.jump(4)
  universe.raise_memory_limit(1 << 20)
  universe.jump(1 << 62)
  expect universe.cells_in(everywhere) == moved(cells, (1 << 60) + 1, (1 << 60) + 1)
}

test "cells that don't fit are refused, and none of them is added" {
  expect Universe.new(Rule.life(), soup(1, 160), 4000) fails OutOfMemory { memory_limit: 4000 }

  var universe = Universe.new(Rule.life(), hashlife.cells_of(glider), 4000)
  expect universe.add(soup(1, 160)) fails OutOfMemory { .. }
  expect universe.cells_in(everywhere) == hashlife.cells_of(glider)
}

test "a repetitive pattern fits where a random one of its size doesn't" {
  stripes = List.filled_by(160 * 80, n => Cell { x: n % 160, y: n / 160 * 2 })
  expect Universe.new(Rule.life(), stripes, 4000).population() == stripes.size
}

test "a limit that's too small for anything is refused, and the largest one takes no more than it needs" {
  expect Universe.new(Rule.life(), [], each(Int.min_value(), -1, 0, 3000)) fails OutOfMemory { .. }

  var universe = Universe.new(Rule.life(), hashlife.cells_of(glider), Int.max_value())
  universe.jump(1 << 62)
  expect universe.population() == 5
}

test "the least limit is 3,968 bytes, and a text's fault is reported even below it" {
  expect Universe.new(Rule.life(), [], 3968) succeeds
  expect Universe.new(Rule.life(), [], 3967) fails OutOfMemory { memory_limit: 3967 }
  expect Universe.parse("x = 1, y = 1\no!", 3968) succeeds
  expect Universe.parse("x = 1, y = 1\no!", 3967) fails OutOfMemory { memory_limit: 3967 }
  expect Universe.parse("x = 1, y = 1\nz!", 3967) fails MalformedText { line: 2 }
}
