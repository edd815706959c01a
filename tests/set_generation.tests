import hashlife { Area, Cell, Rule, TooLarge, TooMuchWork, Universe }
import sim
import tasks
import ./model
import ./samples { everywhere, first, glider, gun, last, life, listed, modeled, moved, soup }

test "a pattern that has been run is shared as a fresh start" {
  var universe = life(glider)
  universe.jump(8)
  universe.set_generation(0)
  expect universe.cells_in(everywhere)
    == [(3, 2), (4, 3), (2, 4), (3, 4), (4, 4)].map(((x, y)) => Cell { x, y })
  expect universe.to_rle() == "#CXRLE Pos=2,2 Gen=0\nx = 3, y = 3, rule = B3/S23\nbo$2bo$3o!\n"
  expect universe.to_macrocell() == "[M2]\n#R B3/S23\n#G 0\n$$...*$....*$..***$\n4 0 0 0 1\n"
}

test "later jumps count on from the new number" {
  var universe = life(glider)
  universe.set_generation(1_000_000)
  expect universe.bounding_box() == Area { left: 0, top: 0, right: 2, bottom: 2 }
  universe.jump(12)
  expect universe.generation == 1_000_012
  expect universe.bounding_box() == Area { left: 3, top: 3, right: 5, bottom: 5 }
}

test "a jump is too large when its sum with the new number doesn't fit" {
  var universe = life(glider)
  universe.set_generation(last)
  expect universe.jump(0) succeeds
  expect universe.jump(1) fails TooLarge.generation
  universe.set_generation(0)
  universe.jump(4)
  expect universe.generation == 4
  expect universe.bounding_box() == Area { left: 1, top: 1, right: 3, bottom: 3 }
}

test "a huge pattern carries on from generation 0" {
  var universe = life(gun)
  universe.jump(10.pow(12))
  universe.set_generation(0)
  text = universe.to_macrocell()
  expect universe.population() == 166_666_666_713
  expect text.size == 15_431 and text.lines().has("#G 0")
  universe.jump(10.pow(12))
  expect universe.generation == 10.pow(12) and universe.population() == 333_333_333_384
}

test "an empty universe can be set, and setting it again changes nothing" {
  var universe = life("")
  for _ in 0..2 {
    universe.set_generation(5)
    expect universe.to_macrocell() == "[M2]\n#R B3/S23\n#G 5\n"
  }
}

test "a universe that was read keeps its limit" {
  var universe = Universe.parse("#CXRLE Gen=77\nx = 3, y = 1\n3o!", 64 << 10)
  universe.set_generation(0)
  expect universe.memory_limit() == 64 << 10
  expect universe.to_rle() == "#CXRLE Pos=0,0 Gen=0\nx = 3, y = 1, rule = B3/S23\n3o!\n"
}

test "a negative number is the caller's mistake" {
  generation = each(-1, first)
  sim.allow_panics(1)
  expect tasks.isolated(() => {
    var universe = life(glider)
    universe.set_generation(generation)
  }) fails tasks.StopReport { .. }
}

test "remembered futures are kept" {
  var universe = life("OOO")
  expect universe.jump(1_000_000, max_work: 0) fails TooMuchWork { .. }
  universe.jump(1_000_000)
  universe.set_generation(each(0, 7, 10.pow(18)))
  expect universe.jump(1_000_000, max_work: 0) succeeds
}

// Looking at its edges would take lists of blocks.
test "a pattern that's within an Int's coordinates isn't even looked at, however huge" {
  var universe = samples.square(last)
  expect sim.bytes_allocated(() => universe.set_generation(0)) == 0
}

test "cells at the very ends of an Int's coordinates can be set to generation 0" {
  cells = [Cell { x: first, y: first }, Cell { x: last, y: last }]
  var universe = Universe.new(Rule.parse("B3/S0"), cells)
  universe.jump(9)
  universe.set_generation(0)
  expect universe.generation == 0 and universe.cells_in(everywhere) == cells
}

test "a number is refused if it's less than a cell's distance beyond them, on any side" {
  (x, y) = each((first, 0), (0, first), (last, 0), (0, last))
  beyond = each(1, 3, 1 << 62, last - 1)
  var universe = Universe.new(samples.flood(), [Cell { x, y }])
  universe.jump(beyond)
  universe.set_generation(last)

  before = universe.to_macrocell()
  expect universe.set_generation(beyond - 1) fails TooLarge.coordinate
  expect universe.generation == last and universe.to_macrocell() == before

  universe.set_generation(beyond)
  text = universe.to_macrocell()
  expect universe.generation == beyond and Universe.parse(text).to_macrocell() == text
}

// Without the refusal, it could fly on until the engine's own positions overflowed.
test "a glider that's set back after each jump never gets too far out to be saved and read" {
  var universe = life(glider)
  for _ in 0..4 {
    universe.set_generation(0)
    universe.jump(last - 3)
  }

  expect universe.cells_in(everywhere) == moved(hashlife.cells_of(glider), last - 3, last - 3)
  universe.set_generation(0)
  universe.jump(last - 3)
  expect universe.set_generation(0) fails TooLarge.coordinate
  expect Universe.parse(universe.to_macrocell()).population() == 5
}

type Small = Int where 0 <= it <= 6
type Step = set(Small) | set_near_last(Small) | jump(Small) | hasty_jump(Small) | add | reopen
type Steps = List<Step> where it.size <= 12

// The soup starts in the last rows and columns, and the model counts from the very last cell.
test "sets and jumps in any order agree with a plain count, and the text always reads back" (
  birth: u8,
  survival: u16,
  seed: u16,
  steps: Steps,
) {
  plain = model.plain_rule(birth, survival)
  (rule, start) = (Rule.new(plain.birth, plain.survival), moved(soup(seed, 4), -3, -3))
  var universe = Universe.new(rule, moved(start, last, last))
  var cells = modeled(start), count = 0
  for step in steps {
    match step {
      :set(number) if cells.any(((x, y)) => max(x, y) > number) => {
        expect universe.set_generation(number) fails TooLarge.coordinate
      }
      :set(number) => {
        universe.set_generation(number)
        count = number
      }
      :set_near_last(gap) => {
        universe.set_generation(last - gap)
        count = last - gap
      }
      :jump(length) | :hasty_jump(length) if length > last - count => {
        expect universe.jump(length) fails TooLarge.generation
      }
      :jump(length) | :hasty_jump(length) => {
        universe.jump(length, if step is :jump(_) { last } else { 0 }) catch TooMuchWork(_) {
          expect universe.generation == count
          continue
        }

        (cells, count) = (model.stepped(plain, cells, length), count + length)
      }
      :add => {
        universe.add(moved(start, last, last))
        cells.add_all(modeled(start))
      }
      :reopen => universe = Universe.parse(universe.to_macrocell())
    }

    inside = listed(cells).filter(cell => max(cell.x, cell.y) <= 0)
    expect universe.generation == count and universe.rule == rule
    expect universe.population() == cells.size
    expect universe.cells_in(everywhere) == moved(inside, last, last)
    expect Universe.parse(universe.to_macrocell()).generation == count
  }
}
