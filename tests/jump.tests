import hashlife { Cell, Rule, TooLarge, Universe }
import ./model
import ./plain_hashlife
import ./samples { everywhere, glider, gun, last, life, listed, modeled, moved, r_pentomino, soup }

type ShortJump = Int where 0 <= it <= 20
type ShortJumps = List<ShortJump> where it.size <= 3

test "jumps give the cells that single steps would, under any rule" (
  birth: u8,
  survival: u16,
  seed: u16,
  corner: (i32, i32),
  jumps: ShortJumps,
) {
  plain = model.plain_rule(birth, survival)
  cells = moved(soup(seed, 6), corner.0, corner.1)
  var universe = Universe.new(Rule.new(plain.birth, plain.survival), cells)
  var expected = modeled(cells)
  for generations in jumps {
    universe.jump(generations)
    expected = model.stepped(plain, expected, generations)
    expect universe.cells_in(everywhere) == listed(expected)
    expect universe.population() == expected.size
  }

  expect universe.generation == jumps.sum()
}

test "a jump of every size up to 300 gives the gun's cells" {
  plain = model.PlainRule { birth: [3], survival: [2, 3] }
  var expected = modeled(hashlife.cells_of(gun))
  for generations in 0..=300 {
    var universe = life(gun)
    universe.jump(generations)
    expect universe.cells_in(everywhere) == listed(expected)
    expected = model.stepped(plain, expected, 1)
  }
}

test "one jump gives the same cells as two that add up to it" (seed: u16, a: u8, b: u8) {
  var once = Universe.new(Rule.life(), soup(seed, 12)), twice = copy once
  once.jump(Int(a) + b)
  twice.jump(a)
  twice.jump(b)
  expect once.cells_in(everywhere) == twice.cells_in(everywhere)
}

// Under this rule a cell becomes a solid square, so nothing could spread faster.
test "nothing is lost off the edge when a pattern spreads at the speed of light" {
  cell = Cell { x: each(-64, -17, -16, 0, 15, 63), y: each(-16, 15) }
  generations = each(7, 8, 15, 16, 17, 63, 64, 65, (1 << 30) - 1, 1 << 30)
  var universe = Universe.new(samples.flood(), [cell])
  universe.jump(generations)
  expect universe.population() == (2 * generations + 1).pow(2)
}

test "the R-pentomino settles at generation 1103, with 116 cells" {
  var universe = life(r_pentomino)
  universe.jump(1102)
  expect universe.population() != 116
  universe.jump(1)
  expect universe.population() == 116
  universe.jump(1_000_000_000_000)
  expect universe.population() == 116
}

test "a glider goes a quarter of a cell in each generation, however far" (distance: Size) {
  var universe = life(glider)
  universe.jump(4 * distance)
  expect universe.cells_in(everywhere) == moved(hashlife.cells_of(glider), distance, distance)
}

test "the gun gains five cells in every 30 generations" {
  var universe = life(gun)
  periods = each(1_000_000_000, last / 30)
  universe.jump(30 * periods)
  expect universe.population() == 36 + 5 * periods
}

test "a pattern that dies out stays dead" {
  var universe = life(each("", "O", "OO"))
  universe.jump(last)
  expect universe.population() == 0
}

test "cells that are added later join in" {
  var universe = life(glider)
  universe.jump(400)
  universe.add(hashlife.cells_of(glider))
  universe.jump(400)
  cells = hashlife.cells_of(glider)
  expect universe.cells_in(everywhere) == moved(cells, 100, 100) + moved(cells, 200, 200)
}

test "a generation that's too large is reported, and nothing changes" {
  var universe = life(glider)
  universe.jump(last - 1)
  before = universe.cells_in(everywhere)
  expect universe.jump(each(2, last)) fails TooLarge.generation
  expect universe.generation == last - 1 and universe.cells_in(everywhere) == before
  universe.jump(1)
  expect universe.generation == last
}

test "a population that's too large is reported, and the pattern carries on" {
  // 3,037,000,499 is the largest number whose square fits in an Int.
  var universe = Universe.new(samples.flood(), [Cell { x: 0, y: 0 }])
  universe.jump(3_037_000_499 / 2)
  expect universe.population() == 3_037_000_499.pow(2)
  universe.jump(1)
  expect universe.population() fails :population
  universe.jump(last - universe.generation)
  expect universe.population() fails :population
}

// Small soups settle under these rules, so their far futures can be listed.
fn settling_rule(choice: Int) -> model.PlainRule {
  model.PlainRule {
    birth: if choice % 2 == 0 { [3] } else { [3, 6] },
    survival: if choice / 2 % 2 == 0 { [2, 3] } else { [2, 3, 8] },
  }
}

test "long jumps give the cells that a plain Hashlife does" {
  (seed, generations) = each((0, 1000), (1, 4097), (2, 65_536), (3, 999_999), (4, 1_000_000_007))
  rule = settling_rule(seed)
  cells = moved(soup(seed, 12), -5, 27)
  var universe = Universe.new(Rule.new(rule.birth, rule.survival), cells)
  universe.jump(generations)
  expect universe.cells_in(everywhere)
    == listed(plain_hashlife.jumped(rule, modeled(cells), generations))
}

test "so do jumps of generated soups" (seed: u16, corner: (i16, i16), generations: u8) {
  rule = settling_rule(seed)
  cells = moved(soup(seed, 8), corner.0, corner.1)
  var universe = Universe.new(Rule.new(rule.birth, rule.survival), cells)
  universe.jump(generations)
  expect universe.cells_in(everywhere)
    == listed(plain_hashlife.jumped(rule, modeled(cells), generations))
}
