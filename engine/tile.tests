import random
import ../tests/model { Cells }

fn cells_of(tile: Tile, left: Int, top: Int) -> Cells {
  var cells = Cells()
  for y in 0..32 {
    for x in 0..32 {
      if (tile[word_of(y)] >> x) & 1 == 1 { cells.add((left + x, top + y)) }
    }
  }

  cells
}

fn check_middle(plain: model.PlainRule, seed: Int, generations: Int) {
  var rng = random.new(seed), tiles = [empty_tile; 4], cells = Cells()
  for at, edit tile in tiles {
    for edit row in tile { row = u32.wrap(rng.next()) }
    cells.add_all(cells_of(tile, at % 2 * 32, at / 2 * 32))
  }

  rule = Rule.new(plain.birth, plain.survival)
  var expected = model.stepped(plain, cells, generations)
  expected.retain(((x, y)) => 16 <= x < 48 and 16 <= y < 48)
  middle = middle_after(rule, tiles[0], tiles[1], tiles[2], tiles[3], generations)
  expect cells_of(middle, 16, 16) == expected
}

test "the middle of four tiles is what single steps give" (birth: u8, survival: u16, seed: u32) {
  set_time_limit(120s)
  check_middle(model.plain_rule(birth, survival), seed, seed % 17)
}

test "so it is under the rules that have their own circuits" {
  birth: List<Int> = each([3], [3, 6])
  generations = each(0..=16)
  check_middle(model.PlainRule { birth, survival: [2, 3] }, generations, generations)
}

test "the middle of four tiles is what no steps give" (seed: u32) {
  var rng = random.new(seed), tiles = [empty_tile; 4]
  for edit tile in tiles {
    for edit row in tile { row = u32.wrap(rng.next()) }
  }

  [a, b, c, d] = tiles
  expect middle_of(a, b, c, d) == middle_after(Rule.life(), a, b, c, d, 0)
}
