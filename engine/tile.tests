import random
import ../tests/model { Cells }

fn cells_of(tile: Tile, left: Int, top: Int) -> Cells {
  var cells = Cells()
  for y, row in tile {
    for x in 0..16 {
      if (row >> x) & 1 == 1 { cells.add((left + x, top + y)) }
    }
  }

  cells
}

test "the middle of four tiles is what single steps give" (birth: u8, survival: u16, seed: u32) {
  var rng = random.new(seed), tiles = [empty_tile; 4], cells = Cells()
  for at, edit tile in tiles {
    for edit row in tile { row = u16.wrap(rng.next()) }
    cells.add_all(cells_of(tile, at % 2 * 16, at / 2 * 16))
  }

  plain = model.plain_rule(birth, survival)
  rule = Rule.new(plain.birth, plain.survival)
  generations = rng.below(9)
  var expected = model.stepped(plain, cells, generations)
  expected.retain(((x, y)) => 8 <= x < 24 and 8 <= y < 24)
  square = Square { nw: tiles[0], ne: tiles[1], sw: tiles[2], se: tiles[3] }
  middle = middle_after(rule, square, generations)
  expect cells_of(middle, 8, 8) == expected
}
