import hashlife { Area, Cell, OverAllowance, Rule, TooLarge, Universe }
import ./model
import ./plain_texts { plain_rle }
import ./samples {
  area_between, cells_inside, everywhere, first, glider, gun, last, lattice, life, modeled, moved,
  soup, square,
}
import ./written_texts { check_reads_back, check_written }

test "RLE is given in exactly its size" {
  text = "#CXRLE Pos=-1,-1 Gen=7\nx = 3, y = 3, rule = B3/S23\nbo$2bo$3o!\n"
  universe = Universe.parse("#CXRLE Pos=-1,-1 Gen=7\r\nx=3,y=3,rule=23/3\r\nbo$2b\r\no$3o!")
  expect universe.to_rle(62) == text
  expect universe.to_rle(61) fails OverAllowance { allowance: 61 }
}

test "the gun's lines are filled up to 70 characters" {
  expect life(gun).to_rle() == """
    #CXRLE Pos=0,0 Gen=0
    x = 36, y = 9, rule = B3/S23
    24bo$22bobo$12b2o6b2o12b2o$11bo3bo4b2o12b2o$2o8bo5bo3b2o$2o8bo3bob2o4b
    obo$10bo5bo7bo$11bo3bo$12b2o!

    """
}

test "an empty universe's RLE has zeros for its box" {
  expect life("").to_rle() == "#CXRLE Pos=0,0 Gen=0\nx = 0, y = 0, rule = B3/S23\n!\n"
}

fn check_rle(universe: Universe) {
  text = plain_rle("{universe.rule}", universe.generation, modeled(universe.cells_in(everywhere)))
  check_written(text, allowance => universe.to_rle(allowance))
  if text is some(whole) { check_reads_back(whole, universe) }
}

test "scattered cells are written as a plain writer would, and read back" (cells: List<Cell>) {
  check_rle(Universe.new(Rule.life(), cells))
}

test "so are copies of a block" (points: [(u16, u16); 3], bits: u8) {
  check_rle(Universe.new(Rule.life(), lattice(points, bits % 12)))
}

type Bars = List<(i8, i8, u8, u8)> where it.size <= 6

// Each bar is solid or dashed, and starts and ends within a cell of a tile's edge.
fn cells_of_bars(bars: Bars) -> List<Cell> {
  bars.flat_map(((left, y, length, dash)) => {
    (start, end) =
      (Int(left) / 3 * 32 + left % 2, Int(left) / 3 * 32 + Int(length) / 8 * 32 + length % 3)
    xs = List.filled_by(max(end - start, 0), n => start + n)
    xs.filter(x => dash % 2 == 0 or x.floor_mod(Int(dash) + 1) > 0).map(x => Cell { x, y })
  })
}

test "so are long runs that cross many tiles" (bars: Bars) {
  check_rle(Universe.new(Rule.life(), cells_of_bars(bars)))
}

test "so is any row of solid and blank tiles" {
  tiles = each(1..256)
  xs = List.filled_by(8 * 32, x => x).filter(x => (tiles >> (x / 32)) & 1 == 1)
  check_rle(Universe.new(Rule.life(), xs.map(x => Cell { x: x - 128, y: 3 })))
}

test "so is a soup that has grown or died back" (
  birth: u8,
  survival: u16,
  seed: u16,
  corner: (i8, i8),
  generations: u8,
) {
  plain = model.plain_rule(birth, survival)
  cells = moved(soup(seed, 24), corner.0, corner.1)
  var universe = Universe.new(Rule.new(plain.birth, plain.survival), cells)
  universe.jump(generations % 16)
  check_rle(universe)
}

test "a box as wide or as high as the largest Int is written, and a larger one is too large" {
  (near, far) = each((0, last - 1), (1, last), (first, -2), (0, last), (first, -1), (first, last))
  cells = each(
    [Cell { x: near, y: 0 }, Cell { x: far, y: 0 }],
    [Cell { x: 0, y: near }, Cell { x: 0, y: far }],
  )
  check_rle(Universe.new(Rule.life(), cells))
}

test "a glider that has flown beyond an Int's coordinates is too large for RLE" {
  var universe = Universe.new(Rule.life(), moved(hashlife.cells_of(glider), last - 2, 0))
  check_rle(universe)
  universe.jump(400)
  expect universe.to_rle(each(0, 1000)) fails TooLarge.coordinate
}

test "runs and gaps of 10^18 cells are written at once" {
  body = "1000000000000000000o1000000000000000000$o!"
  expect Universe.parse("x = 0, y = 0\n{body}").to_rle()
    == "#CXRLE Pos=0,0 Gen=0\nx = 1000000000000000000, y = 1000000000000000001, rule = B3/S23\n{body}\n"
}

type Lengths = List<(u64, u64, u8)> where 1 <= it.size <= 12

test "any long runs are written back as they were read" (corner: (i32, i32), lengths: Lengths) {
  var body = "2o"
  for (gap, length, rows) in lengths {
    if rows % 3 > 0 { body.add("{(2 + Int(rows) % 2) << (rows % 57)}$") }
    body.add("{(gap >> 6) + 2}b{(length >> 6) + 2}o")
  }

  text = Universe.parse("#CXRLE Pos={corner.0},{corner.1}\nx=0,y=0\n{body}!").to_rle()
  expect text.lines()[2..].join("") == body + "!"
}

test "RLE doesn't depend on the memory limit, or on what has been discarded" {
  var cramped = Universe.new(Rule.life(), hashlife.cells_of(gun), each(8000, 9000, 20_000))
  var roomy = life(gun)
  for generations in [100, 1, 128, 128] { cramped.jump(generations) }
  roomy.jump(357)
  expect cramped.to_rle() == roomy.to_rle()
}

test "the RLE of a gun's billions of cells is refused" {
  var universe = life(gun)
  universe.jump(10.pow(12))
  expect universe.to_rle(1 << 20) fails OverAllowance { allowance: 1_048_576 }
}

test "so is that of a huge square, or of a row of 10^18 dashes" {
  expect square(1 << 61).to_rle(10_000) fails OverAllowance { .. }

  var dashes = "[M2]\n***$\n4 1 0 0 0\n5 2 0 0 0\n6 3 0 0 0\n"
  for level in 7..=62 { dashes.add("{level} {level - 3} {level - 3} 0 0\n") }
  expect Universe.parse(dashes).to_rle(10_000) fails OverAllowance { .. }
}

test "an area of a huge pattern is written with its own box" {
  var universe = life(gun)
  universe.jump(10.pow(12))
  expect universe.rle_in(Area { left: 0, top: 0, right: 9, bottom: 8 })
    == "#CXRLE Pos=0,3 Gen=1000000000000\nx = 9, y = 5, rule = B3/S23\n8bo$2o4b2o$2o4b2o$6b2o$8bo!\n"
}

fn check_area(cells: [Cell], area: Area) {
  universe = Universe.new(Rule.life(), cells)
  text = plain_rle("B3/S23", 0, modeled(cells_inside(cells, area)))
  check_written(text, allowance => universe.rle_in(area, allowance))
}

test "an area's RLE has just the cells in it" (cells: List<Cell>, area: Area) {
  check_area(cells, area)
}

test "so does one whose edges cut a soup" (seed: u16, edges: [i8; 4]) {
  check_area(moved(soup(seed, 80), -40, -40), area_between(edges.map(edge => Int(edge) % 45)))
}

test "or cut long runs" (bars: Bars, edges: [i8; 4]) {
  (xs, ys) = (edges[..2].map(edge => 11 * Int(edge)), edges[2..].map(edge => Int(edge)))
  check_area(cells_of_bars(bars), area_between(xs + ys))
}

test "or cut the copies of a block" (points: [(u16, u16); 3], bits: u8, edges: [i8; 4]) {
  spacing = 3 + bits % 11
  check_area(lattice(points, spacing), area_between(edges.map(edge => (Int(edge) << spacing) / 31)))
}

test "cells beyond an Int's coordinates are in no area" {
  var universe = Universe.new(samples.flood(), [Cell { x: last, y: first }])
  universe.jump(2)
  expect universe.rle_in(everywhere)
    == "#CXRLE Pos={last - 2},{first} Gen=2\nx = 3, y = 3, rule = {samples.flood()}\n3o$3o$3o!\n"
}

test "an area beside a huge square is empty at once, and a row of the square is one run" {
  radius = 10.pow(18) + 5
  (universe, rule) = (square(radius), samples.flood())
  expect universe.rle_in(samples.areas_around(radius)[each(0..4)])
    == "#CXRLE Pos=0,0 Gen={radius}\nx = 0, y = 0, rule = {rule}\n!\n"
  expect universe.rle_in(Area { ..everywhere, top: radius }).ends_with("\n{2 * radius + 1}o!\n")
}
