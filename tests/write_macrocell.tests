import hashlife { Area, Cell, OverAllowance, Rule, TooLarge, Universe }
import ./model
import ./plain_texts { plain_macrocell }
import ./samples { everywhere, glider, gun, last, lattice, life, modeled, moved, soup, square }
import ./written_texts { check_reads_back, check_written }

test "a macrocell is given in exactly its size" {
  text = "[M2]\n#R B3/S23\n#G 7\n$$$$$$$*$\n$.......*$\n.*$**$\n4 0 1 2 3\n"
  universe = Universe.parse(text)
  expect universe.to_macrocell(58) == text
  expect universe.to_macrocell(57) fails OverAllowance { allowance: 57 }
}

test "an empty universe's macrocell has no blocks" {
  expect life("").to_macrocell() == "[M2]\n#R B3/S23\n#G 0\n"
  expect life("").to_macrocell(0) fails OverAllowance { allowance: 0 }
}

fn check_macrocell(universe: Universe) {
  cells = modeled(universe.cells_in(everywhere))
  text = plain_macrocell("{universe.rule}", universe.generation, cells)
  check_written(text, allowance => universe.to_macrocell(allowance))
  check_reads_back(text, universe)
}

type FewCells = List<Cell> where it.size <= 12

test "scattered cells are written as a plain writer would, and read back" (cells: FewCells) {
  check_macrocell(Universe.new(Rule.life(), cells))
}

test "so is a cell on either side of each small block's edge" {
  at = each(-33, -32, -17, -16, -9, -8, 0, 7, 8, 15, 16, 31, 32)
  check_macrocell(Universe.new(Rule.life(), [each(Cell { x: at, y: 1 }, Cell { x: -2, y: at })]))
}

test "so are copies of a block" (points: [(u16, u16); 3], bits: u8) {
  check_macrocell(Universe.new(Rule.life(), lattice(points, bits % 10)))
}

test "so is a soup that has grown or died back" (
  birth: u8,
  survival: u16,
  seed: u16,
  corner: (i8, i8),
  generations: u8,
) {
  plain = model.plain_rule(birth, survival)
  cells = moved(soup(seed, 12), corner.0 / 4, corner.1 / 4)
  var universe = Universe.new(Rule.new(plain.birth, plain.survival), cells)
  universe.jump(generations % 16)
  check_macrocell(universe)
}

test "a run that's saved and resumed gives what an unbroken one does" {
  var unbroken = life(gun)
  unbroken.jump(10.pow(12))
  text = unbroken.to_macrocell()
  expect text.size == 15_443 and text.lines().size == 1046 and text.ends_with("\n39 0 0 0 1042\n")

  var resumed = Universe.parse(text, 1 << 20)
  expect resumed.population() == 166_666_666_713 and resumed.generation == 10.pow(12)
  resumed.jump(10.pow(12))
  unbroken.jump(10.pow(12))
  expect resumed.population() == 333_333_333_384
  expect resumed.to_macrocell().size == 15_936 and resumed.to_macrocell() == unbroken.to_macrocell()
}

test "a macrocell doesn't depend on the memory limit, or on what has been discarded" {
  var cramped = Universe.new(Rule.life(), hashlife.cells_of(gun), each(8000, 9000, 20_000))
  var roomy = life(gun)
  for generations in [100, 1, 128, 128] { cramped.jump(generations) }
  roomy.jump(357)
  expect cramped.to_macrocell() == roomy.to_macrocell()
}

test "a square with too many cells to count is saved" {
  radius = 2 * 10.pow(9)
  expect square(radius).population() fails :population

  text = square(radius).to_macrocell()
  expect text.size == 3263
  expect Universe.parse(text).bounding_box()
    == Area { left: -radius, top: -radius, right: radius, bottom: radius }
}

test "a glider that has flown beyond an Int's coordinates is saved" {
  var universe = Universe.new(Rule.life(), moved(hashlife.cells_of(glider), last - 2, 0))
  universe.jump(400)
  text = universe.to_macrocell()
  expect text.ends_with("\n65 0 0 0 62\n") and Universe.parse(text).population() == 5
  expect Universe.parse(text.replace("#G 400", "#G 100")).population() == 5
  expect Universe.parse(text.replace("#G 400", "#G 99")) fails TooLarge.coordinate
}

test "so is a pattern that has spread as far as any can" {
  corners = [Cell { x: samples.first, y: samples.first }, Cell { x: last, y: last }]
  var universe = Universe.new(samples.flood(), corners)
  universe.jump(last)
  text = universe.to_macrocell()
  expect Universe.parse(text).to_macrocell() == text
  expect Universe.parse(text.replace("#G {last}", "#G {last - 1}")) fails TooLarge.coordinate
}
