import hashlife { Area, Cell, MalformedText, OutOfMemory, Rule, TooLarge, Universe }
import ./samples { everywhere, first, glider, last, moved }

fn cells_in(text: Str) -> List<Cell> { Universe.parse(text).cells_in(everywhere) }

test "a macrocell gives its rule, its generation and its cells" {
  text = "[M2]\n#R B36/S23\n#G 7\n$$$$$$$*$\n$.......*$\n.*$**$\n4 0 1 2 3\n"
  universe = Universe.parse(text.replace("\n", each("\n", "\r\n", "\n\n", " \r\n#C a comment\n")))
  expect universe.rule == Rule.parse("B36/S23") and universe.generation == 7
  expect universe.cells_in(everywhere) == moved(hashlife.cells_of(glider), -1, -1)
}

test "with no rule, generation or live cell, it's empty Life at generation 0" {
  blocks = each("", "\n#R B3/S23\n#G 0\n", "\n$", "\n....$\n4 1 0 1 1", "\n{last} 0 0 0 0")
  universe = Universe.parse("[M2] (golly 4.3){blocks}")
  expect universe.rule == Rule.life() and universe.generation == 0
  expect universe.population() == 0 and universe.bounding_box() is none
}

// Returns a text in which an 8 by 8 block is in the same quarter of each block up to this level.
fn nested(rows: Str, which: Int, level: Int) -> Text {
  var text = "[M2]\n{rows}\n"
  for inner in 4..=level { text.add(in_quarter(inner, which, inner - 3)) }
  text
}

fn in_quarter(level: Int, which: Int, number: Int) -> Text {
  "{level}{" 0".repeat(which)} {number}{" 0".repeat(3 - which)}\n"
}

test "the origin is in the middle of the last block, whatever its size" {
  expect cells_in("[M2]\n*$") == [Cell { x: -4, y: -4 }]

  (level, which) = (each(3, 4, 5, 6, 7, 64), each(0..4))
  corners = [Cell { x: 0, y: 0 }, Cell { x: 7, y: 0 }, Cell { x: 1, y: 7 }]
  (near, far) = (first >> (64 - level), (last >> (64 - level)) - 7)
  expect cells_in(nested("*......*$$$$$$$.*$", which, level))
    == moved(corners, [near, far][which % 2], [near, far][which / 2])
}

test "any amount of empty space around a pattern takes no memory" {
  level = each(7, 66, 5000)
  text = nested(".*$..*$***$", 0, level - 1) + in_quarter(level, 3, level - 3)
  var universe = Universe.parse(text, 4000)
  universe.jump(4)
  expect universe.cells_in(everywhere) == moved(hashlife.cells_of(glider), 1, 1)
}

// A solid square that has the origin in its middle.
fn solid(level: Int, generation: Int) -> Text {
  var text = "[M2]\n#G {generation}\n{"********$".repeat(8)}\n"
  for inner in 4..=level { text.add("{inner}{" {inner - 3}".repeat(4)}\n") }
  text
}

test "a text may describe far more cells than can be counted" {
  var universe = Universe.parse(solid(64, 0))
  expect universe.population() fails :population
  expect universe.bounding_box() == everywhere

  // Only the corners survive, and a line is born along each side.
  universe.jump(1)
  expect universe.cells_in(Area { left: first, top: first, right: first + 9, bottom: 0 })
    == [Cell { x: first, y: first }]
}

test "a cell may be as far beyond an Int's coordinates as its generation, on any side" {
  // The block is next to the middle of one side of an Int's coordinates, and its cell is 3 beyond.
  (rows, inner, middle, outer) =
    each((".....*$", 1, 0, 2), ("..*$", 0, 1, 3), ("$$$$$*$", 2, 0, 1), ("$$*$", 0, 2, 3))
  text = nested(rows, inner, 63) + in_quarter(64, middle, 61) + in_quarter(65, outer, 62)
  expect Universe.parse(text + "#G 3").population() == 1
  expect Universe.parse(text + "#G 2") fails TooLarge.coordinate
}

test "no generation lets a cell be twice as far out as an Int" {
  expect Universe.parse(solid(each(65, 66, 300), last)) fails TooLarge.coordinate
}

test "a number that doesn't fit in an Int is too large" {
  expect Universe.parse("[M2]\n#G {last}").generation == last
  expect Universe.parse("[M2]\n#G 9223372036854775808") fails TooLarge.generation

  block = each("9223372036854775808 0 0 0 0", "4 0 0 9223372036854775808 0")
  expect Universe.parse("[M2]\n{block}") fails TooLarge.coordinate
}

test "a malformed macrocell names the line at fault" {
  (text, line) = each(
    ("[M2]\n.........*$", 2),
    ("[M2]\n*$\n**$\n4 0 0 0 2", 2),
    ("[M2]\n*$\n4 0 0 0 2", 3),
    ("[M2]\n*$\n5 0 0 0 1", 3),
    ("[M2]\n........*$", 2),
    ("[M2]\n$$$$$$$$$", 2),
    ("[M2]\n$$$$$$$$*$", 2),
    ("[M2]\n*$*", 2),
    ("[M2]\n*$ *$", 2),
    ("[M2]\no$", 2),
    ("[M2]\n$\n*$", 2),
    ("[M2]\n*$\n*$\n*$", 2),
    ("[M2]\n*$\n4 0 0 1", 3),
    ("[M2]\n*$\n4 0 0 0 1 0", 3),
    ("[M2]\n*$\n4 0 0 -1 1", 3),
    ("[M2]\n*$\n4 1 0 0 0\n4 1 0 0 2", 4),
    ("[M2]\n3 0 0 0 0", 2),
    ("[M2]\r\n\r\n#C\r\n#G -1", 4),
    ("[M2]\n#G", 2),
    ("[M2]\n[M2]", 2),
  )
  expect Universe.parse(text) fails MalformedText { line }
}

test "a block may be given twice, and is written back once" {
  text = "[M2]\n*$\n*$\n4 1 0 0 2\n"
  expect cells_in(text) == [Cell { x: -8, y: -8 }, Cell { x: 0, y: 0 }]
  expect Universe.parse(text).to_macrocell() == "[M2]\n#R B3/S23\n#G 0\n*$\n4 1 0 0 1\n"
}

// Returns a text with a diagonal of 64 different tiles, each of which has one cell.
fn diagonal() -> Text {
  var text = "[M2]\n", tops = List<Int>(), count = 0
  for n in 0..64 {
    text.add("{"$".repeat(n / 8)}{".".repeat(n % 8)}*$\n4 {count + 1} 0 0 0\n5 {count + 2} 0 0 0\n")
    count += 3
    tops.push(count)
  }

  for level in 6..12 {
    tops = tops.chunks(2).map(pair => {
      text.add("{level} {pair[0]} 0 0 {pair[1]}\n")
      count += 1
      count
    })
  }

  text
}

// Its blocks take 11,400 bytes, and 82% of a limit is theirs to fill. Each limit makes the store
// grow or renumber them at a different point.
test "a macrocell is read whole within its limit, or is out of memory" {
  text = diagonal()
  cells = List.filled_by(64, n => Cell { x: 32 * n + n % 8 - 1024, y: 32 * n + n / 8 - 1024 })
  for memory_limit in 14_000..20_000 by 250 {
    universe = Universe.parse(text, memory_limit)
    expect universe.memory_limit() == memory_limit and universe.cells_in(everywhere) == cells
  }

  memory_limit = each(100, 4000, 13_000)
  expect Universe.parse(text, memory_limit) fails OutOfMemory { memory_limit }
}
