// Texts whose line ends have been changed or lost.

import hashlife { Cell, MalformedText, Rule, Universe }
import ./samples { everywhere, glider, glider_blocks, moved, outcome_of, soup }

const heading = "[M2]\n#R B36/S23\n#G 9\n"

test "a macrocell's lines may end in LF, CRLF or CR" {
  (early, late) = each(("\n", "\n"), ("\r", "\r"), ("\r\n", "\r\n"), ("\r", "\n"))
  universe = Universe.parse(heading.replace("\n", early) + glider_blocks.replace("\n", late))
  expect universe.rule == Rule.parse("B36/S23") and universe.generation == 9
  expect universe.cells_in(everywhere) == moved(hashlife.cells_of(glider), 2, 2)
}

test "so may RLE's" {
  end = each("\r", "\r\n")
  universe = Universe.parse("#C x\r#CXRLE Gen=7\rx = 3, y = 1\r3o!\r".replace("\r", end))
  expect universe.generation == 7
  expect universe.cells_in(everywhere) == List.filled_by(3, x => Cell { x, y: 0 })
  expect Universe.parse("#C x\rx = 3, y = 1\r3z!\r".replace("\r", end)) fails MalformedText {
    line: 3,
  }
}

test "a macrocell that has more joined onto its first line is malformed" {
  whole = heading + glider_blocks
  text = each(
    whole.replace("\n", " "),
    whole.replace("\n", ""),
    whole.replace("[M2]\n", "[M2] "),
    "[M2] {glider_blocks}",
  )
  expect Universe.parse(text) fails MalformedText { line: 1 }
}

test "its first line may still name the program that wrote it, or be its only one" {
  expect Universe.parse("[M2] (golly 4.2)\n{glider_blocks}").cells_in(everywhere)
    == moved(hashlife.cells_of(glider), 2, 2)
  expect Universe.parse("[M2]\n").population() == 0
}

test "what's joined onto a later comment is a part of it" {
  universe = Universe.parse("[M2]\n#C a glider {(heading + glider_blocks).replace("\n", " ")}")
  expect universe.rule == Rule.life() and universe.population() == 0
}

// Sound lines of each format, blank ones and faulty ones.
const some_lines: List<Text> = [
  "",
  " ",
  "#C a comment",
  "#R 23/36",
  "#r 23/36",
  "#G 9",
  "#CXRLE Pos=1,2 Gen=7",
  "2o$b",
  "1",
  "o!",
  "$*$",
  "4 0 0 0 1",
  "z",
]

test "any lines give the same pattern or the same failure, however they end" (
  start: u8,
  choices: List<u8>,
  has_last_end: Bool,
) {
  var text: Text = ["[M2]", "x = 0, y = 0", "#C\nx = 0, y = 0"][start % 3]
  for choice in choices { text.add("\n{some_lines[choice % some_lines.size]}") }
  if has_last_end { text.add("\n") }
  for end in ["\r\n", "\r"] {
    expect outcome_of(text.replace("\n", end)) == outcome_of(text)
  }
}

type Joint = nothing | space | tab

test "a saved text whose first lines were run together is refused, or is read whole" (
  seed: u16,
  is_rle: Bool,
  joints: List<Joint>,
) {
  var universe = Universe.new(Rule.parse("B36/S23"), soup(seed, 12))
  universe.set_generation(9)
  var text = if is_rle { universe.to_rle() } else { universe.to_macrocell() }
  for joint in joints {
    (first, some(rest)) = text.cut('\n') else break
    text = "{first}{["", " ", "\t"][Int(joint)]}{rest}"
  }

  opened = Universe.parse(text) catch _ { return }
  expect opened.to_macrocell() == universe.to_macrocell()
}
