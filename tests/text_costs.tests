// The time and memory that texts take. test/large_texts.stet has the largest ones.

import hashlife { OverAllowance, Rule, Universe }
import random
import sim
import ./samples { moved, soup, square }

// A solid block that's 10^15 cells wide, over a ragged row that makes its lowest blocks all differ.
fn fringed(rows: Int, cells: Int) -> Text {
  var rng = random.new(1), body = "1000000000000000o$".repeat(rows)
  for _ in 0..cells { body.add("{2 + rng.below(1 << 30)}bo") }
  body + "!"
}

fn body_of(text: Str) -> Text { text.lines()[2..].join("") }

// Looking at each distinct block for each row would take minutes.
test "many rows that cross many different blocks take time only for their runs" {
  body = fringed(4000, 4000)
  expect body_of(Universe.parse("x=0,y=0\n{body}").to_rle()) == body
}

test "reading takes memory for the text, however many cells it describes" {
  text = "x=0,y=0\n{"999999999999999999o$".repeat(1000)}!"
  expect sim.bytes_allocated(() => { _ = Universe.parse(text, 20_000) }) <= 100 * text.size
}

test "RLE takes at most twice its allowance, whether it's given or refused" {
  universe = Universe.new(Rule.life(), moved(soup(1, 400), -200, -200))
  size = universe.to_rle().size
  allowance = each(size / 3, size - 1, size, size + 1, 3 * size / 2)
  bytes = sim.bytes_allocated(() => {
    _ = universe.to_rle(allowance) catch OverAllowance(_) { "" }
  })

  expect bytes <= 2 * allowance + (64 << 10)
}

test "a macrocell takes that, and a little for each line" {
  universe = Universe.new(Rule.life(), soup(1, 400))
  text = universe.to_macrocell()
  allowance = each(text.size / 30, text.size - 1, text.size)
  bytes = sim.bytes_allocated(() => {
    _ = universe.to_macrocell(allowance) catch OverAllowance(_) { "" }
  })

  expect bytes <= 2 * allowance + 150 * text[..allowance].count("\n")
}

test "a large allowance costs nothing until it's used" {
  universe = square(20)
  bytes = sim.bytes_allocated(() => {
    _ = universe.to_rle(samples.last)
    _ = universe.to_macrocell(samples.last)
  })

  expect bytes <= 16 << 10
}
