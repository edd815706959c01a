// Opens and saves texts that the ordinary tests can't afford, up to the default allowance.

import hashlife { Area, OutOfMemory, Rule, Universe }
import ../bench/soups { soup }
import ./checks { check, is_refused, within_a_second }

fn is_out_of_memory(text: Str, memory_limit: Int) -> Bool {
  _ = Universe.parse(text, memory_limit) catch OutOfMemory(_) { return true }
  false
}

fn random_cells() {
  (cells, box) = (soup(2048), Area { left: 0, top: 0, right: 2047, bottom: 2047 })
  universe = Universe.new(Rule.life(), cells)
  rle = within_a_second("writing a soup's RLE", () => universe.to_rle())
  macrocell = within_a_second("writing its macrocell", () => universe.to_macrocell())
  for (format, text) in [("RLE", rle), ("macrocell", macrocell)] {
    again = within_a_second("reading its {format}", () => Universe.parse(text))
    check(
      "it has the same cells",
      again.cells_in(box) == cells and again.population() == cells.size,
    )
    check("it doesn't fit in 64 KiB", is_out_of_memory(text, 64 << 10))
  }
}

// Returns RLE with one row of tiles that all differ, and all have the same top row.
fn numbered_tiles(gap: Int) -> Text {
  var text = "x = 0, y = 0\n{"bboobbooobbboboboobboobbbobobbbb".repeat(100_000)}{gap}$"
  for number in 0..100_000 {
    for bit in 0..32 {
      text.add(if (number >> bit) & 1 == 1 { "o" } else { "b" })
    }
  }

  text + "!"
}

// With a gap of 4, a hash whose keys were known gave every one of those tiles the same number.
fn made_to_collide() {
  for gap in [5, 4] {
    rle = numbered_tiles(gap)
    universe = within_a_second("reading RLE with a gap of {gap}", () => Universe.parse(rle))
    check("it has all of its cells", rle.size == 6_400_016 and universe.population() == 2_115_024)

    macrocell = universe.to_macrocell()
    again = within_a_second("reading its macrocell", () => Universe.parse(macrocell))
    check("it has the same cells", again.to_macrocell() == macrocell)
  }
}

// Returns a text for a row that has 8 live cells and 24 dead ones, 2^30 times over.
fn dashes() -> Text {
  var text = "[M2]\n********$\n4 1 0 0 0\n5 2 0 0 0\n"
  for level in 6..=35 { text.add("{level} {level - 3} {level - 3} 0 0\n") }
  text
}

fn largest() {
  universe = Universe.parse(dashes())
  check("RLE of over 1 GiB is refused", is_refused(() => { _ = universe.to_rle() }))

  // Each line has 14 dashes in 71 bytes.
  (left, top, count) = (-(1 << 34), -(1 << 34), 211_700_000)
  text = universe.rle_in(Area { left, top, right: left + 32 * count - 1, bottom: top })
  check("RLE of nearly 1 GiB is given", (1 << 30) - (1 << 20) < text.size <= 1 << 30)
  check("it's whole", text.count("8o") == count and text.ends_with("8o!\n"))
}

fn main() {
  random_cells()
  made_to_collide()
  largest()
}
