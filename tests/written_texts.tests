// What's expected of a written text, in either format.

import hashlife { Allowance, OverAllowance, TooLarge, Universe }
import ./samples { everywhere }

// Expects a call to give a plain writer's text in exactly its size, and to be refused in a byte
// less. If the plain writer has no text, the call has to be too large.
pub fn check_written(expected: Text?, write: fn(Allowance) -> Text fails TooLarge | OverAllowance) {
  text = expected else {
    expect write(hashlife.default_allowance) fails TooLarge.coordinate
    return
  }

  expect write(text.size) == text
  expect write(text.size - 1) fails OverAllowance { .. }
}

pub fn check_reads_back(text: Str, universe: Universe) {
  (again, cells) = (Universe.parse(text), universe.cells_in(everywhere))
  expect again.rule == universe.rule and again.generation == universe.generation
  expect again.cells_in(everywhere) == cells and again.population() == cells.size
}
