// Sets the generation of the kind of pattern for which that's slowest: one that has a great many
// distinct blocks along an edge, and a cell that's beyond an Int's coordinates.

import hashlife { Cell, Rule, TooLarge, Universe }
import random
import ./checks { check, within_a_second }

fn can_set(edit universe: Universe, generation: Int) -> Bool {
  within_a_second("setting it to {generation}", () => {
    universe.set_generation(generation) catch TooLarge(_) {}
  })

  universe.generation == generation
}

fn main() {
  var rng = random.new(1)
  row = List.filled_by(4_000_000, n => Cell { x: 8 * n + rng.below(8), y: rng.below(32) })
  var universe = Universe.new(Rule.parse("B1/S"), row, memory_limit: 1 << 30)
  universe.add([Cell { x: Int.max_value(), y: 5 }])
  universe.jump(1)
  population = universe.population()

  check("a million different tiles are set higher", can_set(edit universe, 50))
  check("and lower", can_set(edit universe, 1))
  check("but not below the far cell's distance", not can_set(edit universe, 0))
  check("they have as many cells as before", universe.population() == population)
}
