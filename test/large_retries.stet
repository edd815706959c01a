// Repeats jumps that the ordinary tests can't afford, until they're done.

import hashlife { Rule, TooMuchWork, Universe }
import ../bench/soups { soup }
import ./checks { check }

fn check_tries(width: Int, memory_limit: Int, generations: Int, max_work: Int, max_tries: Int) {
  var patient = Universe.new(Rule.life(), soup(width), memory_limit), hasty = copy patient
  patient.jump(generations)
  for _ in 0..max_tries {
    if hasty.generation == 0 {
      hasty.jump(generations, max_work) catch TooMuchWork(_) {}
    }
  }

  check(
    "a soup {width} wide in {memory_limit} bytes is done in {max_tries} tries of {max_work}",
    hasty.to_macrocell() == patient.to_macrocell(),
  )
}

fn main() {
  check_tries(2048, 32 << 20, 1_000_000_000, 100_000, 120)

  // The long try only just fits, and only when it takes the blocks one at a time.
  check_tries(4096, 5955 << 10, 7, 100, 1200)
}
