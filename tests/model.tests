// The slow, obvious automaton that the package is compared with. It uses none of the package.

pub data PlainRule { birth: List<Int>, survival: List<Int> }

pub type Cells = Set<(Int, Int)>

// Any pair of numbers stands for a rule that leaves empty space empty.
pub fn plain_rule(birth_bits: u8, survival_bits: u16) -> PlainRule {
  PlainRule {
    birth: [1, 2, 3, 4, 5, 6, 7, 8].filter(n => (birth_bits >> (n - 1)) & 1 == 1),
    survival: [0, 1, 2, 3, 4, 5, 6, 7, 8].filter(n => (survival_bits >> n) & 1 == 1),
  }
}

pub fn stepped(rule: PlainRule, cells: Cells, generations: Int) -> Cells {
  var now = copy cells
  for _ in 0..generations { now = next_generation(rule, now) }
  now
}

fn next_generation(rule: PlainRule, cells: Cells) -> Cells {
  var neighbors = Map<(Int, Int), Int>()
  for (x, y) in cells {
    for dy in -1..=1 {
      for dx in -1..=1 {
        neighbors.get_or_insert((x + dx, y + dy), 0) += Int(dx != 0 or dy != 0)
      }
    }
  }

  var next = Cells()
  for cell, count in neighbors {
    lives = if cells.has(cell) { rule.survival.has(count) } else { rule.birth.has(count) }
    if lives { next.add(cell) }
  }

  next
}
