// The slow, obvious automaton that the package is compared with. It uses none of the package.

pub data PlainRule { birth: List<Int>, survival: List<Int> }

pub type Cells = Set<(Int, Int)>

// Any pair of numbers stands for a rule that leaves empty space empty.
pub fn plain_rule(birth_bits: u8, survival_bits: u16) -> PlainRule {
  PlainRule {
    birth: [1, 2, 3, 4, 5, 6, 7, 8].filter(n => (birth_bits >> (n - 1)) & 1 == 1),
    survival: [0, 1, 2, 3, 4, 5, 6, 7, 8].filter(n => (survival_bits >> n) & 1 == 1),
  }
}

pub fn stepped(rule: PlainRule, cells: Cells, generations: Int) -> Cells {
  var now = copy cells
  for _ in 0..generations { now = next_generation(rule, now) }
  now
}

fn next_generation(rule: PlainRule, cells: Cells) -> Cells {
  var neighbors = Map<(Int, Int), Int>()
  for (x, y) in cells {
    for dy in -1..=1 {
      for dx in -1..=1 {
        neighbors.get_or_insert((x + dx, y + dy), 0) += Int(dx != 0 or dy != 0)
      }
    }
  }

  var next = Cells()
  for cell, count in neighbors {
    lives = if cells.has(cell) { rule.survival.has(count) } else { rule.birth.has(count) }
    if lives { next.add(cell) }
  }

  next
}

// Gives what `stepped` does, and is quicker for cells that are close together.
pub fn stepped_on_grid(rule: PlainRule, cells: Cells, generations: Int) -> Cells {
  if cells.is_empty() { return Cells() }

  // No cell can cross this margin in the time.
  margin = generations + 1
  (left, columns) = span(cells.map(((x, _)) => x), margin)
  (top, rows) = span(cells.map(((_, y)) => y), margin)
  var grid = List.filled(columns * rows, 0), next = copy grid
  for (x, y) in cells { grid[(y - top) * columns + x - left] = 1 }

  born = List.filled_by(9, count => Int(rule.birth.has(count)))
  survives = List.filled_by(9, count => Int(rule.survival.has(count)))
  for _ in 0..generations {
    for at in columns + 1..grid.size - columns - 1 {
      above = grid[at - columns - 1] + grid[at - columns] + grid[at - columns + 1]
      below = grid[at + columns - 1] + grid[at + columns] + grid[at + columns + 1]
      neighbors = above + grid[at - 1] + grid[at + 1] + below
      next[at] = if grid[at] == 1 { survives[neighbors] } else { born[neighbors] }
    }

    swap(edit grid, edit next)
  }

  var alive = Cells()
  for at, state in grid {
    if state == 1 { alive.add((left + at % columns, top + at / columns)) }
  }

  alive
}

// Returns the start and the size of a range that has these numbers, and a margin on each side.
fn span(numbers: [Int], margin: Int) -> (Int, Int) {
  sorted = numbers.sorted()
  (sorted[0] - margin, sorted[sorted.size - 1] - sorted[0] + 1 + 2 * margin)
}
