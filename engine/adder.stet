// Counts neighbors and applies a rule to 64 cells at once, with a bit of each word for each cell.
// With AVX-512, any function of three words is one instruction, so each line here has just three.

import ../rule { Counts, Rule }

// The live cells in each three by three square, the middle one included. Both `twos` count.
pub data Sums { ones: u64, twos: u64, more_twos: u64, fours: u64 }

// Adds three bits in each position, and returns the low and the high digits of the sums.
inline fn add(a: u64, b: u64, c: u64) -> (u64, u64) { (a ^ b ^ c, (a & b) | (c & (a ^ b))) }

// Adds each cell of a row to the two beside it.
pub inline fn add_across(row: u64) -> (u64, u64) {
  claim is_across(result, row) by bits

  add(row <<% 1, row, row >> 1)
}

// Adds up three rows of sums from `add_across`.
pub inline fn total(above: (u64, u64), beside: (u64, u64), below: (u64, u64)) -> Sums {
  claim is_total(result, above, beside, below) by bits

  (ones, twos) = add(above.0, beside.0, below.0)
  (more_twos, fours) = add(above.1, beside.1, below.1)
  Sums { ones, twos, more_twos, fours }
}

// The two commonest rules have circuits of their own, which a search found. They take three and
// four instructions, where any other rule takes over twenty.
pub inline fn next_in_life(sums: Sums, row: u64) -> u64 {
  claim obeys(Rule.life(), sums, row, result) by bits

  first = (sums.twos ^ sums.more_twos) | (sums.twos & sums.fours)
  second = choose(sums.ones, sums.fours, row)
  (sums.ones ^ second) & (first ^ second)
}

pub inline fn next_in_high_life(sums: Sums, row: u64) -> u64 {
  claim obeys(Rule.high_life(), sums, row, result) by bits

  carry = ~sums.ones & sums.twos & sums.more_twos
  high = sums.ones ^ sums.fours ^ carry
  low = sums.twos ^ (row & ~sums.ones)
  high & (low ^ sums.more_twos)
}

pub inline fn next_by_any_rule(rule: Rule, sums: Sums, row: u64) -> u64 {
  claim obeys(rule, sums, row, result)

  // A sum is some pairs and perhaps one more, and a live cell has one neighbor fewer than its sum.
  var by_pairs = [u64(0); 5]
  for pairs in 0..5 {
    invariant every n in 0..pairs {
      every x in 0..64 {
        has_bit(by_pairs[n], x)
          == rule.is_alive_next(has_bit(row, x), 2 * n + bit(sums.ones, x) - bit(row, x))
      }
    }

    even = choose(row, all_if_has(rule.survival, 2 * pairs - 1), all_if_has(rule.birth, 2 * pairs))
    odd = choose(row, all_if_has(rule.survival, 2 * pairs), all_if_has(rule.birth, 2 * pairs + 1))
    by_pairs[pairs] = choose(sums.ones, odd, even)
    prove every x in 0..64 {
      has_bit(by_pairs[pairs], x)
        == rule.is_alive_next(has_bit(row, x), 2 * pairs + bit(sums.ones, x) - bit(row, x))
    }
  }

  none_more = choose(sums.fours, by_pairs[2], by_pairs[0])
  one_more = choose(sums.fours, by_pairs[3], by_pairs[1])
  two_more = choose(sums.fours, by_pairs[4], by_pairs[2])
  next = choose(sums.twos ^ sums.more_twos, one_more, choose(sums.twos, two_more, none_more))

  prove every x in 0..64 {
    has_bit(next, x)
      == has_bit(by_pairs[bit(sums.twos, x) + bit(sums.more_twos, x) + 2 * bit(sums.fours, x)], x)
  }

  next
}

inline fn choose(condition: u64, if_set: u64, if_clear: u64) -> u64 {
  claim every x in 0..64 {
    has_bit(result, x)
      == if has_bit(condition, x) { has_bit(if_set, x) } else { has_bit(if_clear, x) }
  } by bits

  if_clear ^ (condition & (if_set ^ if_clear))
}

inline fn all_if_has(counts: Counts, count: Int) -> u64 {
  claim every x in 0..64 {
    has_bit(result, x) == (0 <= count <= 8 and (counts >> count) & 1 == 1)
  }

  if 0 <= count <= 8 { u64(0) -% u64((counts >> count) & 1) } else { 0 }
}

// The claims are written in these terms, which take one cell at a time.

pub spec fn bit(word: u64, x: Int) -> Int { Int(has_bit(word, x)) }

pub spec fn trio_at(row: u64, x: Int) -> Int { bit(row, x - 1) + bit(row, x) + bit(row, x + 1) }

pub spec fn sum_at(digits: (u64, u64), x: Int) -> Int { bit(digits.0, x) + 2 * bit(digits.1, x) }

pub spec fn Sums.at(self, x: Int) -> Int {
  bit(@ones, x) + 2 * bit(@twos, x) + 2 * bit(@more_twos, x) + 4 * bit(@fours, x)
}

pub spec fn is_across(digits: (u64, u64), row: u64) -> Bool {
  opaque

  every x in 0..64 { sum_at(digits, x) == trio_at(row, x) }
}

pub spec fn is_total(sums: Sums, above: (u64, u64), beside: (u64, u64), below: (u64, u64)) -> Bool {
  opaque

  every x in 0..64 {
    sums.at(x) == sum_at(above, x) + sum_at(beside, x) + sum_at(below, x)
  }
}

// Says that `next` is what the rule makes of each cell in a row. A live cell is in its own sum.
pub spec fn obeys(rule: Rule, sums: Sums, row: u64, next: u64) -> Bool {
  opaque

  every x in 0..64 {
    neighbors = sums.at(x) - bit(row, x)
    if 0 <= neighbors <= 8 {
      has_bit(next, x) == rule.is_alive_next(has_bit(row, x), neighbors)
    }
  }
}
