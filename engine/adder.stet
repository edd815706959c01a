// Counts neighbors and applies a rule to 64 cells at once, with a bit of each word for each cell.
// With AVX-512, any function of three words is one instruction, so each line here has just three.

import ../rule { Counts, Rule }

// The live cells in each three by three square, the middle one included. Both `twos` count.
pub data Sums { ones: u64, twos: u64, more_twos: u64, fours: u64 }

// Adds three bits in each position, and returns the low and the high digits of the sums.
pub inline fn add(a: u64, b: u64, c: u64) -> (u64, u64) { (a ^ b ^ c, (a & b) | (c & (a ^ b))) }

// Adds up three rows of sums from `add`.
pub inline fn total(above: (u64, u64), beside: (u64, u64), below: (u64, u64)) -> Sums {
  (ones, twos) = add(above.0, beside.0, below.0)
  (more_twos, fours) = add(above.1, beside.1, below.1)
  Sums { ones, twos, more_twos, fours }
}

// The two commonest rules have circuits of their own, which a search found. They take three and
// four instructions, where any other rule takes over twenty.
pub inline fn next_in_life(sums: Sums, row: u64) -> u64 {
  first = (sums.twos ^ sums.more_twos) | (sums.twos & sums.fours)
  second = choose(sums.ones, sums.fours, row)
  (sums.ones ^ second) & (first ^ second)
}

pub inline fn next_in_high_life(sums: Sums, row: u64) -> u64 {
  carry = ~sums.ones & sums.twos & sums.more_twos
  high = sums.ones ^ sums.fours ^ carry
  low = sums.twos ^ (row & ~sums.ones)
  high & (low ^ sums.more_twos)
}

pub inline fn next_by_any_rule(rule: Rule, sums: Sums, row: u64) -> u64 {
  // A sum is some pairs and perhaps one more, and a live cell has one neighbor fewer than its sum.
  var by_pairs = [u64(0); 5]
  for pairs in 0..5 {
    even = choose(row, all_if_has(rule.survival, 2 * pairs - 1), all_if_has(rule.birth, 2 * pairs))
    odd = choose(row, all_if_has(rule.survival, 2 * pairs), all_if_has(rule.birth, 2 * pairs + 1))
    by_pairs[pairs] = choose(sums.ones, odd, even)
  }

  none_more = choose(sums.fours, by_pairs[2], by_pairs[0])
  one_more = choose(sums.fours, by_pairs[3], by_pairs[1])
  two_more = choose(sums.fours, by_pairs[4], by_pairs[2])
  choose(sums.twos ^ sums.more_twos, one_more, choose(sums.twos, two_more, none_more))
}

inline fn choose(condition: u64, if_set: u64, if_clear: u64) -> u64 {
  if_clear ^ (condition & (if_set ^ if_clear))
}

inline fn all_if_has(counts: Counts, count: Int) -> u64 {
  if 0 <= count <= 8 { u64(0) -% u64((counts >> count) & 1) } else { 0 }
}
