// Which numbers of live neighbors cause birth and survival.

// A set of neighbor counts from 0 to 8. Bit n is set if n is in it.
pub type Counts = u16

pub type Rule { internal readonly birth: Counts, internal readonly survival: Counts }
  // Empty space stays empty. Otherwise one generation would fill the whole unbounded plane.
  claim not @is_alive_next(false, 0)

Rule is Equal

pub type RuleError = malformed | impossible_count | births_in_empty_space

RuleError is Shown {
  fn text(self) -> Text {
    match self {
      :malformed => "a rule is written like B3/S23"
      :impossible_count => "a cell has from 0 to 8 neighbors"
      :births_in_empty_space => "birth with 0 neighbors would bring all of empty space to life"
    }
  }
}

// Makes the rule in which a dead cell is born if its number of live neighbors is in `birth`, and a
// live one survives if its number is in `survival`.
pub fn Rule.new(birth: [Int], survival: [Int]) -> Rule fails RuleError {
  claim succeeds == (birth.all(n => 1 <= n <= 8) and survival.all(n => 0 <= n <= 8))
  claim if succeeds {
    every n in 0..9 {
      result.is_alive_next(false, n) == birth.has(n)
        and result.is_alive_next(true, n) == survival.has(n)
    }
  }

  if birth.has(0) { fail :births_in_empty_space }
  Rule { birth: counts_of(birth), survival: counts_of(survival) }
}

// Conway's Game of Life, which is B3/S23.
pub fn Rule.life() -> Rule {
  claim every n in 0..9 {
    result.is_alive_next(false, n) == (n == 3) and result.is_alive_next(true, n) == (2 <= n <= 3)
  }

  Rule { birth: 1 << 3, survival: (1 << 2) | (1 << 3) }
}

// B36/S23.
internal fn Rule.high_life() -> Rule { Rule { ..Rule.life(), birth: (1 << 3) | (1 << 6) } }

// Reads a rule such as "B36/S23", in either case. The slash may be left out.
pub fn Rule.parse(text: Str) -> Rule fails RuleError {
  lower = text.trim().lower_ascii()
  (before, after) = lower.cut('s')
  birth = before.trim_suffix("/").strip_prefix("b") else fail :malformed
  survival = after else fail :malformed
  Rule.new(digits_of(birth), digits_of(survival))
}

// Says whether a cell with this many live neighbors will be alive in the next generation.
pub fn Rule.is_alive_next(self, is_alive: Bool, neighbors: Int) -> Bool {
  has(if is_alive { @survival } else { @birth }, neighbors)
}

Rule is Shown {
  fn text(self) -> Text { "B{digits_in(@birth)}/S{digits_in(@survival)}" }
}

fn has(counts: Counts, n: Int) -> Bool { 0 <= n <= 8 and (counts >> n) & 1 == 1 }

fn counts_of(numbers: [Int]) -> Counts fails RuleError {
  claim succeeds == numbers.all(n => 0 <= n <= 8)
  claim if succeeds {
    every n in 0..9 { has(result, n) == numbers.has(n) }
  }

  if numbers.any(n => not 0 <= n <= 8) { fail :impossible_count }
  var counts: Counts = 0
  for n in 0..9 {
    if numbers.has(n) { counts |= u16(1) << n }
  }

  counts
}

fn digits_of(text: Str) -> List<Int> fails RuleError {
  text.bytes.map(byte => Int(byte.to_digit(10) else fail RuleError.malformed))
}

fn digits_in(counts: Counts) -> Text {
  var digits = ""
  for n in 0..9 {
    if has(counts, n) { digits.add_int(n) }
  }

  digits
}
