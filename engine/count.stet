// Numbers of live cells. A pattern may outgrow an Int and still be advanced, so a count that's too
// large is a value like any other, and it's only an error to ask for its number.

const too_large: u64 = 1 << 63

pub type Count { value: u64 } where value <= too_large

Count is Equal

pub fn Count.of(number: Int) -> Count {
  require number >= 0
  claim result.number() == number

  Count { value: u64(number) }
}

// A count is stored as these bits.
pub fn Count.bits(self) -> u64 { @value }

pub fn Count.from_bits(bits: u64) -> Count { Count { value: bits } }

// Returns none if the count is too large for an Int.
pub fn Count.number(self) -> Int? { Int.of(@value) }

pub fn Count.plus(self, other: Count) -> Count {
  // A sum is exact if it fits. Otherwise it's too large, and so is any sum that it's a part of.
  claim if @number() is some(a) and other.number() is some(b) and a + b <= Int.max_value() {
    result.number() is some(sum) and sum == a + b
  } else {
    result.number() is none
  }

  // Adding cells never makes fewer.
  claim if result.number() is some(sum) { @number() is some(before) and 0 <= before <= sum }

  Count { value: min(@value.saturating_add(other.value), too_large) }
}
