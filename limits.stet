// The ways in which a pattern can outgrow the machine.

// Says which number is too large for an Int.
pub type TooLarge = generation | population | coordinate

TooLarge is Shown {
  fn text(self) -> Text { "the {@name} is too large for a 64-bit integer" }
}

// The pattern, or the part of a jump that's under way, doesn't fit even with every remembered
// future discarded.
pub data OutOfMemory { memory_limit: Int }

OutOfMemory is Shown {
  fn text(self) -> Text {
    "the pattern doesn't fit in the memory_limit of {@memory_limit} bytes"
  }
}

// A jump was given up before it was finished.
pub data TooMuchWork { max_work: Int }

TooMuchWork is Shown {
  fn text(self) -> Text {
    "the jump needs more than its max_work of {@max_work} futures"
  }
}

// How many bytes a list of cells, a view or a text may take.
pub type Allowance = Int where it >= 0

// Says whether a result of at most so many bytes can be built without being measured first. Its
// lists then grow by doubling, which takes a few times their size.
internal fn is_ample(allowance: Allowance, most_bytes: i128) -> Bool { most_bytes <= allowance / 4 }

// A list of cells, a view or a text would take more bytes than the call allowed for it.
pub data OverAllowance { allowance: Int }

OverAllowance is Shown {
  fn text(self) -> Text {
    "the result needs more than its allowance of {@allowance} bytes"
  }
}
