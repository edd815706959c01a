// The ways in which a pattern can outgrow the machine.

// Says which number is too large for an Int.
pub type TooLarge = generation | population | coordinate

TooLarge is Shown {
  fn text(self) -> Text { "the {@name} is too large for a 64-bit integer" }
}
