// How large blocks can get. A block of level n is 2^n cells wide, and most of the engine's
// recursion goes down one level at a time, so these bound its depth too.

// A square of this level, around the origin, has exactly the cells at an Int's coordinates.
pub const int_level = 64

// No cell is further beyond those than its universe's generation, which is an Int too. So a square
// that's twice as wide holds any pattern.
pub const max_pattern_level = int_level + 1

// Returns the level of the square that a jump pads its pattern to. A pattern spreads by at most one
// cell in a generation. If it starts in the middle quarter, it stays in the middle half for as many
// generations as an eighth of the width.
pub inline fn level_for_jump(pattern_level: Int, generations: Int) -> Int {
  max(pattern_level + 2, generations.bit_width() + 3)
}

// The longest jump of the widest pattern has the largest block of all.
pub const max_level = level_for_jump(max_pattern_level, Int.max_value())
