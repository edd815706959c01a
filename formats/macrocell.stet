// The shapes of macrocell's blocks, which its reader and its writer share.

// The smallest blocks are 8 cells wide. Each byte is a row, and its bit x is a cell.
pub const square_level = 3
pub const square_width = 1 << square_level

pub type Square = [u8; square_width]

pub const empty_square: Square = [0; square_width]

// The numbers of a block's quarters in reading order, with 0 for any that has no live cell.
pub type Quarters = [Int; 4]

pub const no_quarters: Quarters = [0; 4]
