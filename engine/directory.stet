// Finds a view's lit patches by their positions, which are counted row by row. A view may have
// trillions of positions, so it only gets a word for each if that's cheap.

pub type Directory =
  // For each position, 0 if it's dark, and otherwise one more than its patch's number.
  | full(List<u32>)
  // The lit ones, in order of position.
  | lit_only(List<Listing>)

data Listing { position: Int, number: Int }

// That's enough for any screen, in 4 MiB.
const max_cheap_positions = 1 << 20
const max_positions_per_patch = 16

fn is_full(positions: Int, patches: Int) -> Bool {
  positions <= max(max_cheap_positions, max_positions_per_patch * patches)
}

// Returns what a directory of so many lit patches takes.
pub fn bytes_for(positions: Int, patches: Int) -> Int {
  if is_full(positions, patches) { 4 * positions } else { 16 * patches }
}

// So a view fits in its allowance if one with more lit patches would.
claim every positions: Size {
  every patches: Size {
    bytes_for(positions, patches) <= bytes_for(positions, patches + 1)
  }
}

// Patch n is at `lit[n]`.
pub fn Directory.of(positions: Int, lit: [Int]) -> Directory {
  if not is_full(positions, lit.size) {
    var listings = List.filled_by(lit.size, number => Listing { position: lit[number], number })
    listings.sort_by_int(listing => listing.position)
    return :lit_only(listings)
  }

  var words = List.filled(positions, u32(0))
  for number, position in lit { words[position] = u32(number + 1) }
  :full(words)
}

// Returns the number of the patch at this position, or none if it's dark.
pub inline fn Directory.find(self, position: Int) -> Int? {
  match self {
    :full(words) => if words[position] == 0 { none } else { Int(words[position]) - 1 }
    :lit_only(listings) => search(listings, position)
  }
}

fn search(listings: [Listing], position: Int) -> Int? {
  listing = try listings.get(listings.partition_point(listing => listing.position < position))
  if listing.position == position { listing.number } else { none }
}
