// The number of live cells in each pixel of a view. Most of a view is usually dark, so it's cut
// into square patches, and only those with a lit pixel are stored.
//
// Views are compared and hashed by their fields, so equal pixels have to give equal Pictures.
// That's why a patch never keeps what's outside the view, and two never share their storage.

import ../geometry { Area, Zoom }
import ../limits { Allowance, OverAllowance }
import ./count { Count }
import ./directory { Directory }
import ./hashing { hash_of_word }
import ./store { Id, Store, empty }
import ./survey
import ./tile { Tile, empty_tile, tile_level, tile_width, word_of }
import ./tree { Place }

// Up to this zoom a patch is a tile, with its counts packed into words. Beyond it a patch is 8 by 8
// pixels, and has a Count for each one that's lit.
const max_packed_zoom = 3
const sparse_patch_bits = 3

// Pixels are in Z order, as the quadrants of blocks are. The counts of the lit ones are in a row.
data SparsePatch { lit: u64, first_count: Size }

pub type Picture {
  zoom: Zoom,
  // A patch is 2^patch_bits pixels wide.
  patch_bits: PatchBits,
  // Where the view's first pixel is in its patch.
  first_column: Size,
  first_row: Size,
  patch_columns: Size,
  // Where each lit patch is in storage.
  directory: Directory = :full([]),
  packed: List<u32> = [],
  sparse: List<SparsePatch> = [],
  counts: List<Count> = [],
}

Picture is Equal

type PatchBits = Int where 2 <= it <= tile_level

// How many of a picture's patches are lit, and how many of its pixels have a Count.
data Contents { patches: Int = 0, counts: Int = 0 }

const bytes_per_count = 8

fn bytes_per_patch(zoom: Zoom) -> Int {
  if zoom <= max_packed_zoom { 4 * words_per_tile(zoom) } else { 16 }
}

fn Contents.bytes(self, zoom: Zoom, positions: Int) -> Int {
  @patches * bytes_per_patch(zoom)
    + @counts * bytes_per_count
    + directory.bytes_for(positions, @patches)
}

// The area has to be made of whole pixels.
pub fn Picture.of(store: Store, area: Area, zoom: Zoom, allowance: Allowance) -> Picture
    fails OverAllowance {
  patch_bits = if zoom <= max_packed_zoom { tile_level - zoom } else { sparse_patch_bits }
  pixels = area.at_zoom(zoom)
  patches = pixels.at_zoom(patch_bits)
  patch_columns = patches.right - patches.left + 1
  var picture = Picture {
    zoom,
    patch_bits,
    first_column: pixels.left & ((1 << patch_bits) - 1),
    first_row: pixels.top & ((1 << patch_bits) - 1),
    patch_columns,
  }

  positions = patch_columns * (patches.bottom - patches.top + 1)
  room = picture.room_needed(store, area, positions, allowance)
    else fail OverAllowance { allowance }

  lit = if zoom <= max_packed_zoom {
    picture.pack(store, area, room)
  } else {
    picture.gather(store, area, room)
  }

  picture.directory = Directory.of(positions, lit)
  picture
}

// Returns what to make room for before filling the picture, or none if it's over the allowance.
fn Picture.room_needed(
  self,
  store: Store,
  area: Area,
  positions: Int,
  allowance: Allowance,
) -> Contents? {
  has_counts = @zoom > max_packed_zoom
  most_pixels = survey.most_lit(store, area.at_zoom(@zoom))
  var fullest = Contents { patches: min(positions, most_pixels) }
  if has_counts { fullest.counts = most_pixels }

  // A picture that's sure to be small makes room as it goes.
  if limits.is_ample(allowance, fullest.bytes(@zoom, positions)) { return Contents {} }

  (max_patches, max_counts) = (allowance / bytes_per_patch(@zoom), allowance / bytes_per_count)
  var room = Contents {
    patches: try survey.count_lit(store, area, @zoom + @patch_bits, max_patches),
  }

  if has_counts {
    room.counts = try survey.count_lit(store, area, @zoom, max_counts)
  }

  if room.bytes(@zoom, positions) <= allowance { room } else { none }
}

// Columns and rows are counted from the view's first pixel.
pub inline fn Picture.count_at(self, column: Int, row: Int) -> Count {
  (x, y) = (@first_column + column, @first_row + row)
  position = (y >> @patch_bits) * @patch_columns + (x >> @patch_bits)
  number = @directory.find(position) else return Count.of(0)

  within_patch = (1 << @patch_bits) - 1
  if @zoom <= max_packed_zoom {
    words = @packed[number * words_per_tile(@zoom)..]
    return Count.of(packed_count(words, @zoom, x & within_patch, y & within_patch))
  }

  patch = @sparse[number]
  bit = u64(1) << z_order(x & 7, y & 7)
  if patch.lit & bit == 0 { return Count.of(0) }
  @counts[patch.first_count + (patch.lit & (bit - 1)).count_ones()]
}

// A lit tile, and where it is among the view's patches. This is much smaller than any patch.
data Leaf { id: Id, column: u32, row: u32 }

// Stores the lit patches, and returns their positions.
fn Picture.pack(edit self, store: Store, area: Area, room: Contents) -> List<Int> {
  tiles = area.at_zoom(tile_level)
  var leaves = List<Leaf>()
  leaves.reserve_exact(room.patches)
  survey.each_block(store, area, tile_level, (leaf, place) => {
    is_lit = (tiles.left < place.left < tiles.right and tiles.top < place.top < tiles.bottom)
      or survey.part_inside(store.tile(leaf), place, area) != empty_tile

    if is_lit {
      leaves.push(Leaf {
        id: leaf,
        column: u32(place.left - tiles.left),
        row: u32(place.top - tiles.top),
      })
    }

    is_lit
  })

  @packed.reserve_exact(leaves.size * words_per_tile(@zoom))
  match @zoom {
    0 => @pack_leaves<0>(store, area, leaves)
    1 => @pack_leaves<1>(store, area, leaves)
    2 => @pack_leaves<2>(store, area, leaves)
    else => @pack_leaves<3>(store, area, leaves)
  }

  leaves.map(leaf => leaf.row * @patch_columns + leaf.column)
}

simd fn Picture.pack_leaves<zoom>(edit self, store: Store, area: Area, leaves: [Leaf]) {
  tiles = area.at_zoom(tile_level)
  for leaf in leaves {
    place = Place { level: tile_level, left: tiles.left + leaf.column, top: tiles.top + leaf.row }
    tile = survey.part_inside(store.tile(leaf.id), place, area)
    @packed.extend(packed_counts<zoom>(tile)[..words_per_tile(zoom)])
  }
}

inline fn words_per_tile(zoom: Int) -> Int { 64 >> zoom }

// Masks for the low half of each group of 2, 4, 8 and 16 bits.
const low_halves: [u32; 4] = [0x5555_5555, 0x3333_3333, 0x0f0f_0f0f, 0x00ff_00ff]

// Counts the cells in each of a tile's pixels. A count gets twice as many bits as its pixel is
// wide, so the even columns are in the first half of the words, and the odd ones in the second.
inline fn packed_counts<zoom>(tile: Tile) -> [u32; 64] {
  var sums = tile
  for step in 0..zoom {
    for edit row in sums {
      row = (row & low_halves[step]) +% ((row >> (1 << step)) & low_halves[step])
    }
  }

  var words = [u32(0); 64]
  for odd in 0..2 {
    for y in 0..8 {
      for band in 0..4 {
        words[word_for(zoom, odd, y + 8 * band)] +%= (sums[word_of(y + 8 * band)] >> (odd << zoom))
          & low_halves[zoom]
      }
    }
  }

  words
}

// Returns which word has the even or the odd pixels that a row of cells is in.
inline fn word_for(zoom: Int, odd: Int, y: Int) -> Int {
  (((8 * odd + (y & 7)) >> zoom) << 2) + (y >> 3)
}

inline fn packed_count(words: [u32], zoom: Int, column: Int, row: Int) -> Int {
  bits = 2 << zoom
  Int(words[word_for(zoom, column & 1, row << zoom)] >> ((column >> 1) * bits)) & ((1 << bits) - 1)
}

// A patch that was made from a block, of which these pixels were visible.
type Gathered {
  block: Id = empty,
  visible: u64 = 0,
  patch: SparsePatch = SparsePatch { lit: 0, first_count: 0 },
}

// `gather` keeps 2^this recent patches, and finds one by the top bits of its block's 32-bit hash.
const recent_bits = 6

// Does what `pack` does, for the zooms beyond it.
fn Picture.gather(edit self, store: Store, area: Area, room: Contents) -> List<Int> {
  (pixels, level) = (area.at_zoom(@zoom), @zoom + sparse_patch_bits)
  patches = pixels.at_zoom(sparse_patch_bits)

  var positions = List<Int>()
  positions.reserve_exact(room.patches)
  @sparse.reserve_exact(room.patches)
  @counts.reserve_exact(room.counts)

  // A regular pattern has the same few blocks many times.
  var recent = [Gathered {}; 1 << recent_bits]
  survey.each_block(store, area, level, (block, place) => {
    (x, y) = (pixel_of(place.left, @zoom), pixel_of(place.top, @zoom))
    visible = visible_pixels(x & ~7, y & ~7, pixels)
    var patch = SparsePatch { lit: 0, first_count: @counts.size }
    edit earlier = recent[hash_of_word(u64(block)) >> (32 - recent_bits)]
    if earlier.block == block and earlier.visible == visible and place.level == level {
      patch.lit = earlier.patch.lit
      for n in 0..patch.lit.count_ones() { @counts.push(@counts[earlier.patch.first_count + n]) }
    } else {
      patch.lit = @gather_block(store, block, place.level, z_order(x & 7, y & 7), visible)
      earlier = Gathered { block, visible, patch }
    }

    if patch.lit == 0 { return false }
    @sparse.push(patch)
    positions.push(((y >> 3) - patches.top) * @patch_columns + ((x >> 3) - patches.left))
    true
  })

  positions
}

// Adds the counts of a block's visible pixels, which start at `first`, and returns those that are
// lit.
fn Picture.gather_block(
  edit self,
  store: Store,
  block: Id,
  level: Int,
  first: Int,
  visible: u64,
) -> u64 {
  if level <= @zoom {
    return @light(first, store.population(block, level), visible)
  }

  var lit: u64 = 0
  if level == tile_level {
    for which, count in quarter_counts(store.tile(block)) {
      if count > 0 { lit |= @light(first + which, Count.of(count), visible) }
    }

    return lit
  }

  for which, quadrant in store.quadrants(block) {
    if quadrant == empty { continue }
    lit |= if level - 1 == @zoom {
      @light(first + which, store.population(quadrant, @zoom), visible)
    } else {
      // allow(may-not-terminate): each call is one level down, and a patch has three levels.
      @gather_block(
        store,
        quadrant,
        level - 1,
        first + (which << (2 * (level - 1 - @zoom))),
        visible,
      )
    }
  }

  lit
}

inline fn Picture.light(edit self, pixel: Int, count: Count, visible: u64) -> u64 {
  bit = (u64(1) << pixel) & visible
  if bit != 0 { @counts.push(count) }
  bit
}

simd fn quarter_counts(tile: Tile) -> [Int; 4] {
  var counts = [0; 4]
  eighths = packed_counts<3>(tile)
  for row in 0..4 {
    for column in 0..4 {
      counts[row / 2 * 2 + column / 2] += packed_count(eighths, 3, column, row)
    }
  }

  counts
}

// Returns the pixel in which a row or a column of tiles starts.
inline fn pixel_of(position: Int, zoom: Zoom) -> Int {
  if zoom >= tile_level { position >> (zoom - tile_level) } else { position << (tile_level - zoom) }
}

// Returns the pixels of the patch that starts at (left, top) that are in the view.
inline fn visible_pixels(left: Int, top: Int, pixels: Area) -> u64 {
  columns = columns_before[(pixels.right - left + 1).clamp(0, 8)]
    & ~columns_before[(pixels.left - left).clamp(0, 8)]
  rows = rows_before[(pixels.bottom - top + 1).clamp(0, 8)]
    & ~rows_before[(pixels.top - top).clamp(0, 8)]
  columns & rows
}

const columns_before = List.filled_by(9, end => pixels_where((x, _) => x < end))
const rows_before = List.filled_by(9, end => pixels_where((_, y) => y < end))

fn pixels_where(test: fn(Int, Int) -> Bool) -> u64 {
  var pixels: u64 = 0
  for n in 0..64 {
    if test(n % 8, n / 8) { pixels |= u64(1) << z_order(n % 8, n / 8) }
  }

  pixels
}

// Interleaves the bits of two numbers below 8.
inline fn z_order(x: Int, y: Int) -> Int {
  spread = [0, 1, 4, 5, 16, 17, 20, 21]
  spread[x] + 2 * spread[y]
}
