// Goes through an excerpt's runs of live cells in reading order, in time for their number and not
// for their lengths or the gaps between them.
//
// It halves a band of rows until it's one tile high. Blank blocks are dropped from a band, and
// equal neighbors are merged, so all that's left of it has the end of a run in one of its rows. A
// band shares its repeated parts, as a store does, since it may be 10^18 blocks long.

import ../geometry { Run }
import ./excerpt { Excerpt, Part, blank }
import ./tile { tile_level, tile_width, word_of }
import ./tree { Place }

// A part of a band, which starts and ends with a block that isn't blank. It's measured in tiles,
// from the left of whatever it's in.
data Piece { left: Int, width: Int, content: Content }

// A number of copies that's a power of two, or one of the band's pairs.
type Content = copies(Part) | pair(Int)

// A row of blocks of one level. `top` is counted in tiles.
type Band {
  level: Int,
  top: Int,
  // Each comes after any pair that's a part of it.
  pairs: List<[Piece; 2]> = [],
  whole: Piece? = none,
}

// Calls `visit` with each run, until a call fails. A long run may come in several parts.
pub fn each_run<E>(excerpt: Excerpt, visit: fn(Run) fails E) fails E {
  place = Place.centered(excerpt.level)
  var waiting = List<Band>()
  for which in reverse 0..2 {
    var band = Band { level: place.level - 1, top: place.quadrant(2 * which).top }
    band.whole = moved(band.half_of(excerpt.whole, which), place.left)
    waiting.push(band)
  }

  while waiting.pop() is some(band) {
    whole = band.whole else continue
    if band.level == tile_level {
      band.visit_rows(excerpt, whole, visit)
    } else {
      for which in reverse 0..2 { waiting.push(band.half(excerpt, whole, which)) }
    }
  }
}

inline fn moved(piece: Piece?, by: Int) -> Piece? {
  piece.map(it => Piece { ..it, left: it.left + by })
}

inline fn Band.tiles_high(self) -> Int { 1 << (@level - tile_level) }

// Returns the piece for a block's top two quadrants, or its bottom two.
inline fn Band.half_of(edit self, quadrants: [Part; 4], which: Int) -> Piece? {
  width = @tiles_high()
  @join(copies(quadrants[2 * which], 0, width), copies(quadrants[2 * which + 1], width, width))
}

inline fn copies(block: Part, left: Int, width: Int) -> Piece? {
  if block == blank { none } else { Piece { left, width, content: :copies(block) } }
}

inline fn Band.join(edit self, first: Piece?, second: Piece?) -> Piece? {
  west = first else return second
  east = second else return first
  gap = east.left - west.left
  if west.content is :copies(_)
      and west.content == east.content
      and west.width == gap == east.width {
    return Piece { ..west, width: 2 * gap }
  }

  @pairs.push([Piece { ..west, left: 0 }, Piece { ..east, left: gap }])
  Piece { left: west.left, width: gap + east.width, content: :pair(@pairs.size - 1) }
}

// The making of a band's top half, or its bottom half.
type Halving {
  which: Int,
  half: Band,
  // What has become of the band's pairs, and of so wide a row of copies of a block.
  pairs: List<Piece?> = [],
  copies: Map<(Part, Int), Piece?> = Map(),
}

fn Band.half(self, excerpt: Excerpt, whole: Piece, which: Int) -> Band {
  var halving = Halving {
    which,
    half: Band { level: @level - 1, top: @top + which * @tiles_high() / 2 },
  }

  halving.pairs.reserve_exact(@pairs.size)
  for [west, east] in @pairs {
    (first, second) = (halving.of_piece(excerpt, west), halving.of_piece(excerpt, east))
    halving.pairs.push(halving.half.join(first, second))
  }

  halving.half.whole = halving.of_piece(excerpt, whole)
  take halving.half
}

inline fn Halving.of_piece(edit self, excerpt: Excerpt, piece: Piece) -> Piece? {
  half = match piece.content {
    :pair(number) => @pairs[number]
    :copies(block) => @of_copies(excerpt, block, piece.width)
  }

  moved(half, piece.left)
}

fn Halving.of_copies(edit self, excerpt: Excerpt, block: Part, width: Int) -> Piece? {
  quadrants = excerpt.quadrants(block)
  (west, east) = (quadrants[2 * @which], quadrants[2 * @which + 1])
  if west == east { return copies(west, 0, width) }

  // Only a new pair is worth remembering.
  is_single = width == 2 * @half.tiles_high()
  if is_single and (west == blank or east == blank) { return @half.half_of(quadrants, @which) }
  if @copies.get((block, width)) is some(piece) { return piece }

  piece = if is_single {
    @half.half_of(quadrants, @which)
  } else {
    // allow(may-not-terminate): each call has half as many copies.
    first = @of_copies(excerpt, block, width / 2)
    @half.join(first, moved(first, width / 2))
  }

  @copies[(block, width)] = piece
  piece
}

// The rows in which a piece has any live cell, and those in which it has no dead one.
data Summary { lit: u32, solid: u32 }

// One row of a band of tiles, with a summary of each of the band's pairs.
type Row { pairs: [[Piece; 2]], summaries: [Summary], top: Int, y: Int }

fn Band.visit_rows<E>(self, excerpt: Excerpt, whole: Piece, visit: fn(Run) fails E) fails E {
  var summaries = List<Summary>()
  summaries.reserve_exact(@pairs.size)
  for [west, east] in @pairs {
    (a, b) = (summary_of(excerpt, summaries, west), summary_of(excerpt, summaries, east))
    solid = if east.left == west.width { a.solid & b.solid } else { 0 }
    summaries.push(Summary { lit: a.lit | b.lit, solid })
  }

  for y in 0..tile_width {
    Row { pairs: @pairs, summaries, top: @top * tile_width, y }.visit_piece(
      excerpt,
      whole,
      0,
      visit,
    )
  }
}

inline fn summary_of(excerpt: Excerpt, summaries: [Summary], piece: Piece) -> Summary {
  match piece.content {
    :pair(number) => summaries[number]
    :copies(leaf) => {
      var summary = Summary { lit: 0, solid: 0 }
      rows = excerpt.rows(leaf)
      for y in 0..tile_width {
        summary.lit |= u32(rows[word_of(y)] != 0) << y
        summary.solid |= u32(rows[word_of(y)] == u32.max_value()) << y
      }

      summary
    }
  }
}

fn Row.visit_piece<E>(self, excerpt: Excerpt, piece: Piece, origin: Int, visit: fn(Run) fails E)
    fails E {
  (left, y) = (origin + piece.left, @top + @y)
  match piece.content {
    :pair(number) => {
      summary = @summaries[number]
      if (summary.lit >> @y) & 1 == 0 { return }
      if (summary.solid >> @y) & 1 == 1 { return visit(solid_run(y, left, piece.width)) }

      // allow(may-not-terminate): pairs nest no deeper than `max_pattern_level`.
      for part in @pairs[number] { @visit_piece(excerpt, part, left, visit) }
    }
    :copies(leaf) => {
      cells = excerpt.rows(leaf)[word_of(@y)]
      if cells == 0 { return }
      if cells == u32.max_value() { return visit(solid_run(y, left, piece.width)) }

      for column in left..left + piece.width { visit_word(cells, column * tile_width, y, visit) }
    }
  }
}

inline fn solid_run(y: Int, left: Int, width: Int) -> Run {
  Run { y, left: left * tile_width, right: (left + width - 1) * tile_width + (tile_width - 1) }
}

inline fn visit_word<E>(cells: u32, left: Int, y: Int, visit: fn(Run) fails E) fails E {
  var firsts = cells & ~(cells <<% 1), lasts = cells & ~(cells >> 1)
  while firsts != 0 {
    visit(Run { y, left: left + firsts.trailing_zeros(), right: left + lasts.trailing_zeros() })

    // This clears the lowest bit that's set.
    firsts &= firsts - 1
    lasts &= lasts - 1
  }
}
