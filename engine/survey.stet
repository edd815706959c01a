// Finds where a pattern's live cells are.

import ../geometry { Area, Cell, Zoom }
import ./count { Count }
import ./store { Id, Quadrants, Store, empty, empty_quadrants, ne, nw, se, sw }
import ./tile { Tile, tile_level, tile_width, word_of }
import ./tree { Place }

// Each side of a block, and the two quadrants that lie along it.
pub table Side | first: Int | second: Int {
  left         | nw         | sw
  top          | nw         | ne
  right        | ne         | se
  bottom       | sw         | se
}

// Returns the coordinate of the live cell that's furthest toward one side, if any is alive.
pub fn edge(store: Store, side: Side) -> i128? {
  tree = store.pattern
  if tree.quadrants == empty_quadrants { return none }

  // The strip has the blocks that are nearest to the side, and is halved at each level. It has each
  // block only once, so a straight edge of a billion cells takes no longer than a short one.
  var strip: List<Quadrants> = [tree.quadrants], gap: i128 = 0
  for level in reverse tile_level..tree.level {
    var blocks = blocks_along(strip, side)
    if blocks.is_empty() {
      blocks = blocks_along(strip, opposite(side))
      gap += i128(1) << level
    }

    if level == tile_level {
      gaps = blocks.map(block => gap_in(store.tile(block), side))
      gap += gaps.min() else panic("a strip has a live cell")
    } else {
      strip = blocks.map(block => store.quadrants(block))
    }
  }

  place = Place.centered(tree.level)
  match side {
    :left => place.left + gap
    :top => place.top + gap
    :right => place.left + place.width() - 1 - gap
    :bottom => place.top + place.width() - 1 - gap
  }
}

table opposite(side: Side) -> Side {
  :left   => :right
  :top    => :bottom
  :right  => :left
  :bottom => :top
}

// Returns the quadrants that lie along one side of these blocks, apart from empty ones.
fn blocks_along(strip: [Quadrants], side: Side) -> Set<Id> {
  var blocks = Set<Id>()
  for quadrants in strip {
    for block in [quadrants[side.first], quadrants[side.second]] {
      if block != empty { blocks.add(block) }
    }
  }

  blocks
}

// Counts the empty rows or columns along one side of a tile.
fn gap_in(tile: Tile, side: Side) -> Int {
  var columns: u32 = 0, rows: u32 = 0
  for y in 0..tile_width {
    columns |= tile[y]
    if tile[word_of(y)] != 0 { rows |= u32(1) << y }
  }

  match side {
    :left => columns.trailing_zeros()
    :top => rows.trailing_zeros()
    :right => columns.leading_zeros()
    :bottom => rows.leading_zeros()
  }
}

// Cuts the live cells of an area of pixels into pieces that each lie in one pixel, and calls
// `visit` with each piece's pixel and population. At zoom 0, a piece is a cell.
pub fn each_piece<E>(store: Store, zoom: Zoom, pixels: Area, visit: fn(Cell, Count) fails E)
    fails E {
  for which, block in store.pattern.quadrants {
    each_piece_of(
      store,
      block,
      Place.centered(store.pattern.level).quadrant(which),
      zoom,
      pixels,
      visit,
    )
  }
}

fn each_piece_of<E>(
  store: Store,
  block: Id,
  place: Place,
  zoom: Zoom,
  pixels: Area,
  visit: fn(Cell, Count) fails E,
) fails E {
  if block == empty or not overlaps(place, zoom, pixels) { return }
  if place.level <= zoom {
    return visit(pixel_of(place, zoom), store.population(block, place.level))
  }

  if place.level > tile_level {
    for which, quadrant in store.quadrants(block) {
      // allow(may-not-terminate): each call is one level down, and there are fewer than 70 levels.
      each_piece_of(store, quadrant, place.quadrant(which), zoom, pixels, visit)
    }

    return
  }

  rows = store.tile(block)
  for y in 0..tile_width {
    var unseen = rows[word_of(y)]
    while unseen != 0 {
      cell = Place { level: 0, left: place.left + unseen.trailing_zeros(), top: place.top + y }
      if overlaps(cell, zoom, pixels) { visit(pixel_of(cell, zoom), Count.of(1)) }
      unseen &= unseen - 1  // This clears the lowest bit that's set.
    }
  }
}

fn pixel_of(place: Place, zoom: Zoom) -> Cell {
  Cell { x: Int(place.left >> zoom), y: Int(place.top >> zoom) }
}

fn overlaps(place: Place, zoom: Zoom, pixels: Area) -> Bool {
  right = place.left + place.width() - 1
  bottom = place.top + place.width() - 1
  (place.left >> zoom) <= pixels.right
    and (right >> zoom) >= pixels.left
    and (place.top >> zoom) <= pixels.bottom
    and (bottom >> zoom) >= pixels.top
}
