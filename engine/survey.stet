// Finds where a pattern's live cells are, and how many are in an area.

import ../geometry { Area, Cell }
import ./levels { int_level }
import ./store { Id, Quadrants, Store, Tree, empty, ne, nw, se, sw }
import ./tile { Tile, empty_tile, tile_level, tile_width, word_of }
import ./tree { Place }

// Each side of a block, and the two quadrants that lie along it.
pub table Side | first: Int | second: Int {
  left         | nw         | sw
  top          | nw         | ne
  right        | ne         | se
  bottom       | sw         | se
}

// Returns the coordinate of the live cell that's furthest toward one side, if any is alive.
pub fn edge(store: Store, side: Side) -> i128? {
  Tree { level, quadrants } = store.pattern
  edge_of(
    quadrants,
    level,
    empty,
    side,
    id => store.quadrants(id),
    id => gap_in(store.rows(id), side),
  )
}

// The same, for any kind of block, in a square that has the origin in its middle.
pub inline fn edge_of<B: Key + Plain>(
  whole: [B; 4],
  whole_level: Int,
  blank: B,
  side: Side,
  quadrants_of: fn(B) -> [B; 4],
  gap_in_leaf: fn(B) -> Int,
) -> i128? {
  if whole == [blank; 4] { return none }

  // The strip has the blocks that are nearest to the side, and is halved at each level. It has each
  // block only once, so a straight edge of a billion cells takes no longer than a short one.
  var strip: List<[B; 4]> = [whole], gap: i128 = 0
  for level in reverse tile_level..whole_level {
    var blocks = blocks_along(strip, blank, side)
    if blocks.is_empty() {
      blocks = blocks_along(strip, blank, opposite(side))
      gap += i128(1) << level
    }

    if level == tile_level {
      gaps = blocks.map(gap_in_leaf)
      gap += gaps.min() else panic("a strip has a live cell")
    } else {
      strip = blocks.map(quadrants_of)
    }
  }

  half = i128(1) << (whole_level - 1)
  if side is :left | :top { gap - half } else { half - 1 - gap }
}

// Returns the least n such that every live cell's coordinates are from -n - 1 to n.
pub fn reach(store: Store) -> i128 {
  var furthest: i128 = 0
  for side in Side.all {
    if edge(store, side) is some(at) { furthest = max(furthest, max(at, -1 - at)) }
  }

  furthest
}

// Says whether a live cell is further beyond an Int's coordinates than it could have moved in so
// many generations. The engine relies on there being none, for the universe's own generation.
pub fn is_too_far_out(store: Store, generation: Int) -> Bool {
  store.pattern.level > int_level and reach(store) - generation > Int.max_value()
}

table opposite(side: Side) -> Side {
  :left   => :right
  :top    => :bottom
  :right  => :left
  :bottom => :top
}

// Returns the quadrants that lie along one side of these blocks, apart from blank ones.
fn blocks_along<B: Key + Plain>(strip: [[B; 4]], blank: B, side: Side) -> Set<B> {
  var blocks = Set<B>()
  for quadrants in strip {
    for block in [quadrants[side.first], quadrants[side.second]] {
      if block != blank { blocks.add(block) }
    }
  }

  blocks
}

// Counts the empty rows or columns along one side of a tile.
pub fn gap_in(tile: [u32], side: Side) -> Int {
  require tile.size == tile_width

  var columns: u32 = 0, rows: u32 = 0
  for y in 0..tile_width {
    columns |= tile[y]
    if tile[word_of(y)] != 0 { rows |= u32(1) << y }
  }

  match side {
    :left => columns.trailing_zeros()
    :top => rows.trailing_zeros()
    :right => columns.leading_zeros()
    :bottom => rows.leading_zeros()
  }
}

// Calls `visit` with each live cell in the area, until a call fails.
pub fn each_cell<E>(store: Store, area: Area, visit: fn(Cell) fails E) fails E {
  each_block(store, area, tile_level, (leaf, place) => {
    rows = part_inside(store.tile(leaf), place, area)
    for y in 0..tile_width {
      var unseen = rows[word_of(y)]
      while unseen != 0 {
        x = unseen.trailing_zeros()
        visit(Cell { x: place.left * tile_width + x, y: place.top * tile_width + y })
        unseen &= unseen - 1  // This clears the lowest bit that's set.
      }
    }

    rows != empty_tile
  })
}

// Clears the cells that are outside an area, from a tile that overlaps it.
pub inline fn part_inside(tile: Tile, place: Place, area: Area) -> Tile {
  (left, top) = (place.left * tile_width, place.top * tile_width)
  (right, bottom) = (left + (tile_width - 1), top + (tile_width - 1))
  var part = tile
  if left < area.left or right > area.right {
    columns = (u32.max_value() <<% (max(left, area.left) - left))
      & (u32.max_value() >> (right - min(right, area.right)))

    for edit row in part { row &= columns }
  }

  if top < area.top or bottom > area.bottom {
    for y in 0..tile_width {
      if not area.top <= top + y <= area.bottom { part[word_of(y)] = 0 }
    }
  }

  part
}

// A block, and which of an area's edges run through it. An edge is equally far into all of the
// blocks of one level that it runs through, so equal Cuts have the same cells inside the area.
pub data Cut { block: Id, left: Bool, top: Bool, right: Bool, bottom: Bool }

// A search for the blocks of one level that overlap some tiles.
type Search {
  tiles: Area,
  level: Int,
  // These had no live cell inside the area. An edge may run through a billion copies of one.
  barren: Set<Cut> = Set(),
}

// Calls `visit` with each block of this level that has a live cell in the area, and with some that
// only overlap it, so `visit` returns whether it found one. If the pattern's own quadrants are
// smaller, it gets those. The order depends only on where they are.
pub fn each_block<E>(store: Store, area: Area, level: Int, visit: fn(Id, Place) -> Bool fails E)
    fails E {
  var search = Search { tiles: area.at_zoom(tile_level), level }
  _ = search.visit_parts(store, store.pattern.quadrants, Place.centered(store.pattern.level), visit)
}

// Returns whether any of the quadrants has a live cell in the area.
fn Search.visit_parts<E>(
  edit self,
  store: Store,
  quadrants: Quadrants,
  place: Place,
  visit: fn(Id, Place) -> Bool fails E,
) -> Bool fails E {
  var found_any = false
  for which in 0..4 {
    (block, part) = (quadrants[which], place.quadrant(which))
    if block == empty or not overlaps(part, @tiles) { continue }

    cut = cut_of(block, part, @tiles)
    if cut.is_at_edge() and @barren.has(cut) { continue }

    found = if part.level <= @level {
      visit(block, part)
    } else {
      // allow(may-not-terminate): each call is one level down, from `max_pattern_level` at most.
      @visit_parts(store, store.quadrants(block), part, visit)
    }

    if found { found_any = true } else { @barren.add(cut) }
  }

  found_any
}

// Says at once how many of a grid's cells or pixels could be lit, up to the largest Int.
pub fn most_lit(store: Store, grid: Area) -> Int {
  population = store.total_population(store.pattern.quadrants, store.pattern.level)
  most = population.number() else Int.max_value()
  (columns, rows) = (i128(grid.right) - grid.left + 1, i128(grid.bottom) - grid.top + 1)
  Int(min(min(columns, most) * min(rows, most), most))
}

// A count of the squares of one level that have a live cell in an area.
type Census {
  area: Area,
  tiles: Area,
  level: Int,
  // What was found in blocks that may come again. Once it has `max_known`, it only takes those that
  // are along an edge.
  known: Map<Cut, Int> = Map(),
  max_known: Int,
}

// Counts the squares of this level that have a live cell in the area, so at level 0 it counts
// cells. Returns none if there are more than `most`. Apart from the blocks along the edges, it
// takes a few bytes for each of those `most`, or none at level 0.
pub fn count_lit(store: Store, area: Area, level: Int, most: Int) -> Int? {
  // The pattern's own quadrants are in four different squares, however large those are.
  var census = Census {
    area,
    tiles: area.at_zoom(tile_level),
    level: min(level, store.pattern.level - 1),
    max_known: most / 32,
  }

  census.count_parts(store, store.pattern.quadrants, Place.centered(store.pattern.level), most)
}

fn Census.count_parts(
  edit self,
  store: Store,
  quadrants: Quadrants,
  place: Place,
  most: Int,
) -> Int? {
  var count = 0
  for which in 0..4 {
    (block, part) = (quadrants[which], place.quadrant(which))
    if block == empty or not overlaps(part, @tiles) { continue }

    more = try @count_block(store, block, part, most - count)
    if more > most - count { return none }
    count += more
    if count > 0 and place.level <= @level { break }  // The rest is in the same square.
  }

  count
}

// It may give up, and return none, if there are more than `most`.
inline fn Census.count_block(edit self, store: Store, block: Id, place: Place, most: Int) -> Int? {
  cut = cut_of(block, place, @tiles)
  if not cut.is_at_edge() {
    if place.level <= @level { return 1 }
    population = store.population(block, place.level).number()
    if @level == 0 or population == 1 { return population }
  }

  if place.level == tile_level {
    return lit_in(part_inside(store.tile(block), place, @area), min(@level, tile_level))
  }

  // A lookup costs more than a few visits, so only every third level has them.
  is_remembered = (place.level - @level) % 3 == 0
  if is_remembered and @known.get(cut) is some(count) { return count }

  // allow(may-not-terminate): each call is one level down, from `max_pattern_level` at most.
  count = try @count_parts(store, store.quadrants(block), place, most)
  if is_remembered and (cut.is_at_edge() or @known.size < @max_known) { @known[cut] = count }
  count
}

// For each level up to a tile's, the first column of each square.
const first_columns: [u32; 6] = [0xffff_ffff, 0x5555_5555, 0x1111_1111, 0x0101_0101, 0x0001_0001, 1]

// Counts the squares of this level that have a live cell in a tile.
fn lit_in(tile: Tile, level: Int) -> Int {
  var count = 0
  for band in 0..tile_width >> level {
    var columns: u32 = 0
    for y in band << level..(band + 1) << level { columns |= tile[word_of(y)] }
    for step in 0..level { columns |= columns >> (1 << step) }
    count += (columns & first_columns[level]).count_ones()
  }

  count
}

// The block has to overlap the tiles.
pub inline fn cut_of(block: Id, place: Place, tiles: Area) -> Cut {
  Cut {
    block,
    left: place.left <= tiles.left,
    top: place.top <= tiles.top,
    right: place.left + place.tiles_wide() > tiles.right,
    bottom: place.top + place.tiles_wide() > tiles.bottom,
  }
}

pub inline fn Cut.is_at_edge(self) -> Bool { @left or @top or @right or @bottom }

pub inline fn overlaps(place: Place, tiles: Area) -> Bool {
  place.left <= tiles.right
    and place.left + place.tiles_wide() > tiles.left
    and place.top <= tiles.bottom
    and place.top + place.tiles_wide() > tiles.top
}
