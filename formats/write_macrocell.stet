// Writes macrocell text. It depends only on the cells, since a store never has a block twice.

import ../engine/store { Id, Quadrants, Store, empty, empty_quadrants, se }
import ../engine/survey
import ../engine/tile { Tile, tile_level, tile_width, word_of }
import ../limits { Allowance, OverAllowance }
import ./macrocell { Quarters, Square, empty_square, no_quarters, square_level, square_width }
import ./output { Output }

// Each of its methods writes a block after its quarters, unless it's empty or has been written, and
// returns the block's number.
type Writer {
  output: Output,
  count: Int = 0,
  // The numbers of the blocks that are 8 cells wide, 16 cells wide, and wider.
  squares: Map<Square, Int> = Map(),
  quarter_tiles: Map<Quarters, Int> = Map(),
  stored: Map<Id, Int> = Map(),
}

pub fn write(store: Store, generation: Int, allowance: Allowance) -> Text fails OverAllowance {
  claim if succeeds { result.size <= allowance }

  var writer = Writer { output: Output(allowance) }
  writer.output.add("[M2]\n#R {store.rule}\n#G {generation}\n")
  if store.pattern.quadrants != empty_quadrants { _ = writer.pattern(store) }
  (take writer.output).into_text()
}

fn Writer.pattern(edit self, store: Store) -> Int {
  level = max(u64(survey.reach(store)).bit_width() + 1, square_level + 1)
  var quadrants = store.pattern.quadrants
  for _ in max(level, tile_level + 1)..store.pattern.level {
    for which, edit part in quadrants { part = store.quadrants(part)[se - which] }
  }

  if level > tile_level { return @branch(store, quadrants, level) }

  [a, b, c, d] = quadrants
  middle = tile.middle_of(store.rows(a), store.rows(b), store.rows(c), store.rows(d))
  margin = (tile_width - (1 << level)) / 2
  @part_of(middle, level, margin, margin)
}

fn Writer.block(edit self, store: Store, id: Id, level: Int) -> Int {
  if id == empty { return 0 }
  if @stored.get(id) is some(number) { return number }

  number = if level == tile_level {
    @part_of(store.tile(id), level, 0, 0)
  } else {
    // allow(may-not-terminate): each call is one level down, from `max_pattern_level` at most.
    @branch(store, store.quadrants(id), level)
  }

  @stored[id] = number
  number
}

fn Writer.branch(edit self, store: Store, quadrants: Quadrants, level: Int) -> Int {
  var quarters = no_quarters
  for which, id in quadrants { quarters[which] = @block(store, id, level - 1) }
  @add_line(level, quarters)
}

// A store has no ids for the parts of a tile, so these are known by what's in them.
fn Writer.part_of(edit self, cells: Tile, level: Int, left: Int, top: Int) -> Int {
  if level == square_level { return @square(square_at(cells, left, top)) }

  half = 1 << (level - 1)
  var quarters = no_quarters
  for which, edit number in quarters {
    // allow(may-not-terminate): each call is one level down from a tile's.
    number = @part_of(cells, level - 1, left + (which & 1) * half, top + (which >> 1) * half)
  }

  if level == tile_level { return @add_line(level, quarters) }
  if quarters == no_quarters { return 0 }
  if @quarter_tiles.get(quarters) is some(number) { return number }

  @quarter_tiles[quarters] = @add_line(level, quarters)
  @count
}

fn Writer.square(edit self, rows: Square) -> Int {
  bottom = rows.find_last_where(row => row != 0) else return 0
  if @squares.get(rows) is some(number) { return number }

  for row in rows[..bottom + 1] {
    var symbols = [u8('$'); square_width + 1]
    for x in 0..row.bit_width() {
      symbols[x] = if (row >> x) & 1 == 1 { '*' } else { '.' }
    }

    @output.add(symbols[..row.bit_width() + 1])
  }

  @squares[rows] = @end_line()
  @count
}

fn Writer.add_line(edit self, level: Int, quarters: Quarters) -> Int {
  @output.add_number(level)
  for number in quarters {
    @output.add(" ")
    @output.add_number(number)
  }

  @end_line()
}

fn Writer.end_line(edit self) -> Int {
  @output.add("\n")
  @count += 1
  @count
}

fn square_at(cells: Tile, left: Int, top: Int) -> Square {
  var rows = empty_square
  for y, edit row in rows { row = u8.wrap(cells[word_of(top + y)] >> left) }
  rows
}
