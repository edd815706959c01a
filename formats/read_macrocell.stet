// Reads macrocell text. All of it is checked before any block goes into a store.

import ../engine/builder { Builder, Built, blank }
import ../engine/levels { max_pattern_level }
import ../engine/store { Store, se }
import ../engine/survey
import ../engine/tile { Tile, empty_tile, tile_level, tile_width, word_of }
import ../limits { TooLarge }
import ../rule { Rule }
import ./lines { Line, Lines, MalformedText, rule_of }
import ./macrocell { Quarters, Square, empty_square, no_quarters, square_level, square_width }

// A block, as a line of the text defines it.
type Definition {
  line: Int,
  level: Int,
  // A smallest block has rows, and a larger one has quarters.
  rows: Square = empty_square,
  quarters: Quarters = no_quarters,
  is_used: Bool = false,
}

fn Definition.is_empty(self) -> Bool { @quarters == no_quarters and @rows == empty_square }

pub fn is_macrocell(text: [u8]) -> Bool { text.starts_with("[M2]") }

// Returns the text's pattern and its generation.
pub fn read(text: [u8], memory_limit: Int) -> (Store, Int) {
  claim if succeeds { result.0.is_sound() }

  (rule, generation, blocks) = contents_of(text)
  store = store_of(blocks, Builder.new(rule, memory_limit, text))
  if survey.is_too_far_out(store, generation) { fail TooLarge.coordinate }
  (store, generation)
}

fn contents_of(text: [u8]) -> (Rule, Int, List<Definition>) {
  claim never panics

  // Block 0 stands for an empty quarter of any size.
  var blocks: List<Definition> = [Definition { line: 1, level: square_level, is_used: true }]
  var rule = Rule.life(), generation = 0
  for line in Lines(text) {
    if line.number == 1 {
      // The rest of this line is ignored, so a rule or a block that was joined to it would be lost.
      if line.bytes.has('#') or line.bytes.has('$') { fail line.fault() }
    } else if line.after_rule_tag("#R") is some(name) {
      rule = rule_of(name)
    } else if line.after_tag("#G") is some(number) {
      generation = line.count(number, :generation)
    } else if not line.is_comment() {
      block = if line.bytes[0].is_digit() { larger_block(line, edit blocks) } else { square(line) }
      blocks.push(block)
    }
  }

  if blocks[..blocks.size - 1].first_where(block => not block.is_used) is some(unused) {
    fail MalformedText { line: unused.line }
  }

  (rule, generation, blocks)
}

// Reads a line such as .*$..*$***$
fn square(line: Line) -> Definition {
  var block = Definition { line: line.number, level: square_level }, x = 0, y = 0
  for symbol in line.bytes {
    if y == square_width { fail line.fault() }
    match symbol {
      '$' => (x, y) = (0, y + 1)
      '.' | '*' if x < square_width => {
        block.rows[y] |= u8(symbol == '*') << x
        x += 1
      }
      else => fail line.fault()
    }
  }

  if x > 0 { fail line.fault() }
  block
}

// Reads a line such as 4 0 1 2 3, and marks its quarters as used.
fn larger_block(line: Line, edit blocks: [Definition]) -> Definition {
  [first, a, b, c, d] = line.bytes.words_n(6) else fail line.fault()
  var block = Definition { line: line.number, level: line.count(first, :coordinate) }
  if block.level <= square_level { fail line.fault() }

  for which, word in [a, b, c, d] {
    number = line.count(word, :coordinate)
    if number == 0 { continue }
    if number >= blocks.size or blocks[number].level != block.level - 1 { fail line.fault() }

    blocks[number].is_used = true
    if not blocks[number].is_empty() { block.quarters[which] = number }
  }

  block
}

// Makes the last block the pattern. Every other block is a part of it.
fn store_of(blocks: [Definition], take builder: Builder) -> Store {
  claim if succeeds { result.is_sound() }

  last = blocks.size - 1
  if blocks[last].level <= tile_level or blocks[last].is_empty() {
    var leaves = [blank; 4]
    for which, tile in around_origin(blocks, last) { leaves[which] = builder.leaf(tile) }
    return builder.finish(leaves, tile_level + 1)
  }

  (quarters, level) = trimmed(blocks, blocks[last])
  if level > max_pattern_level { fail TooLarge.coordinate }

  var built = List.filled(blocks.size, blank)
  for number, block in blocks {
    if block.level == tile_level {
      built[number] = builder.leaf(tile_of(blocks, number))
    } else if tile_level < block.level < level {
      built[number] = builder.join(looked_up(block.quarters, built), block.level)
    }
  }

  builder.finish(looked_up(quarters, built), level)
}

fn looked_up(quarters: Quarters, built: [Built]) -> [Built; 4] {
  [a, b, c, d] = quarters
  [built[a], built[b], built[c], built[d]]
}

// Returns the quarters and the level of the smallest square of tiles, in the middle of a block,
// that has all of its cells. A text may wrap its pattern in any amount of empty space.
fn trimmed(blocks: [Definition], whole: Definition) -> (Quarters, Int) {
  var quarters = whole.quarters, level = whole.level
  while level > tile_level + 1 {
    var middle = no_quarters
    for outer in 0..4 {
      for inner, part in blocks[quarters[outer]].quarters {
        if inner == se - outer {
          middle[outer] = part
        } else if part != 0 {
          return (quarters, level)
        }
      }
    }

    (quarters, level) = (middle, level - 1)
  }

  (quarters, level)
}

// Returns the four tiles that meet at the origin, for a pattern that's no larger than one.
fn around_origin(blocks: [Definition], number: Int) -> [Tile; 4] {
  var tiles = [empty_tile; 4]
  if blocks[number].is_empty() { return tiles }

  (cells, half) = (tile_of(blocks, number), 1 << (blocks[number].level - 1))
  for y in 0..2 * half {
    (row, west) = (cells[word_of(y)], 2 * Int(y >= half))
    word = word_of((y - half).floor_mod(tile_width))
    tiles[west][word] = row <<% (tile_width - half)
    tiles[west + 1][word] = row >> half
  }

  tiles
}

// Returns a tile that has a block in its top left corner.
fn tile_of(blocks: [Definition], number: Int) -> Tile {
  var tile = empty_tile
  paint(edit tile, blocks, number, 0, 0)
  tile
}

fn paint(edit tile: Tile, blocks: [Definition], number: Int, left: Int, top: Int) {
  block = blocks[number]
  if block.level == square_level {
    for y, row in block.rows { tile[word_of(top + y)] |= u32(row) << left }
    return
  }

  half = 1 << (block.level - 1)
  for which, part in block.quarters {
    if part == 0 { continue }

    // allow(may-not-terminate): each call is one level down from a tile's.
    paint(edit tile, blocks, part, left + (which & 1) * half, top + (which >> 1) * half)
  }
}
