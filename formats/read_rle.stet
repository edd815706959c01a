// Reads RLE text. All of it is checked before any block goes into a store.

import ../engine/builder { Builder }
import ../engine/runs { Run }
import ../engine/store { Store }
import ../geometry { Cell }
import ../limits { TooLarge }
import ../rule { Rule }
import ./lines { Line, Lines, MalformedText, rule_of }

// Returns the text's pattern and its generation.
pub fn read(text: [u8], memory_limit: Int) -> (Store, Int) {
  claim if succeeds { result.0.is_sound() }

  (corner, generation) = start_of(text)
  var rule: Rule? = none, body = Body { left: corner.x, x: corner.x, y: corner.y }, last_line = 1
  for line in Lines(text) {
    last_line = line.number
    if line.is_comment() { continue }

    if rule is some(known) {
      if body.read(line) {
        return (runs.store_of(body.runs, Builder.new(known, memory_limit)), generation)
      }
    } else {
      rule = rule_in_header(line)
    }
  }

  fail MalformedText { line: last_line }
}

// Returns the top left corner and the generation, from the #CXRLE lines before the text's end.
fn start_of(text: [u8]) -> (Cell, Int) {
  var corner = Cell { x: 0, y: 0 }, generation = 0
  for line in Lines(text) {
    if not line.is_comment() and line.bytes.has('!') { break }

    fields = line.after_tag("#CXRLE") else continue
    for field in fields.words() {
      if field.strip_prefix("Gen=") is some(number) {
        generation = line.count(number, :generation)
      } else if field.strip_prefix("Pos=") is some(pair) and pair.cut(',') is (x, some(y)) {
        corner = Cell { x: line.coordinate(x), y: line.coordinate(y) }
      } else {
        fail line.fault()
      }
    }
  }

  (corner, generation)
}

// Reads a line such as x = 3, y = 3, rule = B3/S23
fn rule_in_header(line: Line) -> Rule {
  // Other programs' rules may have commas, and those are refused as rules.
  fields = line.bytes.split_n(',', 3)
  if fields.size < 2 { fail line.fault() }

  _ = line.count(value_of(line, fields[0], "x"), :coordinate)
  _ = line.count(value_of(line, fields[1], "y"), :coordinate)
  if fields.size == 2 { Rule.life() } else { rule_of(value_of(line, fields[2], "rule")) }
}

fn value_of(line: Line, field: [u8], name: Str) -> [u8] {
  from field

  (key, some(value)) = field.cut('=') else fail line.fault()
  if key.trim() != name.bytes { fail line.fault() }
  value.trim()
}

// What follows the header. Only its live cells have to be at an Int's coordinates.
type Body {
  left: Int,
  // Where the next cell is.
  x: i128,
  y: i128,
  // The digits since the last symbol, which may have been on earlier lines.
  count: Int? = none,
  runs: List<Run> = [],
}

// Returns whether the line ends the pattern.
fn Body.read(edit self, line: Line) -> Bool {
  for symbol in line.bytes {
    if symbol.to_digit(10) is some(digit) {
      @count = Int.of(10 * i128(@count else 0) + digit) else fail TooLarge.coordinate
    } else if symbol == '!' and @count is none {
      return true
    } else if not symbol.is_space() {
      count = @count.take() else 1
      if count == 0 { fail line.fault() }

      match symbol {
        'b' => @x += count
        'o' => @add_live(count)
        '$' => (@x, @y) = (@left, @y + count)
        else => fail line.fault()
      }
    }
  }

  false
}

fn Body.add_live(edit self, count: Int) {
  (y, left, right) = (coordinate(@y), coordinate(@x), coordinate(@x + count - 1))
  if edit @runs.last() is some(run) and run.y == y and run.right == @x - 1 {
    run.right = right
  } else {
    @runs.push(Run { y, left, right })
  }

  @x += count
}

fn coordinate(number: i128) -> Int { Int.of(number) else fail TooLarge.coordinate }
