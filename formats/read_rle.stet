// Reads RLE text. All of it is checked before any block goes into a store.

import ../engine/builder { Builder }
import ../engine/runs { Run }
import ../engine/store { Store }
import ../geometry { Cell }
import ../limits { TooLarge }
import ../rule { Rule }
import ./lines { Line, Lines, MalformedText, rule_of }

// Returns the text's pattern and its generation.
pub fn read(text: [u8], memory_limit: Int) -> (Store, Int) {
  claim if succeeds { result.0.is_sound() }

  (rule, generation, live) = contents_of(text)
  (runs.store_of(live, Builder.new(rule, memory_limit, text)), generation)
}

fn contents_of(text: [u8]) -> (Rule, Int, List<Run>) {
  claim never panics

  (corner, generation) = start_of(text)
  header = Lines(text).first_where(line => not line.is_comment()) else fail ends_too_soon(text)
  given = rule_in_header(header)
  var rule = given else Rule.life(), body = Body { left: corner.x, x: corner.x, y: corner.y }
  for line in Lines(text) {
    if line.is_comment() {
      if given is none and line.after_rule_tag("#r") is some(name) { rule = rule_of(name) }
    } else if line.number > header.number and body.read(line) {
      return (rule, generation, take body.runs)
    }
  }

  fail ends_too_soon(text)
}

fn ends_too_soon(text: [u8]) -> MalformedText {
  MalformedText { line: Lines(text).last()?.number else 1 }
}

// Returns the top left corner and the generation, from the #CXRLE lines before the text's end.
fn start_of(text: [u8]) -> (Cell, Int) {
  var corner = Cell { x: 0, y: 0 }, generation = 0
  for line in Lines(text) {
    if not line.is_comment() and line.bytes.has('!') { break }

    fields = line.after_tag("#CXRLE") else continue
    for field in fields.words() {
      if field.strip_prefix("Gen=") is some(number) {
        generation = line.count(number, :generation)
      } else if field.strip_prefix("Pos=") is some(pair) and pair.cut(',') is (x, some(y)) {
        corner = Cell { x: line.coordinate(x), y: line.coordinate(y) }
      } else {
        fail line.fault()
      }
    }
  }

  (corner, generation)
}

// Reads a line such as x = 3, y = 3, rule = B3/S23, and returns its rule if it has one.
fn rule_in_header(line: Line) -> Rule? {
  // Other programs' rules may have commas, and those are refused as rules.
  fields = line.bytes.split_n(',', 3)
  if fields.size < 2 { fail line.fault() }

  _ = line.count(value_of(line, fields[0], "x"), :coordinate)
  _ = line.count(value_of(line, fields[1], "y"), :coordinate)
  if fields.size == 2 { none } else { rule_of(value_of(line, fields[2], "rule")) }
}

fn value_of(line: Line, field: [u8], name: Str) -> [u8] {
  from field

  (key, some(value)) = field.cut('=') else fail line.fault()
  if key.trim() != name.bytes { fail line.fault() }
  value.trim()
}

type Count = Int where it >= 0

// What follows the header. Only its live cells have to be at an Int's coordinates.
type Body {
  left: Int,
  // Where the next cell is, or none once that's beyond an Int.
  x: Int?,
  y: Int?,
  // The digits since the last symbol, which may have been on earlier lines.
  count: Count? = none,
  runs: List<Run> = [],
}

// Returns whether the line ends the pattern.
fn Body.read(edit self, line: Line) -> Bool {
  for symbol in line.bytes {
    if symbol.to_digit(10) is some(digit) {
      @count = Count.of(10 * i128(@count else 0) + digit) else fail TooLarge.coordinate
    } else if symbol == '!' and @count is none {
      return true
    } else if not symbol.is_space() {
      count = @count.take() else 1
      if count == 0 { fail line.fault() }

      match symbol {
        'b' => @x = after(@x, count)
        'o' => @add_live(count)
        '$' => (@x, @y) = (@left, after(@y, count))
        else => fail line.fault()
      }
    }
  }

  false
}

fn Body.add_live(edit self, count: Int) {
  require count >= 1

  (some(y), some(left), some(right)) = (@y, @x, after(@x, count - 1)) else fail TooLarge.coordinate
  if edit @runs.last() is some(run) and run.y == y and run.right.checked_add(1) == left {
    run.right = right
  } else {
    @runs.push(Run { y, left, right })
  }

  @x = after(@x, count)
}

inline fn after(position: Int?, count: Int) -> Int? { (try position).checked_add(count) }
