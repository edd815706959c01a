// Reads RLE text. All of it is checked before any block goes into a store.

import ../engine/builder { Builder }
import ../engine/from_runs
import ../engine/store { Store }
import ../geometry { Cell, Run }
import ../limits { TooLarge }
import ../rule { Rule }
import ./lines { Line, Lines, MalformedText, rule_of }

// Returns the text's pattern and its generation.
pub fn read(text: [u8], memory_limit: Int) -> (Store, Int) {
  claim if succeeds { result.0.is_sound() }

  (rule, generation, live) = contents_of(text)
  (from_runs.store_of(live, Builder.new(rule, memory_limit, text)), generation)
}

// This goes through the text twice. Tags may come after the cells, which can't be placed until
// their corner is known. So the first pass makes an outline, and the second reads just the cells.
//
// Of several faults, it reports the first in this order:
// 1. The earliest in a #CXRLE line.
// 2. A header that's missing or at fault.
// 3. The earliest in a #r line or among the cells.
// 4. A ! that's missing, or has a count before it.
fn contents_of(text: [u8]) -> (Rule, Int, List<Run>) {
  claim never panics

  outline = Outline.of(text)
  bad_ending = MalformedText { line: outline.last_line }
  header = outline.header else fail bad_ending
  rule = rule_in_header(header) else outline.rule_in_tags(header)

  var body = outline.read_cells(header, outline.last_line)
  if outline.end is none or body.count is not none { fail bad_ending }
  (rule, outline.generation, take body.runs)
}

// All of a text but its cells.
type Outline {
  text: [u8],
  corner: Cell = Cell { x: 0, y: 0 },
  generation: Int = 0,
  // These are set aside unread, since they're only comments if the header has a rule.
  rule_tags: List<RuleTag> = [],
  // The first line that isn't a comment.
  header: Line? = none,
  // What comes before the first ! outside a comment, on its line. Nothing after that counts.
  end: Line? = none,
  // The last line that counts and isn't blank.
  last_line: Int = 1,
}

// A #r line's number, and what follows the tag.
type RuleTag { line: Int, name: [u8] }

fn Outline.of(text: [u8]) -> Outline {
  var outline = Outline { text }
  for line in Lines(text) {
    outline.last_line = line.number
    if not line.is_comment() {
      if outline.header is none { outline.header = line }
      at = line.bytes.find('!') else continue
      outline.end = Line { ..line, bytes: line.bytes[..at] }
      break
    } else if line.after_tag("#CXRLE") is some(fields) {
      for field in fields.words() { outline.read_field(line, field) }
    } else if line.after_rule_tag("#r") is some(name) {
      outline.rule_tags.push(RuleTag { line: line.number, name })
    }
  }

  outline
}

// Reads a part of a #CXRLE line, such as Pos=-1,-1 or Gen=7.
fn Outline.read_field(edit self, line: Line, field: [u8]) {
  if field.strip_prefix("Gen=") is some(number) {
    @generation = line.count(number, :generation)
  } else if field.strip_prefix("Pos=") is some(pair) and pair.cut(',') is (x, some(y)) {
    @corner = Cell { x: line.coordinate(x), y: line.coordinate(y) }
  } else {
    fail line.fault()
  }
}

// Returns the rule in the last #r line, or Life if there's none.
fn Outline.rule_in_tags(self, header: Line) -> Rule {
  var rule = Rule.life()
  for tag in @rule_tags {
    rule = rule_of(tag.name) catch refusal {
      // If the cells above this line have a fault, that's the earlier one.
      _ = @read_cells(header, tag.line)
      fail refusal
    }
  }

  rule
}

// Reads the cells from the header down to some line, which is included.
fn Outline.read_cells(self, header: Line, last_line: Int) -> Body {
  var body = Body { left: @corner.x, x: @corner.x, y: @corner.y }
  for line in Lines(@text) {
    if line.number > last_line { break }
    if line.number <= header.number or line.is_comment() { continue }

    body.read(if @end is some(end) and end.number == line.number { end } else { line })
  }

  body
}

// Reads a line such as x = 3, y = 3, rule = B3/S23, and returns its rule if it has one.
fn rule_in_header(line: Line) -> Rule? {
  // Other programs' rules may have commas, and those are refused as rules.
  fields = line.bytes.split_n(',', 3)
  if fields.size < 2 { fail line.fault() }

  _ = line.count(value_of(line, fields[0], "x"), :coordinate)
  _ = line.count(value_of(line, fields[1], "y"), :coordinate)
  if fields.size == 2 { none } else { rule_of(value_of(line, fields[2], "rule")) }
}

fn value_of(line: Line, field: [u8], name: Str) -> [u8] {
  from field

  (key, some(value)) = field.cut('=') else fail line.fault()
  if key.trim() != name.bytes { fail line.fault() }
  value.trim()
}

type RunLength = Int where it >= 0

// What follows the header. Only its live cells have to be at an Int's coordinates.
type Body {
  left: Int,
  // Where the next cell is, or none once that's beyond an Int.
  x: Int?,
  y: Int?,
  // The digits since the last symbol, which may have been on earlier lines.
  count: RunLength? = none,
  runs: List<Run> = [],
}

fn Body.read(edit self, line: Line) {
  for symbol in line.bytes {
    if symbol.to_digit(10) is some(digit) {
      @count = RunLength.of(10 * i128(@count else 0) + digit) else fail TooLarge.coordinate
    } else if not symbol.is_space() {
      count = @count.take() else 1
      if count == 0 { fail line.fault() }

      match symbol {
        'b' => @x = after(@x, count)
        'o' => @add_live(count)
        '$' => (@x, @y) = (@left, after(@y, count))
        else => fail line.fault()
      }
    }
  }
}

fn Body.add_live(edit self, count: Int) {
  require count >= 1

  (some(y), some(left), some(right)) = (@y, @x, after(@x, count - 1)) else fail TooLarge.coordinate
  if edit @runs.last() is some(run) and run.y == y and run.right.checked_add(1) == left {
    run.right = right
  } else {
    @runs.push(Run { y, left, right })
  }

  @x = after(@x, count)
}

inline fn after(position: Int?, count: Int) -> Int? { (try position).checked_add(count) }
