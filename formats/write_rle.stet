// Writes RLE text.

import ../engine/excerpt { Excerpt }
import ../engine/to_runs
import ../engine/store { Store }
import ../geometry { Area, Run }
import ../limits { Allowance, OverAllowance, TooLarge }
import ./output { Output }

const max_line_length = 70

// Positions are counted from the top left corner of the box.
type Writer {
  output: Output,
  box: Area,
  line_length: Int = 0,
  // Where the last run ended, and how much of it is still to be written, since it may go on.
  x: Int = 0,
  y: Int = 0,
  unwritten: Int = 0,
}

// Writes the live cells that are in an area.
pub fn write(store: Store, area: Area, generation: Int, allowance: Allowance) -> Text
    fails TooLarge | OverAllowance {
  claim if succeeds { result.size <= allowance }

  cells = Excerpt.of(store, area)
  box = cells.bounding_box()
  (width, height) = if box is some(it) {
    (span(it.left, it.right), span(it.top, it.bottom))
  } else {
    (0, 0)
  }

  var writer = Writer {
    output: Output(allowance),
    box: box else Area { left: 0, top: 0, right: 0, bottom: 0 },
  }

  writer.output.add("#CXRLE Pos={writer.box.left},{writer.box.top} Gen={generation}\n")
  writer.output.add("x = {width}, y = {height}, rule = {store.rule}\n")
  to_runs.each_run(cells, run => writer.add_run(run))
  writer.add_symbol(writer.unwritten, 'o')
  writer.add_symbol(1, '!')
  writer.output.add("\n")
  (take writer.output).into_text()
}

// If the box's width and height fit in an Int, then so does every count.
fn span(first: Int, last: Int) -> Int {
  Int.of(i128(last) - first + 1) else fail TooLarge.coordinate
}

inline fn Writer.add_run(edit self, run: Run) {
  (left, y) = (run.left - @box.left, run.y - @box.top)
  if y > @y or left > @x {
    @add_symbol(@unwritten, 'o')
    @add_symbol(y - @y, '$')
    @add_symbol(if y > @y { left } else { left - @x }, 'b')
    @unwritten = 0
  }

  length = run.right - run.left + 1
  (@x, @y) = (left + length, y)
  @unwritten += length
}

// Writes nothing for a count of 0.
inline fn Writer.add_symbol(edit self, count: Int, symbol: u8) {
  if count == 0 { return }

  length = if count == 1 { 1 } else { digits_in(count) + 1 }
  if @line_length + length > max_line_length {
    @output.add("\n")
    @line_length = 0
  }

  if count > 1 { @output.add_number(count) }
  @output.add([symbol])
  @line_length += length
}

inline fn digits_in(number: Int) -> Int {
  var digits = 1, rest = number
  while rest >= 10 { (digits, rest) = (digits + 1, rest / 10) }
  digits
}
