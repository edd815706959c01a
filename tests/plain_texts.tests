// Slow, obvious writers of the text formats, which work from a list of cells. They use none of the
// package.

import ./model { Cells }

pub fn plain_macrocell(rule: Str, generation: Int, cells: Cells) -> Text {
  var level = 4, lines = List<Text>()
  while inside(cells, -half_of(level), -half_of(level), level).size < cells.size { level += 1 }
  _ = number_of(cells, -half_of(level), -half_of(level), level, edit lines)
  "[M2]\n#R {rule}\n#G {generation}\n" + lines.join("")
}

fn half_of(level: Int) -> i128 { i128(1) << (level - 1) }

fn inside(cells: Cells, left: i128, top: i128, level: Int) -> Cells {
  width = 2 * half_of(level)
  cells.filter(((x, y)) => left <= x < left + width and top <= y < top + width)
}

// Two blocks have the same cells exactly if they have the same line.
fn number_of(all: Cells, left: i128, top: i128, level: Int, edit lines: List<Text>) -> Int {
  cells = inside(all, left, top, level)
  if cells.is_empty() { return 0 }

  var line = ""
  if level == 3 {
    for y in 0..8 {
      for x in 0..8 {
        line.add(if cells.has((Int(left + x), Int(top + y))) { "*" } else { "." })
      }

      line = line.trim_end_chars(".") + "$"
    }

    line = line.trim_end_chars("$") + "$"
  } else {
    line = "{level}"
    for y in [top, top + half_of(level)] {
      for x in [left, left + half_of(level)] {
        line.add(" {number_of(cells, x, y, level - 1, edit lines)}")
      }
    }
  }

  if lines.find(line + "\n") is some(at) { return at + 1 }
  lines.push(line + "\n")
  lines.size
}

// Returns none if the cells are too far apart for the header's size to fit in an Int.
pub fn plain_rle(rule: Str, generation: Int, cells: Cells) -> Text? {
  (left, width) = try extent(cells.map(((x, _)) => x))
  (top, height) = try extent(cells.map(((_, y)) => y))

  var runs = List<(Int, Str)>(), column = 0, row = 0
  for (y, x) in cells.map(((x, y)) => (y - top, x - left)).sorted() {
    if y > row {
      runs.push((y - row, "$"))
      (column, row) = (0, y)
    }

    if x > column { runs.push((x - column, "b")) }
    if edit runs.last() is some(run) and run.1 == "o" { run.0 += 1 } else { runs.push((1, "o")) }
    column = x + 1
  }

  runs.push((1, "!"))
  var text = "#CXRLE Pos={left},{top} Gen={generation}\nx = {width}, y = {height}, rule = {rule}\n"
  var line = ""
  for (count, symbol) in runs {
    item = if count == 1 { "{symbol}" } else { "{count}{symbol}" }
    if line.size + item.size > 70 {
      text.add(line + "\n")
      line = ""
    }

    line.add(item)
  }

  text + line + "\n"
}

// Returns the least number, and the size of the range from there to the greatest.
fn extent(numbers: [Int]) -> (Int, Int)? {
  if numbers.is_empty() { return (0, 0) }
  (least, greatest) = (try numbers.min(), try numbers.max())
  (least, try Int.of(i128(greatest) - least + 1))
}
