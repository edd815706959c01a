// Positions on the plane. x grows to the right, and y grows downward.

pub data Cell { x: Int, y: Int }

// Live cells in a row, with both ends included.
internal data Run { y: Int, left: Int, right: Int } where left <= right

// A rectangle that includes all four of its edges.
pub data Area { left: Int, top: Int, right: Int, bottom: Int } where left <= right and top <= bottom

internal const everywhere = Area {
  left: Int.min_value(),
  top: Int.min_value(),
  right: Int.max_value(),
  bottom: Int.max_value(),
}

// At zoom z, the cell at (x, y) is in the pixel at (x >> z, y >> z).
pub type Zoom = Int where 0 <= it <= 63

// Returns the pixels that the area's cells are in.
internal inline fn Area.at_zoom(self, zoom: Zoom) -> Area {
  Area { left: @left >> zoom, top: @top >> zoom, right: @right >> zoom, bottom: @bottom >> zoom }
}

// Reads a drawing whose top left corner is at (0, 0). O, o, * and # are live cells, and periods
// and spaces are dead ones.
pub fn cells_of(drawing: Str) -> List<Cell> fails BadDrawing {
  var cells = List<Cell>()
  for row, line in drawing.lines() {
    for column, symbol in line.bytes {
      if symbol is '.' | ' ' { continue }
      if symbol is not 'O' | 'o' | '*' | '#' {
        fail BadDrawing { line: row + 1, column: column + 1 }
      }

      cells.push(Cell { x: column, y: row })
    }
  }

  cells
}

// The drawing has an unknown symbol. Lines and columns are counted from 1.
pub data BadDrawing { line: Int, column: Int }

BadDrawing is Shown {
  fn text(self) -> Text {
    "line {@line}, column {@column} is neither a live cell nor a dead one"
  }
}
