import hashlife { Area, Cell, Rule, Universe, View }
import sim
import ./samples { everywhere, first, glider, gun, last, life, listed, modeled, moved, soup }

type FewPixels = Int where 2 <= it <= 20

// Compares a view with a count of the cells in each of its pixels.
fn check_view(cells: [Cell], area: Area, max_columns: FewPixels, max_rows: FewPixels) {
  view = Universe.new(Rule.life(), cells).view(area, max_columns, max_rows)
  width = i128(1) << view.zoom
  expect view.columns <= max_columns and view.rows <= max_rows
  expect view.area.left + view.columns * width - 1 == view.area.right
  expect view.area.top + view.rows * width - 1 == view.area.bottom
  expect 0 <= i128(area.left) - view.area.left < width
    and 0 <= i128(view.area.right) - area.right < width
  expect 0 <= i128(area.top) - view.area.top < width
    and 0 <= i128(view.area.bottom) - area.bottom < width

  distinct = listed(modeled(cells))
  for row in 0..view.rows {
    for column in 0..view.columns {
      (left, top) = (view.area.left + column * width, view.area.top + row * width)
      count = distinct.count(cell => left <= cell.x < left + width and top <= cell.y < top + width)
      expect view.population_at(column, row) == count and view.is_lit(column, row) == (count > 0)
    }
  }
}

test "each pixel counts its cells, near or far" (
  cells: List<Cell>,
  area: Area,
  columns: FewPixels,
  rows: FewPixels,
) {
  check_view(cells, area, columns, rows)
  check_view(cells, everywhere, columns, rows)
}

test "each pixel counts its cells, in a crowd" (
  seed: u16,
  corner: (i8, i8),
  size: (u8, u8),
  columns: FewPixels,
  rows: FewPixels,
) {
  (left, top) = (Int(corner.0) / 4, Int(corner.1) / 4)
  area = Area { left, top, right: left + size.0, bottom: top + size.1 }
  check_view(moved(soup(seed, 40), -13, -21), area, columns, rows)
}

test "a view with room to spare shows each cell" {
  universe = life(gun)
  box = universe.bounding_box() else panic("the gun has cells")
  view = universe.view(box, each(36, 1 << 24), each(9, 1 << 24))
  expect view.zoom == 0 and view.area == box and "{view}" == gun
  expect universe.view(box, 35, 9).zoom == 1 and universe.view(box, 36, 8).zoom == 1
}

test "from far away, a gun's gliders are a diagonal line" {
  var universe = life(gun)
  universe.jump(15 << 40)
  box = universe.bounding_box() else panic("the gun has cells")
  view = universe.view(box, 4, 4)
  expect view.zoom == 40
  expect every n in 0..4 { view.is_lit(n, n) } and not view.is_lit(3, 0) and not view.is_lit(0, 3)
}

test "a pixel with too many cells is lit and reported, and the others are still counted" {
  var universe = Universe.new(samples.flood(), [Cell { x: 0, y: 0 }])
  universe.jump(1 << 32)
  box = universe.bounding_box() else panic("the flood has cells")
  view = universe.view(box, 3, 3)
  expect "{view}" == "OOO\nOOO\nOOO"
  expect view.population_at(1, 1) fails :population
  expect view.population_at(2, 1) == 1 << 32 and view.population_at(2, 2) == 1
}

test "each pixel counts its cells, at each zoom near a tile's width" {
  zoom = each(0..=7)
  corner = each(0, -37)
  width = min(12 << zoom, 70)
  area = Area {
    left: corner,
    top: corner,
    right: corner + (11 << zoom),
    bottom: corner + (11 << zoom),
  }

  solid = List.filled_by(32 * 32, n => Cell { x: n % 32 - 32, y: n / 32 })
  check_view(moved(soup(zoom, width), -9, -20) + solid, area, 13, 13)
}

test "a block that's repeated is counted wherever it is, even at the view's edge" {
  cells = List.filled_by(60, n => Cell { x: n / 2 * 256 + n % 2 * 200, y: n % 2 * 100 })
  area = Area { left: 100, top: 0, right: 7550, bottom: each(50, 300) }
  view = Universe.new(Rule.life(), cells).view(area, 240, 240)
  expect view.zoom == 5
  for row in 0..view.rows {
    for column in 0..view.columns {
      count = cells.count(cell => cell.x / 32 == column + 3 and cell.y / 32 == row)
      expect view.population_at(column, row) == count
    }
  }
}

test "views are equal if their pixels are, whatever is outside them or inside each pixel" {
  zoom = each(0..=8)
  width = 1 << zoom
  area = Area { left: -width, top: -width, right: 2 * width - 1, bottom: 2 * width - 1 }
  patterns: List<List<Cell>> = [
    [Cell { x: -width, y: 0 }, Cell { x: width, y: width }],
    [Cell { x: -1, y: width - 1 }, Cell { x: width, y: width }, Cell { x: 2 * width, y: 0 }],
    [
      Cell { x: -1, y: 0 },
      Cell { x: width, y: width },
      Cell { x: -width - 1, y: -1 },
      Cell { x: last, y: 0 },
    ],
    [Cell { x: -width, y: 0 }],
  ]

  views = patterns.map(cells => Universe.new(Rule.life(), cells).view(area, 3, 3))
  expect views[0] == views[1] and views[0] == views[2] and views[0] != views[3]
  expect Set.of(views).size == 2
}

test "a view of the largest size shows a few cells that are far apart" {
  var universe = life(samples.r_pentomino)
  universe.jump(1_000_000_000)
  box = universe.bounding_box() else panic("the R-pentomino leaves 116 cells")
  view = universe.view(box, 1 << 24, 1 << 24)
  expect view.zoom == 5 and universe.cells_in(box).all(cell => {
    view.is_lit((cell.x - view.area.left) >> 5, (cell.y - view.area.top) >> 5)
  })

  expect universe.population() == 116 and universe.view(box, 1 << 24, 1 << 24, 1 << 20) == view
}

type Bits = Int where 1 <= it <= 24
type NearZoom = Int where 0 <= it <= 8
type FewPoints = List<(u32, u32)> where it.size <= 20

test "a view of any size takes memory for the pixels that are lit, and counts their cells" (
  points: FewPoints,
  bits: (Bits, Bits),
  zoom: NearZoom,
) {
  (width, height) = (1 << (bits.0 + zoom), 1 << (bits.1 + zoom))
  area = Area { left: -width / 2, top: -height / 2, right: width / 2 - 1, bottom: height / 2 - 1 }
  cells =
    listed(Set.of(points.map(((x, y)) => (area.left + Int(x) % width, area.top + Int(y) % height))))
  universe = Universe.new(Rule.life(), cells)
  bytes = sim.bytes_allocated(() => { _ = universe.view(area, 1 << bits.0, 1 << bits.1) })
  expect bytes <= (4 << 20) + 1000 * (cells.size + 1)

  // Each cell's column is tried with each cell's row, so most of these pixels are dark.
  view = universe.view(area, 1 << bits.0, 1 << bits.1)
  expect view.zoom == zoom
  pixels = cells.map(cell => ((cell.x - area.left) >> zoom, (cell.y - area.top) >> zoom))
  for (column, _) in pixels {
    for (_, row) in pixels {
      expect view.population_at(column, row) == pixels.count(pixel => pixel == (column, row))
    }
  }
}
