// A result is whole and true if it fits in its allowance, and is refused if it doesn't.

import hashlife { Area, Cell, OverAllowance, Pixels, Rule, Universe, View }
import random
import sim
import ./samples {
  Landmark, area_between, area_near, box_of, cells_inside, everywhere, glider, gun, last, lattice,
  life, moved, overlap, square,
}

test "a list of a gun's billions of cells is refused, and the run carries on" {
  var universe = Universe.new(Rule.life(), hashlife.cells_of(gun), 64 << 20)
  universe.jump(10.pow(10))
  box = box_of(universe)
  expect box == Area { left: 0, top: 0, right: 2_500_000_017, bottom: 2_500_000_004 }
  expect universe.cells_in(box) fails OverAllowance { allowance: 1_073_741_824 }

  expect universe.generation == 10.pow(10) and universe.population() == 1_666_666_713
  expect universe.cells_in(Area { left: 0, top: 0, right: 35, bottom: 8 }).size == 48
  universe.jump(30)
  expect universe.population() == 1_666_666_718
}

test "a list counts 16 bytes for each cell in its area" {
  universe = life(glider)
  expect universe.cells_in(box_of(universe), 80) == hashlife.cells_of(glider)
  expect universe.cells_in(box_of(universe), 79) fails OverAllowance { allowance: 79 }

  top_rows = Area { left: 0, top: 0, right: 2, bottom: 1 }
  expect universe.cells_in(top_rows, 32) == [Cell { x: 1, y: 0 }, Cell { x: 2, y: 1 }]
  expect universe.cells_in(top_rows, 31) fails OverAllowance { allowance: 31 }
  expect universe.cells_in(Area { left: 10, top: 10, right: 20, bottom: 20 }, 0).is_empty()
}

test "a list is refused however many cells there are, even too many to count" {
  universe = square(each(10.pow(9), 2 * 10.pow(9), last))
  area = each(box_of(universe), everywhere, Area { ..everywhere, top: 5, bottom: 5 + (1 << 30) })
  expect universe.cells_in(area) fails OverAllowance { .. }
  expect universe.cells_in(area, last) fails OverAllowance { .. }
}

test "a million cells of a huge square are listed in just their allowance, and as much to sort them" {
  (universe, area) = (square(10.pow(9)), Area { left: 0, top: 0, right: 999, bottom: 999 })
  expect universe.population() == 4_000_000_004_000_000_001
  expect universe.cells_in(area, 15_999_999) fails OverAllowance { allowance: 15_999_999 }

  var cells = List<Cell>()
  bytes = sim.bytes_allocated(() => { cells = universe.cells_in(area, 16_000_000) })
  expect bytes <= 2 * 16_000_000 + scratch_bytes
  expect cells == List.filled_by(1_000_000, n => Cell { x: n % 1000, y: n / 1000 })
}

fn check_list(cells: [Cell], area: Area, spare: u8) {
  (universe, inside) = (Universe.new(Rule.life(), cells), cells_inside(cells, area))
  expect universe.cells_in(area, 16 * inside.size + spare) == inside
  if not inside.is_empty() {
    expect universe.cells_in(area, 16 * inside.size - 1) fails OverAllowance { .. }
  }
}

test "a list is whole if it fits, and is refused if it's a byte over" (
  cells: List<Cell>,
  area: Area,
  spare: u8,
) {
  check_list(cells, area, spare)
  check_list(cells, everywhere, spare)
}

type Spacing = Int where 3 <= it <= 13

test "so is one whose edges cut the copies of a repeated block" (
  points: [(u16, u16); 3],
  spacing: Spacing,
  edges: [i8; 4],
) {
  area = area_between(edges.map(edge => (Int(edge) << spacing) / 31))
  check_list(lattice(points, spacing), area, 0)
}

type ModestAllowance = Int where 0 <= it <= 1 << 20

// The blocks along the edges of a square's area take less than this.
const scratch_bytes = 128 << 10

// A sort holds one more copy of its list at most. It may get there through smaller buffers that it
// frees, which `bytes_allocated` counts too, so its share is measured apart.
fn bytes_to_sort(universe: Universe, area: Area) -> Int {
  var cells = List<Cell>()
  universe.each_cell(area, cell => cells.push(cell))
  sim.bytes_allocated(() => cells.sort_by(cell => (cell.y, cell.x)))
}

fn check_part_of_square(radius: Int, area: Area, allowance: ModestAllowance) {
  universe = square(radius)
  count = overlap(area, radius)
  fits = 16 * count <= allowance
  bytes = sim.bytes_allocated(() => {
    if fits {
      expect universe.cells_in(area, allowance).size == count
    } else {
      expect universe.cells_in(area, allowance) fails OverAllowance { .. }
    }
  })

  sorting = if fits { bytes_to_sort(universe, area) } else { 0 }
  expect bytes - sorting <= allowance + scratch_bytes
}

test "a list of any part of any square is given or refused, in its allowance and a sort's" (
  radius: Size,
  edges: [(Landmark, i8); 4],
  allowance: ModestAllowance,
) {
  check_part_of_square(radius, area_near(radius, edges), allowance)
}

test "so is one whose sort outgrows several buffers" {
  check_part_of_square(99, Area { left: -13, top: -77, right: 96, bottom: 69 }, 258_720)
}

test "a view of trillions of lit pixels is refused, and the run carries on" {
  var universe = square(10.pow(9))
  expect universe.view(box_of(universe), 1 << 24, 1 << 24) fails OverAllowance {
    allowance: 1_073_741_824,
  }

  view = universe.view(box_of(universe), 1000, 1000)
  expect view.zoom == 21 and view.columns == 954 and view.rows == 954
  expect every n in 0..954 * 954 { view.is_lit(n % 954, n / 954) }
  expect universe.view(box_of(universe), 1000, 1000, 1000) fails OverAllowance { allowance: 1000 }

  universe.jump(1)
  expect universe.population() == 2_000_000_003 * 2_000_000_003
}

// A patch is 2^this cells wide.
fn patch_level(zoom: Int) -> Int {
  if zoom <= 3 { 5 } else { zoom + 3 }
}

// Returns how many squares of a level a range of coordinates touches.
fn squares_across(from: Int, to: Int, level: Int) -> Int {
  if from > to { 0 } else { Int((i128(to) >> level) - (i128(from) >> level) + 1) }
}

// Counts a view's bytes as README.md says.
fn view_bytes(view: View, lit_patches: Int, lit_pixels: Int) -> Int {
  (area, level) = (view.area, patch_level(view.zoom))
  patches =
    squares_across(area.left, area.right, level) * squares_across(area.top, area.bottom, level)
  index = if patches <= 1 << 20 or 16 * lit_patches >= patches {
    4 * patches
  } else {
    16 * lit_patches
  }

  index
    + if view.zoom <= 3 {
      [256, 128, 64, 32][view.zoom] * lit_patches
    } else {
      16 * lit_patches + 8 * lit_pixels
    }
}

fn squares_with(cells: [Cell], level: Int) -> Int {
  Set.of(cells.map(cell => (i128(cell.x) >> level, i128(cell.y) >> level))).size
}

// Expects a view to be given in so many bytes, using no more than twice that, and refused in fewer.
fn check_view_needs(bytes: Int, universe: Universe, area: Area, size: Pixels) {
  expected = universe.view(area, size, size)
  used = sim.bytes_allocated(() => { expect universe.view(area, size, size, bytes) == expected })

  expect used <= 2 * bytes + scratch_bytes
  if bytes > 0 {
    expect universe.view(area, size, size, bytes - 1) fails OverAllowance { .. }
  }
}

fn check_view(cells: [Cell], area: Area, size: Pixels) {
  universe = Universe.new(Rule.life(), cells)
  view = universe.view(area, size, size)
  shown = cells_inside(cells, view.area)
  (patches, pixels) = (squares_with(shown, patch_level(view.zoom)), squares_with(shown, view.zoom))
  check_view_needs(view_bytes(view, patches, pixels), universe, area, size)
}

test "a view is whole if it fits, and is refused if it's a byte over" (
  cells: List<Cell>,
  area: Area,
  size: Pixels,
) {
  check_view(cells, area, size)
  check_view(cells, everywhere, size)
}

type NearZoom = Int where 0 <= it <= 8

test "so is one that cuts the copies of a repeated block, at any zoom near a tile's width" (
  points: [(u16, u16); 3],
  spacing: Spacing,
  edges: [i8; 4],
  zoom: NearZoom,
) {
  area = area_between(edges.map(edge => (Int(edge) << spacing) / 31))
  width = max(area.right - area.left, area.bottom - area.top)
  check_view(lattice(points, spacing), area, (width >> zoom) + 2)
}

type Bits = Int where 1 <= it <= 24

test "a view of any part of any square is given or refused, in twice its allowance" (
  radius: Size,
  edges: [(Landmark, i8); 4],
  bits: Bits,
  allowance: ModestAllowance,
) {
  (universe, area, size) = (square(radius), area_near(radius, edges), 1 << bits)
  blank = life("").view(area, size, size)
  (left, right) = (max(blank.area.left, -radius), min(blank.area.right, radius))
  (top, bottom) = (max(blank.area.top, -radius), min(blank.area.bottom, radius))
  lit = [patch_level(blank.zoom), blank.zoom].map(level => {
    squares_across(left, right, level) * squares_across(top, bottom, level)
  })

  bytes = view_bytes(blank, lit[0], lit[1])
  used = sim.bytes_allocated(() => {
    if bytes <= allowance {
      expect universe.view(area, size, size, allowance).area == blank.area
    } else {
      expect universe.view(area, size, size, allowance) fails OverAllowance { .. }
    }
  })

  expect used <= 2 * allowance + scratch_bytes
  if bytes > 0 {
    expect universe.view(area, size, size, bytes - 1) fails OverAllowance { .. }
  }
}

// Under this rule, each of the five bits that are set in the jump makes nine copies of the pattern.
// They're far apart, so each has a patch to itself, and the view needs the most to build it.
test "a view of many lone cells is built in twice its allowance, at each way of storing pixels" {
  zoom = each(0..=6)
  var universe = Universe.new(Rule.parse("B1357/S02468"), [Cell { x: 0, y: 0 }])
  universe.jump(0b1_0101_0101 << (14 + zoom))
  view = universe.view(box_of(universe), 1 << 24, 1 << 24)
  expect view.zoom == zoom and universe.population() == 9.pow(5)
  check_view_needs(view_bytes(view, 9.pow(5), 9.pow(5)), universe, box_of(universe), 1 << 24)
}

test "cells that are beyond an Int's coordinates don't count against an allowance" {
  var universe = Universe.new(samples.flood(), [Cell { x: last, y: last }])
  universe.jump(1)
  expect universe.population() == 9 and universe.cells_in(everywhere, 64).size == 4

  // One pixel of one patch is lit, and the view overlaps four patches.
  universe.jump(last - 1)
  check_view_needs(16 + 8 + 4 * 4, universe, everywhere, 2)
}

test "a regular pattern's view is refused at once, even if the allowance has room for trillions" {
  universe = square(10.pow(9))
  expect universe.view(box_of(universe), 1 << 24, 1 << 24, 1 << 50) fails OverAllowance { .. }
}

// Each pair of cells has its own blocks at many levels, and they're too many to remember.
test "a view of a pattern with no repeats is measured in twice its allowance" {
  var rng = random.new(1)
  cells = List.filled_by(4000, _ => Cell { x: rng.below(1 << 40), y: rng.below(1 << 40) })
  pairs = cells + moved(cells, 1, 0)
  check_view(pairs, Area { left: 0, top: 0, right: 1 << 40, bottom: 1 << 40 }, 1 << 24)
}
