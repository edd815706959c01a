// Zoomed-out pictures of a pattern, in which each pixel counts the live cells in a square.

import ./engine/picture { Picture }
import ./engine/store { Store }
import ./geometry { Area, Zoom }
import ./limits { Allowance, TooLarge }

// How many pixels a view may have along one side. An area that spans an axis needs two at any zoom,
// and a list can hold 2^48 items.
pub type Pixels = Int where 2 <= it <= 1 << 24

pub type View {
  // Each pixel is 2^zoom cells wide, and starts at a multiple of that.
  pub readonly zoom: Zoom,
  // The cells that are shown. It's the area that was asked for, widened to whole pixels.
  pub readonly area: Area,
  pub readonly columns: Size,
  pub readonly rows: Size,
  picture: Picture,
}

View is Equal

internal fn view_of(
  store: Store,
  area: Area,
  max_columns: Pixels,
  max_rows: Pixels,
  allowance: Allowance,
) -> View {
  zoom = closest_zoom(area, max_columns, max_rows)
  pixels = area.at_zoom(zoom)
  shown = widened(area, zoom)
  View {
    zoom,
    area: shown,
    columns: pixels.right - pixels.left + 1,
    rows: pixels.bottom - pixels.top + 1,
    picture: Picture.of(store, shown, zoom, allowance),
  }
}

// Returns the number of live cells in a pixel. Columns and rows are counted from 0.
pub inline fn View.population_at(self, column: Int, row: Int) -> Int fails TooLarge {
  require 0 <= column < @columns, 0 <= row < @rows

  @picture.count_at(column, row).number() else fail :population
}

// Says whether a pixel has any live cell, even if it has too many to count.
pub inline fn View.is_lit(self, column: Int, row: Int) -> Bool {
  require 0 <= column < @columns, 0 <= row < @rows

  @picture.count_at(column, row).number() != 0
}

// A view prints as a drawing, with O for each pixel that's lit and a period for the others.
View is Shown {
  fn text(self) -> Text {
    var drawing = ""
    for row in 0..@rows {
      if row > 0 { drawing.push('\n') }
      for column in 0..@columns {
        drawing.push(if @is_lit(column, row) { 'O' } else { '.' })
      }
    }

    drawing
  }
}

fn closest_zoom(area: Area, max_columns: Pixels, max_rows: Pixels) -> Zoom {
  claim fits(area, result, max_columns, max_rows)
  claim every zoom in 0..result { not fits(area, zoom, max_columns, max_rows) }

  for zoom in 0..63 {
    if fits(area, zoom, max_columns, max_rows) { return zoom }
  }

  63
}

fn fits(area: Area, zoom: Zoom, columns: Pixels, rows: Pixels) -> Bool {
  i128(area.right >> zoom) - (area.left >> zoom) < columns
    and i128(area.bottom >> zoom) - (area.top >> zoom) < rows
}

fn widened(area: Area, zoom: Zoom) -> Area {
  within_pixel = Int.max_value() >> (63 - zoom)
  Area {
    left: area.left & ~within_pixel,
    top: area.top & ~within_pixel,
    right: area.right | within_pixel,
    bottom: area.bottom | within_pixel,
  }
}
