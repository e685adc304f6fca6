// Turns rows into whole pixels: where each picture goes, and its size.
import ./gallery { Gallery, Pin, max_pictures }
import ./route { is_layout, some_row_has }
import ./row { Row, Scale, height, is_allowed, scale }
import ./shape { Shape, square }
import ./widths { fair_widths_are_in_range, scale_follows_the_rules, widths_of }

part proofs/tiles

// One picture's place on the page. Its `row` counts from 0.
pub data Tile { row: Int, x: Int, y: Int, width: Int, height: Int }

pub fn Tile.right(self) -> Int { @x + @width }
pub inline fn Tile.bottom(self) -> Int { @y + @height }

// Whether moving each side by at most a pixel would give the tile exactly this shape.
pub spec fn is_uncropped(tile: Tile, shape: Shape) -> Bool {
  tile.width >= 1
    and tile.height >= 1
    and (tile.width - 1) * shape.height <= (tile.height + 1) * shape.width
    and (tile.height - 1) * shape.width <= (tile.width + 1) * shape.height
}

pub spec fn is_beside(gallery: Gallery, left: Tile, tile: Tile) -> Bool {
  tile.row == left.row
    and tile.x == left.x + left.width + gallery.gap
    and tile.y == left.y
    and tile.height == left.height
}

// Whether the tile starts a new row, after one that fills the width to the exact pixel.
pub spec fn is_below(gallery: Gallery, above: Tile, tile: Tile) -> Bool {
  above.x + above.width == gallery.width
    and tile.row == above.row + 1
    and tile.x == 0
    and tile.y == above.y + above.height + gallery.gap
}

// Whether the tile is where the picture after `before` may go, given the pin between them.
pub spec fn follows(gallery: Gallery, before: Tile, pin: Pin, tile: Tile) -> Bool {
  match pin {
    :together => is_beside(gallery, before, tile)
    :apart => is_below(gallery, before, tile)
    :free => is_beside(gallery, before, tile) or is_below(gallery, before, tile)
  }
}

// Whether the tile reaches the page's edge exactly, or else ends a last row that may fall short.
// That has the preferred height, or a greater one that a picture in it asks for.
pub spec fn ends_well(gallery: Gallery, tiles: [Tile], count: Int) -> Bool {
  require 1 <= tiles.size <= count <= gallery.pictures.size

  tile = tiles[tiles.size - 1]
  is_asked_for = any i, mate in tiles {
    mate.row == tile.row and gallery.pictures[count - tiles.size + i].least_height == tile.height
  }

  tile.x + tile.width == gallery.width
    or (not gallery.fills_last_row
      and count == gallery.pictures.size
      and (tile.height == gallery.row_height or (tile.height > gallery.row_height and is_asked_for))
      and tile.x + tile.width < gallery.width)
}

// Gives a tile to each picture that the rows hold, in the pictures' order.
pub fn place(gallery: Gallery, rows: [Row]) -> List<Tile> {
  require rows.size <= max_pictures and every row in rows { is_allowed(gallery, row) }
  claim never panics

  spec count = rows.last()?.end else 0
  spec is_valid = is_layout(gallery, rows, count)
  claim if is_valid { result.size == count and are_placed(gallery, result) }
  claim if is_valid { nothing_is_too_short(gallery, result) }

  // The tiles are in the rows that were asked for, at the scale that those were scored by.
  claim if is_valid {
    every number, row in rows { is_drawn(gallery, row, number, result) }
  }

  var tiles = List<Tile>()
  for number, row in rows {
    invariant if is_valid {
      tiles.size == (if number == 0 { 0 } else { rows[number - 1].end })
    }

    invariant if is_valid {
      are_placed(gallery, tiles) and nothing_is_too_short(gallery, tiles)
    }

    invariant if is_valid and number > 0 { tiles[tiles.size - 1].row == number - 1 }
    invariant if is_valid {
      every i in 0..number { is_drawn(gallery, rows[i], i, tiles) }
    }

    // This is far from overflowing.
    invariant every tile in tiles {
      0 <= tile.y and 0 <= tile.height and tile.y + tile.height <= number * 1_000_000
    }

    top = if tiles.last() is some(above) { above.bottom() + gallery.gap } else { 0 }
    tiles.append(place_row(gallery, row, number, top))
  }

  tiles
}

// Whether these tiles show the gallery's first pictures, and keep all of its rules.
pub spec fn are_placed(gallery: Gallery, tiles: [Tile]) -> Bool {
  if tiles.size == 0 { return true }
  tiles.size <= gallery.pictures.size
    and (tiles[0].row == 0 and tiles[0].x == 0 and tiles[0].y == 0)
    and (every i in 0..tiles.size { is_uncropped(tiles[i], gallery.pictures[i].shape) })
    and (every i in 1..tiles.size {
      follows(gallery, tiles[i - 1], gallery.pictures[i - 1].pin, tiles[i])
    })
    and ends_well(gallery, tiles, tiles.size)
}

pub spec fn nothing_is_too_short(gallery: Gallery, tiles: [Tile]) -> Bool {
  tiles.size <= gallery.pictures.size
    and every i, tile in tiles { tile.height >= (gallery.pictures[i].least_height else 0) }
}

pub spec fn is_drawn(gallery: Gallery, row: Row, number: Int, tiles: [Tile]) -> Bool {
  row.end <= tiles.size <= gallery.pictures.size and every i in row.start..row.end {
    tiles[i].row == number
      and tiles[i].height == height(gallery, row)
      and tiles[i].width == widths_of(gallery, row)[i - row.start]
  }
}

fn place_row(gallery: Gallery, row: Row, number: Int, top: Int) -> List<Tile> {
  require is_allowed(gallery, row)
  claim result.size == row.end - row.start
  claim result[0].x == 0 and ends_well(gallery, result, row.end)
  claim every tile in result {
    tile.row == number and tile.y == top and tile.height == height(gallery, row)
  }

  claim every i, tile in result { is_uncropped(tile, gallery.pictures[row.start + i].shape) } by {
    spec shape = gallery.pictures[row.start + i].shape
    rounding_keeps_shape(scale(gallery, row), shape, tile.width, tile.height)
  }

  claim every i, tile in result { tile.width == widths_of(gallery, row)[i] }
  claim every i in 1..result.size { is_beside(gallery, result[i - 1], result[i]) }

  (widths, tall) = (widths_of(gallery, row), height(gallery, row))
  proof scale_follows_the_rules(gallery, row)
  proof fair_widths_are_in_range(gallery, row, widths)
  List.filled_by(widths.size, i => {
    x = widths[..i].sum() + gallery.gap * i
    Tile { row: number, x, y: top, width: widths[i], height: tall }
  })
}
