// The arithmetic behind the claims in tiles.stet.
part of tiles

// The width is less than a pixel from its share, and the height is within a half. The other half
// more than covers what was dropped from the aspect.
proof fn rounding_keeps_shape(row_scale: Scale, shape: Shape, wide: Int, tall: Int) {
  spec (pixels, per, aspect) = (row_scale.pixels, row_scale.per, shape.aspect())

  require aspect * pixels >= per and square * pixels >= per and per >= 1_000_000
  require (wide - 1) * per < aspect * pixels < (wide + 1) * per
  require tall == row_scale.apply(square)

  claim wide >= 1 and tall >= 1
  claim (wide - 1) * shape.height <= (tall + 1) * shape.width
  claim (tall - 1) * shape.width <= (wide + 1) * shape.height

  // This is the height's error of rounding, multiplied by `per`.
  prove (2 * tall - 1) * per <= 2 * square * pixels < (2 * tall + 1) * per
  not_too_wide(shape.width, shape.height, aspect, pixels, per, wide, tall)
  not_too_tall(shape.width, shape.height, aspect, pixels, per, wide, tall)
}

proof fn not_too_wide(
  across: Int,
  down: Int,
  aspect: Int,
  pixels: Int,
  per: Int,
  wide: Int,
  tall: Int,
) {
  require across >= 1 and down >= 1 and pixels >= 0 and per >= 1
  require aspect * down <= across * square
  require (wide - 1) * per < aspect * pixels and square * pixels <= (tall + 1) * per
  claim (wide - 1) * down <= (tall + 1) * across

  prove (wide - 1) * per * down <= aspect * pixels * down
  prove square * pixels * across <= (tall + 1) * per * across
}

proof fn not_too_tall(
  across: Int,
  down: Int,
  aspect: Int,
  pixels: Int,
  per: Int,
  wide: Int,
  tall: Int,
) {
  require across >= 1 and 1 <= down <= 20 * across and 0 <= pixels <= 8000 and per >= 1_000_000
  require across * square < (aspect + 1) * down
  require aspect * pixels < (wide + 1) * per and (2 * tall - 1) * per <= 2 * square * pixels
  claim (tall - 1) * across <= (wide + 1) * down

  prove (2 * tall - 1) * per * across <= 2 * square * pixels * across
  prove aspect * pixels * down <= (wide + 1) * per * down

  // What was dropped from the aspect comes to less than half a pixel of height.
  prove 2 * down * pixels <= 320_000 * across <= per * across
}

// Once the rows and the pictures' sizes are settled, the rules leave only one place for each tile.
pub proof fn rows_decide_tiles(
  one: Gallery,
  other: Gallery,
  rows: [Row],
  count: Int,
  these: [Tile],
  those: [Tile],
) {
  require one.gap == other.gap and is_layout(one, rows, count) and is_layout(other, rows, count)
  require these.size == count and those.size == count
  require are_placed(one, these) and are_placed(other, those)
  require every number, row in rows {
    is_drawn(one, row, number, these)
      and is_drawn(other, row, number, those)
      and height(one, row) == height(other, row)
      and widths_of(one, row) == widths_of(other, row)
  }

  claim these == those

  prove every i in 0..count {
    these[i].row == those[i].row
      and these[i].width == those[i].width
      and these[i].height == those[i].height
  } by {
    some_row_has(one, rows, count, i)
  }

  prove every i in 0..count { these[i] == those[i] }
}
