// How wide each of a row's pictures is drawn, in whole pixels.
import ./evening {
  ScaledRow, equal_fractions_round_alike, near_is_within_a_pixel, rounding_down_fits,
}
import ./gallery { Gallery, first_pictures }
import ./meaning {
  are_even, are_fair, are_its_widths, between_rounded_edges, drawn_at, is_closer, is_its_share,
  is_left_short, less_gaps, measured, measured_by, nearest_pixels, pictures_of, rests_at, span,
}
import ./row {
  Row, Scale, Stop, aspect_before, falls_short, height, is_allowed, max_total_aspect,
  resting_height, room, scale, total_aspect,
}
import ./shape { Shape, square }

part proofs/widths

pub fn widths_of(gallery: Gallery, row: Row) -> List<Int> {
  require is_allowed(gallery, row)
  claim never panics
  claim terminates
  claim are_its_widths(gallery, row, result)

  // Evening out never costs a row its fit, or takes a picture a whole pixel from its share.
  claim are_fair(gallery, row, result)

  // Matching pictures only differ in a justified row, and only if no fair widths could avoid that.
  claim if is_left_short(gallery, row) { are_even(gallery, row, result) }
  claim every other: List<Int> {
    if are_fair(gallery, row, other) and are_even(gallery, row, other) {
      are_even(gallery, row, result)
    }
  }

  rounded = between_edges(gallery, row)
  if is_even(gallery, row, rounded) { return rounded }
  if each_nearest(gallery, row) is some(nearest) { return nearest }

  // Three squares can't share 601 px evenly, and it matters more that they fill the width.
  closest_even(gallery, row) else rounded
}

fn is_even(gallery: Gallery, row: Row, widths: [Int]) -> Bool {
  require is_allowed(gallery, row) and widths.size == row.end - row.start
  claim result == are_even(gallery, row, widths)

  proof evenness_agrees(gallery, row, scaled_row(gallery, row), widths)
  scaled_row(gallery, row).is_even(widths)
}

// A row that's left short has no difference to take up, so each picture goes to its nearest pixel.
// This is none for any other row, or if that would overflow.
fn each_nearest(gallery: Gallery, row: Row) -> List<Int>? {
  require is_allowed(gallery, row)
  claim never panics
  claim terminates

  spec written = nearest_pixels(gallery, row)
  claim (result is not none)
    == (is_left_short(gallery, row) and written.sum() <= less_gaps(gallery, row))
  claim if result is some(widths) {
    widths == written and are_fair(gallery, row, widths) and are_even(gallery, row, widths)
  }

  proof scale_follows_the_rules(gallery, row)
  if not falls_short(gallery, row) { return none }
  (scaled, tall) = (scaled_row(gallery, row), resting_height(gallery, row))
  nearest = scaled.shapes.map(shape => shape.width_at(tall))
  proof nearest_pixels_are_even(gallery, row, scaled, nearest)
  if scaled.shapes.sum(shape => shape.width_at(tall)) <= scaled.room { nearest } else { none }
}

fn closest_even(gallery: Gallery, row: Row) -> List<Int>? {
  require is_allowed(gallery, row)
  claim if is_left_short(gallery, row) { result is not none }
  claim if result is some(widths) {
    are_fair(gallery, row, widths) and are_even(gallery, row, widths)
  }

  claim every other: List<Int> {
    if are_fair(gallery, row, other) and are_even(gallery, row, other) {
      result is some(widths) and is_closer(gallery, row, widths, other)
    }
  }

  scaled = scaled_row(gallery, row)
  closest = scaled.closest_even()
  proof closest_follows_the_rules(gallery, row, scaled, closest, between_edges(gallery, row))
  closest
}

fn scaled_row(gallery: Gallery, row: Row) -> ScaledRow {
  require row.end <= gallery.pictures.size

  ScaledRow {
    shapes: gallery.pictures[row.start..row.end].map(picture => picture.shape),
    scale: scale(gallery, row),
    room: room(gallery, row),
    may_fall_short: falls_short(gallery, row),
  }
}

// It's the edges that are rounded, and not the widths, so errors can't add up along the row.
fn between_edges(gallery: Gallery, row: Row) -> List<Int> {
  require is_allowed(gallery, row)
  claim result == between_rounded_edges(gallery, row) and are_fair(gallery, row, result)

  rounded = List.filled_by(row.end - row.start, i => {
    edge(gallery, row, row.start + i + 1) - edge(gallery, row, row.start + i)
  })

  proof rounded_edges_are_fair(gallery, row, rounded)
  rounded
}

// Where a picture of this row would begin if there were no gaps.
fn edge(gallery: Gallery, row: Row, index: Int) -> Int {
  require row.start <= index <= row.end <= gallery.pictures.size

  scale(gallery, row).apply(aspect_before(gallery, row, index))
}
