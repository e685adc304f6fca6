// How wide each of a row's pictures is drawn, in whole pixels.
import ./evening { Strip }
import ./gallery { Gallery }
import ./meaning { is_its_share }
import ./row {
  Row, Scale, aspect_before, falls_short, height, is_allowed, max_total_aspect, resting_height,
  room, scale, total_aspect,
}

part proofs/widths

pub fn widths_of(gallery: Gallery, row: Row) -> List<Int> {
  require is_allowed(gallery, row)

  (strip, rounded) = (strip_of(gallery, row), between_edges(gallery, row))
  if strip.is_even(rounded) { return rounded }

  // A row that's left short has no difference to take up, but it still mustn't overflow.
  if strip.may_fall_short {
    nearest = strip.shapes.map(shape => shape.width_at(resting_height(gallery, row)))
    if nearest.sum() <= strip.room { return nearest }
  }

  // Three squares can't share 601 px evenly, and it matters more that they fill the width.
  strip.closest_even() else rounded
}

fn strip_of(gallery: Gallery, row: Row) -> Strip {
  require row.end <= gallery.pictures.size

  Strip {
    shapes: gallery.pictures[row.start..row.end].map(picture => picture.shape),
    scale: scale(gallery, row),
    room: room(gallery, row),
    may_fall_short: falls_short(gallery, row),
  }
}

// It's the edges that are rounded, and not the widths, so errors can't add up along the row.
fn between_edges(gallery: Gallery, row: Row) -> List<Int> {
  require row.end <= gallery.pictures.size

  List.filled_by(row.end - row.start, i => {
    edge(gallery, row, row.start + i + 1) - edge(gallery, row, row.start + i)
  })
}

// Where a picture of this row would begin if there were no gaps.
fn edge(gallery: Gallery, row: Row, index: Int) -> Int {
  require row.start <= index <= row.end <= gallery.pictures.size

  scale(gallery, row).apply(aspect_before(gallery, row, index))
}
