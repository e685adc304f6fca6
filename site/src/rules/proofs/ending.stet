// Why the pictures after a stop make no difference before it, if the last row is stretched.
part of ending

proof fn row_is_the_same_alone(gallery: Gallery, stop: Stop, row: Row) {
  require gallery.fills_last_row and row.end <= stop < gallery.pictures.size

  spec alone = first_pictures(gallery, stop)
  claim scale(alone, row) == scale(gallery, row) and score(alone, row) == score(gallery, row)
  claim if is_allowed(gallery, row) { is_allowed(alone, row) }
  claim if is_allowed(alone, row) and gallery.pictures[stop - 1].pin != :together {
    is_allowed(gallery, row)
  }
}

proof fn rows_are_the_same_alone(gallery: Gallery, stop: Stop, rows: [Row], count: Int) {
  require gallery.fills_last_row and 1 <= stop < gallery.pictures.size and count <= stop
  require gallery.pictures[stop - 1].pin != :together

  spec alone = first_pictures(gallery, stop)

  require is_layout(gallery, rows, count) or is_layout(alone, rows, count)

  claim is_layout(gallery, rows, count) and is_layout(alone, rows, count)
  claim total_score(alone, rows) == total_score(gallery, rows)
  claim every row in rows { scale(alone, row) == scale(gallery, row) }

  if rows.last() is some(last) {
    row_is_the_same_alone(gallery, stop, last)
    rows_are_the_same_alone(gallery, stop, rows[..rows.size - 1], last.start)
  }
}

proof fn best_is_the_same_alone(gallery: Gallery, stop: Stop) {
  require gallery.fills_last_row and 1 <= stop < gallery.pictures.size

  spec alone = first_pictures(gallery, stop)
  claim if best_routes(gallery) returns routes
      and best_route(alone) returns best
      and routes[stop] is some(kept) {
    is_route(alone, kept, stop)
      and best == kept
      and every row in kept.rows { scale(alone, row) == scale(gallery, row) }
  }

  if best_routes(gallery) returns routes
      and best_route(alone) returns best
      and routes[stop] is some(kept) {
    rows_are_the_same_alone(gallery, stop, kept.rows, stop)
    if best is some(found) {
      rows_are_the_same_alone(gallery, stop, found.rows, stop)
      only_one_wins(gallery, kept.rows, found.rows, stop)
    }
  }
}

proof fn only_one_wins(gallery: Gallery, rows: [Row], other: [Row], count: Int) {
  require is_layout(gallery, rows, count) and is_layout(gallery, other, count)
  require wins_tie(rows, other) and wins_tie(other, rows)
  claim rows == other

  if rows.last() is some(last) {
    only_one_wins(gallery, rows[..rows.size - 1], other[..other.size - 1], last.start)
  }
}

proof fn tiles_are_the_same_alone(gallery: Gallery, stop: Stop, rows: [Row]) {
  require gallery.fills_last_row and 1 <= stop < gallery.pictures.size
  require is_layout(gallery, rows, stop)

  spec alone = first_pictures(gallery, stop)
  claim is_layout(alone, rows, stop) and total_score(alone, rows) == total_score(gallery, rows)
  claim place(alone, rows) == place(gallery, rows)

  rows_are_the_same_alone(gallery, stop, rows, stop)
  prove every row in rows { widths_of(alone, row) == widths_of(gallery, row) } by {
    widths_are_the_same_alone(gallery, stop, row)
  }

  rows_decide_tiles(gallery, alone, rows, stop, place(gallery, rows), place(alone, rows))
}
