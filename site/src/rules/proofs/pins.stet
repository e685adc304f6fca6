// Why pinning a row leaves just the layouts that have it.
part of pins

proof fn pins_change_no_row(gallery: Gallery, pinned: Gallery, row: Row) {
  require differs_only_in_pins(gallery, pinned) and row.end <= gallery.pictures.size
  claim fits(pinned, row) == fits(gallery, row) and score(pinned, row) == score(gallery, row)
  claim is_tall_enough(pinned, row) == is_tall_enough(gallery, row)

  prove every end in row.start..row.end + 1 {
    pinned.pictures[row.start..end].sum(it => Int(it.shape.aspect()))
      == gallery.pictures[row.start..end].sum(it => Int(it.shape.aspect()))
  }

  prove total_aspect(pinned, row) == total_aspect(gallery, row)
  prove resting_height(pinned, row) == resting_height(gallery, row)
}

proof fn pins_change_no_total(gallery: Gallery, pinned: Gallery, rows: [Row]) {
  require differs_only_in_pins(gallery, pinned)
  claim total_score(pinned, rows) == total_score(gallery, rows)

  if rows.last() is some(last) {
    if last.end <= gallery.pictures.size { pins_change_no_row(gallery, pinned, last) }
    pins_change_no_total(gallery, pinned, rows[..rows.size - 1])
  }
}

proof fn rows_are_in_order(gallery: Gallery, rows: [Row], count: Int) {
  require is_layout(gallery, rows, count)
  claim every later in 0..rows.size {
    every earlier in 0..later { rows[earlier].end <= rows[later].start }
  }
}

proof fn only_layouts_with_the_row_are_left(
  gallery: Gallery,
  row: Row,
  pinned: Gallery,
  rows: [Row],
) {
  require is_possible(gallery, row) and is_pinned_to(gallery, row, pinned)

  spec count = gallery.pictures.size
  claim is_layout(pinned, rows, count) == (is_layout(gallery, rows, count) and rows.has(row))
  claim total_score(pinned, rows) == total_score(gallery, rows)

  pins_change_no_total(gallery, pinned, rows)
  prove every other in rows {
    is_possible(pinned, other)
      == (is_possible(gallery, other)
        and (other == row or other.end <= row.start or row.end <= other.start))
  } by {
    if other.end <= count { pins_change_no_row(gallery, pinned, other) }
  }

  if is_layout(pinned, rows, count) {
    prove every other in rows { is_possible(pinned, other) }
    some_row_has(pinned, rows, count, row.start)
  }

  if is_layout(gallery, rows, count) {
    prove every other in rows { is_possible(gallery, other) }
    rows_are_in_order(gallery, rows, count)
  }
}

// Each run is now either the row itself, or a run that there was before.
proof fn runs_are_still_allowed(gallery: Gallery, row: Row, pinned: Gallery) {
  require is_possible(gallery, row)
    and is_pinned_to(gallery, row, pinned)
    and runs_are_allowed(gallery)
  claim runs_are_allowed(pinned)

  prove every run: Row {
    if is_run(pinned, run) { fits(pinned, run) and is_tall_enough(pinned, run) }
  } by {
    pins_change_no_row(gallery, pinned, run)
  }
}
