// A run is the pictures that are kept together, or one that's kept with neither neighbor. A gallery
// has a layout just when each of its runs fits in a row, and is tall enough there. This file is
// only for claims.
import ./gallery { Gallery }
import ./route { is_layout, some_row_has }
import ./row { Row, falls_short, fits, height, is_allowed, is_tall_enough, room, total_aspect }

// Whether the pins let a row start or end here.
pub spec fn may_break(gallery: Gallery, stop: Int) -> Bool {
  stop <= 0 or stop >= gallery.pictures.size or gallery.pictures[stop - 1].pin != :together
}

pub spec fn is_run(gallery: Gallery, row: Row) -> Bool {
  row.end <= gallery.pictures.size
    and may_break(gallery, row.start)
    and may_break(gallery, row.end)
    and every stop in row.start + 1..row.end { not may_break(gallery, stop) }
}

pub spec fn runs_fit(gallery: Gallery) -> Bool {
  every run: Row {
    if is_run(gallery, run) { fits(gallery, run) }
  }
}

pub spec fn runs_are_allowed(gallery: Gallery) -> Bool {
  every run: Row {
    if is_run(gallery, run) { fits(gallery, run) and is_tall_enough(gallery, run) }
  }
}

// The run that has this picture.
pub spec fn run_around(gallery: Gallery, index: Int) -> Row {
  require 0 <= index < gallery.pictures.size
  claim is_run(gallery, result) and result.start <= index < result.end

  Row { start: break_before(gallery, index), end: break_after(gallery, index + 1) }
}

spec fn break_before(gallery: Gallery, stop: Int) -> Int {
  require 0 <= stop
  claim 0 <= result <= stop and may_break(gallery, result)
  claim every between in result + 1..stop + 1 { not may_break(gallery, between) }

  if may_break(gallery, stop) { stop } else { break_before(gallery, stop - 1) }
}

spec fn break_after(gallery: Gallery, stop: Int) -> Int {
  require stop <= gallery.pictures.size
  claim stop <= result <= gallery.pictures.size and may_break(gallery, result)
  claim every between in stop..result { not may_break(gallery, between) }

  if may_break(gallery, stop) { stop } else { break_after(gallery, stop + 1) }
}

// Each run of a layout lies within one of its rows.
pub proof fn runs_are_allowed_in_a_layout(gallery: Gallery, rows: [Row]) {
  require is_layout(gallery, rows, gallery.pictures.size)
  claim runs_are_allowed(gallery)

  prove every run: Row {
    if is_run(gallery, run) { fits(gallery, run) and is_tall_enough(gallery, run) }
  } by {
    // The row that has the run's first picture can't end before the run does.
    some_row_has(gallery, rows, gallery.pictures.size, run.start)
    if rows.first_where(it => it.start <= run.start < it.end) is some(whole) {
      fewer_pictures_fit(gallery, whole, run)
      fewer_pictures_are_tall_enough(gallery, whole, run)
    }
  }
}

proof fn fewer_pictures_fit(gallery: Gallery, whole: Row, part: Row) {
  require whole.start <= part.start and part.end <= whole.end <= gallery.pictures.size
  require fits(gallery, whole)
  claim fits(gallery, part)

  prove total_aspect(gallery, part) <= total_aspect(gallery, whole)
  prove every i in whole.start..whole.end {
    gallery.pictures[i].shape.aspect() * room(gallery, whole) >= total_aspect(gallery, whole)
  }
}

proof fn fewer_pictures_are_tall_enough(gallery: Gallery, whole: Row, part: Row) {
  require whole.start <= part.start and part.end <= whole.end <= gallery.pictures.size
  require is_tall_enough(gallery, whole)
  claim is_tall_enough(gallery, part)

  fewer_pictures_are_no_shorter(gallery, whole, part)
}

// Leaving pictures out of a row only makes it taller, unless that leaves a last row that rests.
pub proof fn fewer_pictures_are_no_shorter(gallery: Gallery, whole: Row, part: Row) {
  require whole.start <= part.start and part.end <= whole.end <= gallery.pictures.size
  claim falls_short(gallery, part) or height(gallery, whole) <= height(gallery, part)

  prove total_aspect(gallery, part) <= total_aspect(gallery, whole)
  prove room(gallery, whole) <= room(gallery, part)
}
