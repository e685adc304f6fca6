// Forcing a break, and keeping a pair together.
import ./editing { are_same_but_for_pins }
import ./gallery { Gallery, Pin }
import ./route { is_layout, some_row_has, total_score }
import ./row { Row, fits, is_allowed, is_tall_enough, resting_height, score, total_aspect }
import ./runs { is_run, may_break, runs_are_allowed }

part proofs/pins

// Sets the pin between this picture and the next.
pub fn with_pin(gallery: Gallery, index: Int, pin: Pin) -> Gallery {
  require 0 <= index < gallery.pictures.size - 1
  claim differs_only_in_pins(gallery, result)
  claim every i, picture in result.pictures {
    picture.pin == if i == index { pin } else { gallery.pictures[i].pin }
  }

  var pinned = gallery
  pinned.pictures[index].pin = pin
  pinned
}

// Pins the pictures so that every layout has this row.
pub fn with_row(gallery: Gallery, row: Row) -> Gallery {
  require row.end <= gallery.pictures.size
  claim is_pinned_to(gallery, row, result)

  // It rules out just the layouts that lack the row, and no score changes.
  spec count = gallery.pictures.size
  claim every rows: List<Row> {
    if is_possible(gallery, row) {
      is_layout(result, rows, count) == (is_layout(gallery, rows, count) and rows.has(row))
        and total_score(result, rows) == total_score(gallery, rows)
    }
  } by {
    only_layouts_with_the_row_are_left(gallery, row, result, rows)
  }

  claim if is_possible(gallery, row) and runs_are_allowed(gallery) { runs_are_allowed(result) } by {
    runs_are_still_allowed(gallery, row, result)
  }

  var pinned = gallery
  if row.start > 0 { pinned.pictures[row.start - 1].pin = :apart }
  for index in row.start..row.end - 1 { pinned.pictures[index].pin = :together }
  if row.end < gallery.pictures.size { pinned.pictures[row.end - 1].pin = :apart }
  pinned
}

pub fn without_pins(gallery: Gallery) -> Gallery {
  claim differs_only_in_pins(gallery, result)
  claim every picture in result.pictures { picture.pin == :free }

  var cleared = gallery
  for edit picture in cleared.pictures { picture.pin = :free }
  cleared
}

pub fn count(gallery: Gallery) -> Int { gallery.pictures.count(picture => picture.pin != :free) }

pub spec fn differs_only_in_pins(gallery: Gallery, pinned: Gallery) -> Bool {
  pinned == Gallery { ..gallery, pictures: pinned.pictures }
    and are_same_but_for_pins(pinned.pictures, gallery.pictures)
}

// Whether the row is kept together, with a break on each side, and the other pins are as they were.
pub spec fn is_pinned_to(gallery: Gallery, row: Row, pinned: Gallery) -> Bool {
  differs_only_in_pins(gallery, pinned) and every index, picture in pinned.pictures {
    picture.pin
      == if index + 1 == row.start or (index + 1 == row.end and row.end < gallery.pictures.size) {
        Pin.apart
      } else if row.start <= index < row.end - 1 {
        Pin.together
      } else {
        gallery.pictures[index].pin
      }
  }
}

// Whether the row is allowed, and doesn't start between a pair that's kept together.
pub spec fn is_possible(gallery: Gallery, row: Row) -> Bool {
  is_allowed(gallery, row) and may_break(gallery, row.start)
}
