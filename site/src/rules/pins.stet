// Forcing a break, and keeping a pair together.
import ./editing { are_same_but_for_pins }
import ./gallery { Gallery, Pin }
import ./row { Row, fits }
import ./runs { is_run, may_break, runs_fit }

// Sets the pin between this picture and the next.
pub fn with_pin(gallery: Gallery, index: Int, pin: Pin) -> Gallery {
  require 0 <= index < gallery.pictures.size - 1
  claim result == Gallery { ..gallery, pictures: result.pictures }
  claim are_same_but_for_pins(result.pictures, gallery.pictures)
  claim every i, picture in result.pictures {
    picture.pin == if i == index { pin } else { gallery.pictures[i].pin }
  }

  var pinned = gallery
  pinned.pictures[index].pin = pin
  pinned
}

// Pins the pictures so that every layout has this row.
pub fn with_row(gallery: Gallery, row: Row) -> Gallery {
  var pinned = gallery
  if row.start > 0 { pinned.pictures[row.start - 1].pin = :apart }
  for index in row.start..row.end - 1 { pinned.pictures[index].pin = :together }
  if row.end < gallery.pictures.size { pinned.pictures[row.end - 1].pin = :apart }
  pinned
}

pub fn without_pins(gallery: Gallery) -> Gallery {
  claim result == Gallery { ..gallery, pictures: result.pictures }
  claim are_same_but_for_pins(result.pictures, gallery.pictures)
  claim every picture in result.pictures { picture.pin == :free }

  var cleared = gallery
  for edit picture in cleared.pictures { picture.pin = :free }
  cleared
}

pub fn count(gallery: Gallery) -> Int { gallery.pictures.count(picture => picture.pin != :free) }

// The first run of pictures that are kept together and can't fit in one row.
pub fn overfull_run(gallery: Gallery) -> Row? {
  claim (result is none) == runs_fit(gallery)
  claim if result is some(run) { is_run(gallery, run) and not fits(gallery, run) }

  var start = 0
  for index, picture in gallery.pictures {
    invariant 0 <= start <= index and may_break(gallery, start)
    invariant every stop in start + 1..index + 1 { not may_break(gallery, stop) }
    invariant every run: Row {
      if is_run(gallery, run) and run.start < start { fits(gallery, run) }
    }

    if picture.pin == :together and index + 1 < gallery.pictures.size { continue }
    run = Row { start, end: index + 1 }
    if not fits(gallery, run) { return run }
    start = index + 1
  }

  none
}
