// Forcing a break, and keeping a pair together.
import ./gallery { Gallery, Pin }
import ./row { Row, fits }

// Sets the pin between this picture and the next.
pub fn with_pin(gallery: Gallery, index: Int, pin: Pin) -> Gallery {
  require 0 <= index < gallery.pictures.size - 1

  var pinned = gallery
  pinned.pictures[index].pin = pin
  pinned
}

pub fn without_pins(gallery: Gallery) -> Gallery {
  var cleared = gallery
  for edit picture in cleared.pictures { picture.pin = :free }
  cleared
}

pub fn count(gallery: Gallery) -> Int { gallery.pictures.count(picture => picture.pin != :free) }

// The first run of pictures that are kept together and can't fit in one row.
pub fn overfull_run(gallery: Gallery) -> Row? {
  var start = 0
  for index, picture in gallery.pictures {
    if picture.pin == :together and index + 1 < gallery.pictures.size { continue }
    run = Row { start, end: index + 1 }
    if not fits(gallery, run) { return run }
    start = index + 1
  }

  none
}
