// One row: whether it's allowed, how tall it comes out, and what it scores.
import ./gallery { Gallery, max_pictures }
import ./shape { max_elongation, square }

pub const max_total_aspect = max_pictures * max_elongation * square

// No stretch is over 20,000,000 percent.
pub const max_score = 20_000_000 * 20_000_000

// A place between two pictures, named by how many pictures come before it.
pub type Stop = Int where 0 <= it <= max_pictures

// The pictures from `start` up to, but not including, `end`, counting from 0.
pub data Row { start: Stop, end: Stop } where start < end

pub fn Row.has(self, index: Int) -> Bool { @start <= index < @end }

// An aspect of `per` is drawn `pixels` wide. As a fraction it leaves all rounding to the very end.
pub data Scale { pixels: Int, per: Int } where 0 <= pixels <= 8000 and 1 <= per <= max_total_aspect

// The length that an aspect is drawn at, to the nearest pixel.
pub fn Scale.apply(self, aspect: Int) -> Int {
  require 0 <= aspect <= max_total_aspect
  claim 2 * result * @per <= 2 * aspect * @pixels + @per < 2 * (result + 1) * @per

  (2 * aspect * @pixels + @per) / (2 * @per)
}

// The width that the gaps leave for the pictures.
pub fn room(gallery: Gallery, row: Row) -> Int {
  max(gallery.width - gallery.gap * (row.end - row.start - 1), 0)
}

// The sum of the aspects of the row's pictures that come before this one.
pub fn aspect_before(gallery: Gallery, row: Row, index: Int) -> Int {
  require row.start <= index <= gallery.pictures.size
  claim (index - row.start) * (square / max_elongation) <= result <= max_total_aspect

  gallery.pictures[row.start..index].sum(picture => Int(picture.shape.aspect()))
}

pub fn total_aspect(gallery: Gallery, row: Row) -> Int { aspect_before(gallery, row, row.end) }

// The preferred height or the row's greatest least height, whichever is more.
pub fn resting_height(gallery: Gallery, row: Row) -> Int {
  require row.end <= gallery.pictures.size
  claim gallery.row_height <= result <= 8000
  claim every i in row.start..row.end { gallery.pictures[i].is_content_with(result) }
  claim result == gallery.row_height
    or any i in row.start..row.end { gallery.pictures[i].least_height == result }

  var resting: Int = gallery.row_height
  for i in row.start..row.end {
    if gallery.pictures[i].least_height is some(least) { resting = max(resting, least) }
  }

  resting
}

// Whether this is a last row that's left at its resting height, and not stretched to the edge.
pub fn falls_short(gallery: Gallery, row: Row) -> Bool {
  not gallery.fills_last_row
    and row.end == gallery.pictures.size
    and total_aspect(gallery, row) * resting_height(gallery, row) < room(gallery, row) * square
}

pub fn scale(gallery: Gallery, row: Row) -> Scale {
  require row.end <= gallery.pictures.size

  if falls_short(gallery, row) {
    return Scale { pixels: resting_height(gallery, row), per: square }
  }

  Scale { pixels: room(gallery, row), per: total_aspect(gallery, row) }
}

pub fn height(gallery: Gallery, row: Row) -> Int {
  require row.end <= gallery.pictures.size
  claim 0 <= result <= 200_000

  scale(gallery, row).apply(square)
}

// Whether each of the row's pictures gets at least a pixel each way.
pub fn fits(gallery: Gallery, row: Row) -> Bool {
  require row.end <= gallery.pictures.size

  Scale { pixels, per } = scale(gallery, row)
  square * pixels >= per
    and every i in row.start..row.end { gallery.pictures[i].shape.aspect() * pixels >= per }
}

// A row can't run over a forced break, or end in the middle of a pair that's kept together.
pub fn honors_pins(gallery: Gallery, row: Row) -> Bool {
  require row.end <= gallery.pictures.size

  (row.end == gallery.pictures.size or gallery.pictures[row.end - 1].pin != :together)
    and every i in row.start..row.end - 1 { gallery.pictures[i].pin != :apart }
}

// Whether the row's height, as it's drawn, reaches every least height in it.
pub fn is_tall_enough(gallery: Gallery, row: Row) -> Bool {
  require row.end <= gallery.pictures.size

  // Most rows have none, and then needn't be measured.
  if every i in row.start..row.end { gallery.pictures[i].least_height is none } { return true }
  drawn = height(gallery, row)
  every i in row.start..row.end { gallery.pictures[i].is_content_with(drawn) }
}

pub fn is_allowed(gallery: Gallery, row: Row) -> Bool {
  row.end <= gallery.pictures.size
    and honors_pins(gallery, row)
    and fits(gallery, row)
    and is_tall_enough(gallery, row)
}

// By how many percent the larger of two heights exceeds the smaller, to the nearest whole number.
// So half the preferred height is as bad as double. A difference in pixels would let a row be
// crushed to nothing for a limited price.
pub fn stretch(actual: Int, preferred: Int) -> Int {
  require 0 <= actual <= 200_000 and 1 <= preferred <= 2000
  claim 0 <= result <= 20_000_000
  spec low = min(actual, preferred)
  spec high = max(actual, preferred)
  claim if actual >= 1 { 2 * ((100 + result) * low - 100 * high).abs() <= low }

  (smaller, larger) = (max(min(actual, preferred), 1), max(actual, preferred))
  (200 * (larger - smaller) + smaller) / (2 * smaller)
}

pub proof fn further_off_stretches_more(near: Int, far: Int, preferred: Int) {
  require 1 <= preferred <= 2000
  require 0 <= far <= near <= preferred or preferred <= near <= far <= 200_000
  claim stretch(near, preferred) <= stretch(far, preferred)
}

// The stretch is squared, so that one bad row costs more than several that are a little off.
pub fn score(gallery: Gallery, row: Row) -> Int {
  require row.end <= gallery.pictures.size
  claim 0 <= result <= max_score

  percent = stretch(height(gallery, row), gallery.row_height)
  percent * percent
}
