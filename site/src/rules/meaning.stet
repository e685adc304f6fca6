// README.md's rules for a row, written out a second time for claims to use. These call nothing that
// the search calls, so a slip in row.stet can't change them too. Keep the two apart.
import ./gallery { Gallery, Picture }
import ./route { is_layout, total_score }
import ./row { Row, fits, height, honors_pins, is_allowed, is_tall_enough, score }

part proofs/meaning

// Aspects are measured in whole parts, of which a square has this many.
pub const parts = 72_072_000

pub spec fn measured(picture: Picture) -> Int { picture.shape.width * parts / picture.shape.height }

pub spec fn pictures_of(gallery: Gallery, cut: Row) -> [Picture] {
  gallery.pictures[min(cut.start, gallery.pictures.size)..min(cut.end, gallery.pictures.size)]
}

pub spec fn span(gallery: Gallery, cut: Row) -> Int { pictures_of(gallery, cut).sum(measured) }

pub spec fn less_gaps(gallery: Gallery, cut: Row) -> Int {
  gallery.width - gallery.gap * (cut.end - cut.start - 1)
}

// The preferred height or the greatest of these pictures' least heights, whichever is more.
pub spec fn rests_at(gallery: Gallery, cut: Row) -> Int {
  max(gallery.row_height, pictures_of(gallery, cut).map(asked).max() else 0)
}

// A picture that has no least height asks for nothing.
pub spec fn asked(picture: Picture) -> Int { picture.least_height else 0 }

// Whether this is a last row that would be too tall if it were stretched, and needn't be.
pub spec fn is_left_short(gallery: Gallery, cut: Row) -> Bool {
  cut.end == gallery.pictures.size
    and not gallery.fills_last_row
    and less_gaps(gallery, cut) * parts > rests_at(gallery, cut) * span(gallery, cut)
}

// Whether each picture gets a pixel each way when the row fills the width.
pub spec fn has_room(gallery: Gallery, cut: Row) -> Bool {
  less_gaps(gallery, cut) * parts >= span(gallery, cut)
    and every picture in pictures_of(gallery, cut) {
      less_gaps(gallery, cut) * measured(picture) >= span(gallery, cut)
    }
}

// The whole number that's nearest to a fraction. A half goes up.
pub spec fn nearest(above: Int, below: Int) -> Int {
  claim if above >= 0 and below > 0 {
    (2 * result - 1) * below <= 2 * above < (2 * result + 1) * below
  }

  if below <= 0 { 0 } else { (2 * above + below) / (2 * below) }
}

pub spec fn row_height(gallery: Gallery, cut: Row) -> Int {
  if is_left_short(gallery, cut) { return rests_at(gallery, cut) }
  nearest(less_gaps(gallery, cut) * parts, span(gallery, cut))
}

// Whether a width is less than a pixel from this picture's share of its row. A row that's left
// short has no room to share out, so there it goes by its resting height.
pub spec fn is_its_share(gallery: Gallery, cut: Row, picture: Picture, width: Int) -> Bool {
  if is_left_short(gallery, cut) {
    (width * parts - rests_at(gallery, cut) * measured(picture)).abs() < parts
  } else {
    (width * span(gallery, cut) - less_gaps(gallery, cut) * measured(picture)).abs()
      < span(gallery, cut)
  }
}

// Whether each width is less than a pixel from its share, and together they fill the row. One
// that's left short only has to stay within the page.
pub spec fn are_fair(gallery: Gallery, cut: Row, widths: [Int]) -> Bool {
  widths.size == pictures_of(gallery, cut).size
    and (every i, picture in pictures_of(gallery, cut) {
      is_its_share(gallery, cut, picture, widths[i])
    })
    and widths.sum() <= less_gaps(gallery, cut)
    and (widths.sum() == less_gaps(gallery, cut) or is_left_short(gallery, cut))
}

// Whether pictures whose proportions are equal as fractions have the same width.
pub spec fn are_even(gallery: Gallery, cut: Row, widths: [Int]) -> Bool {
  widths.size == pictures_of(gallery, cut).size and every i, one in pictures_of(gallery, cut) {
    every j, other in pictures_of(gallery, cut) {
      if one.shape.width * other.shape.height == other.shape.width * one.shape.height {
        widths[i] == widths[j]
      }
    }
  }
}

// Before rounding, a measure is drawn `measure * drawn_at / measured_by` pixels wide in this row.
pub spec fn drawn_at(gallery: Gallery, cut: Row) -> Int {
  if is_left_short(gallery, cut) { rests_at(gallery, cut) } else { less_gaps(gallery, cut) }
}

pub spec fn measured_by(gallery: Gallery, cut: Row) -> Int {
  if is_left_short(gallery, cut) { parts } else { span(gallery, cut) }
}

// The pixel that's nearest to where the row's first few pictures end, if there are no gaps.
pub spec fn rounded_edge(gallery: Gallery, cut: Row, count: Int) -> Int {
  before = pictures_of(gallery, cut)[..count].sum(measured)
  nearest(before * drawn_at(gallery, cut), measured_by(gallery, cut))
}

pub spec fn between_rounded_edges(gallery: Gallery, cut: Row) -> List<Int> {
  range_list(0, pictures_of(gallery, cut).size)
    .map(i => rounded_edge(gallery, cut, i + 1) - rounded_edge(gallery, cut, i))
}

// Each picture's nearest pixel at the resting height, by its exact proportions.
pub spec fn nearest_pixels(gallery: Gallery, cut: Row) -> List<Int> {
  pictures_of(gallery, cut)
    .map(it => nearest(rests_at(gallery, cut) * it.shape.width, it.shape.height))
}

// How far the first few widths are from the unrounded ones in all, multiplied by `measured_by`.
pub spec fn distance(gallery: Gallery, cut: Row, widths: [Int], count: Int) -> Int {
  if count <= 0 or count > widths.size or count > pictures_of(gallery, cut).size { return 0 }
  unrounded = measured(pictures_of(gallery, cut)[count - 1]) * drawn_at(gallery, cut)
  distance(gallery, cut, widths, count - 1)
    + (widths[count - 1] * measured_by(gallery, cut) - unrounded).abs()
}

pub spec fn is_closer(gallery: Gallery, cut: Row, widths: [Int], other: [Int]) -> Bool {
  mine = distance(gallery, cut, widths, widths.size)
  theirs = distance(gallery, cut, other, other.size)
  mine < theirs or (mine == theirs and is_wider_first(widths, other))
}

// Whether these are the widths that README.md gives the row, under "Widths and matching pictures".
pub spec fn are_its_widths(gallery: Gallery, cut: Row, widths: [Int]) -> Bool {
  (rounded, each_nearest) = (between_rounded_edges(gallery, cut), nearest_pixels(gallery, cut))
  if are_even(gallery, cut, rounded) { return widths == rounded }
  if is_left_short(gallery, cut) and each_nearest.sum() <= less_gaps(gallery, cut) {
    return widths == each_nearest
  }

  are_fair(gallery, cut, widths)
    and (are_even(gallery, cut, widths) or widths == rounded)
    and every other: List<Int> {
      if are_fair(gallery, cut, other) and are_even(gallery, cut, other) {
        are_even(gallery, cut, widths) and is_closer(gallery, cut, widths, other)
      }
    }
}

// Whether the widths are the same, or the leftmost picture that differs is wider in the first.
pub spec fn is_wider_first(widths: [Int], other: [Int]) -> Bool {
  widths.size == other.size and every i in 0..widths.size {
    if every left in 0..i { widths[left] == other[left] } { widths[i] >= other[i] }
  }
}

// The percentage by which the larger of two heights exceeds the smaller, squared.
pub spec fn penalty(actual: Int, preferred: Int) -> Int {
  percent = nearest(100 * (actual - preferred).abs(), min(actual, preferred))
  percent * percent
}

pub spec fn sum_of_scores(gallery: Gallery, rows: [Row]) -> Int {
  rows.sum(cut => penalty(row_height(gallery, cut), gallery.row_height))
}

// Whether a row ends at each forced break, and none ends between a pair that's kept together.
pub spec fn keeps_pins(gallery: Gallery, rows: [Row]) -> Bool {
  every cut in rows {
    every index, picture in gallery.pictures {
      (if picture.pin == :apart { not (cut.start <= index and index + 1 < cut.end) })
        and if picture.pin == :together and index + 1 < gallery.pictures.size {
          cut.end != index + 1
        }
    }
  }
}

pub spec fn reaches_least_heights(gallery: Gallery, cut: Row) -> Bool {
  every picture in pictures_of(gallery, cut) { row_height(gallery, cut) >= asked(picture) }
}

// Whether these rows hold all the pictures in order, fit, and honor her pins and least heights.
pub spec fn is_acceptable(gallery: Gallery, rows: [Row]) -> Bool {
  (rows.last()?.end else 0) == gallery.pictures.size
    and (every i, cut in rows {
      cut.start == if i == 0 { 0 } else { rows[i - 1].end }
    })
    and (every cut in rows { cut.end <= gallery.pictures.size and has_room(gallery, cut) })
    and keeps_pins(gallery, rows)
    and every cut in rows { reaches_least_heights(gallery, cut) }
}

// The search allows just the layouts that the rules do, and measures and scores them as they say.
pub proof fn search_follows_the_rules(gallery: Gallery, rows: [Row]) {
  claim is_layout(gallery, rows, gallery.pictures.size) == is_acceptable(gallery, rows)
  claim if is_acceptable(gallery, rows) {
    total_score(gallery, rows) == sum_of_scores(gallery, rows)
      and every cut in rows { height(gallery, cut) == row_height(gallery, cut) }
  }

  prove every cut in rows {
    if cut.end <= gallery.pictures.size {
      fits(gallery, cut) == has_room(gallery, cut)
        and if has_room(gallery, cut) {
          height(gallery, cut) == row_height(gallery, cut)
            and is_tall_enough(gallery, cut) == reaches_least_heights(gallery, cut)
        }
    }
  } by {
    row_follows_the_rules(gallery, cut)
  }

  if is_acceptable(gallery, rows) { totals_agree(gallery, rows) }
}
