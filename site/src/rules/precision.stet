// How little it matters that an aspect such as 4032 over 3025 is rounded down when it's measured.
// Here a row's figures are compared with those from its pictures' exact proportions.
import ./gallery { Gallery, Picture }
import ./meaning {
  has_room, is_left_short, less_gaps, measured, parts, pictures_of, rests_at, row_height, span,
}
import ./row { Row }

part proofs/precision

const million = 1_000_000

pub spec data Fraction { above: Int, below: Int }

// The sum of the pictures' widths over their heights, with nothing rounded.
pub spec fn exact_span(pictures: [Picture]) -> Fraction {
  claim result.below >= 1 and result.above >= 0

  last = pictures.last() else return Fraction { above: 0, below: 1 }
  rest = exact_span(pictures[..pictures.size - 1])
  Fraction {
    above: rest.above * last.shape.height + last.shape.width * rest.below,
    below: rest.below * last.shape.height,
  }
}

// The height at which the row's exact proportions would fill the width.
pub spec fn exact_height(gallery: Gallery, cut: Row) -> Fraction {
  sum = exact_span(pictures_of(gallery, cut))
  Fraction { above: less_gaps(gallery, cut) * sum.below, below: sum.above }
}

// Whether at this height the picture gets at least so many millionths of a pixel each way.
pub spec fn gets_at_least(picture: Picture, tall: Fraction, millionths: Int) -> Bool {
  tall.above * million >= millionths * tall.below
    and tall.above * picture.shape.width * million >= millionths * tall.below * picture.shape.height
}

// A row fits if each picture would get 1.000001 px each way, and only if each would get 0.999999.
pub proof fn fit_is_right_to_a_millionth(gallery: Gallery, cut: Row) {
  require cut.end <= gallery.pictures.size

  spec (pictures, exact) = (pictures_of(gallery, cut), exact_height(gallery, cut))
  claim if every picture in pictures { gets_at_least(picture, exact, million + 1) } {
    has_room(gallery, cut)
  }

  claim if has_room(gallery, cut) {
    every picture in pictures { gets_at_least(picture, exact, million - 1) }
  }

  spans_are_close(pictures)
  prove every picture in pictures {
    (if gets_at_least(picture, exact, million + 1) {
      less_gaps(gallery, cut) * parts >= span(gallery, cut)
        and less_gaps(gallery, cut) * measured(picture) >= span(gallery, cut)
    }) and if has_room(gallery, cut) { gets_at_least(picture, exact, million - 1) }
  } by {
    pixels_are_close(picture, less_gaps(gallery, cut), span(gallery, cut), exact_span(pictures))
  }
}

// A row's height is the whole number nearest to its exact height, or to one that's at most a
// millionth greater. The same goes for deciding that a last row would be too tall.
pub proof fn height_is_right_to_a_millionth(gallery: Gallery, cut: Row) {
  require cut.end <= gallery.pictures.size and has_room(gallery, cut)

  spec (exact, drawn) = (exact_height(gallery, cut), row_height(gallery, cut))
  claim if not is_left_short(gallery, cut) {
    2 * exact.above < (2 * drawn + 1) * exact.below
      and (2 * drawn - 1) * exact.below * million <= 2 * exact.above * (million + 1)
  }

  claim if is_left_short(gallery, cut) {
    rests_at(gallery, cut) * exact.below * million < exact.above * (million + 1)
  } else if cut.end == gallery.pictures.size and not gallery.fills_last_row {
    exact.above <= rests_at(gallery, cut) * exact.below
  }

  spec (room, per, sum) =
    (less_gaps(gallery, cut), span(gallery, cut), exact_span(pictures_of(gallery, cut)))
  spans_are_close(pictures_of(gallery, cut))
  heights_are_close(room, per, sum, 2, 2 * drawn + 1)
  heights_are_close(room, per, sum, 2, 2 * drawn - 1)
  heights_are_close(room, per, sum, 1, rests_at(gallery, cut))
}
