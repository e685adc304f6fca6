// Describes one row, for the page to show.
import ./gallery { Gallery }
import ./row { Row, falls_short, height, score, stretch }

// How a row's height compares with the preferred one. Each holds its stretch, in percent. A last
// row that's left open is `held_open` if a least height makes it too tall.
pub type Fit = right | tall(Int) | short(Int) | left_open | held_open(Int)

// A row's figures, for showing beside it.
pub data Rating { row: Row, height: Int, fit: Fit, score: Int }

pub fn rate(gallery: Gallery, row: Row) -> Rating {
  actual = height(gallery, row)
  percent = stretch(actual, gallery.row_height)
  fit: Fit = if falls_short(gallery, row) {
    if percent == 0 { :left_open } else { :held_open(percent) }
  } else if percent == 0 {
    :right
  } else if actual > gallery.row_height {
    :tall(percent)
  } else {
    :short(percent)
  }

  Rating { row, height: actual, fit, score: score(gallery, row) }
}
