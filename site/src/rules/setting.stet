// The page's three measurements, so that one control can serve for each.
import ./gallery { Gallery, Gap, PageWidth, RowHeight }

// A slider stops at `usual_most`, so that it's easy to aim. More than that can be typed.
pub table Setting | label: Str   | least: Int | usual_most: Int | most: Int {
  width           | "Page width" | 200        | 2000            | 8000
  row_height      | "Row height" | 40         | 500             | 2000
  gap             | "Gap"        | 0          | 40              | 100
}

pub fn Setting.of(self, gallery: Gallery) -> Int {
  match self {
    :width => gallery.width
    :row_height => gallery.row_height
    :gap => gallery.gap
  }
}

// Returns none if that's too few pixels or too many.
pub fn Setting.changed(self, gallery: Gallery, pixels: Int) -> Gallery? {
  claim (result is not none) == (@least <= pixels <= @most)
  claim if result is some(after) { @of(after) == pixels and after.pictures == gallery.pictures }

  // Nothing else changes.
  claim if result is some(after) {
    after == Gallery { ..gallery, width: after.width, row_height: after.row_height, gap: after.gap }
      and every other: Setting { other == self or other.of(after) == other.of(gallery) }
  }

  match self {
    :width => Gallery { ..gallery, width: try PageWidth.of(pixels) }
    :row_height => Gallery { ..gallery, row_height: try RowHeight.of(pixels) }
    :gap => Gallery { ..gallery, gap: try Gap.of(pixels) }
  }
}
