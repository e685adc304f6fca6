// A route together with its tiles, which is what the page draws.
import ./gallery { Gallery }
import ./greedy { fill_as_you_go }
import ./route { Route, is_layout, is_route, total_score }
import ./row { Row, falls_short, height, score, stretch }
import ./search { best_route, keeps_no_pairs }
import ./tiles { Tile, are_placed, is_drawn, place }

pub data Layout { route: Route = Route {}, tiles: List<Tile> = [] }

// The page's result, with all of its rules in one place.
pub fn best(gallery: Gallery) -> Layout? {
  claim if result is some(layout) { shows_all(gallery, layout) }

  // There's a result whenever the pins can be honored, and no layout that honors them scores lower.
  claim every other: List<Row> {
    if is_layout(gallery, other, gallery.pictures.size) {
      result is some(layout) and layout.route.total <= total_score(gallery, other)
    }
  }

  // Only pictures that she keeps together can leave her with no result.
  claim if keeps_no_pairs(gallery) { result is not none }

  of(gallery, try best_route(gallery))
}

pub fn simple(gallery: Gallery) -> Layout? {
  claim if result is some(layout) { shows_all(gallery, layout) }

  of(gallery, try fill_as_you_go(gallery))
}

// Whether every picture has a tile that keeps the rules, in the row that was scored for it.
pub spec fn shows_all(gallery: Gallery, layout: Layout) -> Bool {
  is_route(gallery, layout.route, gallery.pictures.size)
    and layout.tiles.size == gallery.pictures.size
    and are_placed(gallery, layout.tiles)
    and every number, row in layout.route.rows { is_drawn(gallery, row, number, layout.tiles) }
}

// The route may stop short of the last picture.
pub fn of(gallery: Gallery, route: Route) -> Layout {
  Layout { route, tiles: place(gallery, route.rows) }
}

pub fn Layout.height(self) -> Int { @tiles.last()?.bottom() else 0 }

// How a row's height compares with the preferred one. Each holds its stretch, in percent.
pub type Fit = right | tall(Int) | short(Int) | left_open

// A row's figures, for showing beside it.
pub data Rating { row: Row, height: Int, fit: Fit, score: Int }

pub fn rate(gallery: Gallery, row: Row) -> Rating {
  actual = height(gallery, row)
  percent = stretch(actual, gallery.row_height)
  fit: Fit = if falls_short(gallery, row) {
    :left_open
  } else if percent == 0 {
    :right
  } else if actual > gallery.row_height {
    :tall(percent)
  } else {
    :short(percent)
  }

  Rating { row, height: actual, fit, score: score(gallery, row) }
}
