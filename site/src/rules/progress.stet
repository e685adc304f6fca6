// Fill as you go, as far as the picture that the search has got to.
import ./gallery { Gallery, first_pictures }
import ./layout { Layout }
import ./route { Route, is_route }
import ./row { Row, Stop, score }
import ./search { best_routes }
import ./tiles { place }

// `unfinished` is what there is so far of a row that will take more pictures. It has no score yet,
// so it's kept out of the route.
pub data Progress { finished: Route, unfinished: Row? = none }

pub fn cut_short(gallery: Gallery, whole: Route, stop: Stop) -> Progress {
  spec is_valid = is_route(gallery, whole, gallery.pictures.size) and stop <= gallery.pictures.size

  // The total is that of the finished layout's first rows, up to the stop or an unfinished row.
  claim if is_valid {
    result.finished.rows == whole.rows[..result.finished.rows.size]
      and is_route(gallery, result.finished, result.unfinished?.start else stop)
  }

  // A row is only unfinished if it has pictures beyond the stop.
  claim if is_valid and result.unfinished is some(part) {
    part.end == stop and any row in whole.rows { row.start == part.start and stop < row.end }
  }

  // With no row left out, filling as you go never seems to beat the search.
  claim if is_valid and result.unfinished is none and best_routes(gallery) returns routes {
    routes[stop] is some(kept) and kept.total <= result.finished.total
  }

  var finished = Route {}
  for row in whole.rows {
    if row.start >= stop { break }
    if row.end > stop {
      return Progress { finished, unfinished: Row { ..row, end: stop } }
    }

    finished.add(row, score(gallery, row))
  }

  Progress { finished }
}

// The unfinished row has tiles too. It isn't stretched yet, so it's placed as a last row that may
// fall short, which also keeps it up to its least heights.
pub fn Progress.layout(self, gallery: Gallery) -> Layout {
  row = @unfinished else return layout.of(gallery, @finished)
  so_far = Gallery { ..first_pictures(gallery, row.end), fills_last_row: false }
  Layout { route: @finished, tiles: place(so_far, @finished.rows + [row]) }
}
