// What the page may say of a route that has got as far as some picture.
import ./gallery { Gallery, first_pictures }
import ./route { Route, is_layout, is_route, total_score, wins_tie }
import ./row { Row, Stop, is_allowed, scale, score }
import ./search { best_route, best_routes }
import ./tiles { place, rows_decide_tiles }
import ./widths { widths_are_the_same_alone, widths_of }

part proofs/ending

pub type Ending = no_rows | as_if_last | at_break | every_picture

pub fn ending_at(gallery: Gallery, stop: Stop) -> Ending {
  require stop <= gallery.pictures.size

  // A route that's shown as if its last picture were the gallery's is the very one that just those
  // pictures get, even if others tie with it, and its rows are the same size there.
  spec alone = first_pictures(gallery, stop)
  claim if result == :as_if_last
      and best_routes(gallery) returns routes
      and best_route(alone) returns best
      and routes[stop] is some(kept) {
    is_route(alone, kept, stop)
      and best == kept
      and every row in kept.rows { scale(alone, row) == scale(gallery, row) }
  }

  // Any route that's shown so, even one that's only being tried, would have the same total and the
  // same tiles in that gallery.
  claim every shown: Route {
    if result == :as_if_last and is_route(gallery, shown, stop) {
      is_route(alone, shown, stop) and place(alone, shown.rows) == place(gallery, shown.rows)
    }
  } by {
    tiles_are_the_same_alone(gallery, stop, shown.rows)
  }

  if stop == 0 { return :no_rows }
  if stop == gallery.pictures.size { return :every_picture }

  // A row with more to follow is always stretched, which a last row is only if she asks for that.
  if not gallery.fills_last_row { return :at_break }
  proof best_is_the_same_alone(gallery, stop)
  :as_if_last
}
