// What the page may say of a route that has got as far as some picture.
import ./gallery { Gallery }
import ./route { is_route }
import ./row { Stop, scale }
import ./search { best_route, best_routes }

pub type Ending = no_rows | as_if_last | every_picture

pub fn ending_at(gallery: Gallery, stop: Stop) -> Ending {
  require stop <= gallery.pictures.size

  // A route that's shown as if its last picture were the gallery's is a best layout of just those
  // pictures: it has the same total, and its rows are the same size there.
  spec alone = first_pictures(gallery, stop)
  claim if result == :as_if_last and best_routes(gallery)[stop] is some(kept) {
    is_route(alone, kept, stop)
      and best_route(alone)?.total == kept.total
      and every row in kept.rows { scale(alone, row) == scale(gallery, row) }
  }

  if stop == 0 { return :no_rows }
  if stop == gallery.pictures.size { :every_picture } else { :as_if_last }
}

// A gallery of just the first pictures, with the same settings and pins.
fn first_pictures(gallery: Gallery, count: Stop) -> Gallery {
  require count <= gallery.pictures.size

  Gallery { ..gallery, pictures: gallery.pictures[..count] }
}
