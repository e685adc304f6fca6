// Why one picture came out the size that it did, and what would make it larger.
import ./gallery { Gallery, Pin }
import ./pins
import ./route { Route }
import ./row { Row, Stop, height }
import ./search { best_route }

// The picture's row and height on the best route to one stop.
pub data Sighting { stop: Stop, row: Row, height: Int }

// `routes` has the best route to each stop.
pub fn history(gallery: Gallery, routes: [Route?], index: Int) -> List<Sighting> {
  routes.filter_map(found => {
    route = try found
    row = try route.row_of(index)
    Sighting { stop: route.end(), row, height: height(gallery, row) }
  })
}

// The last time that the picture changed rows. `cost` is the best total that keeps the earlier row.
pub data Turn { before: Sighting, after: Sighting, cost: Int }

pub fn last_turn(gallery: Gallery, sightings: [Sighting]) -> Turn? {
  final = try sightings.last()
  at = try sightings.find_last_where(sighting => sighting.row != final.row)
  kept = try best_route(pins.with_row(gallery, sightings[at].row))
  Turn { before: sightings[at], after: sightings[at + 1], cost: kept.total }
}

// A change to the pin after the picture at `index`, with the height and the total that it leads to.
pub data Remedy { index: Int, pin: Pin, height: Int, total: Int }

// Each pin that's tried takes a whole search, so only this many on each side of the picture are.
const reach = 4

// The single pins that make the picture larger, cheapest first. Each gives more than the one
// before.
pub fn remedies(gallery: Gallery, favorite: Int, height_now: Int) -> List<Remedy> {
  var tried = List<Remedy>()
  for index in max(favorite - reach, 0)..min(favorite + reach, gallery.pictures.size - 1) {
    for pin in Pin.all {
      if try_pin(gallery, favorite, index, pin) is some(remedy) { tried.push(remedy) }
    }
  }

  // Of pins that do the same, the nearest is the easiest to understand.
  tried.sort_by(it => (it.total, -it.height, (2 * (it.index - favorite) + 1).abs()))
  var useful = List<Remedy>()
  for remedy in tried {
    if remedy.height > (useful.last()?.height else height_now) { useful.push(remedy) }
  }

  useful
}

fn try_pin(gallery: Gallery, favorite: Int, index: Int, pin: Pin) -> Remedy? {
  if gallery.pictures[index].pin == pin { return none }
  route = try best_route(pins.with_pin(gallery, index, pin))
  Remedy { index, pin, height: height(gallery, try route.row_of(favorite)), total: route.total }
}
