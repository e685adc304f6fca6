// Why one picture came out the size that it did, and what would make it larger.
import ./gallery { Gallery, Pin }
import ./pins
import ./route { Route, is_layout, is_route, total_score }
import ./row { Row, Stop, height }
import ./runs { runs_are_allowed }
import ./search { are_routes, best_route }

// The picture's row and height on the best route to one stop.
pub data Sighting { stop: Stop, row: Row, height: Int }

// `routes` has the best route to each stop.
pub fn history(gallery: Gallery, routes: [Route?], index: Int) -> List<Sighting> {
  claim if are_routes(gallery, routes) {
    every sighting in result {
      sighting.stop < routes.size
        and routes[sighting.stop] is some(kept)
        and kept.rows.has(sighting.row)
        and sighting.row.has(index)
        and pins.is_possible(gallery, sighting.row)
        and sighting.height == height(gallery, sighting.row)
    }
  }

  // There's one for each route that has got past the picture.
  claim every stop, found in routes {
    if are_routes(gallery, routes) and found is not none and 0 <= index < stop {
      any sighting in result { sighting.stop == stop }
    }
  }

  prove every stop, found in routes {
    if found is some(kept) and is_route(gallery, kept, stop) {
      every it in kept.rows { pins.is_possible(gallery, it) }
    }
  }

  routes.filter_map(found => {
    route = try found
    row = try route.row_of(index)
    Sighting { stop: route.end(), row, height: height(gallery, row) }
  })
}

// The last time that the picture changed rows. `cost` is the best total that keeps the earlier row.
pub data Turn { before: Sighting, after: Sighting, cost: Int }

pub fn last_turn(gallery: Gallery, sightings: [Sighting]) -> Turn? {
  spec is_valid = runs_are_allowed(gallery)
    and every sighting in sightings { pins.is_possible(gallery, sighting.row) }

  // The page only says that nothing has changed the picture's row if nothing has.
  claim if is_valid {
    (result is none) == every sighting in sightings { sighting.row == sightings[0].row }
  }

  claim if result is some(turn) {
    turn.before.row != turn.after.row and any at in 1..sightings.size {
      sightings[at - 1] == turn.before
        and sightings[at] == turn.after
        and every later in at..sightings.size { sightings[later].row == turn.after.row }
    }
  }

  // Some layout that honors her pins keeps the earlier row for that cost, and none does for less.
  claim if is_valid and result is some(turn) {
    any rows: List<Row> {
      keeps(gallery, rows, turn.before.row) and total_score(gallery, rows) == turn.cost
    }
  }

  claim every rows: List<Row> {
    if is_valid and result is some(turn) and keeps(gallery, rows, turn.before.row) {
      turn.cost <= total_score(gallery, rows)
    }
  }

  final = try sightings.last()
  at = try sightings.find_last_where(sighting => sighting.row != final.row)
  kept = try best_route(pins.with_row(gallery, sightings[at].row))
  Turn { before: sightings[at], after: sightings[at + 1], cost: kept.total }
}

pub spec fn keeps(gallery: Gallery, rows: [Row], earlier: Row) -> Bool {
  is_layout(gallery, rows, gallery.pictures.size) and rows.has(earlier)
}

// A change to the pin after the picture at `index`, with the height and the total that it leads to.
pub data Offer { index: Int, pin: Pin, height: Int, total: Int }

// Each pin that's tried takes a whole search, so only this many on each side of the picture are.
const reach = 4

// The single pins that make the picture larger, cheapest first. Each gives more than the one
// before.
pub fn offers(gallery: Gallery, favorite: Int, height_now: Int) -> List<Offer> {
  var tried = List<Offer>()
  for index in max(favorite - reach, 0)..min(favorite + reach, gallery.pictures.size - 1) {
    for pin in Pin.all {
      if try_pin(gallery, favorite, index, pin) is some(offer) { tried.push(offer) }
    }
  }

  // Of pins that do the same, the nearest is the easiest to understand.
  tried.sort_by(it => (it.total, -it.height, (2 * (it.index - favorite) + 1).abs()))
  var useful = List<Offer>()
  for offer in tried {
    if offer.height > (useful.last()?.height else height_now) { useful.push(offer) }
  }

  useful
}

fn try_pin(gallery: Gallery, favorite: Int, index: Int, pin: Pin) -> Offer? {
  if gallery.pictures[index].pin == pin { return none }
  route = try best_route(pins.with_pin(gallery, index, pin))
  row = route.row_of(favorite) else panic("a layout has every picture")
  Offer { index, pin, height: height(gallery, row), total: route.total }
}
