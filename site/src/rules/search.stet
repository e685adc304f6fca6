// The search for the best row breaks. The best route to a stop is the best route to some earlier
// stop and then one more row, so it's enough to try each row that ends there.
import ./gallery { Gallery }
import ./route { Route, is_layout, is_preferred, is_route, total_score }
import ./row { Row, Stop, is_allowed, score }
import ./runs { may_break, run_around, runs_are_allowed }

part proofs/search

// A row that was tried, with its own score and the total of the route that ends with it.
pub data Attempt { row: Row, score: Int, total: Int }

// The best way to lay out the whole gallery, or none if its pins and least heights can't be
// honored.
pub fn best_route(gallery: Gallery) -> Route? {
  spec count = gallery.pictures.size
  claim if result is some(best) { is_route(gallery, best, count) }
  claim every other: List<Row> {
    if is_layout(gallery, other, count) {
      result is some(best) and is_preferred(gallery, best, other)
    }
  }

  claim if runs_are_allowed(gallery) { result is not none }

  best_routes(gallery)[gallery.pictures.size]
}

// The best route to each stop, from the one before the first picture to the one after the last.
pub fn best_routes(gallery: Gallery) -> List<Route?> {
  claim result.size == gallery.pictures.size + 1
  claim every stop, found in result {
    if found is some(best) { is_route(gallery, best, stop) }
  }

  claim every stop in 0..result.size {
    every other: List<Row> {
      if is_layout(gallery, other, stop) {
        result[stop] is some(best) and is_preferred(gallery, best, other)
      }
    }
  }

  // If there's a layout at all, a stop has no route only when it's between a pair that's kept.
  claim if runs_are_allowed(gallery) {
    every stop, found in result { (found is not none) == may_break(gallery, stop) }
  }

  var routes: List<Route?> = [Route {}]
  for end in 1..gallery.pictures.size + 1 {
    // No row would improve a route that's been kept, and each stop that can have a route has one.
    invariant routes.size == end and is_settled(gallery, routes)
    invariant every stop, found in routes {
      if found is some(best) { is_route(gallery, best, stop) }
    }

    invariant if runs_are_allowed(gallery) {
      every stop, found in routes { (found is not none) == may_break(gallery, stop) }
    }

    spec run = run_around(gallery, end - 1)
    prove if runs_are_allowed(gallery) and may_break(gallery, end) {
      run.end == end and is_allowed(gallery, run)
    }

    routes.push(best_route_to(gallery, routes, end))
  }

  prove every stop in 0..routes.size {
    every other: List<Row> {
      if is_layout(gallery, other, stop) {
        routes[stop] is some(best) and is_preferred(gallery, best, other)
      }
    }
  } by {
    nothing_is_better(gallery, routes, other, stop)
  }

  routes
}

// Tries each allowed row that ends at `end` and starts where a route has got to, shortest first.
pub fn attempts(gallery: Gallery, routes: [Route?], end: Stop) -> List<Attempt> {
  require end <= routes.size and end <= gallery.pictures.size
  proved require are_routes(gallery, routes)
  claim every attempt in result {
    attempt.row.end == end
      and is_allowed(gallery, attempt.row)
      and attempt.score == score(gallery, attempt.row)
      and routes[attempt.row.start] is some(before)
      and attempt.total == before.total + attempt.score
  }

  claim every start in 0..end {
    if routes[start] is not none and is_allowed(gallery, Row { start, end }) {
      any attempt in result { attempt.row.start == start }
    }
  }

  claim every later in 0..result.size {
    every earlier in 0..later { result[earlier].row.start > result[later].row.start }
  }

  var tried = List<Attempt>()
  for start in reverse 0..end {
    row = Row { start, end }
    before = routes[start] else continue
    if not is_allowed(gallery, row) { continue }
    row_score = score(gallery, row)
    tried.push(Attempt { row, score: row_score, total: before.total + row_score })
  }

  tried
}

// Of attempts that tie, the first is kept.
pub fn winner(tried: [Attempt]) -> Attempt? { tried.min_by(attempt => attempt.total) }

pub inline fn Attempt.route(self, routes: [Route?]) -> Route {
  var route = routes[@row.start] else panic("a row is only tried from a stop that has a route")
  route.add(@row, @score)
  route
}

fn best_route_to(gallery: Gallery, routes: [Route?], end: Stop) -> Route? {
  require end == routes.size and 1 <= end <= gallery.pictures.size
  proved require are_routes(gallery, routes)
  claim if result is some(best) { is_route(gallery, best, end) }
  claim every start in 0..end { beats(gallery, result, routes[start], Row { start, end }) }

  (try winner(attempts(gallery, routes, end))).route(routes)
}

// Whether each of these is a route to its own stop.
pub spec fn are_routes(gallery: Gallery, routes: [Route?]) -> Bool {
  every stop, found in routes {
    if found is some(kept) { is_route(gallery, kept, stop) }
  }
}
