// Why the search in search.stet finds the lowest total.
part of search

// Whether `kept` is the route `before` and then this row, or has a lower total, or ties with that
// and has a shorter last row.
spec fn beats(gallery: Gallery, kept: Route?, before: Route?, row: Row) -> Bool {
  if before is some(first) and is_allowed(gallery, row) {
    kept is some(best)
      and best.rows.last() is some(last)
      and last.end == row.end
      and best.total <= first.total + score(gallery, row)
      and (best.total < first.total + score(gallery, row)
        or last.start > row.start
        or best.rows == first.rows + [row])
  } else {
    true
  }
}

// Whether there's no row that would improve any of these routes.
spec fn is_settled(gallery: Gallery, routes: [Route?]) -> Bool {
  1 <= routes.size <= gallery.pictures.size + 1
    and routes[0] is some(empty)
    and empty.total == 0
    and every end in 1..routes.size {
      every start in 0..end {
        beats(gallery, routes[end], routes[start], Row { start, end })
      }
    }
}

// If no one row improves a route then no layout does, as taking off its rows one by one shows.
proof fn nothing_is_better(gallery: Gallery, routes: [Route?], other: [Row], stop: Int) {
  require is_settled(gallery, routes) and 0 <= stop < routes.size
  claim if is_layout(gallery, other, stop) {
    routes[stop] is some(best) and is_preferred(gallery, best, other)
  }

  if is_layout(gallery, other, stop) and other.last() is some(last) {
    nothing_is_better(gallery, routes, other[..other.size - 1], last.start)
  }
}
