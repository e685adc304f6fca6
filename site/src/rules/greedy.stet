// Fill as you go, which the search is shown beside. Throughout the code it's called greedy.
import ./gallery { Gallery }
import ./route { Route, is_route }
import ./row { Row, Stop, is_allowed, score }
import ./runs { run_around, runs_are_allowed }

// Makes each row as good as it can be, and never looks back. It's allowed the search's own rows.
pub fn greedy_route(gallery: Gallery) -> Route? {
  claim if result is some(route) { is_route(gallery, route, gallery.pictures.size) }
  claim if result is some(route) {
    every row in route.rows { stops_in_time(gallery, row) }
  }

  // It never paints itself into a corner.
  claim if runs_are_allowed(gallery) { result is not none }

  var route = Route {}, start: Stop = 0
  while start < gallery.pictures.size {
    prove if runs_are_allowed(gallery) { may_end(gallery, start, run_around(gallery, start).end) }
    row = try next_row(gallery, start)
    route.add(row, score(gallery, row))
    start = row.end
  }

  route
}

// Whether no picture that the row took made its score worse, and the next one would have. Pictures
// that are kept together are taken at once.
pub spec fn stops_in_time(gallery: Gallery, row: Row) -> Bool {
  never_got_worse(gallery, row.start, row.end)
    and every end in row.end + 1..gallery.pictures.size + 1 {
      if may_end(gallery, row.start, end)
          and every between in row.end + 1..end { not may_end(gallery, row.start, between) } {
        score(gallery, Row { ..row, end }) > score(gallery, row)
      }
    }
}

pub spec fn never_got_worse(gallery: Gallery, start: Stop, last: Stop) -> Bool {
  every later in start + 1..last + 1 {
    every earlier in start + 1..later {
      if may_end(gallery, start, earlier) and may_end(gallery, start, later) {
        score(gallery, Row { start, end: later }) <= score(gallery, Row { start, end: earlier })
      }
    }
  }
}

pub spec fn may_end(gallery: Gallery, start: Stop, end: Int) -> Bool {
  start < end <= gallery.pictures.size and is_allowed(gallery, Row { start, end })
}

// Takes pictures until one more would make the row's score worse.
fn next_row(gallery: Gallery, start: Stop) -> Row? {
  claim if result is some(row) { row.start == start and is_allowed(gallery, row) }
  claim if result is some(row) { stops_in_time(gallery, row) }

  claim if result is none {
    every end in start + 1..gallery.pictures.size + 1 { not may_end(gallery, start, end) }
  }

  var taken: Row? = none
  for end in start + 1..gallery.pictures.size + 1 {
    invariant if taken is some(row) {
      row.start == start
        and row.end < end
        and is_allowed(gallery, row)
        and never_got_worse(gallery, start, row.end)
    }

    invariant every between in (taken?.end else start) + 1..end {
      not may_end(gallery, start, between)
    }

    longer = Row { start, end }
    if not is_allowed(gallery, longer) { continue }
    if taken is some(row) and score(gallery, longer) > score(gallery, row) { break }
    taken = longer
  }

  taken
}
