// Fill as you go, which is the simple layout that the search is shown beside.
import ./gallery { Gallery }
import ./route { Route, is_route }
import ./row { Row, Stop, is_allowed, score }

// Makes each row as good as it can be, and never looks back. It honors the same pins as the search.
pub fn fill_as_you_go(gallery: Gallery) -> Route? {
  claim if result is some(route) { is_route(gallery, route, gallery.pictures.size) }

  var route = Route {}, start: Stop = 0
  while start < gallery.pictures.size {
    row = try next_row(gallery, start)
    route.add(row, score(gallery, row))
    start = row.end
  }

  route
}

// Takes pictures until one more would make the row's score worse.
fn next_row(gallery: Gallery, start: Stop) -> Row? {
  claim if result is some(row) { row.start == start and is_allowed(gallery, row) }

  var taken: Row? = none
  for end in start + 1..gallery.pictures.size + 1 {
    longer = Row { start, end }
    if not is_allowed(gallery, longer) { continue }
    if taken is some(row) and score(gallery, longer) > score(gallery, row) { break }
    taken = longer
  }

  taken
}
