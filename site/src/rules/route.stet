// A route is a choice of row breaks. This file says which routes count, and what each one scores.
import ./gallery { Gallery }
import ./row { Row, Stop, is_allowed, max_score, score }

pub data Route { rows: List<Row> = [], total: Int = 0 }

pub inline fn Route.add(edit self, next: Row, next_score: Int) {
  @rows.push(next)
  @total += next_score
}

// Whether these rows hold the first `count` pictures, each once and in order, and are all allowed.
pub spec fn is_layout(gallery: Gallery, rows: [Row], count: Int) -> Bool {
  if rows.size == 0 { return count == 0 }
  rows[0].start == 0
    and rows[rows.size - 1].end == count
    and (every i in 1..rows.size { rows[i].start == rows[i - 1].end })
    and (every i in 0..rows.size { is_allowed(gallery, rows[i]) })
}

pub spec fn total_score(gallery: Gallery, rows: [Row]) -> Int {
  claim 0 <= result <= rows.size * max_score

  if rows.size == 0 { return 0 }
  last = rows[rows.size - 1]
  total_score(gallery, rows[..rows.size - 1])
    + if last.end <= gallery.pictures.size { score(gallery, last) } else { 0 }
}

// Whether this route lays out the first `count` pictures, and has the right total.
pub spec fn is_route(gallery: Gallery, route: Route, count: Int) -> Bool {
  is_layout(gallery, route.rows, count) and route.total == total_score(gallery, route.rows)
}

// Of two layouts of the same pictures, whether `rows` has the shorter last row. If those are the
// same then the rows before them decide, and so on up. It's also true of a layout and itself.
pub spec fn wins_tie(rows: [Row], other: [Row]) -> Bool {
  mine = rows.last() else return true
  theirs = other.last() else return true
  mine.end - mine.start < theirs.end - theirs.start
    or (mine == theirs and wins_tie(rows[..rows.size - 1], other[..other.size - 1]))
}

// Whether the route has a lower total than that other layout, or else ties with it and wins.
pub spec fn is_preferred(gallery: Gallery, route: Route, other: [Row]) -> Bool {
  route.total < total_score(gallery, other)
    or (route.total == total_score(gallery, other) and wins_tie(route.rows, other))
}

pub fn Route.end(self) -> Stop { @rows.last()?.end else 0 }

// The number of the first row that both routes have, and that isn't the same in each.
pub fn Route.parts_from(self, other: Route) -> Int? {
  for number in 0..min(@rows.size, other.rows.size) {
    if @rows[number] != other.rows[number] { return number }
  }

  none
}

// The highest-scoring of its rows that the other route doesn't have, or the first of those that
// tie.
pub fn Route.worst_row_outside(self, other: Route, gallery: Gallery) -> Row? {
  require every row in @rows { row.end <= gallery.pictures.size }
  claim (result is none) == every row in @rows { other.rows.has(row) }
  claim if result is some(worst) { @rows.has(worst) and not other.rows.has(worst) }
  claim every row in @rows {
    if result is some(worst) and not other.rows.has(row) {
      score(gallery, row) <= score(gallery, worst)
    }
  }

  @rows.filter(row => not other.rows.has(row)).max_by(row => score(gallery, row))
}

pub fn Route.row_of(self, index: Int) -> Row? { @rows.first_where(row => row.has(index)) }

pub proof fn some_row_has(gallery: Gallery, rows: [Row], count: Int, index: Int) {
  require is_layout(gallery, rows, count) and 0 <= index < count
  claim any row in rows { row.start <= index < row.end }

  if rows.last() is some(last) and index < last.start {
    some_row_has(gallery, rows[..rows.size - 1], last.start, index)
  }
}

// So a total is far from overflowing.
pub proof fn rows_are_few(gallery: Gallery, rows: [Row], count: Int) {
  about is_layout(gallery, rows, count)
  claim if is_layout(gallery, rows, count) { rows.size <= count <= gallery.pictures.size }

  if is_layout(gallery, rows, count) and rows.last() is some(last) {
    rows_are_few(gallery, rows[..rows.size - 1], last.start)
  }
}
