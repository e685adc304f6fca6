// A slow, plain model of README.md's rules. It shares the types with the code, and nothing else.
import ./gallery { Gallery, Picture }
import ./layout { Layout }
import ./rating { rate }

// README.md has aspects rounded down to whole 72,072,000ths. `:exact` leaves that out.
pub type Aspects = measured | exact

pub data PlainRow { start: Int, end: Int, height: Int, score: Int }
pub type Rows = List<PlainRow>

pub fn total(rows: [PlainRow]) -> Int { rows.sum(row => row.score) }

// What the code made of a gallery, in the model's terms.
pub fn rows_of(gallery: Gallery, layout: Layout) -> Rows {
  layout.route.rows.map(row => PlainRow {
    start: row.start,
    end: row.end,
    height: layout.tiles[row.start].height,
    score: rate(gallery, row).score,
  })
}

// Returns none if a pin, a lack of room or a least height rules the row out. Measured aspects are
// whole numbers that are far below 2^53, so with those no error of a float's can tip a rounding.
pub fn plain_row(
  gallery: Gallery,
  start: Int,
  end: Int,
  aspects: Aspects = :measured,
) -> PlainRow? {
  pictures = gallery.pictures[start..end]
  is_last = end == gallery.pictures.size
  for at, picture in pictures {
    ends_row = at + 1 == pictures.size
    if picture.pin == :apart and not ends_row { return none }
    if picture.pin == :together and ends_row and not is_last { return none }
  }

  unit = 72_072_000.0
  widths = pictures.map(picture => {
    width = F64(picture.shape.width) * unit / F64(picture.shape.height)
    if aspects == :measured { width.floor() } else { width }
  })

  (room, span) = (F64(gallery.width - gallery.gap * (pictures.size - 1)), widths.sum())
  exact = unit * room / span
  greatest_least = pictures.filter_map(picture => picture.least_height).max() else 1
  rest = max(Int(gallery.row_height), greatest_least)
  is_resting = is_last and not gallery.fills_last_row and exact > F64(rest)
  has_room = exact >= 1.0 and widths.all(width => width * room / span >= 1.0)
  if not is_resting and not has_room { return none }
  height = if is_resting { rest } else { nearest(exact) }
  if height < greatest_least { return none }
  (low, high) = (min(height, gallery.row_height), max(height, gallery.row_height))
  percent = nearest(F64(100 * (high - low)) / F64(low))
  PlainRow { start, end, height, score: percent * percent }
}

fn nearest(value: F64) -> Int { value.round().to_int() else panic("it's a row's figure") }

// Tries every set of breaks, so it's only for a dozen pictures or so.
pub fn every_layout(gallery: Gallery, start: Int = 0) -> List<Rows> {
  if start == gallery.pictures.size { return [[]] }
  var found = List<Rows>()
  for end in start + 1..=gallery.pictures.size {
    first = plain_row(gallery, start, end) else continue
    for rest in every_layout(gallery, start: end) { found.push([first] + rest) }
  }

  found
}

// The lowest total wins, then the shortest last row, then the shortest row before it, and so on.
pub fn best_of(layouts: [Rows]) -> Rows? {
  layouts.min_by(rows => (total(rows), rows.reversed().map(row => row.end - row.start)))
}

// For any number of pictures. It works up from the last picture, where the search works down.
pub fn best_rows(gallery: Gallery, aspects: Aspects = :measured) -> Rows? {
  count = gallery.pictures.size
  var best_from: List<Rows?> = List.filled(count + 1, none)
  best_from[count] = Rows()
  for start in reverse 0..count {
    var choices = List<Rows>()
    for end in start + 1..=count {
      if best_from[end] is some(rest)
          and plain_row(gallery, start, end, aspects: aspects) is some(first) {
        choices.push([first] + rest)
      }
    }

    best_from[start] = best_of(choices)
  }

  best_from[0]
}

// Each row takes the next picture, or run of kept pictures, unless that's ruled out or scores
// worse.
pub fn filled_rows(gallery: Gallery) -> Rows? {
  var rows = Rows(), start = 0
  for at, picture in gallery.pictures {
    end = at + 1
    if picture.pin == :together and end < gallery.pictures.size { continue }
    if edit rows.last() is some(open)
        and plain_row(gallery, open.start, end) is some(longer)
        and longer.score <= open.score {
      open = longer
    } else {
      rows.push(try plain_row(gallery, start, end))
    }

    start = end
  }

  rows
}

// Tries every way to round a row's pictures up or down, so it's only for a dozen or so. Lengths are
// whole numbers of `unit`ths of a pixel, so that ties are exact.
pub fn plain_widths(gallery: Gallery, row: PlainRow) -> List<Int> {
  pictures = gallery.pictures[row.start..row.end]
  aspects = pictures.map(picture => Int(picture.shape.width) * 72_072_000 / picture.shape.height)
  room = gallery.width - gallery.gap * (pictures.size - 1)
  rest = max(Int(gallery.row_height), pictures.filter_map(it => it.least_height).max() else 1)
  is_resting = row.end == gallery.pictures.size
    and not gallery.fills_last_row
    and rest * aspects.sum() < room * 72_072_000

  unit = if is_resting { 72_072_000 } else { aspects.sum() }
  shares = aspects.map(aspect => aspect * if is_resting { rest } else { room })
  edges = List.filled_by(shares.size + 1, i => (2 * shares[..i].sum() + unit) / (2 * unit))
  rounded = List.filled_by(shares.size, i => edges[i + 1] - edges[i])
  if are_even(pictures, rounded) { return rounded }

  each_nearest = pictures.map(it => nearest(F64(rest * it.shape.width) / F64(it.shape.height)))
  if is_resting and each_nearest.sum() <= room { return each_nearest }

  var choices: List<List<Int>> = [[]]
  for share in shares {
    near = [share / unit, share / unit + 1].filter(width => (width * unit - share).abs() < unit)
    choices = choices
      .flat_map(widths => near.map(width => widths + [width]))
      .filter(widths => are_even(pictures, widths))
  }

  choices.retain(widths => widths.sum() == room or (is_resting and widths.sum() < room))
  choices.min_by(widths => {
    distances = List.filled_by(widths.size, i => (widths[i] * unit - shares[i]).abs())
    (distances.sum(), widths.map(width => -width))
  }) else rounded
}

pub fn are_even(pictures: [Picture], widths: [Int]) -> Bool {
  for i, width in widths {
    for j, other_width in widths {
      (one, other) = (pictures[i].shape, pictures[j].shape)
      is_match = Int(one.width) * other.height == Int(one.height) * other.width
      if is_match and width != other_width { return false }
    }
  }

  true
}
