import ./helpers { Sketch, gallery_of }

fn breaks(gallery: Gallery) -> List<Int>? {
  (try best_route(gallery)).rows.map(row => Int(row.end))
}

test "one more picture at the end changes the first row" {
  squares = List.filled(7, (1, 1))
  expect breaks(gallery_of(squares[..6])) == [3, 6]
  expect breaks(gallery_of(squares)) == [4, 7]
  expect best_route(gallery_of(squares))?.total == 33 * 33
}

test "an empty gallery has no rows" { expect best_route(gallery_of([])) == Route {} }

test "there's no route if the pictures that are kept together can't fit" {
  var gallery = Gallery { ..gallery_of([(1, 1), (1, 1), (1, 1)]), width: 200, gap: 100 }
  gallery.pictures[0].pin = :together
  expect breaks(gallery) == [2, 3]
  gallery.pictures[1].pin = :together
  expect breaks(gallery) is none
}

// The model tries every set of breaks, reads the pins for itself, and measures rows in floats.
fn lowest_total(gallery: Gallery, start: Int) -> Int? {
  if start == gallery.pictures.size { return 0 }
  var totals = List<Int>()
  for end in start + 1..=gallery.pictures.size {
    pin = if end == gallery.pictures.size { :free } else { gallery.pictures[end - 1].pin }
    if pin != :together
        and plain_score(gallery, start, end) is some(first)
        and lowest_total(gallery, end) is some(rest) {
      totals.push(first + rest)
    }

    if pin == :apart { break }
  }

  totals.min()
}

fn plain_score(gallery: Gallery, start: Int, end: Int) -> Int? {
  // This makes a float that should be exactly a half, or exactly a pixel, round up.
  nudge = 0.000_000_001
  ratios = gallery.pictures[start..end].map(it => F64(it.shape.width) / F64(it.shape.height))
  preferred = F64(gallery.row_height)
  var exact = F64(gallery.width - gallery.gap * (end - start - 1)) / ratios.sum()
  if end == gallery.pictures.size and not gallery.fills_last_row { exact = min(exact, preferred) }
  if exact + nudge < 1.0 or ratios.any(ratio => ratio * exact + nudge < 1.0) { return none }
  height = (exact + nudge).round()
  percent = (100.0 * max(height / preferred, preferred / height) - 100.0 + nudge).round()
  (percent * percent).to_int()
}

test "the best total is the lowest of all sets of breaks" (sketch: Sketch) {
  gallery = sketch.gallery(9)
  expect best_route(gallery)?.total == lowest_total(gallery, 0)
}

test "of routes that tie, the shortest last row wins, and then the shortest row before it" {
  expect breaks(gallery_of([(3, 1), (1, 1), (3, 1)])) == [2, 3]
  expect breaks(gallery_of([(3, 1), (1, 1), (3, 1), (3, 1)])) == [2, 3, 4]
  expect breaks(gallery_of(List.filled(10, (1, 1)))) == [4, 7, 10]
}
