import ./helpers { Sketch, gallery_of }
import ./search { best_route }

fn boxes(gallery: Gallery) -> List<(Int, Int, Int, Int)> {
  route = best_route(gallery) else panic("these galleries have a layout")
  place(gallery, route.rows).map(tile => (tile.x, tile.y, tile.width, tile.height))
}

test "a pixel that's left over goes to one picture" {
  gallery = Gallery { ..gallery_of([(1, 1), (1, 1), (1, 1), (3, 1)]), width: 621, gap: 10 }
  expect boxes(gallery)
    == [(0, 0, 200, 200), (210, 0, 201, 200), (421, 0, 200, 200), (0, 210, 621, 207)]
}

test "a last row that falls short has the preferred height" {
  gallery = Gallery { ..gallery_of([(3, 1), (2, 3)]), fills_last_row: false }
  expect boxes(gallery) == [(0, 0, 600, 200), (0, 200, 133, 200)]
}

test "the most extreme pictures and pages are laid out" {
  tallest = Gallery { ..gallery_of([(5000, 100_000)]), width: 8000, row_height: 40 }
  expect boxes(tallest) == [(0, 0, 8000, 160_000)]
  widest = Gallery { ..gallery_of(List.filled(100, (20, 1))), width: 8000, row_height: 40 }
  expect boxes(widest).last() == (7200, 360, 800, 40)
}

test "each row's widths and gaps add up to the page's width" (sketch: Sketch) {
  gallery = Gallery { ..sketch.gallery(30), fills_last_row: true }
  route = best_route(gallery) else return
  tiles = place(gallery, route.rows)
  for number in 0..route.rows.size {
    widths = tiles.filter(tile => tile.row == number).map(tile => tile.width)
    expect widths.sum() + gallery.gap * (widths.size - 1) == gallery.width
  }
}
