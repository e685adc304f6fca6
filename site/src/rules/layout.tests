import ./helpers { Shoot, Sketch, drawn_gallery, either_way, gallery_of }
import ./model { Rows, best_of, best_rows, every_layout, rows_of }
import ./shape { Shape }

// Each row of the result, with its height and its score.
fn chosen(gallery: Gallery) -> Rows? {
  layout = try best(gallery)
  rows = rows_of(gallery, layout)
  expect layout.route.total == model.total(rows)
  for index, tile in layout.tiles {
    expect tile.height >= (gallery.pictures[index].least_height else 1)
  }

  rows
}

test "the result is the best of all sets of breaks" (shoot: Shoot, seed: Int) {
  gallery = either_way(drawn_gallery(shoot, seed, 11), seed)
  expect chosen(gallery) == best_of(every_layout(gallery))
}

test "the result is the model's for a gallery of full size" (shoot: Shoot, seed: Int) {
  set_time_limit(120s)
  gallery = either_way(drawn_gallery(shoot, seed, 100), seed)
  expect chosen(gallery) == best_rows(gallery)
}

test "the result is the model's for extreme sides and pages" (
  sketch: Sketch,
  shapes: List<Shape>,
  seed: Int,
) {
  var gallery = sketch.gallery(30)
  for index in 0..min(shapes.size, gallery.pictures.size) {
    gallery.pictures[index].shape = shapes[index]
  }

  gallery = either_way(gallery, seed)
  expect chosen(gallery) == best_rows(gallery)
}

// The seeds are fixed, because about one row in two million is like the first in the next test.
test "cameras' exact proportions give the very same rows, heights and scores" {
  set_time_limit(120s)
  for seed in 0..100 {
    gallery = drawn_gallery(:cameras, seed, 100)
    expect chosen(gallery) == best_rows(gallery, aspects: :exact)
  }
}

test "a size that's within a millionth of a line can fall on its other side" {
  // This row's exact height is 578.4999987 px.
  shapes = [(4032, 3025), (4032, 3025), (1179, 2556)]
  near_a_half = Gallery { ..gallery_of(shapes), width: 1809, row_height: 578 }
  expect chosen(near_a_half)?.map(it => it.height) == [579]

  // On a page of 200 px, the sliver's exact width is 1 px.
  var sliver = Gallery { ..gallery_of([(1, 17), (199, 17)]), width: 200 }
  sliver.pictures[0].pin = :together
  expect chosen(sliver) is none
  expect chosen(Gallery { ..sliver, width: 201 })?.map(it => it.height) == [17]
}

// README.md gives this example where it says that proportions are measured to a millionth.
test "a row that's within a millionth of a line can change the breaks" {
  shapes = [(4032, 3025), (4032, 3025), (1179, 2556), (2, 3), (1, 1), (1, 1)]
  gallery = Gallery { ..gallery_of(shapes), width: 1809, row_height: 790 }
  expect chosen(gallery)?.map(it => (it.end, it.height, it.score))
    == [(3, 579, 1296), (6, 678, 289)]
  expect best_rows(gallery, aspects: :exact)?.map(it => (it.end, it.height, it.score))
    == [(2, 679, 256), (6, 578, 1369)]
}
