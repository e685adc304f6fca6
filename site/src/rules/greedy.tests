import ./helpers { Shoot, Sketch, drawn_gallery, either_way, gallery_of }
import ./layout
import ./model { filled_rows, rows_of }
import ./search { best_route }

fn breaks(gallery: Gallery) -> List<Int>? {
  (try greedy_route(gallery)).rows.map(row => Int(row.end))
}

test "it makes perfect rows, and is left with one picture" {
  gallery = gallery_of(List.filled(7, (1, 1)))
  expect breaks(gallery) == [3, 6, 7]
  expect greedy_route(gallery)?.total == 200 * 200
}

test "it takes a picture that overfills the row if that comes closer" {
  expect breaks(gallery_of([(2, 1), (3, 2), (1, 1)])) == [2, 3]
  expect breaks(gallery_of([(5, 2), (3, 2), (1, 1)])) == [1, 3]
}

test "it honors breaks and pairs" {
  var gallery = gallery_of(List.filled(7, (1, 1)))
  gallery.pictures[0].pin = :apart
  gallery.pictures[3].pin = :together
  expect breaks(gallery) == [1, 5, 7]
}

test "it finds a layout whenever the search does, and never a better one" (sketch: Sketch) {
  gallery = sketch.gallery(30)
  match (greedy_route(gallery), best_route(gallery)) {
    (some(greedy), some(best)) => expect best.total <= greedy.total
    (greedy, best) => expect greedy is none and best is none
  }
}

test "it takes a picture that leaves the score as it was" {
  // The row goes from double the preferred height to half of it.
  expect breaks(gallery_of([(3, 2), (9, 2), (3, 1)])) == [2, 3]
}

test "it breaks where the model does" (shoot: Shoot, seed: Int, sketch: Sketch) {
  for plain in [drawn_gallery(shoot, seed, 100), sketch.gallery(30)] {
    gallery = either_way(plain, seed)
    expect layout.greedy(gallery).map(it => rows_of(gallery, it)) == filled_rows(gallery)
  }
}
