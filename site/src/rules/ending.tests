import ./helpers { Sketch, gallery_of }
import ./layout
import ./replay { Replay, Step }

test "a route that's shown as if it were the last is what those pictures give alone" (
  sketch: Sketch,
) {
  gallery = sketch.gallery(12)
  replay = Replay(gallery)
  for end in 1..=gallery.pictures.size {
    kept = replay.frame(Step { end }).route
    if ending_at(gallery, kept.end()) != :as_if_last { continue }
    expect layout.best(first_pictures(gallery, kept.end())) == layout.of(gallery, kept)
  }
}

test "of routes that tie, it's the one that those pictures give alone" {
  gallery = gallery_of([(3, 1), (1, 1), (3, 1), (1, 1)])
  kept = Replay(gallery).frame(Step { end: 3 }).route
  expect ending_at(gallery, 3) == :as_if_last
  expect layout.best(first_pictures(gallery, 3)) == layout.of(gallery, kept)
}
