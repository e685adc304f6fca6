import ./helpers { Sketch }
import ./layout
import ./replay { Replay, Step }

test "a route that's shown as if it were the last is what those pictures give alone" (
  sketch: Sketch,
) {
  gallery = sketch.gallery(12)
  replay = Replay(gallery)
  for end in 1..=gallery.pictures.size {
    kept = replay.frame(Step { end }).route
    if ending_at(gallery, kept.end()) != :as_if_last { continue }
    expect layout.best(first_pictures(gallery, kept.end())) == layout.of(gallery, kept)
  }
}
