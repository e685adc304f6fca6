import ./helpers { Sketch, drawn_gallery }
import ./model { best_rows, plain_row }
import ./search { best_route }

test "there's a run to blame just when there's no layout" (sketch: Sketch, is_cramped: Bool) {
  var gallery = sketch.gallery(30)
  if is_cramped { (gallery.width, gallery.gap) = (200, 90) }
  expect (overfull_run(gallery) is none) == (best_route(gallery) is not none)
  expect best_route(without_pins(gallery)) is not none
}

test "the run that's blamed is kept together, and the model can't fit it either" (seed: Int) {
  gallery = drawn_gallery(:cramped, seed, 40)
  expect (overfull_run(gallery) is none) == (best_rows(gallery) is not none)
  run = overfull_run(gallery) else return
  expect gallery.pictures[run.start..run.end - 1].all(picture => picture.pin == :together)
  expect run.end - run.start >= 2 and plain_row(gallery, run.start, run.end) is none
}
