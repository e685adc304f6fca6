import ./helpers { Sketch }
import ./search { best_route }

test "there's a run to blame just when there's no layout" (sketch: Sketch, is_cramped: Bool) {
  var gallery = sketch.gallery(30)
  if is_cramped { (gallery.width, gallery.gap) = (200, 90) }
  expect (overfull_run(gallery) is none) == (best_route(gallery) is not none)
  expect best_route(without_pins(gallery)) is not none
}
