import ./helpers { Shoot, Sketch, drawn_gallery, gallery_of, with_least_heights }
import ./model { best_rows, plain_row }
import ./pins { without_pins }
import ./search { best_route }

test "there's a run to blame just when there's no layout" (sketch: Sketch, is_cramped: Bool) {
  var gallery = sketch.gallery(30)
  if is_cramped { (gallery.width, gallery.gap) = (200, 90) }
  expect (obstacle(gallery) is none) == (best_route(gallery) is not none)
  expect best_route(without_pins(gallery)) is not none
}

test "the run that's blamed is kept together, and the model can't fit it either" (seed: Int) {
  gallery = drawn_gallery(:cramped, seed, 40)
  expect (obstacle(gallery) is none) == (best_rows(gallery) is not none)
  reason = obstacle(gallery) else return
  :overfull(run) = reason else panic("no picture has a least height")
  expect gallery.pictures[run.start..run.end - 1].all(picture => picture.pin == :together)
  expect run.end - run.start >= 2 and plain_row(gallery, run.start, run.end) is none
}

test "the first picture that falls short is named, and not the one that asks for the most" {
  var gallery = gallery_of(List.filled(4, (1, 1)))
  for index, least in [600, 200, 201, 900] { gallery.pictures[index].least_height = least }
  for index in 1..3 { gallery.pictures[index].pin = :together }
  expect obstacle(gallery)
    == :out_of_reach(Shortfall { index: 2, run: Row { start: 1, end: 4 }, most: 200 })
}

test "pictures that don't fit are reported first, even if they come later" {
  var gallery = Gallery { ..gallery_of(List.filled(4, (1, 1))), width: 200, gap: 100 }
  gallery.pictures[0].least_height = 201
  for index in 1..3 { gallery.pictures[index].pin = :together }
  expect obstacle(gallery) == :overfull(Row { start: 1, end: 4 })
}

// Whether the model has any row for the picture, if it asks for this and no other asks for
// anything.
fn can_get(gallery: Gallery, index: Int, least: Int) -> Bool {
  var alone = gallery
  for edit picture in alone.pictures { picture.least_height = none }
  alone.pictures[index].least_height = least
  best_rows(alone) is not none
}

test "lowering each picture that's named, in turn, leaves a layout, and a pixel more would not" (
  shoot: Shoot,
  seed: Int,
) {
  var gallery = with_least_heights(drawn_gallery(shoot, seed, 12), seed), latest = -1
  while obstacle(gallery) is some(:out_of_reach(Shortfall { index, most, .. })) {
    expect best_rows(gallery) is none and index > latest
    expect can_get(gallery, index, most) and not can_get(gallery, index, most + 1)
    gallery = with_least_height(gallery, index, most)
    latest = index
  }

  expect (obstacle(gallery) is none) == (best_rows(gallery) is not none)
}
