import ./helpers { Shoot, drawn_gallery, gallery_of, with_least_heights }
import ./model { best_rows, plain_row }
import ./replay { Replay }

test "a least height is a whole number from 1 to 8000, or blank" {
  for (text, pixels) in [("1", 1), ("8000", 8000), (" 200 ", 200)] {
    expect read_least_height(text) == pixels
  }

  expect read_least_height("") is none and read_least_height("  ") is none
  for text in ["0", "8001", "200.5", "big", "-5", "2e2", "2 00", "200px", "9".repeat(30)] {
    expect read_least_height(text) fails NotAHeight {}
  }
}

test "the first picture that falls short is named, and not the one that asks for the most" {
  var gallery = gallery_of(List.filled(4, (1, 1)))
  for index, least in [600, 200, 201, 900] { gallery.pictures[index].least_height = least }
  for index in 1..3 { gallery.pictures[index].pin = :together }
  expect obstacle(gallery)
    == :out_of_reach(Shortfall { index: 2, run: Row { start: 1, end: 4 }, most: 200 })
}

test "pictures that don't fit are reported first, even if they come later" {
  var gallery = Gallery { ..gallery_of(List.filled(4, (1, 1))), width: 200, gap: 100 }
  gallery.pictures[0].least_height = 201
  for index in 1..3 { gallery.pictures[index].pin = :together }
  expect obstacle(gallery) == :overfull(Row { start: 1, end: 4 })
}

// Whether the model has any row for the picture, if it asks for this and no other asks for
// anything.
fn can_get(gallery: Gallery, index: Int, least: Int) -> Bool {
  var alone = gallery
  for edit picture in alone.pictures { picture.least_height = none }
  alone.pictures[index].least_height = least
  best_rows(alone) is not none
}

test "lowering each picture that's named, in turn, leaves a layout, and a pixel more would not" (
  shoot: Shoot,
  seed: Int,
) {
  var gallery = with_least_heights(drawn_gallery(shoot, seed, 12), seed), latest = -1
  while obstacle(gallery) is some(:out_of_reach(Shortfall { index, most, .. })) {
    expect best_rows(gallery) is none and index > latest
    expect can_get(gallery, index, most) and not can_get(gallery, index, most + 1)
    gallery = with_least_height(gallery, index, most)
    latest = index
  }

  expect (obstacle(gallery) is none) == (best_rows(gallery) is not none)
}

test "a row counts against a least height just if it would be tried without any" (
  shoot: Shoot,
  seed: Int,
) {
  plain = drawn_gallery(shoot, seed, 14)
  gallery = with_least_heights(plain, seed)
  if best_rows(gallery) is none { return }
  for end, tried in Replay(plain).tried {
    lost = tried.count(attempt => plain_row(gallery, attempt.row.start, end) is none)
    expect rows_ruled_out(gallery, end) == lost
  }
}

test "a least height's cost is the model's, with just that one cleared" (shoot: Shoot, seed: Int) {
  gallery = with_least_heights(drawn_gallery(shoot, seed, 14), seed)
  total = model.total(best_rows(gallery) else return)
  for index, picture in gallery.pictures {
    var cleared = copy gallery
    cleared.pictures[index].least_height = none
    lowest = model.total(best_rows(cleared) else panic("asking for less leaves a layout"))
    expect cost(gallery, index) == picture.least_height.map(_ => total - lowest)
  }
}
