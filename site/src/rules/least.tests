import ./helpers { Shoot, drawn_gallery, with_least_heights }
import ./model { best_rows }

test "a least height is a whole number from 1 to 8000, or blank" {
  for (text, pixels) in [("1", 1), ("8000", 8000), (" 200 ", 200)] {
    expect read_least_height(text) == pixels
  }

  expect read_least_height("") is none and read_least_height("  ") is none
  for text in ["0", "8001", "200.5", "big", "-5", "2e2", "2 00", "200px", "9".repeat(30)] {
    expect read_least_height(text) fails NotAHeight {}
  }
}

test "a least height's cost is the model's, with just that one cleared" (shoot: Shoot, seed: Int) {
  gallery = with_least_heights(drawn_gallery(shoot, seed, 14), seed)
  total = model.total(best_rows(gallery) else return)
  for index, picture in gallery.pictures {
    var cleared = copy gallery
    cleared.pictures[index].least_height = none
    lowest = model.total(best_rows(cleared) else panic("asking for less leaves a layout"))
    expect cost(gallery, index) == picture.least_height.map(_ => total - lowest)
  }
}
