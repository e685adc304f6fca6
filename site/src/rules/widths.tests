import random
import ./entry { read_entries }
import ./helpers { Shoot, Sketch, drawn_gallery, either_way, gallery_of }
import ./layout
import ./model { plain_row, plain_widths, rows_of }

fn typed(list: Str, width: Int, gap: Int = 8) -> Gallery {
  shapes = read_entries(list).map(entry => (Int(entry.shape.width), Int(entry.shape.height)))
  Gallery { ..gallery_of(shapes), width, gap }
}

fn as_one_row(gallery: Gallery) -> List<Int> {
  widths_of(gallery, Row { start: 0, end: gallery.pictures.size })
}

test "pictures match however they were entered, and needn't be neighbors" {
  expect as_one_row(typed("3:2, 6000x4000, 2:3, 1.5", 1008)) == [286, 286, 126, 286]
}

test "pictures that nearly match are left as they are" {
  expect as_one_row(typed("3:2, 3001x2000, 2:3, 1:1", 1000)) == [314, 313, 140, 209]

  // These two are even measured the same.
  twins = typed("99999x100000, 99998x99999, 1:1", 601, gap: 0)
  expect twins.pictures[0].shape.aspect() == twins.pictures[1].shape.aspect()
  expect as_one_row(twins) == [200, 201, 200]
}

// The last two shares are 153.85 and 184.62, so 154 and 184 would be closer.
test "a row whose matching pictures already agree stays, though other widths are closer" {
  expect as_one_row(typed("1:1, 1:1, 2:3, 4:5", 800, gap: 0)) == [231, 231, 153, 185]
}

test "of widths that are equally close, the leftmost picture that differs is wider" {
  expect as_one_row(typed("2:3, 2:3, 2:1, 2:1", 996, gap: 0)) == [125, 125, 373, 373]
  expect as_one_row(typed("2:1, 2:1, 2:3, 2:3", 996, gap: 0)) == [374, 374, 124, 124]
  expect as_one_row(typed("2:3, 2:1, 2:1, 2:3", 996, gap: 0)) == [125, 373, 373, 125]
}

test "matching pictures differ if they couldn't otherwise fill the width" {
  expect as_one_row(typed("1:1, 1:1, 1:1", 601, gap: 0)) == [200, 201, 200]
  expect as_one_row(typed("2:3, 2:3, 2:1, 2:1", 997, gap: 0)) == [125, 124, 374, 374]
}

test "matching pictures differ if another would be a pixel or more from its share" {
  expect as_one_row(typed("1:1 1:1 1:1 1:1 2:1", 1203, gap: 0)) == [201, 200, 201, 200, 401]

  // The last share is exactly 401.
  expect as_one_row(typed("1:1 1:1 2:1", 802, gap: 0)) == [201, 200, 401]
}

fn unstretched(list: Str, width: Int, row_height: Int = 200) -> List<Int> {
  as_one_row(Gallery { ..typed(list, width), row_height, fills_last_row: false })
}

test "in an unstretched row that's evened out, each picture goes to its nearest pixel" {
  expect unstretched("2:3, 2:3, 2:3", 1000) == [133, 133, 133]
  expect unstretched("2:3, 2:3, 4:3", 1000) == [133, 133, 267]

  // A half goes up, even one that's measured as a little less.
  expect unstretched("3:2, 3:2", 1000, row_height: 201) == [302, 302]
  expect unstretched("1179x2556, 1179x2556", 1000, row_height: 142) == [66, 66]
}

test "an unstretched row that needs no evening out keeps its rounded edges" {
  expect unstretched("2:3, 5:3", 1000) == [133, 334]
  expect unstretched("2:3, 5:3, 2:3", 1000) == [133, 334, 133]
}

test "an unstretched row is evened out at the least height that holds it up" {
  var gallery = Gallery { ..typed("2:3, 2:3, 2:3", 1000), fills_last_row: false }
  gallery.pictures[1].least_height = 250
  expect as_one_row(gallery) == [167, 167, 167]
}

// Each share is 266.67, and the gaps take 32 px.
test "an unstretched row is rounded down where its nearest pixels would overflow" {
  five = "4:3 ".repeat(5)
  expect unstretched(five, 1367) == [267, 267, 267, 267, 267]
  expect unstretched(five, 1366) == [266, 266, 266, 266, 266]

  // These shares are 100.5 and 301.5, and 805 px leave room to round up just one pair.
  expect unstretched("1:2 3:2 3:2 1:2", 829, row_height: 201) == [101, 301, 301, 101]
}

const usual: List<(Int, Int)> = [
  (3, 2), (6000, 4000), (2, 3), (1, 1), (2, 1), (4, 3), (16, 9), (4, 5), (3001, 2000), (1179, 2556),
]

// With few shapes and every width in turn, rows often have matches, ties and no even widths.
test "a row's widths are the model's" (seed: Int) {
  var rng = random.new(seed)
  kinds = 2 + rng.below(usual.size - 1)
  shapes = List.filled_by(2 + rng.below(9), _ => usual[rng.below(kinds)])
  (narrowest, gap) = (200 + rng.below(2000), rng.below(10))
  for width in narrowest..narrowest + 40 {
    gallery = Gallery { ..gallery_of(shapes), width, gap }
    plain = plain_row(gallery, 0, shapes.size) else panic("so few pictures fit")
    expect as_one_row(gallery) == plain_widths(gallery, plain)
  }
}

test "so are those of an unstretched row that only just falls short" (seed: Int) {
  var rng = random.new(seed)
  shapes = List.filled_by(5 + rng.below(5), _ => usual[rng.below(usual.size)])
  lowest = 100 + rng.below(300)
  for row_height in lowest..lowest + 40 {
    filled = shapes.sum(((across, down)) => row_height * across * 1000 / down) / 1000
    gallery = Gallery { ..gallery_of(shapes), width: filled + 1, row_height, fills_last_row: false }
    plain = plain_row(gallery, 0, shapes.size) else panic("so few pictures fit")
    expect as_one_row(gallery) == plain_widths(gallery, plain)
  }
}

fn expect_the_models_tiles(gallery: Gallery) {
  for found in [layout.best(gallery), layout.greedy(gallery)] {
    drawn = found else continue
    for plain in rows_of(gallery, drawn) {
      if plain.end - plain.start > 12 { continue }
      var left = 0
      for i, width in plain_widths(gallery, plain) {
        tile = drawn.tiles[plain.start + i]
        expect (tile.x, tile.width) == (left, width)
        left += width + gallery.gap
      }
    }
  }
}

test "both layouts have the model's widths and left edges" (shoot: Shoot, seed: Int) {
  expect_the_models_tiles(either_way(drawn_gallery(shoot, seed, 30), seed))
}

test "so do those on extreme pages" (sketch: Sketch) { expect_the_models_tiles(sketch.gallery(12)) }

test "a row of a hundred pictures is evened out, though nearly all of them differ" {
  shapes = List.filled_by(100, i => (3000 + 7 * (i % 90), 2000))
  for width in 7990..=8000 {
    gallery = Gallery { ..gallery_of(shapes), width, row_height: 40 }
    widths = as_one_row(gallery)
    expect widths.sum() == width and widths[90..] == widths[..10]
  }
}
