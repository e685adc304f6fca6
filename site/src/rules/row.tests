import ./helpers { gallery_of }

test "a row's height is what makes it fill the width, less its gaps" {
  gallery = Gallery { ..gallery_of([(3, 2), (2, 3), (1, 1)]), width: 590, gap: 10 }
  expect height(gallery, Row { start: 0, end: 3 }) == 180  // 570 ÷ (3/2 + 2/3 + 1)
  expect height(gallery, Row { start: 1, end: 2 }) == 885
  expect score(gallery, Row { start: 0, end: 3 }) == 11 * 11
}

test "half the preferred height is as bad as double" {
  expect stretch(200, 200) == 0
  expect stretch(100, 200) == 100 and stretch(400, 200) == 100
  expect stretch(160, 200) == 25 and stretch(241, 200) == 21
}

test "only a last row may fall short, and only if it would have stretched" {
  gallery = Gallery { ..gallery_of([(1, 1), (3, 1), (1, 1)]), fills_last_row: false }
  expect height(gallery, Row { start: 0, end: 1 }) == 600
  expect height(gallery, Row { start: 2, end: 3 }) == 200
  expect score(gallery, Row { start: 2, end: 3 }) == 0
  expect height(gallery, Row { start: 1, end: 3 }) == 150
}

test "a row isn't allowed if its gaps leave no room" {
  gallery = Gallery { ..gallery_of([(1, 1), (1, 1), (1, 1)]), width: 200, gap: 100 }
  expect is_allowed(gallery, Row { start: 0, end: 2 })
  expect not is_allowed(gallery, Row { start: 0, end: 3 })
}

test "a row can't run over a break or split a pair" {
  var gallery = gallery_of([(1, 1), (1, 1), (1, 1)])
  gallery.pictures[0].pin = :apart
  gallery.pictures[1].pin = :together
  expect is_allowed(gallery, Row { start: 0, end: 1 })
  expect is_allowed(gallery, Row { start: 1, end: 3 })
  expect not is_allowed(gallery, Row { start: 0, end: 3 })
  expect not is_allowed(gallery, Row { start: 1, end: 2 })
}

test "a least height goes by the height that's drawn, which is rounded" {
  var gallery = Gallery { ..gallery_of([(3, 2), (1, 1)]), width: 1000 }
  alone = Row { start: 0, end: 1 }
  gallery.pictures[0].least_height = 667
  expect height(gallery, alone) == 667 and is_allowed(gallery, alone)
  expect not is_allowed(gallery, Row { start: 0, end: 2 })
  gallery.pictures[0].least_height = 668
  expect not is_allowed(gallery, alone)
}

test "a last row that isn't stretched rests at its greatest least height, and is scored there" {
  var gallery = Gallery { ..gallery_of([(1, 1), (1, 1)]), fills_last_row: false }
  both = Row { start: 0, end: 2 }
  for (first, second, expected) in [
    (150, 1, (200, 0, true)), (220, 250, (250, 625, true)), (299, 220, (299, 2500, true)),
    (300, 220, (300, 2500, false)),
  ] {
    gallery.pictures[0].least_height = first
    gallery.pictures[1].least_height = second
    expect (height(gallery, both), score(gallery, both), falls_short(gallery, both)) == expected
    expect is_allowed(gallery, both)
  }

  gallery.pictures[0].least_height = 301
  expect not is_allowed(gallery, both)
}
