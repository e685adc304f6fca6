import ./greedy { greedy_route }
import ./helpers { gallery_of }

fn progress(gallery: Gallery, stop: Stop) -> Progress {
  cut_short(gallery, greedy_route(gallery) else panic("there are no pins"), stop)
}

test "an unfinished row is drawn at the preferred height, under those that are finished" {
  gallery = gallery_of([(2, 1), (2, 1), (1, 1), (1, 1), (1, 1)])
  partway = progress(gallery, 4)
  expect partway.finished == Route { rows: [Row { start: 0, end: 2 }], total: 33 * 33 }
  expect partway.unfinished == Row { start: 2, end: 4 }
  expect partway.layout(gallery).tiles.map(tile => (tile.x, tile.y, tile.height))
    == [(0, 0, 150), (300, 0, 150), (0, 150, 200), (200, 150, 200)]
}

test "an unfinished row that's already too full stays within the page" {
  gallery = gallery_of([(20, 1), (1, 20)])
  expect progress(gallery, 1).layout(gallery).tiles.map(tile => (tile.width, tile.height))
    == [(600, 30)]
}

test "matching pictures in an unfinished row have the same width" {
  gallery = gallery_of([(2, 3), (2, 3), (2, 3), (1, 1)])
  expect progress(gallery, 3).layout(gallery).tiles.map(tile => (tile.x, tile.width))
    == [(0, 133), (133, 133), (266, 133)]
}
