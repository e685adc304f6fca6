import ./helpers { Shoot, Sketch, drawn_gallery, either_way, gallery_of }
import ./layout
import ./model { PlainRow, best_rows, every_layout }
import ./search { best_routes }

fn seven_squares() -> Gallery { gallery_of(List.filled(7, (1, 1))) }

test "the history follows a picture's height as later ones arrive" {
  gallery = seven_squares()
  sightings = history(gallery, best_routes(gallery), 1)
  expect sightings.map(it => (Int(it.stop), it.height))
    == [(2, 300), (3, 200), (4, 150), (5, 200), (6, 200), (7, 150)]
  turn = last_turn(gallery, sightings) else panic("it changed rows")
  expect turn.before.row == Row { start: 0, end: 3 } and turn.after.stop == 7
  expect turn.cost == 1089
}

test "the last picture has no turn" {
  gallery = seven_squares()
  expect last_turn(gallery, history(gallery, best_routes(gallery), 6)) is none
}

test "each offer is larger and dearer than the one before" {
  expect offers(seven_squares(), 0, 150).map(it => (it.index, it.pin, it.height, it.total))
    == [(2, :apart, 200, 1089), (1, :apart, 300, 5000), (0, :apart, 600, 40_000)]
}

test "an offer does just what it says" (sketch: Sketch, choice: u8) {
  gallery = sketch.gallery(10)
  before = layout.best(gallery) else return
  if before.tiles.is_empty() { return }
  favorite = Int(choice) % before.tiles.size
  for offer in offers(gallery, favorite, before.tiles[favorite].height) {
    after = layout.best(pins.with_pin(gallery, offer.index, offer.pin))
      else panic("an offer leaves a layout")
    expect after.route.total == offer.total and after.tiles[favorite].height == offer.height
    expect offer.height > before.tiles[favorite].height
  }
}

fn row_with(rows: [PlainRow], index: Int) -> PlainRow {
  rows.first_where(it => it.start <= index < it.end) else panic("each picture is in a row")
}

// The model's route to a stop is its best layout of those pictures, with a stretched last row.
fn plain_history(gallery: Gallery, index: Int) -> List<(Int, PlainRow)> {
  var seen = List<(Int, PlainRow)>()
  for stop in index + 1..=gallery.pictures.size {
    var so_far = gallery
    if stop < gallery.pictures.size {
      if gallery.pictures[stop - 1].pin == :together { continue }
      so_far = Gallery { ..gallery, pictures: gallery.pictures[..stop], fills_last_row: true }
    }

    if best_rows(so_far) is some(rows) { seen.push((stop, row_with(rows, index))) }
  }

  seen
}

test "each picture's history, and the cost of keeping its earlier row, are the model's" (
  shoot: Shoot,
  seed: Int,
) {
  gallery = either_way(drawn_gallery(shoot, seed, 10), seed)
  layouts = every_layout(gallery)
  if layouts.is_empty() { return }
  for index in 0..gallery.pictures.size {
    sightings = history(gallery, best_routes(gallery), index)
    seen = plain_history(gallery, index)
    expect sightings.map(it => (Int(it.stop), Int(it.row.start), Int(it.row.end), it.height))
      == seen.map(((stop, it)) => (stop, it.start, it.end, it.height))

    expected = seen.find_last_where(((_, it)) => it != seen[seen.size - 1].1).map(at => {
      keeping = layouts.filter(rows => rows.has(seen[at].1))
      cost = keeping.map(rows => model.total(rows)).min() else panic("a kept route can be finished")
      Turn { before: sightings[at], after: sightings[at + 1], cost }
    })

    expect last_turn(gallery, sightings) == expected
  }
}

test "no single pin within four places does better than those that are offered" (
  shoot: Shoot,
  seed: Int,
  choice: u8,
) {
  gallery = either_way(drawn_gallery(shoot, seed, 16), seed)
  favorite = Int(choice) % gallery.pictures.size
  height_now = row_with(best_rows(gallery) else return, favorite).height
  offered = offers(gallery, favorite, height_now)
  var enlarging = List<Offer>()
  for index in max(favorite - 4, 0)..min(favorite + 4, gallery.pictures.size - 1) {
    for pin in Pin.all {
      var pinned = copy gallery
      pinned.pictures[index].pin = pin
      rows = best_rows(pinned) else continue
      offer = Offer {
        index,
        pin,
        height: row_with(rows, favorite).height,
        total: model.total(rows),
      }

      if offer.height > height_now { enlarging.push(offer) }
    }
  }

  expect offered.all(offer => enlarging.has(offer))
  expect enlarging.all(
    it => offered.any(offer => offer.height >= it.height and offer.total <= it.total)
  )
  for at in 1..offered.size {
    expect offered[at].height > offered[at - 1].height and offered[at].total > offered[at - 1].total
  }
}
