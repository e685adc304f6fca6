import ./helpers { Sketch, gallery_of }
import ./layout
import ./search { best_routes }

fn seven_squares() -> Gallery { gallery_of(List.filled(7, (1, 1))) }

test "the history follows a picture's height as later ones arrive" {
  gallery = seven_squares()
  sightings = history(gallery, best_routes(gallery), 1)
  expect sightings.map(it => (Int(it.stop), it.height))
    == [(2, 300), (3, 200), (4, 150), (5, 200), (6, 200), (7, 150)]
  turn = last_turn(gallery, sightings) else panic("it changed rows")
  expect turn.before.row == Row { start: 0, end: 3 } and turn.after.stop == 7
  expect turn.cost == 1089
}

test "the last picture has no turn" {
  gallery = seven_squares()
  expect last_turn(gallery, history(gallery, best_routes(gallery), 6)) is none
}

test "each remedy is larger and dearer than the one before" {
  expect remedies(seven_squares(), 0, 150).map(it => (it.index, it.pin, it.height, it.total))
    == [(2, :apart, 200, 1089), (1, :apart, 300, 5000), (0, :apart, 600, 40_000)]
}

test "a remedy does just what it says" (sketch: Sketch, choice: u8) {
  gallery = sketch.gallery(10)
  before = layout.best(gallery) else return
  if before.tiles.is_empty() { return }
  favorite = Int(choice) % before.tiles.size
  for remedy in remedies(gallery, favorite, before.tiles[favorite].height) {
    after = layout.best(pins.with_pin(gallery, remedy.index, remedy.pin))
      else panic("a remedy leaves a layout")
    expect after.route.total == remedy.total and after.tiles[favorite].height == remedy.height
    expect remedy.height > before.tiles[favorite].height
  }
}
