import ./rules/helpers { Shoot, drawn_gallery, either_way }
import ./rules/layout

test "the caption blames the first worst row that only fill as you go has" (
  shoot: Shoot,
  seed: Int,
) {
  gallery = either_way(drawn_gallery(shoot, seed, 30), seed)
  best = layout.best(gallery)?.route else return
  simple = layout.simple(gallery)?.route else return
  if best.total == simple.total { return }
  own = simple.rows.filter(row => best.rows.all(other => other != row))
  blamed = own.sorted_by(row => (-score(gallery, row), row.start))[0]
  named = if blamed == simple.rows.last() { "last row" } else { "row of {words.pictures(blamed)}" }
  expect of_result(gallery, best, simple).detail.contains("and its {named} ends up")
}
