import test_tabs { css, open_tab }
import ./driver {
  add, caption, click_times, enter, go_to_choice, margins, open_with, tiles, totals,
}
import ./rules/helpers { Shoot, drawn_gallery, either_way }
import ./rules/layout

test "the caption blames the first worst row that only fill as you go has" (
  shoot: Shoot,
  seed: Int,
) {
  gallery = either_way(drawn_gallery(shoot, seed, 30), seed)
  best = layout.best(gallery)?.route else return
  greedy = layout.greedy(gallery)?.route else return
  if best.total == greedy.total { return }
  own = greedy.rows.filter(row => best.rows.all(other => other != row))
  blamed = own.sorted_by(row => (-score(gallery, row), row.start))[0]
  named = if blamed == greedy.rows.last() { "last row" } else { "row of {words.pictures(blamed)}" }
  expect of_result(gallery, best, greedy).detail.contains("and its {named} ends up")
}

test "the result's caption says where the two ways part, and why" with test_tabs {
  expect caption(open_tab("/"))
    == "The two ways part at row 1. Fill as you go takes 1–3 for a score of 9, and its last row "
      + "ends up 2.29× too tall. The best route takes 1–4 for 361, and saves 15,852 in all."
}

test "the caption doesn't blame an awkward last row that the best route has too" with test_tabs {
  tab = open_tab("/")
  add(tab, "Kite 2:3")
  tab.click("Break after Dusk")
  expect caption(tab)
    == "The two ways part at row 1. Fill as you go takes 1–3 for a score of 9, and its row of "
      + "pictures 14–15 ends up 2.29× too tall. The best route takes 1–4 for 361, and saves 15,852 "
      + "in all."
}

test "the caption doesn't boast when filling as you go does as well" with test_tabs {
  expect caption(open_with("1:1 1:1 1:1")).starts_with("Both ways agree.")
  expect caption(open_with("3:1 1:1 3:1")).starts_with("It's a tie.")
}

test "the caption names the awkward row when a forced break puts it in the middle" with test_tabs {
  tab = open_with("1:1 1:1 1:1 D 1:1 3:1")
  tab.click("Break after D")
  expect caption(tab).contains("and its row of picture 4 ends up 3.00× too tall.")
}

test "the captions explain the score of a last row that a least height holds up" with test_tabs {
  set_time_limit(120s)
  tab = open_with("A 1:1 B 1:1 C 1:1 D 1:1")
  for button in ["Stretch the last row", "Make D the favorite"] { tab.click(button) }
  for (pixels, tall, fit, working) in [
    ("150", 200, "left unstretched", "0"),
    ("250", 250, "left unstretched at a least height, 1.25× too tall", "25² = 625"),
    ("600", 600, "3.00× too tall", "200² = 40,000"),
  ] {
    enter(tab, "Least height", pixels)
    expect tab.has_text(css("#size"), "in a row that's {fit}.")
    go_to_choice(tab, 4)
    tab.click("Try 4")
    expect caption(tab).contains("At {tall} px it's {fit}, and scores {working}.")
    tab.click("Skip to the result")
  }
}

test "stepping back shows the last picture changing the first row" with test_tabs {
  tab = open_tab("/")
  tab.click("Step back")
  expect caption(tab)
    == "Keep the route that ends with pictures 12–15. The best route to picture 15 scores 879. "
      + "The choice reaches back to row 1, which was 1–3 and is now 1–4."
  tab.click("Previous picture")
  expect margins(tab, "best") == ["205 px 9", "211 px 36", "206 px 9", "183 px 81"]
  expect totals(tab) == ["135", "90"] and tiles(tab, "greedy").size == 14
  expect margins(tab, "greedy") == ["205 px 9", "211 px 36", "206 px 9", "211 px 36", "filling"]
}

test "each row that's tried is drawn and scored" with test_tabs {
  tab = open_tab("/")
  click_times(tab, "Previous picture", 2)
  click_times(tab, "Step forward", 4)
  expect caption(tab)
    == "Try pictures 12–15 as a row. At 225 px it's 1.13× too tall, and scores 13² = 169. "
      + "With 710 for the best route to picture 11, that makes 879: the lowest yet."
  tab.click("Step forward")
  expect caption(tab).ends_with("that makes 1,735: no better than 879.")
  expect margins(tab, "best") == ["205 px 9", "211 px 36", "206 px 9", "142 px 1,681"]
  expect tab.texts(css(".counter")) == ["124 of 135"]
}
