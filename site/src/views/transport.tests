import test_tabs { css, open_tab, wait }
import ../driver {
  add, caption, choose, click_times, enter, go_to_choice, margins, open_with, tiles, totals,
}

with test_tabs

test "the result's caption says where the two ways part, and why" {
  expect caption(open_tab("/"))
    == "The two ways part at row 1. Fill as you go takes 1–3 for a score of 9, and its last row "
      + "ends up 2.29× too tall. The best route takes 1–4 for 361, and saves 15,852 in all."
}

test "the caption doesn't blame an awkward last row that the best route has too" {
  tab = open_tab("/")
  add(tab, "Kite 2:3")
  tab.click("Break after Dusk")
  expect caption(tab)
    == "The two ways part at row 1. Fill as you go takes 1–3 for a score of 9, and its row of "
      + "pictures 14–15 ends up 2.29× too tall. The best route takes 1–4 for 361, and saves 15,852 "
      + "in all."
}

test "the caption doesn't boast when filling as you go does as well" {
  expect caption(open_with("1:1 1:1 1:1")).starts_with("Both ways agree.")
  expect caption(open_with("3:1 1:1 3:1")).starts_with("It's a tie.")
}

test "stepping back shows the last picture changing the first row" {
  tab = open_tab("/")
  tab.click("Step back")
  expect caption(tab)
    == "Keep the route that ends with pictures 12–15. The best route to picture 15 scores 879. "
      + "The choice reaches back to row 1, which was 1–3 and is now 1–4."
  tab.click("Previous picture")
  expect margins(tab, "best") == ["205 px 9", "211 px 36", "206 px 9", "183 px 81"]
  expect totals(tab) == ["135", "90"] and tiles(tab, "simple").size == 14
  expect margins(tab, "simple") == ["205 px 9", "211 px 36", "206 px 9", "211 px 36", "filling"]
}

test "each row that's tried is drawn and scored" {
  tab = open_tab("/")
  click_times(tab, "Previous picture", 2)
  click_times(tab, "Step forward", 4)
  expect caption(tab)
    == "Try pictures 12–15 as a row. At 225 px it's 1.13× too tall, and scores 13² = 169. "
      + "With 710 for the best route to picture 11, that makes 879: the lowest yet."
  tab.click("Step forward")
  expect caption(tab).ends_with("that makes 1,735: no better than 879.")
  expect margins(tab, "best") == ["205 px 9", "211 px 36", "206 px 9", "142 px 1,681"]
  expect tab.texts(css(".counter")) == ["124 of 135"]
}

test "the search plays to its result, and a step by hand pauses it" {
  set_time_limit(120s)
  tab = open_tab("/")
  tab.click("Watch the search")
  expect caption(tab).starts_with("Try picture 1 as a row.") and tab.is_disabled("Step back")
  wait(1s)
  tab.click("Step forward")
  wait(10s)
  expect tab.texts(css(".counter")) == ["3 of 135"]
  tab.type("Speed", "fastest")
  tab.click("Play")
  wait(15s)
  expect tab.texts(css(".counter")) == ["Result"] and tab.is_visible("Watch the search")
}

test "Play goes from the first hopeless row to the choice, and a step back finds the rest" {
  set_time_limit(120s)
  tab = open_tab("/")
  choose(tab, "Forty from a road trip")
  go_to_choice(tab, 39)
  tab.click("Play")
  var shown = List<Text>()
  while not caption(tab).starts_with("Keep the route that ends with pictures 35–40.") {
    wait(250ms)
    if tab.texts(css(".on-trial")) is [row] and shown.last() != row { shown.push(row) }
  }

  expect shown == ["40", "39–40", "38–40", "37–40", "36–40", "35–40", "34–40"]
  expect tab.texts(css(".counter")) == ["860 of 860"]
  tab.click("Step back")
  expect caption(tab).starts_with("Try pictures 1–40 as a row.")
}

test "the slider and the buttons reach both ends" {
  tab = open_with("1:1 1:1")
  tab.type("Step", "0")
  click_times(tab, "Next picture", 2)
  expect tab.texts(css(".counter")) == ["5 of 5"]
  tab.click("Next picture")
  expect tab.is_disabled("Step forward") and tab.is_disabled("Skip to the result")
  click_times(tab, "Previous picture", 3)
  expect tab.texts(css(".counter")) == ["1 of 5"]
}

test "a pin leaves the search at the same picture, and a new picture ends it" {
  tab = open_tab("/")
  click_times(tab, "Previous picture", 2)
  tab.click("Keep Tower with Dusk")
  expect caption(tab) == "No row can end at picture 14. It's kept together with the next one."
  tab.click("Play")
  add(tab, "1:1")
  expect tab.texts(css(".counter")) == ["Result"] and tab.is_visible("Watch the search")
}

test "the caption names the awkward row when a forced break puts it in the middle" {
  tab = open_with("1:1 1:1 1:1 D 1:1 3:1")
  tab.click("Break after D")
  expect caption(tab).contains("and its row of picture 4 ends up 3.00× too tall.")
}

test "the captions explain the score of a last row that a least height holds up" {
  set_time_limit(120s)
  tab = open_with("A 1:1 B 1:1 C 1:1 D 1:1")
  for button in ["Stretch the last row", "Make D the favorite"] { tab.click(button) }
  for (pixels, tall, fit, working) in [
    ("150", 200, "left unstretched", "0"),
    ("250", 250, "left unstretched at a least height, 1.25× too tall", "25² = 625"),
    ("600", 600, "3.00× too tall", "200² = 40,000"),
  ] {
    enter(tab, "Least height", pixels)
    expect tab.has_text(css("#size"), "in a row that's {fit}.")
    go_to_choice(tab, 4)
    tab.click("Try 4")
    expect caption(tab).contains("At {tall} px it's {fit}, and scores {working}.")
    tab.click("Skip to the result")
  }
}
