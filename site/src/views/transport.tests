import test_tabs { css, open_tab, wait }
import ../driver { add, caption, choose, click_times, go_to_choice, open_with }

with test_tabs

test "the search plays to its result, and a step by hand pauses it" {
  set_time_limit(120s)
  tab = open_tab("/")
  tab.click("Watch the search")
  expect caption(tab).starts_with("Try picture 1 as a row.") and tab.is_disabled("Step back")
  wait(1s)
  tab.click("Step forward")
  wait(10s)
  expect tab.texts(css(".counter")) == ["3 of 135"]
  tab.type("Speed", "fastest")
  tab.click("Play")
  wait(15s)
  expect tab.texts(css(".counter")) == ["Result"] and tab.is_visible("Watch the search")
}

test "Play goes from the first hopeless row to the choice, and a step back finds the rest" {
  set_time_limit(120s)
  tab = open_tab("/")
  choose(tab, "Forty from a road trip")
  go_to_choice(tab, 39)
  tab.click("Play")
  var shown = List<Text>()
  while not caption(tab).starts_with("Keep the route that ends with pictures 35–40.") {
    wait(250ms)
    if tab.texts(css(".on-trial")) is [row] and shown.last() != row { shown.push(row) }
  }

  expect shown == ["40", "39–40", "38–40", "37–40", "36–40", "35–40", "34–40"]
  expect tab.texts(css(".counter")) == ["860 of 860"]
  tab.click("Step back")
  expect caption(tab).starts_with("Try pictures 1–40 as a row.")
}

test "the slider and the buttons reach both ends" {
  tab = open_with("1:1 1:1")
  tab.type("Step", "0")
  click_times(tab, "Next picture", 2)
  expect tab.texts(css(".counter")) == ["5 of 5"]
  tab.click("Next picture")
  expect tab.is_disabled("Step forward") and tab.is_disabled("Skip to the result")
  click_times(tab, "Previous picture", 3)
  expect tab.texts(css(".counter")) == ["1 of 5"]
}

test "a pin leaves the search at the same picture, and a new picture ends it" {
  tab = open_tab("/")
  click_times(tab, "Previous picture", 2)
  tab.click("Keep Tower with Dusk")
  expect caption(tab) == "No row can end at picture 14. It's kept together with the next one."
  tab.click("Play")
  add(tab, "1:1")
  expect tab.texts(css(".counter")) == ["Result"] and tab.is_visible("Watch the search")
}
