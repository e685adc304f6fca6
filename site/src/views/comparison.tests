import test_tabs { BrowserTab, css, open_tab }
import ../driver { margins, totals }

with test_tabs

fn go_to_choice(tab: BrowserTab, picture: Int) {
  tab.click("Go to the choice at picture {picture}")
}

// The title and the note over the search's route.
fn heading(tab: BrowserTab) -> List<Text> { tab.texts(css("#best hgroup > *")) }

test "the note says that a picture could be the last only while the last row is stretched" {
  tab = open_tab("/")
  tab.click("Stretch the last row")
  go_to_choice(tab, 5)
  expect heading(tab) == ["Best route", "With a break after picture 5"]
  expect margins(tab, "best") == ["136 px 2,209"] and totals(tab)[0] == "2,209"
  tab.click("Stretch the last row")
  expect heading(tab) == ["Best route", "If picture 5 were the last"]
}

test "a route that's being tried has the same note" {
  tab = open_tab("/")
  tab.click("Stretch the last row")
  go_to_choice(tab, 5)
  tab.click("Try 4–5")
  expect heading(tab) == ["Trying a route", "With a break after picture 5"]
  expect totals(tab)[0] == "12,778"
}

test "where no row can end, the note is about the route that's in view" {
  tab = open_tab("/")
  for button in ["Stretch the last row", "Keep Shell with Boats"] { tab.click(button) }
  go_to_choice(tab, 4)
  expect heading(tab) == ["Best route", "With a break after picture 3"]
  expect totals(tab) == ["9", "9"]
  tab.click("Keep Stairs with Bay")
  go_to_choice(tab, 1)
  expect heading(tab) == ["Best route", "No rows yet"]
}

test "the last picture's choice has every picture, in a last row that isn't stretched" {
  tab = open_tab("/")
  tab.click("Stretch the last row")
  go_to_choice(tab, 15)
  expect heading(tab) == ["Best route", "With every picture"]
  expect totals(tab) == ["90", "90"]
  for side in ["best", "simple"] {
    expect margins(tab, side) == ["205 px 9", "211 px 36", "206 px 9", "211 px 36", "200 px 0"]
  }
}
