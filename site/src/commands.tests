import test_tabs { BrowserTab, css, open_tab, wait }
import ./driver { add, enter, open_with, saved_gallery, tiles, totals }
import ./rules/gallery { Gallery }

with test_tabs

test "the keys step through the search, but not from a field or a slider" {
  tab = open_tab("/")
  for key in ["shift+left", "shift+left", "right", "right", "left"] { tab.press(key) }
  expect tab.texts(css(".counter")) == ["120 of 135"]
  tab.press_in("New pictures' proportions", "left")
  tab.press_in("Gap slider", "right")
  expect tab.texts(css(".counter")) == ["120 of 135"] and tab.value("Gap") == "9"
  tab.press_in("Step", "right")
  expect tab.texts(css(".counter")) == ["121 of 135"]
}

test "P plays and pauses the search, and R shows the result" {
  tab = open_tab("/")
  button_and_counter = css(".buttons .primary, .counter")
  tab.press("p")
  expect tab.texts(button_and_counter) == ["Pause", "1 of 135"]
  tab.press("p")
  wait(3s)
  expect tab.texts(button_and_counter) == ["Play", "1 of 135"]
  tab.press("r")
  expect tab.texts(button_and_counter) == ["Watch the search", "Result"]
}

fn remove_shell_and_undo(tab: BrowserTab, field: Str, text: Str) {
  tab.click("Edit list")
  tab.type(field, text)
  tab.click("Remove Shell")
  tab.press("ctrl+z")
  tab.click("Done")
}

test "Ctrl+Z under Edit list brings back a removed picture, and leaves a least height" {
  tab = open_tab("/")
  remove_shell_and_undo(tab, "Least height of Puffin", "200")
  expect tiles(tab, "best").size == 15 and tab.value("Least height") == "200"
  expect tab.has_text(css("#size"), "It's 307 × 205 px") and totals(tab)[0] == "1,231"
  tab.press("ctrl+shift+z")
  expect tiles(tab, "best").size == 14 and tiles(tab, "best")[3] == "4 Boats"
}

test "Ctrl+Z under Edit list leaves a new name too" {
  tab = open_tab("/")
  remove_shell_and_undo(tab, "Name of Puffin", "Auk")
  expect tiles(tab, "best")[2..4] == ["3 Auk", "4 Shell"]
}

// The saved gallery, and what the fields that are on the page show.
fn state(tab: BrowserTab) -> (Gallery, List<Text>) {
  fields = [
    "#new-pictures",
    ".measurement:first-child label input",
    ".least input",
    "dialog li:first-of-type input:first-of-type",
  ]

  shown = fields.filter(field => tab.count(css(field)) > 0).map(field => tab.value(css(field)))
  (saved_gallery(tab), shown)
}

type Place = result | search | drawer

// It goes round with Tab, so it will also reach any control that's added later.
test "at every control Ctrl+Z takes back just her typing, or else is Undo, and Shift makes it Redo" {
  set_time_limit(180s)
  tab = open_with("A 1:1 B 2:1")
  tab.click("Make A the favorite")
  enter(tab, "Least height", "150")
  place = each(Place.all)
  if place == :search { tab.click("Step back") }
  if place == :drawer { tab.click("Edit list") }
  before = state(tab)
  if place == :drawer { enter(tab, "Name of A", "Z") } else { enter(tab, "Page width", "700") }
  after = state(tab)

  var fields_seen = 0
  for _ in 0..tab.count(css(if place == :drawer { "dialog :enabled" } else { ":enabled" })) + 5 {
    if tab.count(css("input:not([type]):focus")) == 1 {
      fields_seen += 1
      entered = tab.value(css(":focus"))
      tab.type(css(":focus"), "333")
      for key in ["ctrl+shift+z", "ctrl+z"] { tab.press(key) }
      expect tab.value(css(":focus")) == entered and state(tab) == after
    }

    tab.press("ctrl+z")
    expect state(tab) == before
    tab.press("ctrl+shift+z")
    expect state(tab) == after
    tab.press("tab")
    expect state(tab) == after

    // After the last control, Tab goes to the browser's own, whose keys the page doesn't get.
    if tab.count(css(":focus")) == 0 { tab.press("tab") }
  }

  expect fields_seen >= match place {
    :result => 5
    :search => 4
    :drawer => 6
  }
}

test "the keys still work once the control that had the focus is disabled or gone" {
  tab = open_with("A 1:1")
  add(tab, "B 1:1")
  tab.click("Edit list")
  enter(tab, "Name of A", "Z")
  tab.click("Remove all")
  tab.press("ctrl+z")
  tab.focus("Name of B")
  for key in ["ctrl+z", "ctrl+z", "ctrl+z", "ctrl+shift+z", "ctrl+shift+z"] { tab.press(key) }
  tab.click("Done")
  expect tiles(tab, "best") == ["1 A", "2 B"]
}
