import test_tabs { BrowserTab, css, open_tab }
import ./driver { add, enter, tiles, totals }

with test_tabs

const new_pictures = "New pictures' proportions"

fn remove_shell_and_undo(tab: BrowserTab, field: Str, text: Str) {
  tab.click("Edit list")
  tab.type(field, text)
  tab.click("Remove Shell")
  tab.press("ctrl+z")
  tab.click("Done")
}

test "Ctrl+Z under Edit list brings back a removed picture, and leaves a least height" {
  tab = open_tab("/")
  remove_shell_and_undo(tab, "Least height of Puffin", "200")
  expect tiles(tab, "best").size == 15 and tab.value("Least height") == "200"
  expect tab.has_text(css("#size"), "It's 307 × 205 px") and totals(tab)[0] == "1,231"
  tab.press("ctrl+shift+z")
  expect tiles(tab, "best").size == 14 and tiles(tab, "best")[3] == "4 Boats"
}

test "Ctrl+Z under Edit list leaves a new name too" {
  tab = open_tab("/")
  remove_shell_and_undo(tab, "Name of Puffin", "Auk")
  expect tiles(tab, "best")[2..4] == ["3 Auk", "4 Shell"]
}

test "Ctrl+Z in the empty field removes the picture that was added, and leaves the width" {
  tab = open_tab("/")
  enter(tab, "Page width", "1200")
  add(tab, "Kite 2:3")
  tab.press("ctrl+z")
  expect tiles(tab, "best").size == 15 and tab.value("Page width") == "1200"
  expect tab.is_focused(new_pictures) and tab.value(new_pictures) == ""
}

test "Ctrl+Z takes back typing that she hasn't entered, and leaves the gallery" {
  tab = open_tab("/")
  enter(tab, "Page width", "1200")
  add(tab, "Kite 2:3")
  tab.type(new_pictures, "Heron")
  tab.press("ctrl+z")
  expect tiles(tab, "best").last() == "16 Kite" and tab.value("Page width") == "1200"
  expect tab.value(new_pictures) == ""
}
