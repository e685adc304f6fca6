import test_tabs { BrowserTab, css, open_tab }
import ../driver { add, enter, open_with, saved_gallery, tiles, totals }

with test_tabs

const new_pictures = "New pictures' proportions"

test "a least height that she has typed is kept when she clicks the search's slider" {
  tab = open_tab("/")
  tab.type("Least height", "200")
  for control in ["Step", "Skip to the result"] { tab.click(control) }
  expect tab.value("Least height") == "200" and tab.has_text(css("#size"), "It's 307 × 205 px")
}

fn drag_by_finger(tab: BrowserTab, slider: Str) {
  tab.finger_down(slider, 60.0, 8.0)
  tab.finger_move(slider, 40.0, 8.0)
  tab.finger_up()
}

test "a width that she typed doesn't take back a later drag of its slider" {
  tab = open_tab("/")
  tab.type("Page width", "1200")
  drag_by_finger(tab, "Page width slider")
  dragged = tab.value("Page width slider")
  tab.tap(css("h1"))
  expect dragged != "1200" and tab.value("Page width") == dragged
}

test "whichever slider she goes to, and however, what she had typed is entered first" {
  set_time_limit(120s)
  tab = open_with("A 1:1 B 2:1")
  tab.click("Make A the favorite")
  field = each("Least height", "Gap")
  is_touch = each(false, true)
  sliders = ["Page width slider", "Row height slider", "Gap slider", "Step"]
  expect tab.count(css("[type=range]")) == sliders.size
  for slider in sliders {
    tab.type(field, "77")
    if is_touch { drag_by_finger(tab, slider) } else { tab.click(slider) }
    if slider == "{field} slider" { tab.click("Undo") }
    saved = saved_gallery(tab)
    expect if field == "Gap" { saved.gap == 77 } else { saved.pictures[0].least_height == 77 }
    tab.press("r")
    enter(tab, field, "1")
  }
}

test "a least height and proportions are respelled once they're entered, so Ctrl+Z is Undo" {
  tab = open_tab("/")
  enter(tab, "Gap", "9")
  tab.click("Edit list")
  enter(tab, "Least height of Puffin", "0200")
  expect tab.value("Least height of Puffin") == "200"
  enter(tab, "Proportions of Shell", "1 x 1")
  expect tab.value("Proportions of Shell") == "1:1"
  tab.press("ctrl+z")
  expect tab.value("Least height of Puffin") == ""
  tab.click("Done")
  expect tab.value("Gap") == "9" and saved_gallery(tab).pictures[2].least_height is none
}

test "a setting is respelled too, and Ctrl+Z in another takes back just what was typed there" {
  tab = open_tab("/")
  enter(tab, "Page width", "1,200")
  expect tab.value("Page width") == "1200" and totals(tab) == ["1,214", "12,090"]
  tab.type("Row height", "300")
  tab.press("ctrl+z")
  expect tab.value("Row height") == "200" and tab.value("Page width") == "1200"
}

test "however a setting is spelled, its field shows the gallery's if that didn't change" {
  tab = open_tab("/")
  enter(tab, "Page width", each("1,000", "9,000", "012"))
  expect tab.value("Page width") == "1000" and tab.is_disabled("Undo")
}

test "Ctrl+Z in the empty field removes the picture that was added, and leaves the width" {
  tab = open_tab("/")
  enter(tab, "Page width", "1200")
  add(tab, "Kite 2:3")
  tab.press("ctrl+z")
  expect tiles(tab, "best").size == 15 and tab.value("Page width") == "1200"
  expect tab.is_focused(new_pictures) and tab.value(new_pictures) == ""
}

test "Ctrl+Z takes back typing that she hasn't entered, and leaves the gallery" {
  tab = open_tab("/")
  enter(tab, "Page width", "1200")
  add(tab, "Kite 2:3")
  tab.type(new_pictures, "Heron")
  tab.press("ctrl+z")
  expect tiles(tab, "best").last() == "16 Kite" and tab.value("Page width") == "1200"
  expect tab.value(new_pictures) == ""
}

test "typing that she left in a field is what Ctrl+Z takes back there, and not a later entry" {
  tab = open_tab("/")
  tab.type(new_pictures, "Heron")
  enter(tab, "Page width", "1200")
  tab.press_in(new_pictures, "ctrl+z")
  expect tab.value(new_pictures) == "" and tab.value("Page width") == "1200"
}

test "taking back a mistake takes its message away, and leaves nothing to add" {
  tab = open_tab("/")
  add(tab, "Heron")
  expect tab.has_text(css("form"), "needs its proportions")
  tab.press("ctrl+z")
  expect not tab.has_text(css("form"), "needs its proportions") and tab.is_disabled("Add")
}

test "typing that changes nothing, or was refused, doesn't stand in the way of Undo" {
  tab = open_tab("/")
  enter(tab, "Page width", "1200")
  match each(0..3) {
    0 => tab.type("Page width", "1200")
    1 => enter(tab, "Page width", "12")
    else => enter(tab, "Page width", each("01200", "1,200"))
  }

  tab.press("ctrl+z")
  expect tab.value("Page width") == "1000" and totals(tab)[0] == "879"
  tab.press("tab")
  expect tab.value("Page width") == "1000" and tab.is_enabled("Redo")
}

test "a value that Ctrl+Z has undone can be typed again, without leaving the field" {
  tab = open_tab("/")
  tab.click("Step back")  // This moves the test to Chromium, which remembers a field's last value.
  enter(tab, "Page width", "1200")
  typed = each("1300", "1200")
  tab.type("Page width", typed)
  if typed != "1200" { tab.press("ctrl+z") }
  tab.press("ctrl+z")
  expect tab.value("Page width") == "1000" and tab.is_focused("Page width")
  enter(tab, "Page width", "1200")
  expect tab.value("Page width slider") == "1200"
}
