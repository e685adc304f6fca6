import test_tabs { css, open_tab }
import ../driver { set_aside_squares, tiles }

with test_tabs

test "a long name in the list stays on a phone's screen" {
  tab = open_tab("/")
  tab.resize(360, 740)
  set_aside_squares(tab, "PXL_20260501_183000123_MP_ORIGINAL_edited_final_export_v2")
  tab.click("Start from…")
  menu = tab.bounding_box(css("[role=menu]"))
  expect menu.x >= 0.0 and menu.x + menu.width <= 360.0
  expect not tab.overflows_horizontally(css("[role=menu], [role=menuitem]"))
}

test "the menu's keys reach her earlier galleries" {
  tab = open_tab("/")
  set_aside_squares(tab, "A B")
  tab.click("Start from…")
  for key in ["end", "up", "enter"] { tab.press(key) }
  expect tiles(tab, "best") == ["1 B"]
}
