import test_tabs { BrowserTab, open_tab }
import ../driver { choose, click_times, enter, margins, open_with, tiles, totals }

with test_tabs

test "each measurement changes the layout" {
  tab = open_tab("/")
  enter(tab, "Page width", "1400")
  tab.type("Row height slider", "300")
  enter(tab, "Gap", "20")
  expect tab.value("Page width slider") == "1400" and tab.value("Row height") == "300"
  expect totals(tab) == ["1,611", "12,630"]
  expect margins(tab, "best") == ["418 px 1,521", "289 px 16", "302 px 1", "323 px 64", "309 px 9"]
}

test "when the last row isn't stretched, the first row relaxes" {
  tab = open_tab("/")
  tab.click("Stretch the last row")
  expect margins(tab, "best") == ["205 px 9", "211 px 36", "206 px 9", "211 px 36", "200 px 0"]
}

test "a measurement that's out of range is turned down" {
  tab = open_tab("/")
  enter(tab, "Page width", "12")
  expect tab.is_visible("Page width can be from 200 to 8000 px.")
  expect tab.value("Page width") == "1000" and tab.is_disabled("Undo")
}

test "a slider's drag is one step of Undo" {
  tab = open_tab("/")
  tab.point_at("Page width slider", 20.0, 8.0)
  tab.pointer_down()
  for x in [30.0, 40.0] { tab.point_at("Page width slider", x, 8.0) }
  tab.pointer_up()
  dragged = tab.value("Page width")
  expect dragged != "1000"
  tab.type("Page width slider", "700")
  tab.click("Undo")
  expect tab.value("Page width") == dragged
  tab.click("Undo")
  expect tab.value("Page width") == "1000" and tab.is_disabled("Undo")
  tab.click("Redo")
  expect tab.value("Page width") == dragged
}

test "holding an arrow key on a slider doesn't put her own gallery beyond Undo" {
  set_time_limit(120s)
  tab = open_with("Heron 2:3")
  choose(tab, "Seven squares, the smallest case")
  tab.focus("Page width slider")
  tab.key_down("right")
  for _ in 0..200 { tab.key_repeat("right") }
  tab.key_up("right")
  expect tab.value("Page width") == "817"
  click_times(tab, "Undo", 2)
  expect tiles(tab, "best") == ["1 Heron"]
}

type Slide = drag | touch | held_key | several_keys

// Moves the slider by several values, and then leaves it.
fn slide(tab: BrowserTab, slider: Str, how: Slide, to: F64) {
  match how {
    :drag => {
      tab.point_at(slider, to - 20.0, 8.0)
      tab.pointer_down()
      for x in [to - 10.0, to] { tab.point_at(slider, x, 8.0) }
      tab.pointer_up()
    }
    :touch => {
      tab.finger_down(slider, to - 20.0, 8.0)
      tab.finger_move(slider, to, 8.0)
      tab.finger_up()
    }
    :held_key => {
      tab.focus(slider)
      tab.key_down("left")
      for _ in 0..3 { tab.key_repeat("left") }
      tab.key_up("left")
      tab.press("tab")
    }
    :several_keys => {
      for key in ["right", "up", "right", "tab"] { tab.press_in(slider, key) }
    }
  }
}

test "each use of a slider is one step of Undo, however it's moved" {
  set_time_limit(120s)
  tab = open_with("Heron 2:3")
  enter(tab, "Gap", "10")
  how = each(Slide.all)
  for setting in Setting.all {
    var values = List<Text>()
    for to in [100.0, 120.0] {
      values.push(tab.value(setting.label))
      slide(tab, "{setting.label} slider", how, to)
      expect tab.value(setting.label) != values.last()
    }

    for earlier in reverse values {
      tab.click("Undo")
      expect tab.value(setting.label) == earlier
    }
  }
}
