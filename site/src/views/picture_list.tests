import test_tabs { BrowserTab, css, role, wait }
import ../driver { add, cells, enter, margins, open_with, tiles }

with test_tabs

test "a picture can be renamed, reshaped and removed" {
  tab = open_with("Heron 2:3, Otter 3:2, Reeds 1:1")
  tab.click("Edit list")
  enter(tab, "Name of Heron", "Egret")
  enter(tab, "Proportions of Egret", "2 x 1")
  tab.click("Remove Otter")
  tab.click("Done")
  expect tiles(tab, "best") == ["1 Egret", "2 Reeds"] and margins(tab, "best") == ["200 px 0"]
  tab.click("Undo")
  expect tiles(tab, "best") == ["1 Egret", "2 Otter", "3 Reeds"]
}

test "proportions that can't be read are turned down" {
  tab = open_with("Heron 2:3")
  tab.click("Edit list")
  enter(tab, "Proportions of Heron", "tall")
  expect tab.is_visible("“tall” isn't a width and a height, such as 3:2 or 6000x4000.")
  expect tab.value("Proportions of Heron") == "2:3"
}

test "proportions can have long decimals" {
  tab = open_with("Shell 1:1")
  tab.click("Edit list")
  enter(tab, "Proportions of Shell", "1.333333")
  expect tab.value("Proportions of Shell") == "4:3"
}

test "a name that's half typed is kept when the drawer is closed" {
  tab = open_with("Heron 2:3")
  tab.click("Edit list")
  tab.type("Name of Heron", "Egret")
  tab.click("Done")
  expect tiles(tab, "best") == ["1 Egret"]
}

test "a name that's half typed is kept when Escape closes the drawer" {
  tab = open_with("Heron 2:3")
  tab.click("Edit list")
  tab.type("Name of Heron", "Egret")
  tab.press("escape")
  wait(1s)
  expect tiles(tab, "best") == ["1 Egret"]
}

type Exit = done | escape | click_outside | swipe

fn leave(tab: BrowserTab, exit: Exit) {
  match exit {
    :done => tab.click("Done")
    :escape => tab.press("escape")
    :click_outside => {
      tab.point_at(css("dialog"), -100.0, 100.0)
      tab.pointer_down()
      tab.pointer_up()
    }
    :swipe => {
      tab.finger_down(css("dialog"), 20.0, 400.0)
      tab.finger_move(css("dialog"), 380.0, 400.0)
      tab.finger_up()
    }
  }

  wait(1s)
}

test "however the drawer is closed, what was typed in it is kept, and the focus goes back" {
  set_time_limit(120s)
  tab = open_with("Heron 2:3")
  for exit in Exit.all {
    for (field, text, listed) in [
      ("Name of Heron", "Egret", "1 | Egret | 600 | 900 | 2:3 | 1 | 0 | 0"),
      ("Proportions of Heron", "3:1", "1 | Heron | 600 | 200 | 3:1 | 1 | 0 | 0"),
    ] {
      tab.click("Edit list")
      tab.type(field, text)
      leave(tab, exit)
      expect tab.count(css("dialog")) == 0 and tab.is_focused("Edit list")
      expect cells(tab, "sizes", 8) == [listed]
      tab.click("Undo")
    }
  }
}

test "a least height that's half typed is kept too, however the drawer is closed" {
  set_time_limit(120s)
  tab = open_with("Heron 2:3")
  tab.click("Edit list")
  tab.type("Least height of Heron", "901")
  leave(tab, each(Exit.all))
  expect tab.is_visible("Lower it to 900 px")
}

test "pictures can be put in another order" {
  tab = open_with("Heron 2:3, Otter 3:2, Reeds 1:1")
  tab.click("Edit list")
  tab.press_in(role(:button, "Move Heron"), "space")
  tab.press("down")
  tab.press("space")
  tab.click("Done")
  expect tiles(tab, "best") == ["1 Otter", "2 Heron", "3 Reeds"]
}

// The pins that are set, as the filmstrip names them.
fn pins_set(tab: BrowserTab) -> List<Text> {
  List
    .filled_by(tab.count(css(".pictures li")), i => {
      pressed = css(".pictures li:nth-child({i + 1}) .pins [aria-pressed=true]")
      if tab.count(pressed) == 0 { none } else { tab.attribute(pressed, "aria-label") }
    })
    .filter_map(label => label)
}

fn move_down(tab: BrowserTab, name: Str) {
  tab.click("Edit list")
  tab.press_in(role(:button, "Move {name}"), "space")
  for key in ["down", "space"] { tab.press(key) }
  tab.click("Done")
}

test "a pin stays while its pictures are neighbors, and goes when they're parted" {
  set_time_limit(120s)
  tab = open_with("A 1:1 B 1:1 C 1:1 D 1:1 E 1:1")
  for button in ["Keep A with B", "Break after D", "Edit list"] { tab.click(button) }
  enter(tab, "Name of A", "Z")
  enter(tab, "Proportions of D", "3:2")
  tab.click("Done")
  add(tab, "F 1:1")
  expect pins_set(tab) == ["Keep Z with B", "Break after D"]
  move_down(tab, "Z")
  expect pins_set(tab) == ["Keep B with Z", "Break after D"]
  move_down(tab, "Z")
  expect pins_set(tab) == ["Break after D"]
  for button in ["Edit list", "Remove E", "Done"] { tab.click(button) }
  expect pins_set(tab) == []
  for button in ["Undo", "Undo"] { tab.click(button) }
  expect pins_set(tab) == ["Keep B with Z", "Break after D"]
}

test "each field has room to be read, even on a phone" {
  tab = open_with("Heron 2:3")
  tab.resize(each(360, 640, 1280), 740)
  tab.click("Edit list")
  wait(1s)
  expect tab.bounding_boxes(css("dialog input")).map(box => box.width >= 100.0) == [true; 3]
  expect not tab.overflows_horizontally(css("dialog"))
}
