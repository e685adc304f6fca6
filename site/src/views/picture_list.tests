import test_tabs { role }
import ../driver { enter, margins, open_with, tiles }

with test_tabs

test "a picture can be renamed, reshaped and removed" {
  tab = open_with("Heron 2:3, Otter 3:2, Reeds 1:1")
  tab.click("Edit list")
  enter(tab, "Name of Heron", "Egret")
  enter(tab, "Proportions of Egret", "2 x 1")
  tab.click("Remove Otter")
  tab.click("Done")
  expect tiles(tab, "best") == ["1 Egret", "2 Reeds"] and margins(tab, "best") == ["200 px 0"]
  tab.click("Undo")
  expect tiles(tab, "best") == ["1 Egret", "2 Otter", "3 Reeds"]
}

test "proportions that can't be read are turned down" {
  tab = open_with("Heron 2:3")
  tab.click("Edit list")
  enter(tab, "Proportions of Heron", "tall")
  expect tab.is_visible("“tall” isn't a width and a height, such as 3:2 or 6000x4000.")
  expect tab.value("Proportions of Heron") == "2:3"
}

test "a name that's half typed is kept when the drawer is closed" {
  tab = open_with("Heron 2:3")
  tab.click("Edit list")
  tab.type("Name of Heron", "Egret")
  tab.click("Done")
  expect tiles(tab, "best") == ["1 Egret"]
}

test "pictures can be put in another order" {
  tab = open_with("Heron 2:3, Otter 3:2, Reeds 1:1")
  tab.click("Edit list")
  tab.press_in(role(:button, "Move Heron"), "space")
  tab.press("down")
  tab.press("space")
  tab.click("Done")
  expect tiles(tab, "best") == ["1 Otter", "2 Heron", "3 Reeds"]
}
