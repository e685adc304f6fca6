import test_tabs { css, open_tab }
import ./driver {
  add, arcs, choose, drawn, enter, go_to_choice, margins, open_with, tiles, totals, widths,
}
import ./examples { Example }

with test_tabs

test "the page opens on an example, laid out both ways" {
  tab = open_tab("/")
  expect totals(tab) == ["879", "16,731"]
  expect margins(tab, "best") == ["168 px 361", "190 px 25", "170 px 324", "225 px 169"]
  expect margins(tab, "greedy")
    == ["205 px 9", "211 px 36", "206 px 9", "211 px 36", "458 px 16,641"]
}

test "README.md's first gallery comes out as it says" {
  tab = open_tab("/")
  choose(tab, "An empty gallery")
  add(tab, "Bay 3:2, Pier 16:9, Otter 3:2, Heron 2:3, Dunes 3:2, Shell 1:1, Seals 3:2, Dusk 3:2")
  expect arcs(tab, "chosen") == ["1–4", "5–8"] and totals(tab) == ["313", "54,790"]
  expect margins(tab, "best") == ["179 px 144", "177 px 169"]
  expect widths(tab, "best", 1, 8) == [269, 319, 269, 119, 266, 178, 266, 266]
  expect arcs(tab, "greedy").last() == "8–8" and drawn(tab, "greedy", "h", 8, 8) == [667]
}

test "the pictures are drawn to scale" {
  tab = open_tab("/")
  paper = tab.bounding_box(css("#best .paper"))
  shell = tab.bounding_box(css("#best .tile", text: "4 Shell"))
  keeper = tab.bounding_box(css("#best .tile", text: "6 Keeper"))
  in_pixels = [shell.x - paper.x, shell.width, shell.height, keeper.y - paper.y, keeper.width]
  expect in_pixels.map(length => (length * 1000.0 / paper.width).round())
    == [832.0, 168.0, 168.0, 176.0, 152.0]
  expect tab.bounding_boxes(css("#best .margin"))[1].y == keeper.y
}

test "each example opens at its result" {
  set_time_limit(120s)
  tab = open_tab("/")
  for example in Example.all {
    tab.click("Step back")
    choose(tab, example.title)
    expect tiles(tab, "best").size == example.gallery().pictures.size
    expect tab.texts(css(".counter")) == ["Result"]
  }
}

test "emptying the gallery can be undone" {
  tab = open_tab("/")
  add(tab, "Otter 3:2")
  choose(tab, "An empty gallery")
  expect tab.is_visible("No pictures yet")
  expect tab.is_visible(
    "Your gallery was set aside. It's in “Start from…”, under “Your earlier galleries”."
  )
  for key in ["p", "left", "shift+left", "shift+right", "ctrl+z"] { tab.press(key) }
  expect tiles(tab, "best").last() == "16 Otter"
}

test "the page fits a phone, at the result and in the search" {
  tab = open_tab("/")
  tab.resize(360, 740)
  expect not tab.overflows_horizontally(css("html"))
  tab.click("Step back")
  expect not tab.overflows_horizontally(css("html"))
}

const file_name = "PXL_20260501_183000123_MP_ORIGINAL_edited_final_export_v2"

test "the page fits a phone while the search is at a picture with a file's long name" {
  tab = open_tab("/")
  tab.resize(360, 740)
  add(tab, "{file_name} 3:2")
  tab.click("Step back")
  expect not tab.overflows_horizontally(css("html"))
}

test "wherever a long name is written out, it stays inside its box" {
  set_time_limit(120s)
  tab = open_with("A 1:1 {file_name} 1:1 C 1:1 D 1:1")
  tab.resize(each(360, 1280), 740)
  boxes = css("html, .panel, dialog, [role=alert]")
  tab.click("Make {file_name} the favorite")
  expect not tab.overflows_horizontally(boxes)
  go_to_choice(tab, 2)
  expect not tab.overflows_horizontally(boxes)
  tab.click("Edit list")
  expect not tab.overflows_horizontally(boxes)
  enter(tab, "Proportions of A", file_name)
  expect tab.has_text(css("body"), "“{file_name}” isn't") and not tab.overflows_horizontally(boxes)
  tab.click("Done")
  add(tab, file_name)
  expect tab.has_text(css("body"), "“{file_name}” needs") and not tab.overflows_horizontally(boxes)
}

test "no run of clicks and typing breaks the page" {
  set_time_limit(180s)
  open_tab("/").run_random_steps(120)
}
