import test_tabs { css, open_tab }
import ./driver { margins, totals }

with test_tabs

test "the page opens on an example, laid out both ways" {
  tab = open_tab("/")
  expect totals(tab) == ["879", "16,731"]
  expect margins(tab, "best") == ["168 px 361", "190 px 25", "170 px 324", "225 px 169"]
  expect margins(tab, "simple")
    == ["205 px 9", "211 px 36", "206 px 9", "211 px 36", "458 px 16,641"]
}

test "the pictures are drawn to scale" {
  tab = open_tab("/")
  paper = tab.bounding_box(css("#best .paper"))
  shell = tab.bounding_box(css("#best .tile", text: "4 Shell"))
  keeper = tab.bounding_box(css("#best .tile", text: "6 Keeper"))
  in_pixels = [shell.x - paper.x, shell.width, shell.height, keeper.y - paper.y, keeper.width]
  expect in_pixels.map(length => (length * 1000.0 / paper.width).round())
    == [832.0, 168.0, 168.0, 176.0, 152.0]
}
