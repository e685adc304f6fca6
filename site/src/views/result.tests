import test_tabs { BrowserTab, css, open_tab, role }
import ../driver { cells, choose, enter, margins, open_gallery, open_with, tiles, totals }
import ../rules/gallery { Gallery }
import ../rules/helpers { drawn_gallery }
import ../rules/model { best_rows, filled_rows }

with test_tabs

// The first row has 580 px for aspects that add up to 19/6, so it's 183.2 px tall.
fn two_rows() -> BrowserTab {
  tab = open_with("Heron 2:3, =Otter 3:2, 1:1, Bay 6000x2000")
  enter(tab, "Gap", "10")
  tab
}

test "the result lists every picture's size and place" {
  tab = two_rows()
  expect cells(tab, "sizes", 8) == [
    "1 | Heron | 122 | 183 | 2:3 | 1 | 0 | 0",
    "2 | =Otter | 275 | 183 | 3:2 | 1 | 132 | 0",
    "3 | Picture 3 | 183 | 183 | 1:1 | 1 | 417 | 0",
    "4 | Bay | 600 | 200 | 6000×2000 | 2 | 0 | 193",
  ]
  expect tab.has_text(css("#extent"), "600 × 393")
}

test "it stays the result while the search is stepped through" {
  tab = two_rows()
  listed = cells(tab, "sizes", 8)
  tab.type("Step", "0")
  expect cells(tab, "sizes", 8) == listed
}

test "the download is in the pictures' order, however the table is sorted" {
  tab = two_rows()
  tab.click(role(:button, "Width"))
  expect cells(tab, "sizes", 8).map(row => row.first_bytes(1)) == ["1", "3", "2", "4"]
  tab.click("Download CSV")

  // A name that a spreadsheet would run as a formula is made harmless.
  expect tab.downloads()[0].text().lines()[1..] == [
    "1,Heron,1,122,183,0,0",
    `"2","'=Otter","1","275","183","132","0"`,
    "3,,1,183,183,417,0",
    "4,Bay,2,600,200,0,193",
  ]
}

test "an unnamed picture is a number on its tiles, has a name in the list, and none in the CSV" {
  tab = open_tab("/")
  choose(tab, "Forty from a road trip")
  expect tiles(tab, "best")[6] == "7" and tiles(tab, "greedy")[6] == "7"
  expect cells(tab, "sizes", 8)[6].starts_with("7 | Picture 7 | ")
  tab.click("Download CSV")
  expect tab.downloads()[0].text().lines()[7].starts_with("7,,")
}

test "a least height has a column in the list, and none in the CSV" {
  tab = two_rows()
  tab.click("Make Heron the favorite")
  enter(tab, "Least height", "180")
  expect tab.texts(css("#sizes th"))[4] == "At least"
  expect cells(tab, "sizes", 9)[..2] == [
    "1 | Heron | 122 | 183 | 180 | 2:3 | 1 | 0 | 0",
    "2 | =Otter | 275 | 183 |  | 3:2 | 1 | 132 | 0",
  ]
  tab.click("Download CSV")
  lines = tab.downloads()[0].text().lines()
  expect lines[0].ends_with("Picture,Name,Row,Width,Height,Left,Top")
  expect lines[1] == "1,Heron,1,122,183,0,0"
}

// Each picture's number, width, height, row, left and top. The table only draws the lines in view.
fn scroll_through_sizes(tab: BrowserTab) -> List<List<Int>> {
  var lines = List<List<Int>>()
  for _ in 0..10 {
    for line in cells(tab, "sizes", 8) {
      figures = line.split('|').list().filter_map(cell => cell.trim().to_int())
      if not lines.has(figures) { lines.push(figures) }
    }

    tab.scroll_by(css("#sizes"), 0.0, 400.0)
  }

  lines
}

// The page runs as JavaScript, and the sums behind a real gallery pass 32 bits by far.
test "a hundred pictures of real sizes are listed in the model's rows, which fill the width" {
  set_time_limit(120s)
  gallery = Gallery { ..drawn_gallery(:cameras, 16, 100), fills_last_row: true }
  expect gallery.pictures.size == 100 and gallery.pictures.any(it => it.pin != :free)
  best = best_rows(gallery) else panic("it has a layout")
  greedy = filled_rows(gallery) else panic("it has a layout")
  tab = open_gallery(gallery)
  expect totals(tab) == [best, greedy].map(rows => model.total(rows).with_commas())
  for (side, rows) in [("best", best), ("greedy", greedy)] {
    expect margins(tab, side) == rows.map(row => "{row.height} px {row.score.with_commas()}")
  }

  listed = scroll_through_sizes(tab)
  expect listed.size == 100
  var top = 0
  for number, row in best {
    var left = 0
    for index in row.start..row.end {
      (width, shape) = (listed[index][1], gallery.pictures[index].shape)
      expect listed[index] == [index + 1, width, row.height, number + 1, left, top]
      expect (width * shape.height - row.height * shape.width).abs() <= shape.width + shape.height
      left += width + gallery.gap
    }

    expect left - gallery.gap == gallery.width
    top += row.height + gallery.gap
  }
}
