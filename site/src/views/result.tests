import test_tabs { css, role }
import ../driver { cells, enter, open_with }

with test_tabs

// The first row has 580 px for aspects that add up to 19/6, so it's 183.2 px tall.
fn two_rows() -> test_tabs.BrowserTab {
  tab = open_with("Heron 2:3, =Otter 3:2, 1:1, Bay 6000x2000")
  enter(tab, "Gap", "10")
  tab
}

test "the result lists every picture's size and place" {
  tab = two_rows()
  expect cells(tab, "sizes", 8) == [
    "1 | Heron | 122 | 183 | 2:3 | 1 | 0 | 0",
    "2 | =Otter | 275 | 183 | 3:2 | 1 | 132 | 0",
    "3 |  | 183 | 183 | 1:1 | 1 | 417 | 0",
    "4 | Bay | 600 | 200 | 6000×2000 | 2 | 0 | 193",
  ]
  expect tab.has_text(css("#extent"), "600 × 393")
}

test "it stays the result while the search is stepped through" {
  tab = two_rows()
  listed = cells(tab, "sizes", 8)
  tab.type("Step", "0")
  expect cells(tab, "sizes", 8) == listed
}

test "the download is in the pictures' order, however the table is sorted" {
  tab = two_rows()
  tab.click(role(:button, "Width"))
  expect cells(tab, "sizes", 8).map(row => row.first_bytes(1)) == ["1", "3", "2", "4"]
  tab.click("Download CSV")

  // A name that a spreadsheet would run as a formula is made harmless.
  expect tab.downloads()[0].text().lines()[1..] == [
    "1,Heron,1,122,183,0,0",
    `"2","'=Otter","1","275","183","132","0"`,
    "3,,1,183,183,417,0",
    "4,Bay,2,600,200,0,193",
  ]
}
