import test_tabs { css, open_tab }
import ../driver { cells, choose, drawn, enter, go_to_choice, open_with, totals, widths }

with test_tabs

test "Ada and Sam are equally wide in both layouts, the list, the CSV and the panel" {
  tab = open_tab("/")
  choose(tab, "A wedding, with pins")
  for side in ["best", "greedy"] {
    expect widths(tab, side, 5, 9) == [126, 126, 283, 150, 283]
    expect drawn(tab, side, "x", 5, 9) == [0, 134, 268, 559, 717]
  }

  expect cells(tab, "sizes", 8)[4..9] == [
    "5 | Ada | 126 | 189 | 2:3 | 2 | 0 | 205",
    "6 | Sam | 126 | 189 | 2:3 | 2 | 134 | 205",
    "7 | Vows | 283 | 189 | 3:2 | 2 | 268 | 205",
    "8 | Kiss | 150 | 189 | 4:5 | 2 | 559 | 205",
    "9 | Confetti | 283 | 189 | 3:2 | 2 | 717 | 205",
  ]
  tab.click("Download CSV")
  expect tab.downloads()[0].text().lines()[5..10] == [
    "5,Ada,2,126,189,0,205",
    "6,Sam,2,126,189,134,205",
    "7,Vows,2,283,189,268,205",
    "8,Kiss,2,150,189,559,205",
    "9,Confetti,2,283,189,717,205",
  ]
  expect tab.has_text(css("#size"), "It's 150 × 189 px")
  expect tab.has_text(css("#size"), "Filling as you go makes it 150 × 189.")
  expect totals(tab) == ["465", "76,034"]
}

test "four of the road trip's rows are evened out, and the other three stay" {
  tab = open_tab("/")
  choose(tab, "Forty from a road trip")
  expect widths(tab, "best", 1, 6) == [259, 259, 115, 306, 259, 172]
  expect widths(tab, "best", 7, 11) == [148, 276, 553, 276, 123]
  expect widths(tab, "best", 12, 17) == [121, 241, 271, 321, 271, 145]
  expect widths(tab, "best", 18, 23) == [252, 252, 167, 335, 112, 252]
  expect widths(tab, "best", 24, 29) == [251, 224, 95, 251, 298, 251]
  expect widths(tab, "best", 30, 34) == [132, 296, 494, 158, 296]
  expect widths(tab, "best", 35, 40) == [259, 172, 259, 115, 306, 259]
  expect widths(tab, "greedy", 11, 16) == [123, 123, 245, 276, 327, 276]
}

test "the coast's finished layouts need no evening out, until Puffin has a least height" {
  tab = open_tab("/")
  expect widths(tab, "best", 1, 15)
    == [135, 420, 253, 168, 254, 152, 285, 285, 255, 303, 426, 338, 150, 150, 338]
  expect widths(tab, "greedy", 1, 15)
    == [164, 513, 307, 211, 281, 168, 316, 309, 309, 366, 527, 316, 141, 305, 687]
  enter(tab, "Least height", "200")
  expect widths(tab, "best", 4, 8) == [158, 210, 126, 237, 237] and totals(tab)[0] == "1,231"
}

test "a row on trial is evened out" {
  tab = open_tab("/")
  go_to_choice(tab, 8)
  tab.click("Try 6–8")
  expect widths(tab, "best", 6, 8) == [208, 388, 388]
  expect drawn(tab, "best", "h", 6, 8) == [259, 259, 259]
}

test "a last row that isn't stretched is evened out" {
  tab = open_with("2:3, 2:3, 2:3")
  enter(tab, "Page width", "1000")
  enter(tab, "Gap", "8")
  tab.click("Stretch the last row")
  for side in ["best", "greedy"] {
    expect widths(tab, side, 1, 3) == [133, 133, 133]
    expect drawn(tab, side, "h", 1, 3) == [200, 200, 200]
    expect drawn(tab, side, "x", 1, 3) == [0, 141, 282]
  }
}
