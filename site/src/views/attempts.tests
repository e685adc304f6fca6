import test_tabs { css, open_tab }
import ../driver { arcs, cells, click_times, open_with }

with test_tabs

fn four_squares() -> test_tabs.BrowserTab { open_with("A 1:1 B 1:1 C 1:1 D 1:1") }

test "the table lists each row that ends at a picture, and marks the one that's kept" {
  tab = four_squares()
  tab.click("Go to the choice at picture 4")
  expect tab.is_visible("Rows that end at D")
  expect cells(tab, "attempts", 5) == [
    "4 | 600 | 40,000 | 0 | 40,000",
    "3–4 | 300 | 2,500 | 2,500 | 5,000",
    "2–4 | 200 | 0 | 40,000 | 40,000",
    "1–4 | 150 | 1,089 | 0 | 1,089",
  ]
  expect tab.texts(css(".leader")) == ["1–4"] and tab.count(css(".on-trial")) == 0
}

test "choosing a row goes back to when it was tried, and the map shows only what was known" {
  tab = four_squares()
  expect tab.texts(css(".stop")) == ["0", "40,000", "2,500", "0", "1,089"]
  tab.click("Go to the choice at picture 4")
  tab.click("Try 2–4")
  expect tab.texts(css(".leader")) == ["3–4"] and tab.texts(css(".on-trial")) == ["2–4"]
  expect tab.texts(css(".stop")) == ["0", "40,000", "2,500", "0", "?"]
  expect arcs(tab, "chosen") == ["1–1"] and arcs(tab, "trying") == ["2–4"]
  expect arcs(tab, "kept") == ["1–1", "1–2", "1–3"]
}

test "rows that a pin rules out aren't tried" {
  tab = four_squares()
  tab.click("Break after A")
  tab.click("Keep B with C")
  tab.click("Step back")
  expect tab.texts(css(".stop")) == ["0", "40,000", "–", "42,500", "40,000"]
  expect tab.texts(css("#attempts button")) == ["4", "2–4"]
  expect tab.is_visible("2 rows are ruled out by a pin, or by lack of room.")
}

test "the row on trial is outlined, against a line at the preferred height" {
  set_time_limit(120s)
  tab = open_tab("/")
  tab.set_reduced_motion(true)
  click_times(tab, "Step back", 12)
  (outline, line) = (tab.bounding_box(css(".outline")), tab.bounding_box(css(".preferred")))
  expect (outline.height / line.height * 200.0).round() == 142.0
  expect outline.y == tab.bounding_box(css("#best .tile", text: "11 Cliffs")).y
}
