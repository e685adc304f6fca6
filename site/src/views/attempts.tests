import test_tabs { BrowserTab, css, open_tab, wait }
import ../driver {
  arcs, cells, choose, click_times, go_to_choice, open_coast, open_gallery, open_with,
}
import ../rules/gallery { Gallery }
import ../rules/helpers { gallery_of }

with test_tabs

fn four_squares() -> BrowserTab { open_with("A 1:1 B 1:1 C 1:1 D 1:1") }

test "the table lists each row that ends at a picture, and marks the one that's kept" {
  tab = four_squares()
  go_to_choice(tab, 4)
  expect tab.is_visible("Rows that end at D")
  expect cells(tab, "attempts", 5) == [
    "4 | 600 | 40,000 | 0 | 40,000",
    "3–4 | 300 | 2,500 | 2,500 | 5,000",
    "2–4 | 200 | 0 | 40,000 | 40,000",
    "1–4 | 150 | 1,089 | 0 | 1,089",
  ]
  expect tab.texts(css(".leader")) == ["1–4"] and tab.count(css(".on-trial")) == 0
}

test "choosing a row goes back to when it was tried, and the map shows only what was known" {
  tab = four_squares()
  expect tab.texts(css(".stop")) == ["0", "40,000", "2,500", "0", "1,089"]
  go_to_choice(tab, 4)
  tab.click("Try 2–4")
  expect tab.texts(css(".leader")) == ["3–4"] and tab.texts(css(".on-trial")) == ["2–4"]
  expect tab.texts(css(".stop")) == ["0", "40,000", "2,500", "0", "?"]
  expect arcs(tab, "chosen") == ["1–1"] and arcs(tab, "trying") == ["2–4"]
  expect arcs(tab, "kept") == ["1–1", "1–2", "1–3"]
}

test "rows that a pin rules out aren't tried" {
  tab = four_squares()
  tab.click("Break after A")
  tab.click("Keep B with C")
  tab.click("Step back")
  expect tab.texts(css(".stop")) == ["0", "40,000", "–", "42,500", "40,000"]
  expect tab.texts(css("#attempts button")) == ["4", "2–4"]
  expect tab.is_visible("2 rows are ruled out by a pin, or by lack of room.")
}

test "rows that a least height rules out aren't tried, and are counted apart from a pin's" {
  tab = open_coast([("Puffin", 200)])
  go_to_choice(tab, 4)
  expect tab.texts(css("#attempts button")) == ["4", "3–4"] and tab.texts(css(".leader")) == ["3–4"]
  expect tab.texts(css("#attempts tr:has(.leader) b")) == ["12,402"]
  notes = css("aside > p.muted")
  expect tab.texts(notes) == ["2 rows are ruled out by a least height."]

  // The row 1–4 would run over the break, and 2–4 would start inside the pair.
  for pin in ["Break after Stairs", "Keep Stairs with Bay"] {
    tab.click(pin)
    expect tab.texts(notes) == [
      "1 row is ruled out by a pin, or by lack of room.",
      "1 row is ruled out by a least height.",
    ]
  }
}

test "the row on trial is outlined, against a line at the preferred height" {
  set_time_limit(120s)
  tab = open_tab("/")
  tab.set_reduced_motion(true)
  click_times(tab, "Step back", 12)
  (outline, line) = (tab.bounding_box(css(".outline")), tab.bounding_box(css(".preferred")))
  expect (outline.height / line.height * 200.0).round() == 142.0
  expect outline.y == tab.bounding_box(css("#best .tile", text: "11 Cliffs")).y
}

// Whether the row with this mark is wholly in the table's box, and clear of its heading.
fn is_in_view(tab: BrowserTab, mark: Str) -> Bool {
  wait(100ms)
  (box, head) = (tab.bounding_box(css("#attempts")), tab.bounding_boxes(css("#attempts th"))[0])
  [line] = tab.bounding_boxes(css("#attempts tr:has(.{mark})")) else return false
  line.y >= head.y + head.height - 1.0 and line.y + line.height <= box.y + box.height + 1.0
}

test "a long table keeps the row on trial in view, or the one that's kept, and the page is still" {
  set_time_limit(120s)
  tab = open_tab("/")
  (width, height) = each((1280, 800), (1100, 720), (390, 740))
  tab.resize(width, height)
  choose(tab, "Forty from a road trip")
  top = tab.bounding_box(css("h1")).y
  for key in ["left", "left"] { tab.press(key) }
  expect is_in_view(tab, "on-trial") and tab.texts(css(".on-trial")) == ["1–40"]
  box = tab.bounding_box(css("#attempts"))
  if width > 1000 { expect box.y + box.height <= F64(height) }

  for (key, mark) in [
    ("left", "on-trial"), ("right", "on-trial"), ("right", "leader"), ("shift+left", "leader"),
    ("left", "on-trial"), ("right", "leader"), ("right", "on-trial"),
  ] {
    tab.press(key)
    expect is_in_view(tab, mark) and tab.bounding_box(css("h1")).y == top
  }
}

test "a row that's kept is in view even if it's far down a table of a hundred" {
  set_time_limit(120s)
  gallery = Gallery { ..gallery_of(List.filled(100, (1, 1))), width: 2000, row_height: 40 }
  tab = open_gallery(gallery)
  tab.press("left")
  expect is_in_view(tab, "leader") and tab.texts(css(".leader")) == ["51–100"]
  tab.press("left")
  expect is_in_view(tab, "on-trial") and tab.texts(css(".on-trial")) == ["1–100"]
}
