import codec
import test_tabs { becomes_true, css, open_tab }
import ../driver { add, margins, open_with, tiles, totals }

with test_tabs

test "typed pictures are laid out in their order" {
  tab = open_with("Heron 2:3, 3:2 1.5")
  expect tiles(tab, "best") == ["1 Heron", "2", "3"]
  expect margins(tab, "best") == ["164 px 484"]
  expect tab.value("New pictures' proportions") == ""
}

test "ratios from a spreadsheet are added, and one that's too long is refused for that" {
  tab = open_with("1.333333, 1.618034, 12.3457, Photo 9: 1.77777")
  expect tab.texts(css("#sizes tbody tr > :nth-child(5)")) == ["4:3", "987×610", "1000:81", "16:9"]
  expect tiles(tab, "best").last() == "4 Photo 9:"
  add(tab, "20.00001")
  expect tab.is_visible("“20.00001” has one side more than 20 times the other.")
}

test "a mistake adds nothing, and stays in the field to be mended" {
  tab = open_tab("/")
  add(tab, "3:2, 4:0")
  expect tab.has_text(css("#entry-problem"), "“4:0” isn't a width and a height")
  expect tiles(tab, "best").size == 15 and tab.value("New pictures' proportions") == "3:2, 4:0"
  add(tab, "3:2, 4:3")
  expect tiles(tab, "best").size == 17 and not tab.has_text(css("form"), "isn't a width")
}

test "too many pictures are refused, and the page says how many would fit" {
  tab = open_tab("/")
  add(tab, "3:2 ".repeat(86))
  expect tab.is_visible("A gallery holds 100 pictures. There's room for 85 more.")
  expect tiles(tab, "best").size == 15
}

test "files give their names and proportions, and one that isn't a picture is skipped" {
  three_by_one = codec.from_base64(
    "iVBORw0KGgoAAAANSUhEUgAAAAMAAAABAQAAAAAzmykZAAAACklEQVR4nGNgAAAAAgABSK+kcQAAAABJRU5ErkJggg=="
  ) else panic("it's base 64")
  tab = open_with("")
  expect tab.is_visible("No pictures yet")
  tab.add_file("Low tide.png", "image/png", three_by_one)
  tab.add_file("notes.png", "image/png", "not a picture".bytes)
  tab.drop_files(css(".inputs"), ["notes.png", "Low tide.png"])
  expect becomes_true(5s, () => tiles(tab, "best") == ["1 Low tide"])
  expect margins(tab, "best") == ["200 px 0"]
  expect tab.is_visible("“notes.png” couldn't be read as a picture.")
}

test "the largest gallery is laid out and can be stepped through" {
  set_time_limit(120s)
  tab = open_with("1:1 ".repeat(100))
  expect tiles(tab, "best").size == 100 and totals(tab) == ["1,089", "40,000"]
  tab.click("Step back")
  expect tab.texts(css(".counter")) == ["5150 of 5150"]
}
