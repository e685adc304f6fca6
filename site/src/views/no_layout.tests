import test_tabs { BrowserTab, css, open_tab }
import ../driver { enter, margins, open_coast, open_gallery, open_with, saved_gallery, totals }
import ../rules/gallery { Gallery }
import ../rules/helpers { gallery_of }

with test_tabs

fn reason(tab: BrowserTab) -> List<Text> { tab.texts(css("#no-layout :is(h2, p)")) }

test "each picture that can't reach its least height is named in turn, and a button lowers it" {
  tab = open_coast([("Bay", 500), ("Puffin", 700)])
  expect totals(tab) == []
    and reason(tab) == [
      "Bay can't reach its least height",
      "Even in a row to itself, the most it can get is 400 px.",
    ]
  tab.click("Lower it to 400 px")
  expect totals(tab) == []
    and reason(tab) == [
      "Puffin can't reach its least height",
      "Even in a row to itself, the most it can get is 667 px.",
    ]
  tab.click("Lower it to 667 px")
  expect totals(tab)[0] == "341,603" and reason(tab) == []
  tab.click("Undo")
  expect tab.is_visible("Lower it to 667 px")
}

test "a double click lowers only the least height that the page had named" {
  tab = open_coast([("Bay", 500), ("Puffin", 700)])
  tab.double_click("Lower it to 400 px")
  expect tab.is_visible("Puffin can't reach its least height")
}

test "the pictures that it's kept with are named, and unlinking them lowers nothing" {
  tab = open_coast([("Puffin", 300)])
  expect totals(tab)[0] == "12,920"
  tab.click("Keep Bay with Puffin")
  expect totals(tab) == []
    and reason(tab)
      == ["Puffin can't reach its least height", "Kept with Bay, the most it can get is 248 px."]
  tab.click("Keep Puffin with Shell")
  expect reason(tab)[1] == "Kept with Bay and Shell, the most it can get is 197 px."
  for pin in ["Keep Bay with Puffin", "Keep Puffin with Shell"] { tab.click(pin) }
  expect totals(tab)[0] == "12,920"
  expect saved_gallery(tab).pictures[2].least_height == 300
}

test "a kept pair in a last row that isn't stretched can get no more than fills the width" {
  tab = open_tab("/")
  for button in ["Keep Tower with Dusk", "Stretch the last row", "Make Dusk the favorite"] {
    tab.click(button)
  }

  enter(tab, "Least height", "500")
  expect reason(tab)[1] == "Kept with Tower, the most it can get is 458 px."
  tab.click("Lower it to 458 px")
  expect totals(tab) == ["16,731", "16,731"]
}

test "a page that's narrowed lowers nothing, and pictures that don't fit are reported first" {
  tab = open_coast([("Puffin", 200)])
  enter(tab, "Page width", "200")
  expect tab.is_visible("Lower it to 133 px")
  enter(tab, "Gap", "100")
  for pin in ["Keep Mast with Tower", "Keep Tower with Dusk"] { tab.click(pin) }
  expect reason(tab)[0] == "Pictures 13–15 won't fit in one row"
  tab.click("Clear 2 pins")
  enter(tab, "Gap", "8")
  enter(tab, "Page width", "1000")
  expect totals(tab) == ["1,231", "16,731"]
}

test "a hundred pictures with long names are all named, and fit a phone" {
  set_time_limit(120s)
  var gallery = Gallery { ..gallery_of(List.filled(100, (1, 1))), width: 8000 }
  for edit picture in gallery.pictures {
    picture.name = "PXL_20260501_183000123_MP_ORIGINAL_edited_final_export_{picture.id + 1}"
    picture.least_height = 8000
    if picture.id < 99 { picture.pin = :together }
  }

  tab = open_gallery(gallery)
  tab.resize(360, 740)
  expect reason(tab)[0].ends_with("_1 can't reach its least height")
  expect reason(tab)[1].split_text("PXL").list().size == 100
  expect reason(tab)[1].ends_with("_100, the most it can get is 80 px.")
  expect not tab.overflows_horizontally(css("html, #no-layout"))
}

test "pictures that can't fit together are named, and can be unlinked" {
  tab = open_with("A 1:1 B 1:1 C 1:1 D 1:1")
  enter(tab, "Page width", "200")
  enter(tab, "Gap", "100")
  for pin in ["Keep B with C", "Keep C with D"] { tab.click(pin) }
  expect tab.is_visible("Pictures 2–4 won't fit in one row") and totals(tab) == []
  tab.click("Keep B with C")
  expect margins(tab, "best") == ["200 px 0", "200 px 0", "50 px 90,000"]
}
