import json
import test_tabs { BrowserTab, css, open_blank_tab, open_tab }
import ../driver { add, choose, enter, margins, tiles, totals }
import ../rules/helpers { drawn_gallery }

with test_tabs

const coast = "A day on the coast"
const hers = "3 pictures, from Heron"

fn open_hers() -> BrowserTab {
  tab = open_tab("/")
  choose(tab, "An empty gallery")
  add(tab, "Heron 3:2, Otter 2:3, Fox 1:1")
  enter(tab, "Page width", "800")
  for button in ["Keep Heron with Otter", "Make Otter the favorite"] { tab.click(button) }
  tab
}

test "her gallery comes back after an example and a reload" {
  tab = open_hers()
  as_it_was = tab.stored(:local, "gallery")
  choose(tab, coast)
  tab.reload()
  expect totals(tab)[0] == "879"
  choose(tab, hers)
  expect tiles(tab, "best").size == 3 and tab.value("Page width") == "800"
  expect margins(tab, "best") == ["248 px 576"] and totals(tab)[0] == "576"
  expect tab.count(css("#best .pin")) == 1 and tab.has_text(css("aside h2"), "Otter")
  expect tab.stored(:local, "gallery") == as_it_was
}

test "whatever replaces a gallery of her own, it comes back exactly as it was after a reload" {
  set_time_limit(120s)
  ways = Example.all.map(example => Text(example.title)) + ["An empty gallery", "Remove all"]
  way = each(0..ways.size)
  drawn = Gallery { ..drawn_gallery(:cameras, way, 12), favorite: way }
  tab = open_blank_tab()
  tab.store(:local, "gallery", json.encode(drawn))
  tab.visit("/")
  tab.click(if ways[way] == "Remove all" { "Edit list" } else { "Start from…" })
  tab.click(ways[way])
  tab.reload()
  expect tab.stored(:local, "gallery") != json.encode(drawn)
  choose(tab, "{drawn.pictures.size} pictures")
  expect tab.stored(:local, "gallery") == json.encode(drawn)
}
