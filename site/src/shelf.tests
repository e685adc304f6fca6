import json
import test_tabs { BrowserTab, css, open_tab, wait }
import ./driver {
  add, choose, choose_earlier, earlier_galleries, enter, margins, open_gallery, open_stored,
  saved_gallery, set_aside_squares, tiles, totals,
}
import ./examples { Example }
import ./rules/helpers { drawn_gallery, gallery_of }

with test_tabs

const coast = "A day on the coast"
const hers = "3 pictures, from Heron"

const where_it_is =
  "Your gallery was set aside. It's in “Start from…”, under “Your earlier galleries”."

const not_stored = "The browser couldn't store your gallery, so only Undo can bring it back."

fn squares(names: Str) -> List<Text> { names.words().list().map(name => "1 picture, from {name}") }

fn open_hers() -> BrowserTab {
  tab = open_tab("/")
  choose(tab, "An empty gallery")
  add(tab, "Heron 3:2, Otter 2:3, Fox 1:1")
  enter(tab, "Page width", "800")
  for button in ["Keep Heron with Otter", "Make Otter the favorite"] { tab.click(button) }
  tab
}

test "her gallery comes back after an example and a reload" {
  tab = open_hers()
  as_it_was = saved_gallery(tab)
  expect earlier_galleries(tab) == [] and not tab.is_visible(where_it_is)
  choose(tab, coast)
  expect tab.is_visible(where_it_is)
  tab.reload()
  expect totals(tab)[0] == "879" and earlier_galleries(tab) == [hers]
  choose(tab, hers)
  expect tiles(tab, "best").size == 3 and tab.value("Page width") == "800"
  expect margins(tab, "best") == ["248 px 576"] and totals(tab)[0] == "576"
  expect tab.count(css("#best .pin")) == 1 and tab.has_text(css("aside h2"), "Otter")
  expect saved_gallery(tab) == as_it_was
  tab.click("Undo")
  expect totals(tab)[0] == "879" and tab.is_disabled("Undo") and earlier_galleries(tab) == [hers]
}

test "whatever replaces a gallery of her own, it comes back exactly as it was after a reload" {
  set_time_limit(120s)
  ways = Example.all.map(example => Text(example.title)) + ["An empty gallery", "Remove all"]
  way = each(0..ways.size)
  drawn = Gallery { ..drawn_gallery(:cameras, way, 12), favorite: way }
  tab = open_gallery(drawn)
  tab.click(if ways[way] == "Remove all" { "Edit list" } else { "Start from…" })
  tab.click(ways[way])
  expect tab.is_visible(where_it_is)
  tab.reload()
  expect saved_gallery(tab) != drawn
  choose(tab, "{drawn.pictures.size} pictures")
  expect saved_gallery(tab) == drawn
}

test "examples aren't set aside, however they're pinned, until she changes their pictures" {
  set_time_limit(120s)
  tab = open_hers()
  choose(tab, coast)
  tab.click("Break after Puffin")
  enter(tab, "Page width", "900")
  for example in Example.all[1..] { choose(tab, example.title) }
  for item in ["An empty gallery", coast] { choose(tab, item) }
  expect earlier_galleries(tab) == [hers]
  add(tab, "Kite 1:1")
  choose(tab, hers)
  expect earlier_galleries(tab) == ["16 pictures, from Stairs", hers]
}

test "the last five are listed, and one that's set aside again moves to the top" {
  set_time_limit(120s)
  tab = open_tab("/")
  set_aside_squares(tab, "A B C D E F")
  expect earlier_galleries(tab) == squares("F E D C B")
  for _ in 0..2 { choose(tab, "1 picture, from C") }
  expect earlier_galleries(tab) == squares("F E D C B")
  choose(tab, coast)
  expect earlier_galleries(tab) == squares("C F E D B")
  choose(tab, "1 picture, from C")
  enter(tab, "Gap", "20")
  choose(tab, coast)
  expect earlier_galleries(tab) == squares("C C F E D")
  for place, gap in ["20", "8"] {
    choose_earlier(tab, place + 1)
    expect tab.value("Gap") == gap
  }
}

test "the fifth opens even if the gallery that it replaces pushes it off the list" {
  set_time_limit(120s)
  tab = open_tab("/")
  set_aside_squares(tab, "A B C D E")
  add(tab, "F 1:1")
  choose(tab, "1 picture, from A")
  expect tiles(tab, "best") == ["1 A"] and earlier_galleries(tab) == squares("F E D C B")
  choose(tab, coast)
  expect earlier_galleries(tab) == squares("A F E D C")
}

test "Undo and Redo never change the list" {
  tab = open_tab("/")
  set_aside_squares(tab, "A B")
  add(tab, "C 1:1")
  for button in ["Undo", "Redo"] {
    for _ in 0..6 {
      tab.click(button)
      expect earlier_galleries(tab) == squares("B A")
    }
  }
}

test "tabs share the list" {
  first = open_hers()
  second = open_tab("/")
  choose(first, coast)
  expect earlier_galleries(second) == [hers]
  set_aside_squares(second, "A")
  expect earlier_galleries(first) == ["1 picture, from A", hers]
}

test "a replacement that isn't made sets nothing aside" {
  tab = open_hers()
  seal = `{"pictures":[{"id":0,"name":"Seal","shape":{"width":3,"height":2}}]}`
  tab.store(:local, "gallery", seal, is_heard: false)
  for button in each(["Start from…", coast], ["Edit list", "Remove all"]) { tab.click(button) }
  expect tab.is_visible("Another tab had changed the gallery. This is how it is now.")
  expect not tab.is_visible(where_it_is)
  tab.press("escape")
  expect tiles(tab, "best") == ["1 Seal"] and earlier_galleries(tab) == []
}

test "a tab that missed a change to the list adds to the newer list" {
  tab = open_hers()
  for item in [coast, hers] { choose(tab, item) }
  tab.store(:local, "earlier", "[{json.encode(gallery_of([(1, 1)]))}]", is_heard: false)
  choose(tab, coast)
  expect earlier_galleries(tab) == [hers, "1 picture"]
}

test "with storage full, she's warned that only Undo can bring hers back, and it does" {
  tab = open_hers()
  tab.set_storage_full(true)
  choose(tab, coast)
  wait(1m)
  expect tab.is_visible(not_stored) and totals(tab)[0] == "879" and earlier_galleries(tab) == []
  tab.click("Undo")
  expect totals(tab)[0] == "576"
  tab.set_storage_full(false)
  choose(tab, coast)
  tab.reload()
  expect earlier_galleries(tab) == [hers]
}

test "with storage full, there's no warning for a gallery that's already first in the list" {
  tab = open_tab("/")
  set_aside_squares(tab, "A B")
  tab.set_storage_full(true)
  for item in squares("B A") { choose(tab, item) }
  expect not tab.is_visible(not_stored)
  choose(tab, coast)
  expect tab.is_visible(not_stored) and earlier_galleries(tab) == squares("B A")
}

test "a list that can't be read is copied aside, and a new one is begun" {
  tab = open_stored("earlier", "[oops")
  expect earlier_galleries(tab) == []
  set_aside_squares(tab, "A B")
  expect earlier_galleries(tab) == squares("B A")
    and tab.stored(:local, "earlier.unread") == "[oops"
}

test "a listed gallery opens even if its ids were repeated by hand" {
  var twins = gallery_of([(1, 1), (2, 1)])
  twins.pictures[1].id = 0
  tab = open_stored("earlier", "[{json.encode(twins)}]")
  choose(tab, "2 pictures")
  expect tiles(tab, "best") == ["1", "2"]
}
