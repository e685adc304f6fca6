import json
import test_tabs { BrowserTab, css, open_tab, wait }
import ./driver {
  add, choose, enter, miss_a_save, open_gallery, open_stored, saved_gallery, tiles, totals,
}
import ./rules/gallery { Picture }
import ./rules/shape { Shape }

with test_tabs

fn otter() -> Gallery {
  Gallery { pictures: [Picture { id: 0, name: "Otter", shape: Shape { width: 3, height: 2 } }] }
}

test "a click in a tab that missed another's save doesn't erase that gallery" {
  tab = open_tab("/")
  miss_a_save(tab, otter())
  tab.click("Make Bay the favorite")
  tab.reload()
  expect tiles(tab, "best") == ["1 Otter"]
}

// The ways to change the gallery.
type Control =
  | typed
  | measure
  | slider
  | switch
  | pin
  | favorite
  | rename
  | remove
  | example
  | undo
  | redo

fn work(tab: BrowserTab, control: Control) {
  match control {
    :typed => add(tab, "Heron 2:3")
    :measure => enter(tab, "Page width", "700")
    :slider => tab.type("Row height slider", "300")
    :switch => tab.click("Stretch the last row")
    :pin => tab.click("Keep Boats with Keeper")
    :favorite => tab.click("Make Bay the favorite")
    :rename => {
      tab.click("Edit list")
      enter(tab, "Name of Bay", "Cove")
      tab.click("Done")
    }
    :remove => for button in ["Edit list", "Remove Bay", "Done"] { tab.click(button) }
    :example => choose(tab, "Panoramas on a phone")
    :undo => tab.click("Undo")
    :redo => tab.click("Redo")
  }
}

test "a change is saved just when it's made to the newest gallery, which the tab then shows" {
  set_time_limit(120s)
  for control in Control.all {
    for has_missed in [false, true] {
      tab = open_tab("/", browser: "{control.name}-{has_missed}")
      for button in ["Break after Stairs", "Break after Nets", "Undo"] { tab.click(button) }
      before = saved_gallery(tab)
      if has_missed { miss_a_save(tab, otter()) }
      work(tab, control)
      if has_missed {
        expect saved_gallery(tab) == otter() and tiles(tab, "best") == ["1 Otter"]
        expect tab.is_disabled("Undo") and tab.is_disabled("Redo")
      } else {
        expect saved_gallery(tab) != before
          and saved_gallery(tab).pictures.size == tiles(tab, "best").size
      }

      tab.close()
    }
  }
}

test "pictures that were typed for an older gallery stay in the field, to be added again" {
  tab = open_tab("/")
  miss_a_save(tab, otter())
  add(tab, "Heron 2:3")
  expect tab.is_visible("Another tab had changed the gallery. This is how it is now.")
  tab.click("Add")
  expect tiles(tab, "best") == ["1 Otter", "2 Heron"]
}

test "changes that couldn't be saved aren't taken for another tab's" {
  tab = open_tab("/")
  tab.click("Break after Stairs")
  tab.set_storage_full(true)
  for button in ["Break after Bay", "Break after Nets", "Break after Mast", "Undo"] {
    tab.click(button)
  }

  expect tab.count(css("#best .pin")) == 3
  tab.set_storage_full(false)
  tab.click("Redo")
  tab.reload()
  expect tab.count(css("#best .pin")) == 4
}

// Opens the page on a gallery that was saved by hand. Its pictures have these ids, and are called
// P1, P2 and so on.
fn open_with_ids(ids: [Int]) -> BrowserTab {
  pictures =
    List.filled_by(ids.size, i => Picture { ..otter().pictures[0], id: ids[i], name: "P{i + 1}" })
  open_gallery(Gallery { pictures })
}

fn remove(tab: BrowserTab, place: Int) {
  tab.click("Edit list")
  tab.click(css("dialog li:nth-of-type({place}) .fields button"))
  tab.click("Done")
}

test "of two saved pictures that share an id, just the one that she chose is removed" {
  tab = open_with_ids([4, 4, 5])
  remove(tab, 2)
  expect tiles(tab, "best") == ["1 P1", "2 P3"]
}

test "pictures can be added to a saved gallery that has the largest id" {
  tab = open_with_ids([Int.max_value()])
  add(tab, "Heron 2:3")
  expect tiles(tab, "best") == ["1 P1", "2 Heron"]
}

test "whichever saved ids repeat, an edit changes just the picture that it's about" {
  (a, b, c) = (Int.max_value(), 0, Int.min_value())
  tab = open_with_ids(each([a, a, a], [a, a, b], [a, b, a], [b, a, a], [a, b, c]))
  add(tab, "Heron 2:3")
  remove(tab, 2)
  expect tiles(tab, "best") == ["1 P1", "2 P3", "3 Heron"]
}

const notice = "Your saved gallery couldn't be read, so this is an example."

test "she's told that her saved gallery is unreadable, until she changes the example" {
  tab = open_stored("gallery", `{oops`)
  expect tab.is_visible(notice) and totals(tab)[0] == "879"
  for key in ["shift+left", "left", "right", "r"] { tab.press(key) }
  wait(1m)
  expect tab.is_visible(notice)
  tab.click("Make Bay the favorite")
  expect not tab.is_visible(notice) and tab.stored(:local, "gallery.unread") == `{oops`
  tab.reload()
  expect not tab.is_visible(notice)
  expect not open_tab("/", browser: "first visit").is_visible(notice)
}

test "whatever is saved, the page shows either her gallery or that it's unreadable" {
  set_time_limit(120s)
  good = json.encode(otter())
  texts: List<Text> = [good, good.first_bytes(40), good.replace("1000", "100"), "", "null", "[]"]
  text = texts[each(0..texts.size)]
  opened = open_stored("gallery", text)
  already_open = open_tab("/", browser: "another")
  already_open.store(:local, "gallery", text)
  for tab in [opened, already_open] {
    expect (tiles(tab, "best") == ["1 Otter"]) == (text == good)
    expect tab.is_visible(notice) == (text != good)
  }
}

test "dismissing the notice leaves the unreadable text to be copied aside at her first change" {
  tab = open_stored("gallery", `{oops`)
  tab.click("Dismiss")
  expect not tab.is_visible(notice) and tab.stored(:local, "gallery") == `{oops`
  tab.click("Make Bay the favorite")
  expect tab.stored(:local, "gallery.unread") == `{oops`
}

test "a tab that still has her gallery doesn't call it an example when the text turns unreadable" {
  tab = open_gallery(otter())
  tab.store(:local, "gallery", `{oops`)
  expect tiles(tab, "best") == ["1 Otter"] and not tab.is_visible(notice)
}

test "a change ends the notice of an unreadable gallery, even if it's undone or can't be saved" {
  tab = open_stored("gallery", `{oops`)
  tab.set_storage_full(each(false, true))
  for button in ["Make Bay the favorite", "Undo"] {
    tab.click(button)
    expect not tab.is_visible(notice)
  }
}

test "the gallery is saved, and Undo can't erase another tab's work" {
  (first, second) = (open_tab("/"), open_tab("/"))
  enter(first, "Gap", "20")
  enter(second, "Row height", "300")
  expect first.value("Row height") == "300" and first.is_disabled("Undo")
  second.reload()
  expect second.value("Gap") == "20" and second.value("Row height") == "300"
}

test "the page still works if nothing can be saved" {
  tab = open_tab("/")
  tab.set_storage_full(true)
  tab.click("Stretch the last row")
  expect totals(tab) == ["90", "90"]
}

test "a saved gallery that can't be read gives way to the example" {
  tab = open_tab("/")
  tab.store(:local, "gallery", `{"width": 3}`)
  tab.reload()
  expect tab.count(css("#best .tile")) == 15
}

test "choosing several favorites in a row is one step of Undo" {
  tab = open_tab("/")
  for name in ["Bay", "Shell", "Dusk"] { tab.click("Make {name} the favorite") }
  expect tab.is_visible("★ Why is Dusk this size?")
  tab.click("Undo")
  expect tab.is_visible("★ Why is Puffin this size?") and tab.is_disabled("Undo")
}
