import test_tabs { css, open_tab }
import ../driver {
  arcs, caption, cells, choose, enter, open_coast, open_gallery, open_with, saved_gallery, totals,
}
import ../rules/gallery { Pin }
import ../rules/helpers { drawn_gallery }

with test_tabs

test "the panel says why the puffin came out small" {
  tab = open_tab("/")
  expect tab.texts(css("#size, #reason")) == [
    "It's 253 × 168 px, in a row that's 1.19× too short. Filling as you go makes it 307 × 205.",
    "Just before picture 15 it was 205 px tall, in the row 1–3. Keeping that row would add 352 "
      + "to the total. Step back to that choice",
  ]
}

test "among seven squares, keeping the earlier row would only tie" {
  tab = open_tab("/")
  choose(tab, "Seven squares, the smallest case")
  expect tab.has_text(
    css("#reason"),
    "Just before picture 7 it was 200 px tall, in the row 1–3. Keeping that row would only tie.",
  )
  expect tab.texts(css("#offers li"))[0] == "Break after Picture 3 200 px score +0"
}

test "the chart has the favorite's height at each picture, and each bar leads to its step" {
  tab = open_with("A 1:1 B 1:1 C 1:1 D 1:1")
  tab.click("Make B the favorite")
  expect tab.texts(css(".bars button")) == ["2", "3", "4"] and tab.texts(css(".final")) == ["4"]
  bars = ["300 px tall at picture 2", "200 px tall at picture 3", "150 px tall at picture 4"]
  for (bar, percent) in [(bars[0], 150), (bars[1], 100), (bars[2], 75)] {
    expect (tab.attribute(bar, "style") else "").contains("--percent: {percent}")
  }

  tab.click(bars[1])
  expect caption(tab).starts_with("Keep the route that ends with pictures 1–3.")
}

test "stepping back shows the favorite's height on each route that was tried" {
  tab = open_tab("/")
  tab.click("Step back to that choice")
  expect cells(tab, "attempts", 6)[3..5]
    == ["12–15 | 225 | 169 | 710 | 879 | 168", "11–15 | 142 | 1,681 | 54 | 1,735 | 205"]
}

test "an offer does what it says, and Undo takes it back" {
  tab = open_tab("/")
  expect tab.texts(css("#offers li"))[0] == "Break after Puffin 205 px score +352"
  tab.click(css("#offers li:first-child button"))
  expect totals(tab)[0] == "1,231" and arcs(tab, "chosen")[0] == "1–3"
  expect tab.has_text(css("#size"), "It's 307 × 205 px")
  tab.click("Undo")
  expect tab.has_text(css("#size"), "It's 253 × 168 px")
}

test "any picture can be the favorite, until it's removed" {
  tab = open_with("A 1:1 B 2:1 C 3:1")
  expect tab.is_visible("★ Have a favorite?")
  tab.click(css("#greedy .tile", text: "3 C"))
  expect tab.is_visible("★ Why is C this size?") and tab.texts(css(".favorite")) == ["3 C", "3 C"]
  expect tab.has_text(css("#reason"), "chosen at picture 3, and nothing has changed it since")
  expect tab.is_visible("No single pin near it would do that.")
  for button in ["Edit list", "Remove C", "Done"] { tab.click(button) }
  expect tab.is_visible("★ Have a favorite?")
}

test "if her own pin made it small, the offer is to remove that" {
  tab = open_with("A 1:1 B 1:1 C 1:1 D 1:1 E 1:1 F 1:1")
  for button in ["Keep C with D", "Make A the favorite"] { tab.click(button) }
  expect tab.texts(css("#offers li"))[0] == "Remove the pin after C 200 px score −3,589"
}

test "the panel says what the favorite's least height adds, or that it costs nothing" {
  tab = open_tab("/")
  for (pixels, said) in [
    ("168", "It costs nothing."), ("169", "It adds 352 to the total."),
    ("205", "It adds 352 to the total."), ("206", "It adds 2,283 to the total."), ("", ""),
  ] {
    enter(tab, "Least height", pixels)
    expect tab.texts(css("#least-cost")).join("") == said
  }
}

test "the offers honor another picture's least height, and each one's cost keeps the other" {
  tab = open_coast([("Pier", 240)])
  expect totals(tab)[0] == "4,771"
    and tab.texts(css("#offers li"))[..2]
      == ["Break after Puffin 205 px score +352", "Break after Bay 257 px score +3,956"]
  enter(tab, "Least height", "200")
  expect arcs(tab, "chosen") == ["1–3", "4–8", "9–10", "11–15"]
  expect totals(tab) == ["5,123", "54,202"] and tab.is_visible("It adds 352 to the total.")
  tab.click("Make Pier the favorite")
  expect tab.is_visible("It adds 3,892 to the total.")
}

test "an offer says if it replaces a pin of hers, and that can be read on a phone" {
  tab = open_tab("/")
  tab.resize(360, 740)
  choose(tab, "A wedding, with pins")
  expect tab.texts(css("#offers button")) == [
    "Break after Ada 219 px score +316 Replaces your pin that keeps Ada with Sam",
    "Break after Sam 259 px score +1,821",
    "Break after Vows 431 px score +16,588",
  ]
  expect not tab.overflows_horizontally(css("html, #offers button, #offers span"))
  tab.click("Make Toast the favorite")
  expect tab.texts(css("#offers button"))[0]
    == "Keep Confetti with Tables 219 px score +1,006 Replaces your break after Confetti"
  expect not tab.overflows_horizontally(css("html, #offers button, #offers span"))
}

// The ways in which a button could tell her that she's about to lose this pin.
fn warnings(pin: Pin, number: Int) -> List<Text> {
  replaced = match pin {
    :free => return []
    :apart => "Replaces your break after Picture {number}"
    :together => "Replaces your pin that keeps Picture {number} with Picture {number + 1}"
  }

  [replaced, "Remove the pin after Picture {number}"]
}

test "an offer names each pin that it takes away, and no other" {
  set_time_limit(180s)
  var gallery = drawn_gallery(:cameras, each(0..4), 8)
  for index in 0..gallery.pictures.size - 1 {
    gallery.pictures[index].pin = [Pin.together, :free, :apart][index % 3]
  }

  tab = open_gallery(gallery)
  for favorite in 1..=gallery.pictures.size {
    tab.click("Make Picture {favorite} the favorite")
    for place, said in tab.texts(css("#offers button")) {
      tab.click(css("#offers li:nth-child({place + 1}) button"))
      after = saved_gallery(tab)
      for index, picture in gallery.pictures {
        is_lost = picture.pin != :free and after.pictures[index].pin != picture.pin
        expect warnings(picture.pin, index + 1).count(it => said.contains(it)) == Int(is_lost)
      }

      tab.click("Undo")
    }
  }
}
