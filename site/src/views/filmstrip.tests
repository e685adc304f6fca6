import random
import test_tabs { BrowserTab, becomes_true, css, open_tab, role, wait }
import ../driver {
  arcs, choice_at, choose, go_to_choice, margins, open_coast, open_gallery, open_with, tiles,
  totals,
}
import ../rules/helpers { drawn_gallery }
import ../rules/replay { Replay }

with test_tabs

test "each row of each layout is an arc" {
  tab = open_tab("/")
  expect arcs(tab, "chosen") == ["1–4", "5–8", "9–11", "12–15"]
  expect arcs(tab, "greedy") == ["1–3", "4–7", "8–10", "11–13", "14–15"]
}

test "a break and a pair change both layouts, and a second click frees them" {
  tab = open_with("A 1:1 B 1:1 C 1:1 D 1:1 E 1:1 F 1:1")
  tab.click("Break after B")
  expect margins(tab, "best") == ["300 px 2,500", "150 px 1,089"]
  expect margins(tab, "greedy") == ["300 px 2,500", "200 px 0", "600 px 40,000"]
  tab.click("Break after B")
  expect totals(tab) == ["0", "0"]
  tab.click("Keep C with D")
  expect arcs(tab, "chosen") == ["1–4", "5–6"]
}

test "a place has one pin at a time, and all can be cleared" {
  tab = open_tab("/")
  for pin in ["Break after Bay", "Keep Bay with Puffin", "Break after Nets"] { tab.click(pin) }
  expect tab.attribute("Break after Bay", "aria-pressed") == "false"
  expect tab.attribute("Keep Bay with Puffin", "aria-pressed") == "true"
  expect tab.count(css("#best .pin")) == 2
  tab.click("Clear 2 pins")
  expect tab.count(css("#best .pin")) == 0
  expect tab.count(css(".pins [aria-pressed=true]")) == 0
}

test "thumbnails have their pictures' shapes, and a pair's mark is where the two meet" {
  tab = open_with("A 2:1 B 1:2")
  tab.click("Keep A with B")
  expect tab.bounding_boxes(css(".picture-button .thumbnail")).map(box => box.width / box.height)
    == [2.0, 0.5]
  seam = tab.bounding_box(css("#best .tile", text: "2 B"))
  mark = tab.bounding_box(css("#best .pin"))
  expect mark.x < seam.x < mark.x + mark.width and seam.y < mark.y < seam.y + seam.height
}

test "the keyboard can find a picture's size partway through the search" {
  tab = open_with("A 3:2 B 1:1 C 1:2")
  go_to_choice(tab, 2)
  tab.focus(choice_at(3))
  tab.press("tab")
  wait(1s)
  expect tab.texts(role(:tooltip)) == ["A, 3:2. It's 360 × 240 px, or 300 × 200 filling as you go."]
}

fn tip(tab: BrowserTab, target: Str) -> Text { tab.attribute(target, "data-tip") else "" }

test "at every step, the filmstrip has each size that hovering over a tile gives" {
  set_time_limit(120s)
  tab = open_with("A 3:2 B 1:1 C 1:2 D 2:1")
  loop {
    for index, name in ["A", "B", "C", "D"] {
      told = tip(tab, "Make {name} the favorite")
      if index >= tiles(tab, "best").size {
        expect not told.contains("px")
        continue
      }

      sizes = ["best", "greedy"].map(side => {
        tip(tab, css("#{side} .tile", text: "{index + 1} {name}"))
          .replace("{name}, ", "")
          .replace(" px", "")
      })

      expect told.ends_with("It's {sizes[0]} px, or {sizes[1]} filling as you go.")
    }

    if tab.is_disabled("Step back") { break }
    tab.click("Step back")
  }
}

test "a least height shows in the filmstrip, and marks its tiles in both layouts" {
  tab = open_coast([("Puffin", 200), ("Pier", 240)])
  expect tab.texts(css(".picture-button:has(.at-least)")) == ["≥ 200 3 Puffin", "≥ 240 10 Pier"]
  expect tab.texts(css(".tile.has-least")) == ["3 Puffin", "10 Pier", "3 Puffin", "10 Pier"]
  expect tip(tab, css("#best .favorite")) == "Puffin, 307 × 205 px, least height 200 px"
  expect tip(tab, "Make Pier the favorite").starts_with("Pier, 16:9, least height 240 px. It's")
}

// Whether this picture, counting from 1, and its total are wholly within the strip.
fn shows(tab: BrowserTab, picture: Int) -> Bool {
  strip = tab.bounding_box(css("#filmstrip"))
  tab.bounding_boxes(css(".pictures li:nth-child({picture}), button.stop:nth-of-type({picture})"))
      .map(box => strip.x <= box.x and box.x + box.width <= strip.x + strip.width)
    == [true, true]
}

test "the strip follows the road trip's search, forward and then back" {
  set_time_limit(180s)
  tab = open_tab("/")
  tab.resize(each(390, 1280, 1600, 1920, 2560), 900)
  choose(tab, "Forty from a road trip")
  go_to_choice(tab, 1)
  for picture in 2..=40 {
    tab.press("shift+right")
    expect becomes_true(1s, () => shows(tab, picture))
    if picture == 28 { expect tab.texts(css(".stop[aria-current=true]")) == ["274"] }
  }

  for picture in reverse 1..40 {
    tab.press("shift+left")
    expect becomes_true(1s, () => shows(tab, picture))
  }
}

type Move = jump | next_step | scroll_and_step | resize

test "in any window, the strip shows the search's picture as soon as anything has moved it" {
  set_time_limit(180s)
  seed = each(0..3)
  gallery = drawn_gallery(:cameras, seed, [12, 30, 50][seed])
  steps = Replay(gallery).steps
  tab = open_gallery(gallery)
  var rng = random.new(seed), position = 0
  for move in Move.all.repeat(6) {
    match move {
      :jump => {
        position = rng.below(steps.size - 2)
        tab.type("Step", "{position}")
      }
      :next_step | :scroll_and_step => {
        if move == :scroll_and_step {
          tab.scroll_by(css("#filmstrip"), F64(rng.below(8000) - 4000), 0.0)
        }

        position += 1
        tab.press("right")
      }
      :resize => tab.resize(240 + rng.below([300, 3600][rng.below(2)]), 1000)
    }

    wait(50ms)
    expect shows(tab, steps[position].end) and tab.bounding_box(css("html")).y == 0.0
  }
}
