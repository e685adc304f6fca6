import test_tabs { BrowserTab, css, open_tab, role }
import ../driver {
  arcs, choose, choose_earlier, earlier_galleries, enter, margins, open_stored, open_with, totals,
}

with test_tabs

const refusal = "A least height is a whole number from 1 to 8000 px, or blank."

fn set_in_list(tab: BrowserTab, name: Str, text: Str) {
  tab.click("Edit list")
  enter(tab, "Least height of {name}", text)
  tab.click("Done")
}

// Each picture's least height, as the fields under Edit list have it.
fn in_list(tab: BrowserTab) -> List<Text> {
  tab.click("Edit list")
  values = List.filled_by(tab.count(css("dialog .fields")), i => {
    tab.value(css("dialog li:nth-of-type({i + 1}) [inputmode=numeric]"))
  })

  tab.click("Done")
  values
}

test "the favorite's least height changes both layouts just when it has to" {
  set_time_limit(120s)
  tab = open_tab("/")
  enter(tab, "Least height", "168")
  expect totals(tab) == ["879", "16,731"]
  for pixels in ["169", "200", "205"] {
    enter(tab, "Least height", pixels)
    expect arcs(tab, "chosen") == ["1–3", "4–8", "9–11", "12–15"]
    expect margins(tab, "best") == ["205 px 9", "158 px 729", "170 px 324", "225 px 169"]
    expect totals(tab) == ["1,231", "16,731"]
  }

  enter(tab, "Least height", "206")
  for kind in ["chosen", "greedy"] {
    expect arcs(tab, kind) == ["1–2", "3–6", "7–9", "10–11", "12–15"]
  }

  expect totals(tab) == ["3,162", "3,162"] and tab.has_text(css("#size"), "× 211 px")
  enter(tab, "Least height", "")
  expect totals(tab)[0] == "879"
  for (pixels, total) in [("206", "3,162"), ("205", "1,231"), ("200", "1,231")] {
    tab.click("Undo")
    expect tab.value("Least height") == pixels and totals(tab)[0] == total
  }
}

test "anything else is refused with a message, and changes nothing" {
  set_time_limit(120s)
  tab = open_tab("/")
  enter(tab, "Least height", "206")
  expect not tab.is_visible(refusal)
  enter(tab, "Least height", each("0", "8001", "200.5", "big"))
  expect tab.is_visible(refusal) and tab.value("Least height") == "206"
  expect totals(tab)[0] == "3,162"
  tab.click("Undo")
  expect totals(tab)[0] == "879" and tab.is_disabled("Undo")
}

test "it holds at another width" {
  tab = open_tab("/")
  enter(tab, "Least height", "200")
  enter(tab, "Page width", "900")
  expect arcs(tab, "chosen") == ["1–2", "3–5", "6–9", "10–11", "12–15"]
  expect totals(tab) == ["1,948", "2,732"] and tab.has_text(css("#size"), "× 231 px")
}

test "what's half typed goes to its own picture when another is made the favorite" {
  tab = open_tab("/")
  tab.type("Least height", "200")
  tab.click("Make Stairs the favorite")
  expect tab.is_visible("★ Why is Stairs this size?") and tab.value("Least height") == ""
  expect in_list(tab)[..3] == ["", "", "200"]
}

test "a last row that isn't stretched rests at its least height, up to the page's width" {
  set_time_limit(120s)
  tab = open_with("A 1:1 B 1:1 C 1:1 D 1:1")
  for button in ["Stretch the last row", "Make D the favorite"] { tab.click(button) }
  for (pixels, side, total) in [("150", 200, "0"), ("250", 250, "625"), ("600", 600, "40,000")] {
    set_in_list(tab, "D", pixels)
    expect arcs(tab, "chosen") == ["1–3", "4–4"] and totals(tab) == [total, total]
    expect tab.has_text(css("#size"), "It's {side} × {side} px")
  }

  set_in_list(tab, "D", "601")
  expect totals(tab) == [] and tab.has_text(css("#no-layout"), "the most it can get is 600 px.")
}

test "it stays with its picture through every other edit, and a reload" {
  set_time_limit(120s)
  tab = open_tab("/")
  enter(tab, "Least height", "200")
  tab.click("Edit list")
  enter(tab, "Name of Puffin", "Auk")
  enter(tab, "Proportions of Auk", "4:3")
  tab.press_in(role(:button, "Move Auk"), "space")
  for key in ["up", "up", "space"] { tab.press(key) }
  for button in ["Remove Bay", "Done", "Break after Auk", "Clear 1 pin"] { tab.click(button) }
  tab.reload()
  expect in_list(tab) == ["200"] + List.filled(13, Text(""))
  for item in ["A day on the coast", "14 pictures, from Auk"] { choose(tab, item) }
  expect tab.value("Least height") == "200"

  // It tells two of her galleries apart, but doesn't make an example hers.
  enter(tab, "Least height", "210")
  choose(tab, "A day on the coast")
  enter(tab, "Least height", "200")
  choose(tab, "A wedding, with pins")
  for place, pixels in ["210", "200"] {
    expect earlier_galleries(tab) == ["14 pictures, from Auk", "14 pictures, from Auk"]
    choose_earlier(tab, place + 1)
    expect tab.value("Least height") == pixels
  }
}

test "a gallery and a list that were saved before there were least heights open with none" {
  pictures = `[{"id":0,"name":"Seal","shape":{"width":3,"height":2},"pin":"together"},`
    + `{"id":1,"name":"","shape":{"width":1,"height":1},"pin":"free"}]`
  settings = `"width":800,"row_height":200,"gap":8,"fills_last_row":true,"favorite":0`
  saved = "\{\"pictures\":{pictures},{settings}}"
  tab = open_stored("gallery", saved)
  tab.store(:local, "earlier", "[{saved.replace("Seal", "Tern")}]")
  tab.reload()
  expect tab.count(css(".unreadable")) == 0 and margins(tab, "best") == ["317 px 3,481"]
  expect in_list(tab) == ["", ""]
  choose(tab, "2 pictures, from Tern")
  expect in_list(tab) == ["", ""] and tab.is_visible("★ Why is Tern this size?")
}
