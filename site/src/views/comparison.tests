import test_tabs { BrowserTab, css, open_tab, wait }
import ../driver { arcs, enter, go_to_choice, margins, open_gallery, open_with, totals }
import ../rules/greedy { greedy_route }
import ../rules/helpers { Shoot, Sketch, drawn_gallery }
import ../rules/row { height, score }

with test_tabs

// The title and the note over the search's route.
fn heading(tab: BrowserTab) -> List<Text> { tab.texts(css("#best hgroup > *")) }

// What each total is called.
fn labels(tab: BrowserTab) -> List<Text> { tab.texts(css(".total small")) }

test "the note says that a picture could be the last only while the last row is stretched" {
  tab = open_tab("/")
  tab.click("Stretch the last row")
  go_to_choice(tab, 5)
  expect heading(tab) == ["Best route", "With a break after picture 5"]
  expect margins(tab, "best") == ["136 px 2,209"] and totals(tab)[0] == "2,209"
  tab.click("Stretch the last row")
  expect heading(tab) == ["Best route", "If picture 5 were the last"]
}

test "a route that's being tried has the same note" {
  tab = open_tab("/")
  tab.click("Stretch the last row")
  go_to_choice(tab, 5)
  tab.click("Try 4–5")
  expect heading(tab) == ["Trying a route", "With a break after picture 5"]
  expect totals(tab)[0] == "12,778"
}

test "where no row can end, the note is about the route that's in view" {
  tab = open_tab("/")
  for button in ["Stretch the last row", "Keep Shell with Boats"] { tab.click(button) }
  go_to_choice(tab, 4)
  expect heading(tab) == ["Best route", "With a break after picture 3"]
  expect totals(tab) == ["9", "9"] and labels(tab) == ["total score", "total score"]
  tab.click("Keep Stairs with Bay")
  go_to_choice(tab, 1)
  expect heading(tab) == ["Best route", "No rows yet"]
}

test "the last picture's choice has every picture, in a last row that isn't stretched" {
  tab = open_tab("/")
  tab.click("Stretch the last row")
  go_to_choice(tab, 15)
  expect heading(tab) == ["Best route", "With every picture"]
  expect totals(tab) == ["90", "90"] and labels(tab) == ["total score", "total score"]
  for side in ["best", "greedy"] {
    expect margins(tab, side) == ["205 px 9", "211 px 36", "206 px 9", "211 px 36", "200 px 0"]
  }
}

test "a row that's still filling has no figures, and the total says that it's left out" {
  tab = open_tab("/")
  go_to_choice(tab, 5)
  expect heading(tab) == ["Best route", "If picture 5 were the last"]
  expect margins(tab, "greedy") == ["205 px 9", "filling"]
  expect totals(tab) == ["2,209", "9"] and labels(tab) == ["total score", "finished rows only"]
  go_to_choice(tab, 1)
  expect margins(tab, "greedy") == ["filling"]
  expect totals(tab)[1] == "0" and labels(tab)[1] == "finished rows only"
}

test "a row is finished as soon as all its pictures are there" {
  tab = open_tab("/")
  go_to_choice(tab, 7)
  expect margins(tab, "greedy") == ["205 px 9", "211 px 36"]
  expect totals(tab) == ["45", "45"] and labels(tab) == ["total score", "total score"]
  go_to_choice(tab, 15)
  expect margins(tab, "greedy").last() == "458 px 16,641"
  expect totals(tab) == ["879", "16,731"] and labels(tab) == ["total score", "total score"]
}

// The panorama already overfills its row, but the sliver after it makes that no worse.
test "an unfinished row adds nothing to the total, even if it's already too short" {
  tab = open_with("20:1 1:20")
  go_to_choice(tab, 1)
  expect totals(tab) == ["321,489", "0"] and margins(tab, "greedy") == ["filling"]
}

test "an unfinished row is outlined across the page, and its arc is marked" {
  tab = open_tab("/")
  go_to_choice(tab, 5)
  wait(1s)
  outline = tab.bounding_box(css("#greedy .unfinished"))
  shell = tab.bounding_box(css("#greedy .tile", text: "4 Shell"))
  expect (outline.x, outline.y, outline.height) == (shell.x, shell.y, shell.height)
  expect outline.width == tab.bounding_box(css("#greedy .paper")).width
  expect arcs(tab, "greedy") == ["1–3", "4–5"] and arcs(tab, "unfinished") == ["4–5"]
  go_to_choice(tab, 7)
  expect tab.count(css(".unfinished")) == 0
}

test "on a phone the words fit beside a long total and a thin row, and the layouts stay level" {
  tab = open_tab("/")
  tab.resize(320, 740)
  enter(tab, "Row height", "40")
  for button in ["Stretch the last row", "Break after Stairs"] { tab.click(button) }
  go_to_choice(tab, 3)
  wait(1s)
  expect totals(tab)[1] == "9,150,625" and labels(tab)[1] == "finished rows only"
  expect tab.is_visible("filling")
  for part in ["#greedy header", "#greedy .filling"] {
    expect not tab.overflows_horizontally(css(part))
  }

  papers = tab.bounding_boxes(css(".paper"))
  expect papers[0].y == papers[1].y
}

test "a row that's far too tall is drawn so, beside the same picture at the preferred height" {
  tab = open_with("2:3 3:2 3:2")
  tab.type("Step", "0")
  wait(1s)
  (tried, filling) = (tab.bounding_box(css("#best .tile")), tab.bounding_box(css("#greedy .tile")))
  expect margins(tab, "best") == ["900 px 122,500"]
  expect (tried.height / filling.height * 2.0).round() == 9.0
}

test "at every step both layouts are drawn whole, and at one scale" {
  set_time_limit(120s)
  tab = open_gallery(drawn_gallery(each(Shoot.cameras, :any_sides), each(0..3), 4))
  tab.set_reduced_motion(true)
  loop {
    [left, right] = tab.bounding_boxes(css(".paper")) else panic("there are two layouts")
    expect (left.width - right.width).abs() < 0.1
    if tab.count(css(".tile")) > 0 {
      expect tab.bounding_boxes(css(".tile"))
        .all(it => it.y + it.height < left.y + left.height + 0.1)
    }

    if tab.is_disabled("Step back") { break }
    tab.press("left")
  }
}

test "at each choice only finished rows are scored, and like totals favor the search" (
  sketch: Sketch,
) {
  set_time_limit(120s)
  gallery = sketch.gallery(6)
  whole = greedy_route(gallery) else return
  tab = open_gallery(gallery)
  for picture in 1..=gallery.pictures.size {
    go_to_choice(tab, picture)
    figures = totals(tab).filter_map(total => total.replace(",", "").to_int())
    if labels(tab) == ["total score", "total score"] { expect figures[0] <= figures[1] }

    shown = tab.count(css("#greedy .tile"))
    finished = whole.rows.filter(row => row.end <= shown)
    is_filling = whole.rows.any(row => row.start < shown < row.end)
    var expected = finished.map(row => {
      "{height(gallery, row)} px {score(gallery, row).with_commas()}"
    })

    if is_filling { expected.push("filling") }
    expect margins(tab, "greedy") == expected
    expect figures[1] == finished.sum(row => score(gallery, row))
    expect labels(tab)[1] == if is_filling { "finished rows only" } else { "total score" }
  }
}
