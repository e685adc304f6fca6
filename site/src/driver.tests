// Ways to work the page and read it back, which the page tests share.
import json
import test_tabs { BrowserTab, css, open_blank_tab, open_tab }
import ./examples { Example }
import ./rules/gallery { Gallery, LeastHeight }

// Each row's height and score, as they're written in a layout's margin.
pub fn margins(tab: BrowserTab, layout: Str) -> List<Text> { tab.texts(css("#{layout} .margin")) }

// The totals of the best route and of fill-as-you-go.
pub fn totals(tab: BrowserTab) -> List<Text> { tab.texts(css(".total b")) }

pub fn enter(tab: BrowserTab, field: Str, text: Str) {
  tab.type(field, text)
  tab.press("enter")
}

// The pictures of a layout in order, each as its number and its name.
pub fn tiles(tab: BrowserTab, layout: Str) -> List<Text> { tab.texts(css("#{layout} .tile")) }

pub fn add(tab: BrowserTab, pictures: Str) { enter(tab, "New pictures' proportions", pictures) }

// Opens the page with just these pictures, no gaps, a width of 600 and rows that should be 200
// tall.
pub fn open_with(pictures: Str) -> BrowserTab {
  tab = open_tab("/")
  for button in ["Edit list", "Remove all", "Done"] { tab.click(button) }
  enter(tab, "Page width", "600")
  enter(tab, "Gap", "0")
  add(tab, pictures)
  tab
}

// The pictures that each arc of this kind spans, as its path says.
pub fn arcs(tab: BrowserTab, kind: Str) -> List<Text> {
  List.filled_by(tab.count(css("path.{kind}")), i => {
    path = tab.attribute(css("path:nth-child({i + 1} of .{kind})"), "d") else panic("it's a path")
    numbers = path.replace("M", "").words().list().filter_map(word => word.to_int())
    "{numbers[0] / 100 + 1}–{numbers[numbers.size - 2] / 100}"
  })
}

pub fn caption(tab: BrowserTab) -> Text { tab.texts(css("#caption")).join("") }

pub fn click_times(tab: BrowserTab, button: Str, times: Int) {
  for _ in 0..times { tab.click(button) }
}

// The rows of a table, with bars between their cells.
pub fn cells(tab: BrowserTab, table: Str, columns: Size) -> List<Text> {
  tab.texts(css("#{table} tbody :is(td, th)")).chunks(columns).map(row => row.join(" | "))
}

pub fn choose(tab: BrowserTab, item: Str) {
  tab.click("Start from…")
  tab.click(item)
}

// Opens one of her earlier galleries by its place in the list, counting from 1.
pub fn choose_earlier(tab: BrowserTab, place: Int) {
  choose(tab, css(".earlier button:nth-of-type({place})"))
}

// The galleries that "Start from…" lists.
pub fn earlier_galleries(tab: BrowserTab) -> List<Text> {
  tab.click("Start from…")
  labels = tab.texts(css(".earlier [role=menuitem]"))
  expect tab.is_visible("Your earlier galleries") == not labels.is_empty()
  tab.press("escape")
  labels
}

// The button over the filmstrip that has this picture's total.
pub fn choice_at(picture: Int) -> Text { "Go to the choice at picture {picture}" }

pub fn go_to_choice(tab: BrowserTab, picture: Int) { tab.click(choice_at(picture)) }

// Opens the page in a browser that already has this text under this key.
pub fn open_stored(key: Str, text: Str) -> BrowserTab {
  tab = open_blank_tab()
  tab.store(:local, key, text)
  tab.visit("/")
  tab
}

pub fn open_gallery(gallery: Gallery) -> BrowserTab { open_stored("gallery", json.encode(gallery)) }

pub fn saved_gallery(tab: BrowserTab) -> Gallery {
  text = tab.stored(:local, "gallery") else panic("no gallery is saved")
  json.try_decode<Gallery>(text) else panic("the saved gallery can't be read")
}

// Opens "A day on the coast", with least heights for the pictures that are named.
pub fn open_coast(least_heights: [(Str, LeastHeight)]) -> BrowserTab {
  var coast = Example.coast.gallery()
  for edit picture in coast.pictures {
    picture.least_height = least_heights.first_where(it => it.0 == picture.name)?.1
  }

  open_gallery(coast)
}

// Sets aside a gallery of one square for each of these names.
pub fn set_aside_squares(tab: BrowserTab, names: Str) {
  choose(tab, "An empty gallery")
  for name in names.words() {
    add(tab, "{name} 1:1")
    choose(tab, "An empty gallery")
  }
}

// A tab that's frozen, or in the back/forward cache, doesn't hear what another tab saves.
pub fn miss_a_save(tab: BrowserTab, newer: Gallery) {
  tab.store(:local, "gallery", json.encode(newer), is_heard: false)
}

// One figure from the style of each of a layout's tiles, from picture `first` to picture `last`.
pub fn drawn(tab: BrowserTab, layout: Str, figure: Str, first: Int, last: Int) -> List<Int> {
  List.filled_by(last - first + 1, i => {
    tile = css("#{layout} .tile:nth-child({first + i} of .tile)")
    style = tab.attribute(tile, "style") else panic("a tile has a style")
    rest = style.cut_text("--{figure}:").1 else panic("a tile has that figure")
    rest.cut(';').0.trim().to_int() else panic("it's a whole number")
  })
}

pub fn widths(tab: BrowserTab, layout: Str, first: Int, last: Int) -> List<Int> {
  drawn(tab, layout, "w", first, last)
}
