// How the page names galleries, pictures, rows and stretches.
import ./rules/gallery { Gallery, Picture, Pin }
import ./rules/rating { Fit }
import ./rules/row { Row }

pub fn summary(gallery: Gallery) -> Text {
  count = gallery.pictures.size.with_noun("picture", "pictures")
  match gallery.pictures.first() {
    some(first) if not first.name.is_blank() => "{count}, from {first.name}"
    else => count
  }
}

pub fn name(gallery: Gallery, index: Int) -> Text {
  given = gallery.pictures[index].name
  if given.is_blank() { "Picture {index + 1}" } else { given }
}

// What a picture's tooltip adds if it has a least height.
pub fn least_height(picture: Picture) -> Text {
  picture.least_height.map(pixels => ", least height {pixels} px") else ""
}

// What it does to give this pin to the picture at `index`.
pub fn pin(gallery: Gallery, index: Int, kind: Pin) -> Text {
  match kind {
    :apart => "Break after {name(gallery, index)}"
    :together => "Keep {name(gallery, index)} with {name(gallery, index + 1)}"
    :free => "Remove the pin after {name(gallery, index)}"
  }
}

// The warning that this pin would take the place of one of the other kind.
pub fn replaced_pin(gallery: Gallery, index: Int, kind: Pin) -> Text? {
  match (gallery.pictures[index].pin, kind) {
    (:apart, :together) => "Replaces your break after {name(gallery, index)}"
    (:together, :apart) =>
      "Replaces your pin that keeps {name(gallery, index)} with {name(gallery, index + 1)}"
    else => none
  }
}

pub fn list(names: [Text]) -> Text {
  last = names.last() else return ""
  if names.size == 1 { last } else { "{names[..names.size - 1].join(", ")} and {last}" }
}

pub fn span(row: Row) -> Text {
  if row.end == row.start + 1 { "{row.end}" } else { "{row.start + 1}–{row.end}" }
}

pub fn pictures(row: Row) -> Text {
  if row.end == row.start + 1 { "picture {row.end}" } else { "pictures {span(row)}" }
}

pub fn fit(how: Fit) -> Text {
  match how {
    :right => "just right"
    :tall(percent) => "{times(percent)} too tall"
    :short(percent) => "{times(percent)} too short"
    :left_open => "left unstretched"
    :held_open(percent) => "left unstretched at a least height, {times(percent)} too tall"
  }
}

fn times(percent: Int) -> Text { "{1 + percent / 100}.{(percent % 100).zero_pad(2)}×" }

// A score in at most seven characters.
pub fn short_score(score: Int) -> Text {
  if score < 1_000_000 { return score.with_commas() }
  if score < 1_000_000_000 { "{score / 1_000_000}M+" } else { "{score / 1_000_000_000}B+" }
}

expect short_score(999_999) == "999,999" and short_score(2_500_000) == "2M+"
expect list(["A"]) == "A" and list(["A", "B", "C"]) == "A, B and C"
expect span(Row { start: 0, end: 4 }) == "1–4" and span(Row { start: 4, end: 5 }) == "5"
expect fit(:tall(5)) == "1.05× too tall" and fit(:short(129)) == "2.29× too short"
