import random

fn read(text: Str) -> List<Text> {
  read_entries(text).map(entry => "{entry.name}={entry.shape.width}:{entry.shape.height}")
}

test "proportions can be written in the usual ways" {
  expect read("3:2 2/3, 6000x4000; 4 × 5") == ["=3:2", "=2:3", "=6000:4000", "=4:5"]
  expect read("16: 9 4 :3 6000 X 4000") == ["=16:9", "=4:3", "=6000:4000"]
  expect read("1.5 2.39:1 8.5x11 .8") == ["=3:2", "=239:100", "=17:22", "=4:5"]
  expect read(" , ") == []
}

test "the words before the proportions are a name" {
  expect read("Grey heron 2:3, Day 2 16:9 IMG_12.jpg 1:1")
    == ["Grey heron=2:3", "Day 2=16:9", "IMG_12.jpg=1:1"]
  expect read("2026-05-01 3:2, Jetty X 4:5") == ["2026-05-01=3:2", "Jetty X=4:5"]
}

test "the numbers of a numbered list aren't pictures" {
  expect read("1. Heron 2:3 2. Otter 3:2") == ["1. Heron=2:3", "2. Otter=3:2"]
}

test "a whole number by itself is a name, even in a column of ratios" {
  expect read("1.5 1 0.8 2 1.33") == ["=3:2", "1=4:5", "2=133:100"]
}

test "a number and a colon end a name if proportions follow" {
  expect read("Photo 3: 0.8") == ["Photo 3:=4:5"]
  expect read("Photo 3: 0.8, Day 2: 3:2, Frame 12: 6000 x 4000, Pier: 2:3")
    == ["Photo 3:=4:5", "Day 2:=3:2", "Frame 12:=6000:4000", "Pier:=2:3"]
  expect read("Day 2: 16: 9") == ["Day 2:=16:9"]
  expect read("1: 1.5") == ["1:=3:2"]
}

test "any other number before a colon is a width" {
  expect read("16: 9") == ["=16:9"] and read("16 : 9") == ["=16:9"]
  expect read("1 : 1.5, 1 :1.5, 1:1.5") == ["=2:3", "=2:3", "=2:3"]
  expect read("21: 29.7") == ["=70:99"]  // By itself, 29.7 is too long to be a picture.
  expect read("Photo 9: 20.00001") == ["Photo=9:20"]
  expect read("Sunset 18:30 3:2") == ["Sunset=18:30", "=3:2"]
  expect read("3:2:1") fails EntryError.unreadable("3:2:1")
  expect read("3:2: 4:3") fails EntryError.unreadable("3:2:4:3")
  expect read("1: 2: 1.5") fails EntryError.unreadable("1:2:1.5")
}

test "what can't be a picture is refused, and quoted" {
  expect read("3:2, Heron") fails EntryError.no_proportions("Heron")
  expect read("1,5") fails EntryError.no_proportions("1")
  expect read("3:0") fails EntryError.unreadable("3:0")
  expect read("-3:2") fails EntryError.unreadable("-3:2")
  expect read("3:2:1") fails EntryError.unreadable("3:2:1")
  expect read("21:1") fails EntryError.too_long("21:1")
  expect read("200000x150000") fails EntryError.too_large("200000x150000")
  expect read("20:1 1:20") == ["=20:1", "=1:20"]
}

test "long decimals become the closest ratio of numbers up to 1000" {
  expect read("1.333333, 0.666667, 1.7777777777777777, 1.618034, 12.3457, 8.26772x11.69291")
    == ["=4:3", "=2:3", "=16:9", "=987:610", "=1000:81", "=70:99"]
}

test "a number and a colon end a name if long decimals follow" {
  expect read("Photo 9: 1.77777, Photo 3: 1.42857") == ["Photo 9:=16:9", "Photo 3:=10:7"]
}

test "long decimals aren't rounded into the limit of 20:1" {
  expect read("20.00001") fails EntryError.too_long("20.00001")
  expect read("0.049999") fails EntryError.too_long("0.049999")
}

test "decimals after the sixth are ignored, but have to be digits" {
  expect read("20.0000009, 0.05000000001, 1.33000000000") == ["=20:1", "=1:20", "=133:100"]
  expect read("0.0499999999") fails EntryError.too_long("0.0499999999")
  expect read("0.00000001") fails EntryError.too_long("0.00000001")
  expect read("0.0000000000") fails EntryError.unreadable("0.0000000000")
  expect read("0.0000000001x0.0000000002") fails EntryError.unreadable(_)
  expect read_shape("1.3333333px") fails EntryError.unreadable("1.3333333px")
}

test "of two ratios that are as close, the one with smaller numbers wins" {
  // These are halfway from 1:1 to 1000:999, and from 999:1000 to 1:1.
  expect read("1999.0000000x1998, 0.9995000000") == ["=1:1", "=1:1"]
  expect read("1999.0000010x1998, 0.9994990000") == ["=1000:999", "=999:1000"]
}

test "only whole numbers have a limit on their digits" {
  zeros = "0".repeat(6000)
  expect read("200001x150000.5, 3{zeros}.5x2{zeros}, {zeros}1.5") == ["=4:3", "=3:2", "=3:2"]
  expect read("1{zeros}.5") fails EntryError.too_long(_)
  expect read("200000.x150000") fails EntryError.too_large("200000.x150000")
  expect read("3000000000x2000000000") fails EntryError.unreadable(_)
}

test "long numbers are rounded if one has decimals, and otherwise refused" {
  expect read("12345678.9x10000000") == ["=100:81"]
  expect read("123456789x100000000") fails EntryError.too_large("123456789x100000000")
  expect read("1234567890x1000000000") fails EntryError.unreadable("1234567890x1000000000")
}

test "decimals that can be kept exactly are" {
  expect read("1.33, 0.66667, 1.0078125") == ["=133:100", "=66667:100000", "=129:128"]
}

test "a shape's label reads back as that shape" (shape: Shape) {
  expect read_entries(shape.label()) == [Entry { shape }]
}

// None of these is a number with decimals, or two numbers with a sign between them.
const name_words: List<Text> = [
  "Heron", "Île", "No.", "2", "14", "2.", "14.", "3...", "1)", "#4", "2nd", "-", "2026-05-01",
  "f/2.8", "IMG_12.jpg", "v1.2", "Pier:",
]

const name_endings: List<Text> = ["", "0:", "3:", "12:", "007:", "2.:", "1.5:", "2026-05-01:"]

test "a list reads back as just the pictures that were written, whatever they're called" (
  pictures: List<(List<u8>, u8, Shape, u8)>,
) {
  var text = "", written = List<Entry>()
  for (choices, ending, shape, style) in pictures {
    start = choices.map(choice => name_words[Int(choice) % name_words.size]).join(" ")
    name = "{start} {name_endings[Int(ending) % name_endings.size]}"
    sign = [":", "x", " × ", " / ", ": "][style % 5]
    text.add("{name} {shape.width}{sign}{shape.height}{[" ", ", ", ";"][style % 3]}")
    written.push(Entry { name: name.trim(), shape })
  }

  expect read_entries(text) == written
}

test "a name never changes the proportions that come after it, however they're written" {
  for proportions in ["0.8", ".8", "2.39:1", "2.39: 1", "1 : 1.5", "8.5 x 11", "4 :3", "16/ 9"] {
    [alone] = read_entries(proportions) else panic("it's one picture")
    for name in name_words + name_endings {
      expect read_entries("{name} {proportions}") == [Entry { name, shape: alone.shape }]
    }
  }
}

test "no text makes it panic" (pieces: List<u8>, noise: Text) {
  alphabet: List<Text> = ["0", "7", "99999", ".", ":", "×", " ", ",", "-", noise]
  _ = read(pieces.map(piece => alphabet[piece % 10]).join("")) catch _ { return }
}

// A number as she writes it. Its decimals may be none, or may end in zeros.
data Written { whole: Int, decimals: Text }

fn Written.spelled(self) -> Text {
  if @decimals.is_empty() { "{@whole}" } else { "{@whole}.{@decimals}" }
}

// The number in units of this many decimals, without any further ones.
fn Written.scaled(self, places: Int) -> i128 {
  digits = @decimals.first_bytes(places).pad_end(places).replace(" ", "0")
  i128(@whole) * 10.pow(places) + (digits.to_int() else panic("they're digits"))
}

// What proportions with decimals should become, found by trying every height. It's none if they're
// too long.
fn plain_shape(across: Written, down: Written) -> Shape? {
  if [across, down].all(it => it.spelled().replace(".", "").size <= 9) {
    (wide, tall) = (across.scaled(9), down.scaled(9))
    for height in 1..=100_000 {
      if wide * height % tall != 0 or wide * height / tall > 100_000 { continue }
      if wide > 20 * tall or tall > 20 * wide { return none }
      return Shape { width: Int(wide * height / tall), height }
    }
  }

  (wide, tall) = (across.scaled(6), down.scaled(6))
  if wide > 20 * tall or tall > 20 * wide { return none }
  var best = (1, 1)
  for height in 1..=1000 {
    below = Int(wide * height / tall)
    for width in [min(below, 1000), min(below + 1, 1000)] {
      off = (tall * width - wide * height).abs()
      if off * best.1 < (tall * best.0 - wide * best.1).abs() * height { best = (width, height) }
    }
  }

  Shape { width: best.0, height: best.1 }
}

fn drawn_decimals(edit rng: random.Rng) -> Text {
  digits = ["0123456789", "09", "0005"][rng.below(3)]
  List.filled_by(1 + rng.below(18), _ => "{Char(digits[rng.below(digits.size)])}").join("")
}

test "any number from 0.05 to 20 with decimals is that picture, alone or after a name" (seed: Int) {
  var rng = random.new(seed)
  number = Written {
    whole: [0, 1, 19, rng.below(20)][rng.below(4)],
    decimals: drawn_decimals(edit rng),
  }

  if number.scaled(2) < 5 { return }
  shape = plain_shape(number, Written { whole: 1, decimals: "" }) else panic("it isn't too long")
  expect read_shape(number.spelled()) == shape
  for name in name_words + name_endings {
    expect read_entries("{name} {number.spelled()}") == [Entry { name, shape }]
  }
}

test "a width and a height with decimals are only ever refused for being too long" (seed: Int) {
  var rng = random.new(seed)
  size = 10.pow(1 + rng.below(12))
  var sides = [
    Written { whole: 1 + rng.below(size), decimals: drawn_decimals(edit rng) },
    Written {
      whole: 1 + rng.below(size),
      decimals: if rng.chance(0.3) { "" } else { drawn_decimals(edit rng) },
    },
  ]

  rng.shuffle(edit sides)
  text = "{sides[0].spelled()}x{sides[1].spelled()}"
  match plain_shape(sides[0], sides[1]) {
    some(shape) => expect read_shape(text) == shape
    none => expect read_shape(text) fails EntryError.too_long(_)
  }
}
