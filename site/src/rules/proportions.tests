import random
import ./entry { Entry, read_entries }
import ./typed { name_endings, name_words, read }

test "decimals that can be kept exactly are" {
  expect read("1.33, 0.66667, 1.0078125") == ["=133:100", "=66667:100000", "=129:128"]
}

test "long decimals become the closest ratio of numbers up to 1000" {
  expect read("1.333333, 0.666667, 1.7777777777777777, 1.618034, 12.3457, 8.26772x11.69291")
    == ["=4:3", "=2:3", "=16:9", "=987:610", "=1000:81", "=70:99"]
}

test "long decimals aren't rounded into the limit of 20:1" {
  expect read("20.00001") fails ProportionsError.too_long("20.00001")
  expect read("0.049999") fails ProportionsError.too_long("0.049999")
}

test "decimals after the sixth are ignored, but have to be digits" {
  expect read("20.0000009, 0.05000000001, 1.33000000000") == ["=20:1", "=1:20", "=133:100"]
  expect read("0.0499999999") fails ProportionsError.too_long("0.0499999999")
  expect read("0.00000001") fails ProportionsError.too_long("0.00000001")
  expect read("0.0000000000") fails ProportionsError.unreadable("0.0000000000")
  expect read("0.0000000001x0.0000000002") fails ProportionsError.unreadable(_)
  expect read_shape("1.3333333px") fails ProportionsError.unreadable("1.3333333px")
}

test "of two ratios that are as close, the one with smaller numbers wins" {
  // These are halfway from 1:1 to 1000:999, and from 999:1000 to 1:1.
  expect read("1999.0000000x1998, 0.9995000000") == ["=1:1", "=1:1"]
  expect read("1999.0000010x1998, 0.9994990000") == ["=1000:999", "=999:1000"]
}

test "only whole numbers have a limit on their digits" {
  zeros = "0".repeat(6000)
  expect read("200001x150000.5, 3{zeros}.5x2{zeros}, {zeros}1.5") == ["=4:3", "=3:2", "=3:2"]
  expect read("1{zeros}.5") fails ProportionsError.too_long(_)
  expect read("200000.x150000") fails ProportionsError.too_large("200000.x150000")
  expect read("3000000000x2000000000") fails ProportionsError.unreadable(_)
}

test "long numbers are rounded if one has decimals, and otherwise refused" {
  expect read("12345678.9x10000000") == ["=100:81"]
  expect read("123456789x100000000") fails ProportionsError.too_large("123456789x100000000")
  expect read("1234567890x1000000000") fails ProportionsError.unreadable("1234567890x1000000000")
}

test "a shape's label reads back as that shape" (shape: Shape) {
  expect read_entries(shape.label()) == [Entry { shape }]
}

// A number as she writes it. Its decimals may be none, or may end in zeros.
data Written { whole: Int, decimals: Text }

fn Written.spelled(self) -> Text {
  if @decimals.is_empty() { "{@whole}" } else { "{@whole}.{@decimals}" }
}

// The number in units of this many decimals, without any further ones.
fn Written.scaled(self, places: Int) -> i128 {
  digits = @decimals.first_bytes(places).pad_end(places).replace(" ", "0")
  i128(@whole) * 10.pow(places) + (digits.to_int() else panic("they're digits"))
}

// What proportions with decimals should become, found by trying every height. It's none if they're
// too long.
fn plain_shape(across: Written, down: Written) -> Shape? {
  if [across, down].all(it => it.spelled().replace(".", "").size <= 9) {
    (wide, tall) = (across.scaled(9), down.scaled(9))
    for height in 1..=100_000 {
      if wide * height % tall != 0 or wide * height / tall > 100_000 { continue }
      if wide > 20 * tall or tall > 20 * wide { return none }
      return Shape { width: Int(wide * height / tall), height }
    }
  }

  (wide, tall) = (across.scaled(6), down.scaled(6))
  if wide > 20 * tall or tall > 20 * wide { return none }
  var best = (1, 1)
  for height in 1..=1000 {
    below = Int(wide * height / tall)
    for width in [min(below, 1000), min(below + 1, 1000)] {
      off = (tall * width - wide * height).abs()
      if off * best.1 < (tall * best.0 - wide * best.1).abs() * height { best = (width, height) }
    }
  }

  Shape { width: best.0, height: best.1 }
}

fn drawn_decimals(edit rng: random.Rng) -> Text {
  digits = ["0123456789", "09", "0005"][rng.below(3)]
  List.filled_by(1 + rng.below(18), _ => "{Char(digits[rng.below(digits.size)])}").join("")
}

test "any number from 0.05 to 20 with decimals is that picture, alone or after a name" (seed: Int) {
  var rng = random.new(seed)
  number = Written {
    whole: [0, 1, 19, rng.below(20)][rng.below(4)],
    decimals: drawn_decimals(edit rng),
  }

  if number.scaled(2) < 5 { return }
  shape = plain_shape(number, Written { whole: 1, decimals: "" }) else panic("it isn't too long")
  expect read_shape(number.spelled()) == shape
  for name in name_words + name_endings {
    expect read_entries("{name} {number.spelled()}") == [Entry { name, shape }]
  }
}

test "a width and a height with decimals are only ever refused for being too long" (seed: Int) {
  var rng = random.new(seed)
  size = 10.pow(1 + rng.below(12))
  var sides = [
    Written { whole: 1 + rng.below(size), decimals: drawn_decimals(edit rng) },
    Written {
      whole: 1 + rng.below(size),
      decimals: if rng.chance(0.3) { "" } else { drawn_decimals(edit rng) },
    },
  ]

  rng.shuffle(edit sides)
  text = "{sides[0].spelled()}x{sides[1].spelled()}"
  match plain_shape(sides[0], sides[1]) {
    some(shape) => expect read_shape(text) == shape
    none => expect read_shape(text) fails ProportionsError.too_long(_)
  }
}
