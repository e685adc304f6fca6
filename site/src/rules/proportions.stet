// Reads one picture's proportions, such as "2:3", "6000 x 4000" or "1.85".
import big { Nat }
import ./ratio { closest_shape }
import ./shape { Shape, Side, max_elongation }

// Each holds the words at fault.
pub type ProportionsError = missing(Text) | unreadable(Text) | too_long(Text) | too_large(Text)

pub fn ProportionsError.message(self) -> Text {
  match self {
    :missing(name) => "“{name}” needs its proportions, such as 3:2."
    :unreadable(word) => "“{word}” isn't a width and a height, such as 3:2 or 6000x4000."
    :too_long(word) => "“{word}” has one side more than {max_elongation} times the other."
    :too_large(word) => "“{word}” has too many digits. Try rounder numbers."
  }
}

// What can stand between the two numbers.
pub const signs: List<Text> = [":", "x", "X", "×", "/"]

// The digits before a number's point, and those after it.
data Number { whole: Text, decimals: Text }

// Throughout, `across` and `down` are the numbers as she wrote them, and `width` and `height` are
// the whole numbers that they become.
pub fn read_shape(text: Str) -> Shape {
  (across, down) = read_numbers(text) else fail ProportionsError.unreadable(text)
  if across.is_whole() and down.is_whole() { return whole_shape(across, down, text) }
  exact_shape(across, down, text) else rounded_shape(across, down, text)
}

// Whole numbers may be a size in pixels, so they're neither reduced nor rounded, and a side that's
// over the limit is too large. One of more than nine digits isn't read as a number at all.
fn whole_shape(across: Number, down: Number, source: Str) -> Shape {
  (width, _) = across.as_fraction() else fail ProportionsError.unreadable(source)
  (height, _) = down.as_fraction() else fail ProportionsError.unreadable(source)
  shape_of(width, height, source)
}

// Decimals in their lowest terms. It's none if they have too many digits for that, since they can
// still be rounded. So it only fails for a picture that's too long.
fn exact_shape(across: Number, down: Number, source: Str) -> Shape? {
  (across_digits, across_unit) = try across.as_fraction()
  (down_digits, down_unit) = try down.as_fraction()
  (width, height) = (across_digits * down_unit, down_digits * across_unit)
  common = greatest_divisor(width, height)
  shape_of(try Side.of(width / common), try Side.of(height / common), source)
}

// The closest ratio of small numbers, going by six decimals. If those leave both numbers at 0,
// there's no ratio to round. Otherwise it only fails for a picture that's too long.
fn rounded_shape(across: Number, down: Number, source: Str) -> Shape {
  (width, height) = (across.millionths().to_integer(), down.millionths().to_integer())
  if width.is_zero() and height.is_zero() { fail ProportionsError.unreadable(source) }
  closest_shape(width, height) else fail ProportionsError.too_long(source)
}

// `source` is what to call the picture if it's refused.
pub fn shape_of(width: Int, height: Int, source: Str) -> Shape {
  (shorter, longer) = (min(width, height), max(width, height))
  if shorter <= 0 { fail ProportionsError.unreadable(source) }
  if Side.of(longer) is none { fail ProportionsError.too_large(source) }
  if longer > shorter * max_elongation { fail ProportionsError.too_long(source) }
  Shape { width, height }
}

// A number by itself is the width over the height.
fn read_numbers(text: Str) -> (Number, Number)? {
  var unified: Text = text
  for sign in signs { unified = unified.replace(sign, ":") }
  (before, after) = unified.cut(':')
  (try read_number(before.trim()), try read_number((after else "1").trim()))
}

// It's none unless the text is a number above 0.
fn read_number(text: Str) -> Number? {
  (whole, fraction) = text.cut('.')
  decimals = fraction else ""
  digits = "{whole}{decimals}"
  if not digits.bytes.all(byte => byte.is_digit()) or digits.bytes.all(byte => byte == '0') {
    return none
  }

  Number { whole, decimals }
}

fn Number.is_whole(self) -> Bool { @decimals.is_empty() }

// 2.39 is 239 over 100. It's none beyond nine digits, so that two such numbers can be multiplied.
fn Number.as_fraction(self) -> (Int, Int)? {
  if @whole.size + @decimals.size > 9 { return none }
  (Int(try "{@whole}{@decimals}".parse_digits(10)), 10.pow(@decimals.size))
}

fn Number.millionths(self) -> Nat {
  digits = "{@whole}{"{@decimals}000000".first_bytes(6)}"
  Nat.parse_decimal(digits, max_digits: digits.size) else panic("they're all digits")
}

fn greatest_divisor(a: Int, b: Int) -> Int {
  if b == 0 { a } else { greatest_divisor(b, a % b) }
}
