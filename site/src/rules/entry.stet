// Reads the proportions that a person types, such as "Heron 2:3, 16:9, 6000 x 4000, 1.85".
import big { Nat }
import ./ratio { closest_shape }
import ./shape { Shape, Side, max_elongation }

pub data Entry { name: Text = "", shape: Shape }

// Each holds the words at fault.
pub type EntryError = no_proportions(Text) | unreadable(Text) | too_long(Text) | too_large(Text)

pub fn EntryError.message(self) -> Text {
  match self {
    :no_proportions(name) => "“{name}” needs its proportions, such as 3:2."
    :unreadable(word) => "“{word}” isn't a width and a height, such as 3:2 or 6000x4000."
    :too_long(word) => "“{word}” has one side more than {max_elongation} times the other."
    :too_large(word) => "“{word}” has too many digits. Try rounder numbers."
  }
}

const signs: List<Text> = [":", "x", "X", "×", "/"]

// Any words before a picture's proportions are its name.
pub fn read_entries(text: Str) -> List<Entry> {
  var entries = List<Entry>()
  for part in text.replace(";", ",").split(',') {
    var name = List<Text>()
    for group in word_groups(part) {
      var words = copy group
      if starts_with_name(words) { name.push(words.remove(0)) }
      word = words.join("")
      if looks_like_proportions(word) {
        entries.push(Entry { name: name.join(" "), shape: read_shape(word) })
        name.clear()
      } else {
        name.push(word)
      }
    }

    if not name.is_empty() { fail EntryError.no_proportions(name.join(" ")) }
  }

  entries
}

// Reads one picture's proportions. A number by itself is the width over the height.
pub fn read_shape(text: Str) -> Shape {
  var unified: Text = text
  for sign in signs { unified = unified.replace(sign, ":") }
  (across, down) = unified.cut(':')
  width = read_number(across.trim()) else fail EntryError.unreadable(text)
  height = read_number((down else "1").trim()) else fail EntryError.unreadable(text)
  if width.decimals.is_empty() and height.decimals.is_empty() {
    (wide, _) = width.as_fraction() else fail EntryError.unreadable(text)
    (tall, _) = height.as_fraction() else fail EntryError.unreadable(text)
    return shape_of(wide, tall, text)
  }

  if exact_sides(width, height) is some((wide, tall)) { return shape_of(wide, tall, text) }
  (wide, tall) = (width.millionths().to_integer(), height.millionths().to_integer())
  if wide.is_zero() and tall.is_zero() { fail EntryError.unreadable(text) }
  closest_shape(wide, tall) else fail EntryError.too_long(text)
}

// `source` is what to call the picture if it's refused.
pub fn shape_of(width: Int, height: Int, source: Str) -> Shape {
  if width <= 0 or height <= 0 { fail EntryError.unreadable(source) }
  across = Side.of(width) else fail EntryError.too_large(source)
  down = Side.of(height) else fail EntryError.too_large(source)
  if max(across, down) > min(across, down) * max_elongation { fail EntryError.too_long(source) }
  Shape { width: across, height: down }
}

// The words of a text, with those that a sign connects, as in "6000 x 4000" or "3: 2", in one
// group.
fn word_groups(text: Str) -> List<List<Text>> {
  var groups = List<List<Text>>()
  for word in text.words() {
    if edit groups.last() is some(last) and are_connected(last.join(""), word) {
      last.push(word)
    } else {
      groups.push([word])
    }
  }

  groups
}

fn are_connected(left: Str, right: Str) -> Bool {
  is_numeric(left)
    and is_numeric(right)
    and signs.any(sign => left.ends_with(sign) or right.starts_with(sign))
    and has_digit(left)
}

// Whether a group's first word belongs to the name. It does in "3: 0.8", but not in "16: 9", since
// 9 by itself isn't a picture's proportions.
fn starts_with_name(group: [Text]) -> Bool {
  number = group[0].strip_suffix(":") else return false
  rest = group[1..].join("")
  if has_sign(number) or not looks_like_proportions(rest) { return false }
  _ = read_shape(rest) catch _ { return false }
  not starts_with_name(group[1..])
}

fn is_numeric(word: Str) -> Bool {
  word.chars.all(char => char.is_digit() or char == '.' or char == '-' or signs.has("{char}"))
}

// A whole number by itself belongs to a name, as in "Day 2" or "2. Otter", and so does a date such
// as 2026-05-01.
fn looks_like_proportions(word: Str) -> Bool {
  is_numeric(word) and has_digit(word) and (has_decimals(word) or has_sign(word))
}

fn has_digit(word: Str) -> Bool { word.bytes.any(byte => byte.is_digit()) }
fn has_decimals(word: Str) -> Bool { word.cut('.').1 is some(rest) and has_digit(rest) }
fn has_sign(word: Str) -> Bool { signs.any(sign => word.contains(sign)) }

// The digits before a number's point, and those after it.
data Number { whole: Text, decimals: Text }

// It's none unless the text is a number above 0.
fn read_number(text: Str) -> Number? {
  (whole, fraction) = text.cut('.')
  decimals = fraction else ""
  digits = "{whole}{decimals}"
  if not digits.bytes.all(byte => byte.is_digit()) or digits.bytes.all(byte => byte == '0') {
    return none
  }

  Number { whole, decimals }
}

// 2.39 is 239 over 100. It's none beyond nine digits, so that two such numbers can be multiplied.
fn Number.as_fraction(self) -> (Int, Int)? {
  if @whole.size + @decimals.size > 9 { return none }
  (Int(try "{@whole}{@decimals}".parse_digits(10)), 10.pow(@decimals.size))
}

fn Number.millionths(self) -> Nat {
  digits = "{@whole}{"{@decimals}000000".first_bytes(6)}"
  Nat.parse_decimal(digits, max_digits: digits.size) else panic("they're all digits")
}

// The proportions in their lowest terms, unless they have too many digits for that.
fn exact_sides(width: Number, height: Number) -> (Side, Side)? {
  (across, across_unit) = try width.as_fraction()
  (down, down_unit) = try height.as_fraction()
  (wide, tall) = (across * down_unit, down * across_unit)
  common = greatest_divisor(wide, tall)
  (try Side.of(wide / common), try Side.of(tall / common))
}

fn greatest_divisor(a: Int, b: Int) -> Int {
  if b == 0 { a } else { greatest_divisor(b, a % b) }
}
