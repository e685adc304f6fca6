// Splits a typed list, such as "Heron 2:3, 16:9, 6000 x 4000, 1.85", into names and proportions.
import ./proportions { ProportionsError, read_shape, signs }
import ./shape { Shape }

pub data Entry { name: Text = "", shape: Shape }

// Any words before a picture's proportions are its name.
pub fn read_entries(text: Str) -> List<Entry> {
  var entries = List<Entry>()
  for part in text.replace(";", ",").split(',') {
    var name = List<Text>()
    for group in word_groups(part) {
      var words = copy group
      if starts_with_name(words) { name.push(words.remove(0)) }
      word = words.join("")
      if looks_like_proportions(word) {
        entries.push(Entry { name: name.join(" "), shape: read_shape(word) })
        name.clear()
      } else {
        name.push(word)
      }
    }

    if not name.is_empty() { fail ProportionsError.missing(name.join(" ")) }
  }

  entries
}

// The words of a text, with those that a sign connects, as in "6000 x 4000" or "3: 2", in one
// group.
fn word_groups(text: Str) -> List<List<Text>> {
  var groups = List<List<Text>>()
  for word in text.words() {
    if edit groups.last() is some(last) and are_connected(last.join(""), word) {
      last.push(word)
    } else {
      groups.push([word])
    }
  }

  groups
}

fn are_connected(left: Str, right: Str) -> Bool {
  is_numeric(left)
    and is_numeric(right)
    and signs.any(sign => left.ends_with(sign) or right.starts_with(sign))
    and has_digit(left)
}

// Whether a group's first word belongs to the name. It does in "3: 0.8", but not in "16: 9", since
// 9 by itself isn't a picture's proportions.
fn starts_with_name(group: [Text]) -> Bool {
  number = group[0].strip_suffix(":") else return false
  rest = group[1..].join("")
  if has_sign(number) or not looks_like_proportions(rest) { return false }
  _ = read_shape(rest) catch _ { return false }
  not starts_with_name(group[1..])
}

fn is_numeric(word: Str) -> Bool {
  word.chars.all(char => char.is_digit() or char == '.' or char == '-' or signs.has("{char}"))
}

// A whole number by itself belongs to a name, as in "Day 2" or "2. Otter", and so does a date such
// as 2026-05-01.
fn looks_like_proportions(word: Str) -> Bool {
  is_numeric(word) and has_digit(word) and (has_decimals(word) or has_sign(word))
}

fn has_digit(word: Str) -> Bool { word.bytes.any(byte => byte.is_digit()) }
fn has_decimals(word: Str) -> Bool { word.cut('.').1 is some(rest) and has_digit(rest) }
fn has_sign(word: Str) -> Bool { signs.any(sign => word.contains(sign)) }
