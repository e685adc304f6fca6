// What the tests of names and of proportions share.
import ./entry { read_entries }

pub fn read(text: Str) -> List<Text> {
  read_entries(text).map(entry => "{entry.name}={entry.shape.width}:{entry.shape.height}")
}

// None of these is a number with decimals, or two numbers with a sign between them.
pub const name_words: List<Text> = [
  "Heron", "Île", "No.", "2", "14", "2.", "14.", "3...", "1)", "#4", "2nd", "-", "2026-05-01",
  "f/2.8", "IMG_12.jpg", "v1.2", "Pier:",
]

pub const name_endings: List<Text> = ["", "0:", "3:", "12:", "007:", "2.:", "1.5:", "2026-05-01:"]
