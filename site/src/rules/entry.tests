import ./typed { name_endings, name_words, read }

test "proportions can be written in the usual ways" {
  expect read("3:2 2/3, 6000x4000; 4 × 5") == ["=3:2", "=2:3", "=6000:4000", "=4:5"]
  expect read("16: 9 4 :3 6000 X 4000") == ["=16:9", "=4:3", "=6000:4000"]
  expect read("1.5 2.39:1 8.5x11 .8") == ["=3:2", "=239:100", "=17:22", "=4:5"]
  expect read(" , ") == []
}

test "the words before the proportions are a name" {
  expect read("Grey heron 2:3, Day 2 16:9 IMG_12.jpg 1:1")
    == ["Grey heron=2:3", "Day 2=16:9", "IMG_12.jpg=1:1"]
  expect read("2026-05-01 3:2, Jetty X 4:5") == ["2026-05-01=3:2", "Jetty X=4:5"]
}

test "the numbers of a numbered list aren't pictures" {
  expect read("1. Heron 2:3 2. Otter 3:2") == ["1. Heron=2:3", "2. Otter=3:2"]
}

test "a whole number by itself is a name, even in a column of ratios" {
  expect read("1.5 1 0.8 2 1.33") == ["=3:2", "1=4:5", "2=133:100"]
}

test "a number and a colon end a name if proportions follow" {
  expect read("Photo 3: 0.8") == ["Photo 3:=4:5"]
  expect read("Photo 3: 0.8, Day 2: 3:2, Frame 12: 6000 x 4000, Pier: 2:3")
    == ["Photo 3:=4:5", "Day 2:=3:2", "Frame 12:=6000:4000", "Pier:=2:3"]
  expect read("Day 2: 16: 9") == ["Day 2:=16:9"]
  expect read("1: 1.5") == ["1:=3:2"]
}

test "any other number before a colon is a width" {
  expect read("16: 9") == ["=16:9"] and read("16 : 9") == ["=16:9"]
  expect read("1 : 1.5, 1 :1.5, 1:1.5") == ["=2:3", "=2:3", "=2:3"]
  expect read("21: 29.7") == ["=70:99"]  // By itself, 29.7 is too long to be a picture.
  expect read("Photo 9: 20.00001") == ["Photo=9:20"]
  expect read("Sunset 18:30 3:2") == ["Sunset=18:30", "=3:2"]
  expect read("3:2:1") fails ProportionsError.unreadable("3:2:1")
  expect read("3:2: 4:3") fails ProportionsError.unreadable("3:2:4:3")
  expect read("1: 2: 1.5") fails ProportionsError.unreadable("1:2:1.5")
}

test "what can't be a picture is refused, and quoted" {
  expect read("3:2, Heron") fails ProportionsError.missing("Heron")
  expect read("1,5") fails ProportionsError.missing("1")
  expect read("3:0") fails ProportionsError.unreadable("3:0")
  expect read("-3:2") fails ProportionsError.unreadable("-3:2")
  expect read("3:2:1") fails ProportionsError.unreadable("3:2:1")
  expect read("21:1") fails ProportionsError.too_long("21:1")
  expect read("200000x150000") fails ProportionsError.too_large("200000x150000")
  expect read("20:1 1:20") == ["=20:1", "=1:20"]
}

test "a number and a colon end a name if long decimals follow" {
  expect read("Photo 9: 1.77777, Photo 3: 1.42857") == ["Photo 9:=16:9", "Photo 3:=10:7"]
}

test "a list reads back as just the pictures that were written, whatever they're called" (
  pictures: List<(List<u8>, u8, Shape, u8)>,
) {
  var text = "", written = List<Entry>()
  for (choices, ending, shape, style) in pictures {
    start = choices.map(choice => name_words[Int(choice) % name_words.size]).join(" ")
    name = "{start} {name_endings[Int(ending) % name_endings.size]}"
    sign = [":", "x", " × ", " / ", ": "][style % 5]
    text.add("{name} {shape.width}{sign}{shape.height}{[" ", ", ", ";"][style % 3]}")
    written.push(Entry { name: name.trim(), shape })
  }

  expect read_entries(text) == written
}

test "a name never changes the proportions that come after it, however they're written" {
  for proportions in ["0.8", ".8", "2.39:1", "2.39: 1", "1 : 1.5", "8.5 x 11", "4 :3", "16/ 9"] {
    [alone] = read_entries(proportions) else panic("it's one picture")
    for name in name_words + name_endings {
      expect read_entries("{name} {proportions}") == [Entry { name, shape: alone.shape }]
    }
  }
}

test "no text makes it panic" (pieces: List<u8>, noise: Text) {
  alphabet: List<Text> = ["0", "7", "99999", ".", ":", "×", " ", ",", "-", noise]
  _ = read(pieces.map(piece => alphabet[piece % 10]).join("")) catch _ { return }
}
