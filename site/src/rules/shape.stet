// A picture's proportions.
import json { Json }

// No picture is more than this many times as wide as it's tall, or as tall as it's wide.
pub const max_elongation = 20

// Aspects are whole numbers, so that adding them up loses nothing. This is a square's. Every number
// up to 16 divides it, which makes the usual proportions exact.
pub const square = 72_072_000

pub type Side = Int where 1 <= it <= 100_000
pub type Aspect = Int where square / max_elongation <= it <= square * max_elongation

pub data Shape { width: Side, height: Side }
  where width <= height * max_elongation and height <= width * max_elongation

pub Shape is Json

// Its width over its height, where a square is `square`.
pub fn Shape.aspect(self) -> Aspect {
  claim result * @height <= @width * square < (result + 1) * @height

  @width * square / @height
}

// Whether the proportions are equal as fractions. Equal aspects aren't enough, as those are
// rounded.
pub fn Shape.matches(self, other: Shape) -> Bool {
  Int(@width) * other.height == Int(other.width) * @height
}

// Its width at this height, to the nearest pixel by its exact proportions. A half goes up.
pub fn Shape.width_at(self, tall: Int) -> Int {
  require 0 <= tall <= 8000
  claim 0 <= result <= tall * max_elongation

  (2 * tall * @width + @height) / (2 * @height)
}

// Small numbers read as a ratio, and large ones as a size in pixels.
pub fn Shape.label(self) -> Text {
  if min(@width, @height) > 100 { "{@width}×{@height}" } else { "{@width}:{@height}" }
}

expect Shape { width: 3, height: 2 }.aspect() * 2 == square * 3
expect Shape { width: 16, height: 9 }.label() == "16:9"
expect Shape { width: 6000, height: 4000 }.label() == "6000×4000"
