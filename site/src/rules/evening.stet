// Finds the closest whole widths for a row in which matching pictures are equally wide.
import ./gallery { max_pictures }
import ./row { Scale }
import ./shape { Shape }

// A row's pictures, with the scale that they're drawn at and the width that the gaps leave them.
// Unless the row may fall short, they have to take up all of that room.
pub data Strip { shapes: List<Shape>, scale: Scale, room: Int, may_fall_short: Bool }
  where shapes.size <= max_pictures and 0 <= room <= 8000

// Whether pictures that match have the same width.
pub fn Strip.is_even(self, widths: [Int]) -> Bool {
  require widths.size == @shapes.size

  every later in 0..widths.size {
    every earlier in 0..later {
      widths[earlier] == widths[later] or not @shapes[earlier].matches(@shapes[later])
    }
  }
}

// Each width has to be less than a pixel from its share. So every picture starts out rounded down,
// and the choice is which sets of matching pictures get a spare pixel each. This is none if no choice
// suits the room.
pub fn Strip.closest_even(self) -> List<Int>? {
  narrowest = @shapes.map(shape => @rounded_down(shape))
  spare = @room - narrowest.sum()
  if spare < 0 { return none }

  // For each number of spare pixels, the closest widths that offer them to the sets so far.
  var closest = List.filled_by(spare + 1, pixels => {
    if pixels == 0 or @may_fall_short { some(narrowest) } else { none }
  })

  // Each set starts further left than those before it, so it wins a tie by being wider.
  for first in reverse 0..@shapes.size {
    shape = @shapes[first]
    if @is_whole(shape) or @shapes[..first].any(other => other.matches(shape)) { continue }
    count = @shapes.count(other => other.matches(shape))
    closest = List.filled_by(spare + 1, pixels => {
      if pixels < count { return closest[pixels] }
      @closer(closest[pixels - count].map(widths => @widened(widths, shape)), closest[pixels])
    })
  }

  closest[spare]
}

// A picture's unrounded width, multiplied by the scale's `per`.
fn Strip.share(self, shape: Shape) -> Int { shape.aspect() * @scale.pixels }

fn Strip.rounded_down(self, shape: Shape) -> Int { @share(shape) / @scale.per }
fn Strip.is_whole(self, shape: Shape) -> Bool { @share(shape) % @scale.per == 0 }

// Gives a pixel more to each picture that matches the shape.
fn Strip.widened(self, widths: [Int], shape: Shape) -> List<Int> {
  List.filled_by(widths.size, i => widths[i] + Int(@shapes[i].matches(shape)))
}

// The first wins a tie.
fn Strip.closer(self, first: List<Int>?, second: List<Int>?) -> List<Int>? {
  one = first else return second
  other = second else return first
  if @distance(one) <= @distance(other) { first } else { second }
}

// How far the widths are from their shares in all, multiplied by the scale's `per`.
fn Strip.distance(self, widths: [Int]) -> Int {
  var sum = 0
  for i, width in widths { sum += (width * @scale.per - @share(@shapes[i])).abs() }

  sum
}
