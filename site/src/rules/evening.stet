// Finds the closest whole widths for a row in which matching pictures are equally wide.
import ./gallery { max_pictures }
import ./meaning { is_wider_first }
import ./row { Scale, max_total_aspect }
import ./shape { Shape, square }

part proofs/evening

pub type Room = Int where 0 <= it <= 8000

// A row's pictures, with the scale that they're drawn at and the width that the gaps leave them.
// Unless the row may fall short, they have to take up all of that room.
pub data ScaledRow { shapes: List<Shape>, scale: Scale, room: Room, may_fall_short: Bool }
  where shapes.size <= max_pictures

// Whether pictures that match have the same width.
pub fn ScaledRow.is_even(self, widths: [Int]) -> Bool {
  require widths.size == @shapes.size

  every later in 0..widths.size {
    every earlier in 0..later {
      widths[earlier] == widths[later] or not @shapes[earlier].matches(@shapes[later])
    }
  }
}

// Each width has to be less than a pixel from its share. So every picture starts out rounded down,
// and the choice is which sets of matching pictures get a spare pixel each. This is none if no
// choice suits the room.
pub fn ScaledRow.closest_even(self) -> List<Int>? {
  claim never panics
  claim terminates
  claim @is_closest(result, 0, @room)

  narrowest = @shapes.map(shape => @rounded_down(shape))
  proof start_is_closest(self, narrowest)
  spare = try Room.of(@room - @shapes.sum(shape => @rounded_down(shape)))

  // For each number of spare pixels, the closest widths that offer them to the sets so far.
  var closest = List.filled_by(spare + 1, pixels => {
    if pixels == 0 or @may_fall_short { some(narrowest) } else { none }
  })

  for first in reverse 0..@shapes.size {
    invariant closest.size == spare + 1 and @are_closest(closest, first)

    if @starts_a_set(first) {
      closest = List.filled_by(spare + 1, pixels => @with_set(closest, first, pixels))
    } else {
      proof nothing_to_round_up(self, closest, first)
    }
  }

  closest[spare]
}

// Whether this is the first picture of its proportions, and its share has a fraction to round up.
fn ScaledRow.starts_a_set(self, index: Int) -> Bool {
  require 0 <= index < @shapes.size

  not @is_whole(@shapes[index]) and every i in 0..index { not @shapes[i].matches(@shapes[index]) }
}

// The closest widths for so many spare pixels, once the set that starts at `first` may have some.
fn ScaledRow.with_set(self, closest: [List<Int>?], first: Int, pixels: Int) -> List<Int>? {
  require 0 <= first < @shapes.size and 0 <= pixels < closest.size
  proved require @starts_a_set(first) and @are_closest(closest, first + 1)
  claim never panics
  claim terminates
  claim @is_closest(result, first, @least_room() + pixels)

  (shape, unchanged) = (@shapes[first], closest[pixels])
  count = @shapes.count(other => other.matches(shape))
  proof set_is_up_or_down(self, closest, first, pixels)
  if pixels < count { return unchanged }
  narrow = closest[pixels - count] else return unchanged
  wide = List.filled_by(@shapes.size, i => narrow[i] + Int(@shapes[i].matches(shape)))
  proof widened_is_closest(self, first, wide, narrow, @least_room() + pixels)

  // No picture further left has been rounded up, so the wider choice wins a tie.
  if unchanged is some(other) and @distance(other) < @distance(wide) { unchanged } else { wide }
}

// A picture's unrounded width, multiplied by the scale's `per`.
fn ScaledRow.share(self, shape: Shape) -> Int { shape.aspect() * @scale.pixels }

fn ScaledRow.rounded_down(self, shape: Shape) -> Int { @share(shape) / @scale.per }
fn ScaledRow.is_whole(self, shape: Shape) -> Bool { @share(shape) % @scale.per == 0 }

// How far a width is from the share that it's rounded from, multiplied by the scale's `per`.
fn ScaledRow.error(self, shape: Shape, width: Int) -> Int {
  claim 0 <= result <= max_total_aspect

  fraction = @share(shape) % @scale.per
  if width == @rounded_down(shape) { fraction } else { @scale.per - fraction }
}

// The widths' errors, added up.
fn ScaledRow.distance(self, widths: [Int]) -> Int {
  require widths.size == @shapes.size
  claim result == @distance_to(widths, widths.size)

  var sum = 0
  for i, width in widths {
    // This is far from overflowing.
    invariant sum == @distance_to(widths, i) and 0 <= sum <= i * max_total_aspect

    sum += @error(@shapes[i], width)
  }

  sum
}
