// Rounds proportions that have too many digits to a ratio of small whole numbers.
import big { Integer }
import ./shape { Shape, max_elongation }

part proofs/ratio

const most = 1000

data Ratio { width: Int, height: Int } where 0 <= width <= most and 0 <= height <= most

// The shape with sides up to 1000 whose width over height is closest to `wide` over `tall`. It's
// none if those are longer than a picture may be.
pub fn closest_shape(wide: Integer, tall: Integer) -> Shape? {
  proved require wide.value() >= 0 and tall.value() >= 0 and wide.value() + tall.value() > 0
  spec across = wide.value()
  spec down = tall.value()
  claim never panics
  claim terminates
  claim (result is none) == (across > 20 * down or down > 20 * across)
  claim if result is some(shape) { shape.width <= 1000 and shape.height <= 1000 }
  claim every other: Ratio {
    if other.height >= 1 and result is some(shape) {
      beats(across, down, Ratio { width: shape.width, height: shape.height }, other)
    }
  }

  if exceeds(wide, tall, max_elongation, 1) or exceeds(tall, wide, max_elongation, 1) {
    return none
  }

  // Of all the ratios between these two, the sum of their sides has the smallest numbers.
  var below = Ratio { width: 0, height: 1 }, above = Ratio { width: 1, height: 0 }
  while below.width + above.width <= most and below.height + above.height <= most {
    invariant surround(across, down, below, above)
    decreases 4 * most - below.width - below.height - above.width - above.height

    sum = Ratio { width: below.width + above.width, height: below.height + above.height }
    if exceeds(wide, tall, sum.width, sum.height) { below = sum } else { above = sum }
  }

  halfway = tall.mul_int(below.width * above.height + above.width * below.height)
  side = wide.mul_int(2 * below.height * above.height).compare(halfway)
  is_below_smaller = below.width + below.height < above.width + above.height
  closest = if side < 0 or (side == 0 and is_below_smaller) { below } else { above }
  prove above.height >= 1 and below.height >= 1
  proof the_nearer_beats_both(across, down, below, above, closest)
  prove every other: Ratio {
    if other.height >= 1 { beats(across, down, closest, other) }
  } by {
    if other.height >= 1 {
      a_neighbor_beats_it(across, down, below, above, other)
      beating_carries_on(across, down, closest, below, other)
      beating_carries_on(across, down, closest, above, other)
    }
  }

  proof the_closest_is_not_too_long(across, down, closest)
  Shape { width: closest.width, height: closest.height }
}

// Whether `wide` over `tall` is more than `width` over `height`.
fn exceeds(wide: Integer, tall: Integer, width: Int, height: Int) -> Bool {
  wide.mul_int(height).compare(tall.mul_int(width)) > 0
}

// Whether a ratio is closer than the other to `across` over `down`, or else is as close and has
// neither number larger. Both distances are multiplied by all three heights.
spec fn beats(across: Int, down: Int, ratio: Ratio, other: Ratio) -> Bool {
  distance = (ratio.width * down - across * ratio.height).abs() * other.height
  other_distance = (other.width * down - across * other.height).abs() * ratio.height
  distance < other_distance
    or (distance == other_distance and ratio.width <= other.width and ratio.height <= other.height)
}
