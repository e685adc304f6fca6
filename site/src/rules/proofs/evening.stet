// Why the widths that evening.stet builds up, a set of pictures at a time, are the closest.
part of evening

// Whether the width is the shape's share, rounded down or up.
pub spec fn ScaledRow.is_near(self, shape: Shape, width: Int) -> Bool {
  width == @rounded_down(shape) or (width == @rounded_down(shape) + 1 and not @is_whole(shape))
}

pub proof fn near_is_within_a_pixel(scaled: ScaledRow, shape: Shape, width: Int) {
  spec off = (width * scaled.scale.per - shape.aspect() * scaled.scale.pixels).abs()
  claim scaled.is_near(shape, width) == (off < scaled.scale.per)
  claim if scaled.is_near(shape, width) { scaled.error(shape, width) == off }
}

pub spec fn ScaledRow.are_near(self, widths: [Int]) -> Bool {
  widths.size == @shapes.size and every i, shape in @shapes { @is_near(shape, widths[i]) }
}

pub spec fn ScaledRow.are_matched(self, widths: [Int]) -> Bool {
  widths.size == @shapes.size and every i, one in @shapes {
    every j, other in @shapes {
      if one.matches(other) { widths[i] == widths[j] }
    }
  }
}

// Whether these even widths suit that much room, and round down every picture before `first`.
pub spec fn ScaledRow.is_choice(self, widths: [Int], first: Int, room: Int) -> Bool {
  @are_near(widths)
    and @are_matched(widths)
    and (every i, shape in @shapes {
      if i < first { widths[i] == @rounded_down(shape) }
    })
    and (widths.sum() == room or (@may_fall_short and widths.sum() < room))
}

pub spec fn ScaledRow.distance_to(self, widths: [Int], count: Int) -> Int {
  if count <= 0 or count > widths.size or count > @shapes.size { return 0 }
  @distance_to(widths, count - 1) + @error(@shapes[count - 1], widths[count - 1])
}

pub spec fn ScaledRow.beats(self, widths: [Int], other: [Int]) -> Bool {
  (mine, theirs) = (@distance_to(widths, @shapes.size), @distance_to(other, @shapes.size))
  mine < theirs or (mine == theirs and is_wider_first(widths, other))
}

// Whether this is the choice that beats all others, or none if there's no choice.
pub spec fn ScaledRow.is_closest(self, found: List<Int>?, first: Int, room: Int) -> Bool {
  (if found is some(widths) { @is_choice(widths, first, room) }) and every other: List<Int> {
    if @is_choice(other, first, room) { found is some(widths) and @beats(widths, other) }
  }
}

// The room that the pictures take when they're all rounded down.
spec fn ScaledRow.least_room(self) -> Int { @shapes.map(shape => @rounded_down(shape)).sum() }

spec fn ScaledRow.are_closest(self, closest: [List<Int>?], first: Int) -> Bool {
  every pixels, found in closest { @is_closest(found, first, @least_room() + pixels) }
}

proof fn start_is_closest(scaled: ScaledRow, narrowest: List<Int>) {
  require narrowest == scaled.shapes.map(shape => scaled.rounded_down(shape))
  claim every other: List<Int> {
    if scaled.are_near(other) { other.sum() >= narrowest.sum() }
  }

  claim scaled.is_choice(narrowest, scaled.shapes.size, narrowest.sum())
  claim every other: List<Int> {
    every room: Int {
      if scaled.is_choice(other, scaled.shapes.size, room) { other == narrowest }
    }
  }

  prove every one in scaled.shapes {
    every other in scaled.shapes {
      if one.matches(other) { one.aspect() == other.aspect() }
    }
  } by {
    matches_are_alike(one, other)
  }
}

pub proof fn rounding_down_fits(scaled: ScaledRow, widths: List<Int>) {
  require scaled.may_fall_short and scaled.are_near(widths) and widths.sum() <= scaled.room
  claim any other: List<Int> { scaled.is_choice(other, 0, scaled.room) }

  spec narrowest = scaled.shapes.map(shape => scaled.rounded_down(shape))
  start_is_closest(scaled, narrowest)
}

proof fn sums_keep_order(low: [Int], high: [Int]) {
  require low.size == high.size and every i in 0..low.size { low[i] <= high[i] }
  claim low.sum() <= high.sum()

  if low.size > 0 { sums_keep_order(low[..low.size - 1], high[..low.size - 1]) }
}

proof fn matches_are_alike(one: Shape, other: Shape) {
  require one.matches(other)
  claim one.aspect() == other.aspect()
  claim every third: Shape { one.matches(third) == other.matches(third) }

  equal_fractions_round_alike(one.width * square, one.height, other.width * square, other.height)
}

pub proof fn equal_fractions_round_alike(a: Int, b: Int, c: Int, d: Int) {
  require a >= 0 and b >= 1 and c >= 0 and d >= 1 and a * d == c * b
  claim a / b == c / d

  prove (a / b) * d <= c < (a / b + 1) * d
}

proof fn nothing_to_round_up(scaled: ScaledRow, closest: [List<Int>?], first: Int) {
  require 0 <= first < scaled.shapes.size and scaled.are_closest(closest, first + 1)
  require not scaled.starts_a_set(first)
  claim scaled.are_closest(closest, first)

  prove every i in 0..first {
    if scaled.shapes[i].matches(scaled.shapes[first]) {
      scaled.shapes[i].aspect() == scaled.shapes[first].aspect()
    }
  } by {
    matches_are_alike(scaled.shapes[i], scaled.shapes[first])
  }
}

// Whether `wide` gives a pixel more than `narrow` to just the pictures that match the shape.
spec fn ScaledRow.is_widened(self, wide: [Int], narrow: [Int], shape: Shape) -> Bool {
  wide.size == @shapes.size
    and narrow.size == @shapes.size
    and every i, other in @shapes { wide[i] == narrow[i] + Int(other.matches(shape)) }
}

proof fn widening_adds_up(scaled: ScaledRow, wide: [Int], narrow: [Int], shape: Shape, count: Int) {
  require scaled.is_widened(wide, narrow, shape) and 0 <= count <= scaled.shapes.size
  claim wide[..count].sum()
    == narrow[..count].sum() + scaled.shapes[..count].count(other => other.matches(shape))

  if count > 0 { widening_adds_up(scaled, wide, narrow, shape, count - 1) }
}

// The choices that round a set up are just those that don't, with that set widened.
proof fn widening_keeps_choices(
  scaled: ScaledRow,
  first: Int,
  wide: [Int],
  narrow: [Int],
  room: Int,
) {
  require 0 <= first < scaled.shapes.size and scaled.starts_a_set(first)
  require scaled.is_widened(wide, narrow, scaled.shapes[first])

  spec shape = scaled.shapes[first]
  spec count = scaled.shapes.count(other => other.matches(shape))
  claim scaled.is_choice(narrow, first + 1, room - count)
    == (scaled.is_choice(wide, first, room) and wide[first] != scaled.rounded_down(shape))

  widening_adds_up(scaled, wide, narrow, shape, scaled.shapes.size)
  prove wide.sum() == narrow.sum() + count
  prove every other in scaled.shapes {
    if other.matches(shape) { other.aspect() == shape.aspect() }
  } by {
    matches_are_alike(other, shape)
  }

  prove every one in scaled.shapes {
    every other in scaled.shapes {
      if one.matches(other) { one.matches(shape) == other.matches(shape) }
    }
  } by {
    matches_are_alike(one, other)
  }

  prove scaled.are_matched(wide) == scaled.are_matched(narrow)
}

proof fn widening_costs_the_same(
  scaled: ScaledRow,
  shape: Shape,
  wide: [Int],
  narrow: [Int],
  other_wide: [Int],
  other_narrow: [Int],
  count: Int,
) {
  require scaled.is_widened(wide, narrow, shape)
    and scaled.is_widened(other_wide, other_narrow, shape)
  require every i, other in scaled.shapes {
    if other.matches(shape) { narrow[i] == other_narrow[i] }
  }

  require 0 <= count <= scaled.shapes.size
  claim scaled.distance_to(wide, count) - scaled.distance_to(narrow, count)
    == scaled.distance_to(other_wide, count) - scaled.distance_to(other_narrow, count)

  if count > 0 {
    widening_costs_the_same(scaled, shape, wide, narrow, other_wide, other_narrow, count - 1)
  }
}

spec fn ScaledRow.narrowed(self, wide: [Int], shape: Shape) -> List<Int> {
  range_list(0, @shapes.size)
    .map(i => (wide.get(i) else 0) - Int(@shapes.get(i) is some(other) and other.matches(shape)))
}

// A choice either leaves the set rounded down, or widens one that has fewer spare pixels.
proof fn set_is_up_or_down(scaled: ScaledRow, closest: [List<Int>?], first: Int, pixels: Int) {
  require 0 <= first < scaled.shapes.size and 0 <= pixels < closest.size
  require scaled.starts_a_set(first) and scaled.are_closest(closest, first + 1)

  spec (shape, room) = (scaled.shapes[first], scaled.least_room() + pixels)
  spec count = scaled.shapes.count(other => other.matches(shape))
  claim every other: List<Int> {
    if scaled.is_choice(other, first, room) and other[first] != scaled.rounded_down(shape) {
      pixels >= count and closest[pixels - count] is not none
    }
  } by {
    spec narrow = scaled.narrowed(other, shape)
    widening_keeps_choices(scaled, first, other, narrow, room)
    sums_keep_order(scaled.shapes.map(it => scaled.rounded_down(it)), narrow)
  }
}

// Widening the closest choice that leaves the set rounded down gives the closest that rounds it up.
proof fn widened_is_closest(
  scaled: ScaledRow,
  first: Int,
  wide: List<Int>,
  narrow: List<Int>,
  room: Int,
) {
  require 0 <= first < scaled.shapes.size and scaled.starts_a_set(first)

  spec shape = scaled.shapes[first]
  spec count = scaled.shapes.count(other => other.matches(shape))

  require scaled.is_widened(wide, narrow, shape)
    and scaled.is_closest(narrow, first + 1, room - count)

  claim scaled.is_choice(wide, first, room) and wide[first] == scaled.rounded_down(shape) + 1
  claim every other: List<Int> {
    if scaled.is_choice(other, first, room) and other[first] != scaled.rounded_down(shape) {
      scaled.beats(wide, other)
    }
  } by {
    spec other_narrow = scaled.narrowed(other, shape)
    widening_keeps_choices(scaled, first, other, other_narrow, room)
    prove scaled.beats(narrow, other_narrow)
    widening_costs_the_same(scaled, shape, wide, narrow, other, other_narrow, scaled.shapes.size)
  }
}
