// Why widths.stet and evening.stet agree with the rules in meaning.stet.
part of widths

pub proof fn scale_follows_the_rules(gallery: Gallery, row: Row) {
  require is_allowed(gallery, row)
  claim scale(gallery, row).pixels == drawn_at(gallery, row)
  claim scale(gallery, row).per == measured_by(gallery, row)
  claim room(gallery, row) == less_gaps(gallery, row)
  claim resting_height(gallery, row) == rests_at(gallery, row)
  claim falls_short(gallery, row) == is_left_short(gallery, row)

  prove total_aspect(gallery, row) == span(gallery, row)
}

pub proof fn fair_widths_are_in_range(gallery: Gallery, row: Row, widths: [Int]) {
  require is_allowed(gallery, row) and are_fair(gallery, row, widths)
  claim widths.size == row.end - row.start and every width in widths { 0 <= width <= 8000 }

  choices_are_fair_and_even(gallery, row, scaled_row(gallery, row), widths)
  prove every width in widths { width >= 0 }
}

// A row's last edge is all of its room, so the row fills the width unless it may fall short.
proof fn last_edge_is_the_margin(gallery: Gallery, row: Row) {
  require is_allowed(gallery, row)
  claim edge(gallery, row, row.start) == 0
  claim if falls_short(gallery, row) {
    edge(gallery, row, row.end) <= room(gallery, row)
  } else {
    edge(gallery, row, row.end) == room(gallery, row)
  }
}

proof fn rounded_edges_are_fair(gallery: Gallery, row: Row, rounded: List<Int>) {
  require is_allowed(gallery, row) and rounded.size == row.end - row.start
  require every i, width in rounded {
    width == edge(gallery, row, row.start + i + 1) - edge(gallery, row, row.start + i)
  }

  claim rounded == between_rounded_edges(gallery, row)
  claim are_fair(gallery, row, rounded)

  scale_follows_the_rules(gallery, row)
  last_edge_is_the_margin(gallery, row)
  prove every count in 0..rounded.size + 1 {
    edge(gallery, row, row.start + count) == meaning.rounded_edge(gallery, row, count)
  } by {
    prove aspect_before(gallery, row, row.start + count)
      == pictures_of(gallery, row)[..count].sum(measured)
  }

  prove every count in 0..rounded.size + 1 {
    rounded[..count].sum() == edge(gallery, row, row.start + count)
  }

  prove every i, picture in pictures_of(gallery, row) {
    is_its_share(gallery, row, picture, rounded[i])
  } by {
    prove picture == gallery.pictures[row.start + i] and measured(picture) == picture.shape.aspect()
    prove rounded[i] == edge(gallery, row, row.start + i + 1) - edge(gallery, row, row.start + i)
    width_is_close(
      scale(gallery, row),
      aspect_before(gallery, row, row.start + i),
      picture.shape.aspect(),
    )
    prove aspect_before(gallery, row, row.start + i + 1)
      == aspect_before(gallery, row, row.start + i) + picture.shape.aspect()
    prove (
      rounded[i] * measured_by(gallery, row) - measured(picture) * drawn_at(gallery, row)
    ).abs() < measured_by(gallery, row)
  }
}

// Each edge is within half a pixel, so the width between two is within one.
proof fn width_is_close(row_scale: Scale, before: Int, aspect: Int) {
  require before >= 0 and aspect >= 0 and before + aspect <= max_total_aspect

  spec wide = row_scale.apply(before + aspect) - row_scale.apply(before)
  claim (wide * row_scale.per - aspect * row_scale.pixels).abs() < row_scale.per
}

proof fn evenness_agrees(gallery: Gallery, row: Row, scaled: ScaledRow, widths: [Int]) {
  require is_allowed(gallery, row) and scaled == scaled_row(gallery, row)
  require widths.size == scaled.shapes.size
  claim scaled.may_fall_short == is_left_short(gallery, row)
  claim scaled.is_even(widths) == are_even(gallery, row, widths)
  claim scaled.are_matched(widths) == are_even(gallery, row, widths)

  scale_follows_the_rules(gallery, row)
}

proof fn nearest_pixels_are_even(
  gallery: Gallery,
  row: Row,
  scaled: ScaledRow,
  nearest: List<Int>,
) {
  require is_allowed(gallery, row) and scaled == scaled_row(gallery, row) and scaled.may_fall_short
  require nearest == scaled.shapes.map(shape => shape.width_at(resting_height(gallery, row)))
  claim nearest == nearest_pixels(gallery, row) and are_even(gallery, row, nearest)
  claim nearest.sum() == scaled.shapes.sum(shape => shape.width_at(resting_height(gallery, row)))
  claim nearest.sum() == nearest_pixels(gallery, row).sum()
    and scaled.room == less_gaps(gallery, row)
  claim if nearest.sum() <= scaled.room { are_fair(gallery, row, nearest) }

  scale_follows_the_rules(gallery, row)
  spec tall = resting_height(gallery, row)
  prove every i, picture in pictures_of(gallery, row) {
    is_its_share(gallery, row, picture, nearest[i])
  } by {
    nearest_is_close(picture.shape, tall)
  }

  prove every one in scaled.shapes {
    every other in scaled.shapes {
      if one.matches(other) { one.width_at(tall) == other.width_at(tall) }
    }
  } by {
    matches_round_alike(one, other, tall)
  }

  evenness_agrees(gallery, row, scaled, nearest)
}

proof fn nearest_is_close(shape: Shape, tall: Int) {
  require 0 <= tall <= 8000
  claim (shape.width_at(tall) * square - tall * shape.aspect()).abs() < square

  spec (wide, across, down) = (shape.width_at(tall), shape.width, shape.height)
  prove (2 * wide - 1) * down <= 2 * tall * across < (2 * wide + 1) * down
  prove tall * shape.aspect() * down <= tall * across * square <= tall * (shape.aspect() + 1) * down
  prove (2 * wide - 1) * square <= 2 * tall * (shape.aspect() + 1)
}

proof fn matches_round_alike(one: Shape, other: Shape, tall: Int) {
  require one.matches(other) and 0 <= tall <= 8000
  claim one.width_at(tall) == other.width_at(tall)

  equal_fractions_round_alike(
    2 * tall * one.width + one.height,
    2 * one.height,
    2 * tall * other.width + other.height,
    2 * other.height,
  )
}

proof fn choices_are_fair_and_even(gallery: Gallery, row: Row, scaled: ScaledRow, widths: [Int]) {
  require is_allowed(gallery, row) and scaled == scaled_row(gallery, row)
  claim scaled.is_choice(widths, 0, scaled.room)
    == (are_fair(gallery, row, widths) and are_even(gallery, row, widths))
  claim if are_fair(gallery, row, widths) { scaled.are_near(widths) }

  scale_follows_the_rules(gallery, row)
  if widths.size == scaled.shapes.size {
    evenness_agrees(gallery, row, scaled, widths)
    prove every i, picture in pictures_of(gallery, row) {
      is_its_share(gallery, row, picture, widths[i]) == scaled.is_near(scaled.shapes[i], widths[i])
    } by {
      near_is_within_a_pixel(scaled, scaled.shapes[i], widths[i])
    }
  }
}

proof fn distances_agree(gallery: Gallery, row: Row, scaled: ScaledRow, widths: [Int], count: Int) {
  require is_allowed(gallery, row) and scaled == scaled_row(gallery, row)
  require scaled.are_near(widths) and 0 <= count <= widths.size
  claim scaled.distance_to(widths, count) == meaning.distance(gallery, row, widths, count)

  scale_follows_the_rules(gallery, row)
  if count > 0 {
    near_is_within_a_pixel(scaled, scaled.shapes[count - 1], widths[count - 1])
    distances_agree(gallery, row, scaled, widths, count - 1)
  }
}

proof fn closest_follows_the_rules(
  gallery: Gallery,
  row: Row,
  scaled: ScaledRow,
  closest: List<Int>?,
  rounded: List<Int>,
) {
  require is_allowed(gallery, row) and scaled == scaled_row(gallery, row)
  require scaled.is_closest(closest, 0, scaled.room) and are_fair(gallery, row, rounded)
  claim if closest is some(widths) {
    are_fair(gallery, row, widths) and are_even(gallery, row, widths)
  }

  claim every other: List<Int> {
    if are_fair(gallery, row, other) and are_even(gallery, row, other) {
      closest is some(widths) and is_closer(gallery, row, widths, other)
    }
  } by {
    choices_are_fair_and_even(gallery, row, scaled, other)
    distances_agree(gallery, row, scaled, other, other.size)
  }

  claim if is_left_short(gallery, row) { closest is not none }

  scale_follows_the_rules(gallery, row)
  choices_are_fair_and_even(gallery, row, scaled, rounded)
  if scaled.may_fall_short { rounding_down_fits(scaled, rounded) }
  if closest is some(widths) {
    choices_are_fair_and_even(gallery, row, scaled, widths)
    distances_agree(gallery, row, scaled, widths, widths.size)
  }
}

// The pictures in other rows make no difference to a justified row's widths.
pub proof fn widths_are_the_same_alone(gallery: Gallery, stop: Stop, row: Row) {
  require gallery.fills_last_row and row.end <= stop <= gallery.pictures.size

  spec alone = first_pictures(gallery, stop)

  require is_allowed(gallery, row) and is_allowed(alone, row)

  claim widths_of(alone, row) == widths_of(gallery, row)

  prove identical(scaled_row(alone, row), scaled_row(gallery, row))
  prove identical(between_edges(alone, row), between_edges(gallery, row))
}
