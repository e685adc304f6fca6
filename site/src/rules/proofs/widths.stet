// The arithmetic behind the claims in widths.stet.
part of widths

// A row's last edge is all of its room, so the row fills the width unless it may fall short.
proof fn last_edge_is_the_margin(gallery: Gallery, row: Row) {
  require is_allowed(gallery, row)
  claim edge(gallery, row, row.start) == 0
  claim room(gallery, row) == gallery.width - gallery.gap * (row.end - row.start - 1)
  claim if falls_short(gallery, row) {
    edge(gallery, row, row.end) <= room(gallery, row)
      and height(gallery, row) == resting_height(gallery, row)
  } else {
    edge(gallery, row, row.end) == room(gallery, row)
  }
}

// Each edge is within half a pixel, so the width between two is within one.
pub proof fn edges_give_shares(gallery: Gallery, row: Row) {
  require is_allowed(gallery, row)
  claim every i in row.start..row.end {
    is_its_share(
      gallery,
      row,
      gallery.pictures[i],
      edge(gallery, row, i + 1) - edge(gallery, row, i),
    )
  } by {
    width_is_close(
      scale(gallery, row),
      aspect_before(gallery, row, i),
      gallery.pictures[i].shape.aspect(),
    )
  }

  prove total_aspect(gallery, row) == meaning.span(gallery, row)
  prove resting_height(gallery, row) == meaning.rests_at(gallery, row)
  prove falls_short(gallery, row) == meaning.is_left_short(gallery, row)
}

proof fn width_is_close(row_scale: Scale, before: Int, aspect: Int) {
  require before >= 0 and aspect >= 0 and before + aspect <= max_total_aspect

  spec wide = row_scale.apply(before + aspect) - row_scale.apply(before)
  claim (wide * row_scale.per - aspect * row_scale.pixels).abs() < row_scale.per
}
