// Why clearing a least height can't rule a layout out, or raise its total.
part of least

proof fn aspects_are_the_same(gallery: Gallery, other: Gallery, cut: Row) {
  require cut.end <= gallery.pictures.size and other.pictures.size == gallery.pictures.size
  require every i, picture in gallery.pictures { other.pictures[i].shape == picture.shape }
  claim total_aspect(other, cut) == total_aspect(gallery, cut)
}

// Only a last row that rests can change, and it comes down toward the preferred height.
proof fn clearing_harms_no_row(gallery: Gallery, index: Int, cut: Row) {
  require 0 <= index < gallery.pictures.size and is_allowed(gallery, cut)

  spec cleared = with_least_height(gallery, index, none)
  claim is_allowed(cleared, cut) and score(cleared, cut) <= score(gallery, cut)

  aspects_are_the_same(gallery, cleared, cut)
  prove resting_height(cleared, cut) <= resting_height(gallery, cut)
  if falls_short(cleared, cut) {
    prove gallery.row_height <= height(cleared, cut) <= height(gallery, cut)
    row.further_off_stretches_more(height(cleared, cut), height(gallery, cut), gallery.row_height)
  } else {
    prove not falls_short(gallery, cut)
    prove height(cleared, cut) == height(gallery, cut)
  }
}

proof fn clearing_harms_no_layout(gallery: Gallery, index: Int, rows: [Row], count: Int) {
  require 0 <= index < gallery.pictures.size and is_layout(gallery, rows, count)

  spec cleared = with_least_height(gallery, index, none)
  claim is_layout(cleared, rows, count) and total_score(cleared, rows) <= total_score(gallery, rows)

  if rows.last() is some(last) {
    clearing_harms_no_row(gallery, index, last)
    clearing_harms_no_layout(gallery, index, rows[..rows.size - 1], last.start)
  }
}
