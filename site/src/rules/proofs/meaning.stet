// Why row.stet agrees with the rules in meaning.stet.
part of meaning

proof fn row_follows_the_rules(gallery: Gallery, cut: Row) {
  require cut.end <= gallery.pictures.size
  claim fits(gallery, cut) == has_room(gallery, cut)
  claim if has_room(gallery, cut) {
    height(gallery, cut) == row_height(gallery, cut)
      and score(gallery, cut) == penalty(row_height(gallery, cut), gallery.row_height)
      and is_tall_enough(gallery, cut) == reaches_least_heights(gallery, cut)
  }

  prove row.total_aspect(gallery, cut) == span(gallery, cut)
  prove row.resting_height(gallery, cut) == rests_at(gallery, cut)
  prove row.falls_short(gallery, cut) == is_left_short(gallery, cut)

  // A row that rests has more room than it needs.
  prove if is_left_short(gallery, cut) {
    less_gaps(gallery, cut) * parts > 40 * span(gallery, cut) and has_room(gallery, cut)
  }
}

proof fn totals_agree(gallery: Gallery, rows: [Row]) {
  require every cut in rows { cut.end <= gallery.pictures.size and has_room(gallery, cut) }
  claim total_score(gallery, rows) == sum_of_scores(gallery, rows)

  if rows.last() is some(last) {
    row_follows_the_rules(gallery, last)
    totals_agree(gallery, rows[..rows.size - 1])
  }
}
