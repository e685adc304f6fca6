// Why four other galleries can't push hers off the list.
part of earlier

// Whether hers is listed, with nothing above it but some of those others.
spec fn is_only_below(listed: [Gallery], hers: Gallery, others: [Gallery]) -> Bool {
  any place in 0..listed.size {
    listed[place] == hers and every above in 0..place { is_among(listed[above], others) }
  }
}

proof fn only_others_get_above(
  listed: [Gallery],
  hers: Gallery,
  since: [Gallery],
  others: [Gallery],
) {
  require has_no_repeats(listed) and others.size <= 4
  require every later in since { is_among(later, others) and not are_alike(later, hers) }

  spec after = after_all(listed, hers, since)
  claim after.size <= 5 and has_no_repeats(after) and is_only_below(after, hers, others)

  if since.last() is some(last) {
    only_others_get_above(listed, hers, since[..since.size - 1], others)
    one_more(after_all(listed, hers, since[..since.size - 1]), hers, last, others)
  }
}

proof fn one_more(listed: [Gallery], hers: Gallery, newest: Gallery, others: [Gallery]) {
  require listed.size <= 5 and has_no_repeats(listed) and is_only_below(listed, hers, others)
  require others.size <= 4 and is_among(newest, others) and not are_alike(newest, hers)
  claim is_only_below(with_newest(listed, newest), hers, others)

  prove every place in 0..listed.size {
    if listed[place] == hers and every above in 0..place { is_among(listed[above], others) } {
      is_only_below(with_newest(listed, newest), hers, others)
    }
  } by {
    if listed[place] == hers and every above in 0..place { is_among(listed[above], others) } {
      one_more_at(listed, place, newest, others)
    }
  }
}

proof fn one_more_at(listed: [Gallery], place: Int, newest: Gallery, others: [Gallery]) {
  require 0 <= place < listed.size <= 5 and has_no_repeats(listed)
  require every above in 0..place { is_among(listed[above], others) }
  require others.size <= 4 and is_among(newest, others) and not are_alike(newest, listed[place])
  claim is_only_below(with_newest(listed, newest), listed[place], others)

  spec after = with_newest(listed, newest)
  spec was_above = any above in 0..place { are_alike(listed[above], newest) }
  spec now = if was_above { place } else { place + 1 }

  // If hers is fifth, all four others are above it, so the newest is one of those.
  if place == 4 {
    five_of_four(listed[0], listed[1], listed[2], listed[3], newest, others)
  }

  moves(listed, place, newest)
  prove after[now] == listed[place] and every above in 0..now { is_among(after[above], others) }
}

// Of five galleries that are each one of four, two are the same.
proof fn five_of_four(
  a: Gallery,
  b: Gallery,
  c: Gallery,
  d: Gallery,
  e: Gallery,
  others: [Gallery],
) {
  require others.size <= 4 and every gallery in [a, b, c, d, e] { is_among(gallery, others) }
  claim not has_no_repeats([a, b, c, d, e])
}

// Where a gallery is once the newest one's earlier entry, if it has one, has been taken out.
proof fn moves(listed: [Gallery], place: Int, newest: Gallery) {
  require 0 <= place < listed.size <= 5
    and has_no_repeats(listed)
    and not are_alike(listed[place], newest)

  spec rest = listed.filter(other => not are_alike(other, newest))
  spec now = if any above in 0..place { are_alike(listed[above], newest) } {
    place - 1
  } else {
    place
  }

  claim now < rest.size and rest[now] == listed[place]
  claim every above in 0..now { listed[..place].has(rest[above]) }

  at_most_one_goes(listed[..place], newest)
  spec bottom = listed[place..].filter(other => not are_alike(other, newest))
  prove bottom.size > 0 and bottom[0] == listed[place]
}

proof fn at_most_one_goes(listed: [Gallery], newest: Gallery) {
  require has_no_repeats(listed)

  spec gone = if any other in listed { are_alike(other, newest) } { 1 } else { 0 }
  claim listed.filter(other => not are_alike(other, newest)).size == listed.size - gone

  if listed.size > 0 { at_most_one_goes(listed[..listed.size - 1], newest) }
}
