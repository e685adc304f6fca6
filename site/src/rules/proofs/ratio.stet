// Why the nearer of two neighboring ratios is the closest of all.
part of ratio

// Whether `across` over `down` lies between the two, and they're neighbors: every ratio between
// them has numbers at least as large as their sums.
spec fn surround(across: Int, down: Int, below: Ratio, above: Ratio) -> Bool {
  below.width * down < across * below.height
    and across * above.height <= above.width * down
    and above.width * below.height - below.width * above.height == 1
}

// Whether `nearer` is the one on the same side of halfway, or the smaller if that's a tie.
proof fn the_nearer_beats_both(across: Int, down: Int, below: Ratio, above: Ratio, nearer: Ratio) {
  require down >= 1 and surround(across, down, below, above) and above.height >= 1

  spec side = across * (2 * below.height * above.height)
    - down * (below.width * above.height + above.width * below.height)
  spec is_below_smaller = below.width + below.height < above.width + above.height

  require nearer == if side < 0 or (side == 0 and is_below_smaller) { below } else { above }

  claim beats(across, down, nearer, below) and beats(across, down, nearer, above)

  prove (below.width <= above.width and below.height <= above.height)
    or (below.width >= above.width and below.height >= above.height)
  prove (below.width * down - across * below.height).abs() * above.height
      - (above.width * down - across * above.height).abs() * below.height
    == side
}

// No ratio of small numbers lies between them, so each is beaten by the neighbor on its side.
proof fn a_neighbor_beats_it(across: Int, down: Int, below: Ratio, above: Ratio, other: Ratio) {
  require down >= 1 and surround(across, down, below, above) and other.height >= 1
  require below.width + above.width > most or below.height + above.height > most
  claim beats(across, down, below, other) or beats(across, down, above, other)

  // Any ratio is made of some multiple of each neighbor.
  spec of_above = other.width * below.height - below.width * other.height
  spec of_below = above.width * other.height - other.width * above.height
  prove other.width == of_below * below.width + of_above * above.width
  prove other.height == of_below * below.height + of_above * above.height
  prove of_above <= 0 or of_below <= 0

  spec under = across * below.height - below.width * down
  spec over = above.width * down - across * above.height
  spec off = other.width * down - across * other.height
  prove off * below.height + under * other.height == of_above * down
  prove over * other.height - off * above.height == of_below * down
  if of_above <= 0 {
    prove of_below >= 1
    prove off < 0
    prove beats(across, down, below, other)
  } else {
    prove off * above.height >= over * other.height
    prove beats(across, down, above, other)
  }
}

proof fn beating_carries_on(across: Int, down: Int, first: Ratio, second: Ratio, third: Ratio) {
  require first.height >= 1 and second.height >= 1 and third.height >= 1
  claim if beats(across, down, first, second) and beats(across, down, second, third) {
    beats(across, down, first, third)
  }

  fractions_are_ordered(
    (first.width * down - across * first.height).abs(),
    first.height,
    (second.width * down - across * second.height).abs(),
    second.height,
    (third.width * down - across * third.height).abs(),
    third.height,
  )
}

proof fn fractions_are_ordered(a: Int, b: Int, c: Int, d: Int, e: Int, f: Int) {
  require b >= 1 and d >= 1 and f >= 1
  claim if a * d <= c * b and c * f <= e * d {
    a * f <= e * b and (a * f < e * b or (a * d == c * b and c * f == e * d))
  }
}

// 20:1 and 1:20 are among the ratios that it beats.
proof fn the_closest_is_not_too_long(across: Int, down: Int, closest: Ratio) {
  require down >= 1 and across <= 20 * down and down <= 20 * across and closest.height >= 1
  require beats(across, down, closest, Ratio { width: 20, height: 1 })
  require beats(across, down, closest, Ratio { width: 1, height: 20 })
  claim closest.width <= 20 * closest.height and closest.height <= 20 * closest.width
}
