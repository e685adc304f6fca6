// Why the nearer of two neighboring ratios is the closest of all.
part of ratio

// Whether `across` over `down` lies between the two, and they're neighbors: every ratio between
// them has numbers at least as large as their sums.
spec fn surround(across: Int, down: Int, below: Ratio, above: Ratio) -> Bool {
  below.width * down < across * below.height
    and across * above.height <= above.width * down
    and above.width * below.height - below.width * above.height == 1
}

// `nearer` is the one on the same side of halfway, or the smaller if that's a tie.
proof fn the_nearer_beats_both(across: Int, down: Int, below: Ratio, above: Ratio, nearer: Ratio) {
  require down >= 1 and surround(across, down, below, above) and above.height >= 1

  spec side = across * (2 * below.height * above.height)
    - down * (below.width * above.height + above.width * below.height)
  spec is_below_smaller = below.width + below.height < above.width + above.height

  require nearer == if side < 0 or (side == 0 and is_below_smaller) { below } else { above }

  claim beats(across, down, nearer, below) and beats(across, down, nearer, above)
}

// No ratio of small numbers lies between them, so each is beaten by the neighbor on its side.
proof fn a_neighbor_beats_it(across: Int, down: Int, below: Ratio, above: Ratio, other: Ratio) {
  require down >= 1 and surround(across, down, below, above) and other.height >= 1
  require below.width + above.width > most or below.height + above.height > most
  claim beats(across, down, below, other) or beats(across, down, above, other)

  // Any ratio is some multiple of each neighbor, added up. With both above 0, it would be too
  // large.
  spec of_above = other.width * below.height - below.width * other.height
  spec of_below = above.width * other.height - other.width * above.height
  prove other.width == of_below * below.width + of_above * above.width
  prove other.height == of_below * below.height + of_above * above.height
  prove of_above <= 0 or of_below <= 0

  spec off = other.width * down - across * other.height
  if of_above <= 0 {
    prove off < 0
    prove beats(across, down, below, other)
  }
}

proof fn beating_carries_on(across: Int, down: Int, first: Ratio, second: Ratio, third: Ratio) {
  require first.height >= 1 and second.height >= 1 and third.height >= 1
  claim if beats(across, down, first, second) and beats(across, down, second, third) {
    beats(across, down, first, third)
  }
}

// 20:1 and 1:20 are among the ratios that it beats.
proof fn the_closest_is_not_too_long(across: Int, down: Int, closest: Ratio) {
  require down >= 1 and across <= 20 * down and down <= 20 * across and closest.height >= 1
  require beats(across, down, closest, Ratio { width: 20, height: 1 })
  require beats(across, down, closest, Ratio { width: 1, height: 20 })
  claim closest.width <= 20 * closest.height and closest.height <= 20 * closest.width
}
