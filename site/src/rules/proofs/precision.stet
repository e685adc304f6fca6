// The arithmetic behind the claims in precision.stet.
part of precision

// Whether a measure is at most the exact value, and short of it by no more than a part in 3
// million.
spec fn is_close(measure: Int, exact: Fraction) -> Bool {
  exact.below >= 1
    and measure >= 0
    and measure * exact.below <= parts * exact.above
    and 3 * million * parts * exact.above <= (3 * million + 1) * measure * exact.below
}

// Even the narrowest picture has over 3 million parts, and it loses less than one.
proof fn spans_are_close(pictures: [Picture]) {
  claim is_close(pictures.sum(measured), exact_span(pictures))
  claim pictures.sum(measured) >= pictures.size

  if pictures.last() is some(last) {
    spec rest = pictures[..pictures.size - 1]
    spans_are_close(rest)
    sums_stay_close(rest.sum(measured), exact_span(rest), measured(last), Fraction {
      above: last.shape.width,
      below: last.shape.height,
    })
  }
}

proof fn sums_stay_close(a: Int, x: Fraction, b: Int, y: Fraction) {
  require is_close(a, x) and is_close(b, y)
  claim is_close(a + b, Fraction {
    above: x.above * y.below + y.above * x.below,
    below: x.below * y.below,
  })
}

// The measured height and the exact one are on the same side of `line / times`, or very near it.
proof fn heights_are_close(room: Int, per: Int, sum: Fraction, times: Int, line: Int) {
  require is_close(per, sum) and per >= 1 and room >= 1 and times >= 1 and line >= 0

  spec (by_measure, exactly) = (times * room * parts, times * room * sum.below)
  claim if by_measure < line * per { exactly < line * sum.above }
  claim if by_measure <= line * per { exactly <= line * sum.above }
  claim if by_measure >= line * per { line * sum.above * million < exactly * (million + 1) }
}

proof fn pixels_are_close(picture: Picture, room: Int, per: Int, sum: Fraction) {
  require is_close(per, sum) and per >= 1

  spec exact = Fraction { above: room * sum.below, below: sum.above }
  spec has_pixels = room * parts >= per and room * measured(picture) >= per
  claim if gets_at_least(picture, exact, million + 1) { has_pixels }
  claim if has_pixels { gets_at_least(picture, exact, million - 1) }

  spec ratio = Fraction { above: picture.shape.width, below: picture.shape.height }
  if room >= 1 { side_is_close(measured(picture), ratio, room, per, sum) }
}

// A side's length in pixels is `room * side / per` as measured, and `above / below` exactly.
proof fn side_is_close(side: Int, ratio: Fraction, room: Int, per: Int, sum: Fraction) {
  require is_close(side, ratio) and is_close(per, sum) and per >= 1 and room >= 1

  spec (above, below) = (room * sum.below * ratio.above, sum.above * ratio.below)
  claim if above * million >= (million + 1) * below { room * side >= per }
  claim if room * side >= per { above * million >= (million - 1) * below }

  // With one denominator throughout, these are linear.
  spec common = ratio.below * sum.below
  prove room * side * common <= parts * above
  prove per * common <= parts * below
}
