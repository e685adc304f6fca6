// A picture's least height: reading it, setting it, and what it costs.
import ./gallery { Gallery, LeastHeight, Picture }
import ./route { is_layout, total_score }
import ./row { Row, falls_short, height, is_allowed, resting_height, score, total_aspect }
import ./runs { runs_are_allowed, runs_are_allowed_in_a_layout }
import ./search { best_route }

part proofs/least

pub data NotAHeight {}

// Reads what she typed. Blank is no least height.
pub fn read_least_height(text: Str) -> LeastHeight? {
  if text.is_blank() { return none }
  pixels = text.trim().parse_digits(10) else fail NotAHeight {}
  LeastHeight.of(pixels) else fail NotAHeight {}
}

// None clears it.
pub fn with_least_height(gallery: Gallery, index: Int, least: LeastHeight?) -> Gallery {
  require 0 <= index < gallery.pictures.size
  claim result == Gallery { ..gallery, pictures: result.pictures }
  claim result.pictures.size == gallery.pictures.size and every i, picture in gallery.pictures {
    result.pictures[i]
      == if i == index { Picture { ..picture, least_height: least } } else { picture }
  }

  var changed = gallery
  changed.pictures[index].least_height = least
  changed
}

// What this picture's least height adds to the best total. It's none if the picture has no least
// height, or the gallery no layout.
pub fn cost(gallery: Gallery, index: Int) -> Int? {
  require 0 <= index < gallery.pictures.size
  claim (result is not none)
    == (gallery.pictures[index].least_height is not none and runs_are_allowed(gallery))

  spec without = with_least_height(gallery, index, none)
  claim if result is some(extra)
      and best_route(gallery) returns some(with_it)
      and best_route(without) returns some(without_it) {
    extra >= 0 and with_it.total == without_it.total + extra
  }

  if gallery.pictures[index].least_height is none { return none }
  kept = try best_route(gallery)
  proof runs_are_allowed_in_a_layout(gallery, kept.rows)
  proof clearing_harms_no_layout(gallery, index, kept.rows, gallery.pictures.size)
  cleared = try best_route(with_least_height(gallery, index, none))
  kept.total - cleared.total
}
