// A picture's least height: setting it, what it rules out and costs, and when it can't be reached.
import ./gallery { Gallery, LeastHeight, Picture }
import ./pins { overfull_run }
import ./route { is_layout, total_score }
import ./row {
  Row, Stop, falls_short, fits, height, honors_pins, is_allowed, is_tall_enough, resting_height,
  score, total_aspect,
}
import ./runs {
  fewer_pictures_are_no_shorter, is_run, may_break, runs_are_allowed, runs_are_allowed_in_a_layout,
  runs_fit,
}
import ./search { best_route }

part proofs/least

pub data NotAHeight {}

// Reads what she typed. Blank is no least height.
pub fn read_least_height(text: Str) -> LeastHeight? {
  if text.is_blank() { return none }
  pixels = text.trim().parse_digits(10) else fail NotAHeight {}
  LeastHeight.of(pixels) else fail NotAHeight {}
}

// None clears it.
pub fn with_least_height(gallery: Gallery, index: Int, least: LeastHeight?) -> Gallery {
  require 0 <= index < gallery.pictures.size
  claim result == Gallery { ..gallery, pictures: result.pictures }
  claim result.pictures.size == gallery.pictures.size and every i, picture in gallery.pictures {
    result.pictures[i]
      == if i == index { Picture { ..picture, least_height: least } } else { picture }
  }

  var changed = gallery
  changed.pictures[index].least_height = least
  changed
}

// How many of the rows that end here are ruled out by a least height, and by nothing else.
pub fn rows_ruled_out(gallery: Gallery, end: Stop) -> Int {
  require end <= gallery.pictures.size

  var count = 0
  for start in 0..end {
    cut = Row { start, end }
    if start > 0 and gallery.pictures[start - 1].pin == :together { continue }
    if honors_pins(gallery, cut) and fits(gallery, cut) and not is_tall_enough(gallery, cut) {
      count += 1
    }
  }

  count
}

// What this picture's least height adds to the best total. It's none if the picture has no least
// height, or the gallery no layout.
pub fn cost(gallery: Gallery, index: Int) -> Int? {
  require 0 <= index < gallery.pictures.size
  claim (result is not none)
    == (gallery.pictures[index].least_height is not none and runs_are_allowed(gallery))

  spec without = with_least_height(gallery, index, none)
  claim if result is some(extra)
      and best_route(gallery) returns some(with_it)
      and best_route(without) returns some(without_it) {
    extra >= 0 and with_it.total == without_it.total + extra
  }

  if gallery.pictures[index].least_height is none { return none }
  kept = try best_route(gallery)
  proof runs_are_allowed_in_a_layout(gallery, kept.rows)
  proof clearing_harms_no_layout(gallery, index, kept.rows, gallery.pictures.size)
  cleared = try best_route(with_least_height(gallery, index, none))
  kept.total - cleared.total
}

// The picture at `index` asks for more than `most`, which is what it gets in a row with just those
// that it's kept with. They and it are `run`.
pub data Shortfall { index: Int, run: Row, most: LeastHeight }

pub type Obstacle = overfull(Row) | out_of_reach(Shortfall)

// Why the gallery has no layout. Pictures that don't fit at all come first.
pub fn obstacle(gallery: Gallery) -> Obstacle? {
  claim never panics
  claim (result is none) == runs_are_allowed(gallery)
  claim (result is some(:overfull(_))) == not runs_fit(gallery)
  claim if result is some(:overfull(run)) { is_run(gallery, run) and not fits(gallery, run) }
  claim if result is some(:out_of_reach(found)) { is_first_shortfall(gallery, found) }

  if overfull_run(gallery) is some(run) { return :overfull(run) }
  :out_of_reach(try first_shortfall(gallery))
}

// No row that her pins let it be in gives the picture more, and asking for just that much is met.
pub proof fn most_is_the_most(gallery: Gallery, found: Shortfall) {
  require is_first_shortfall(gallery, found)
  claim every cut: Row {
    if cut.has(found.index)
        and cut.end <= gallery.pictures.size
        and may_break(gallery, cut.start)
        and may_break(gallery, cut.end) {
      height(gallery, cut) <= found.most
    }
  } by {
    if cut.start <= found.run.start and found.run.end <= cut.end <= gallery.pictures.size {
      fewer_pictures_are_no_shorter(gallery, cut, found.run)
    }
  }

  spec lowered = with_least_height(gallery, found.index, found.most)
  claim height(lowered, found.run) == found.most

  aspects_are_the_same(gallery, lowered, found.run)
}

// Whether this picture asks for more than its run's height, and no picture before it does.
pub spec fn is_first_shortfall(gallery: Gallery, found: Shortfall) -> Bool {
  is_run(gallery, found.run)
    and found.run.has(found.index)
    and found.most == height(gallery, found.run)
    and (gallery.pictures[found.index].least_height else 0) > found.most
    and are_content_before(gallery, found.index)
}

pub spec fn are_content_before(gallery: Gallery, stop: Int) -> Bool {
  every run: Row {
    if is_run(gallery, run) {
      every index in run.start..min(run.end, stop) {
        (gallery.pictures[index].least_height else 0) <= height(gallery, run)
      }
    }
  }
}

fn first_shortfall(gallery: Gallery) -> Shortfall? {
  proved require runs_fit(gallery)
  claim never panics
  claim match result {
    some(found) => is_first_shortfall(gallery, found)
    none => are_content_before(gallery, gallery.pictures.size)
  }

  var start = 0
  for last, picture in gallery.pictures {
    invariant 0 <= start <= last and may_break(gallery, start)
    invariant every stop in start + 1..last + 1 { not may_break(gallery, stop) }

    // Every picture in the runs that have been passed gets what it asks for.
    invariant are_content_before(gallery, start)

    if picture.pin == :together and last + 1 < gallery.pictures.size { continue }
    run = Row { start, end: last + 1 }
    most = height(gallery, run)
    for index in run.start..run.end {
      if not gallery.pictures[index].is_content_with(most) { return Shortfall { index, run, most } }
    }

    start = last + 1
  }

  none
}
