// Why a gallery has no layout. It's always a run that doesn't fit in a row, or is too short there.
import ./gallery { Gallery, LeastHeight }
import ./least { with_least_height }
import ./row { Row, fits, height, is_tall_enough, total_aspect }
import ./runs { fewer_pictures_are_no_shorter, is_run, may_break, runs_are_allowed, runs_fit }

// The picture at `index` asks for more than `most`, which is what it gets in a row with just those
// that it's kept with. They and it are `run`.
pub data Shortfall { index: Int, run: Row, most: LeastHeight }

pub type Obstacle = overfull(Row) | out_of_reach(Shortfall)

// Pictures that don't fit at all come first.
pub fn obstacle(gallery: Gallery) -> Obstacle? {
  claim never panics
  claim (result is none) == runs_are_allowed(gallery)
  claim (result is some(:overfull(_))) == not runs_fit(gallery)
  claim if result is some(:overfull(run)) { is_run(gallery, run) and not fits(gallery, run) }
  claim if result is some(:out_of_reach(found)) { is_first_shortfall(gallery, found) }

  all_runs = runs_of(gallery)
  if all_runs.first_where(it => not fits(gallery, it)) is some(run) { return :overfull(run) }
  for passed, run in all_runs {
    invariant every earlier in all_runs[..passed] { is_tall_enough(gallery, earlier) }

    most = height(gallery, run)
    for index in run.start..run.end {
      if not gallery.pictures[index].is_content_with(most) {
        return :out_of_reach(Shortfall { index, run, most })
      }
    }
  }

  none
}

fn runs_of(gallery: Gallery) -> List<Row> {
  claim every run: Row { result.has(run) == is_run(gallery, run) }
  claim every later in 0..result.size {
    every earlier in 0..later { result[earlier].end <= result[later].start }
  }

  var found = List<Row>(), start = 0
  for last, picture in gallery.pictures {
    invariant 0 <= start <= last and may_break(gallery, start)
    invariant every stop in start + 1..last + 1 { not may_break(gallery, stop) }

    // It has found just the runs that end by `start`.
    invariant every run: Row {
      found.has(run) == (is_run(gallery, run) and run.end <= start)
    }

    if picture.pin == :together and last + 1 < gallery.pictures.size { continue }
    found.push(Row { start, end: last + 1 })
    start = last + 1
  }

  found
}

// No row that her pins let it be in gives the picture more, and asking for just that much is met.
pub proof fn most_is_the_most(gallery: Gallery, found: Shortfall) {
  require is_first_shortfall(gallery, found)
  claim every cut: Row {
    if cut.has(found.index)
        and cut.end <= gallery.pictures.size
        and may_break(gallery, cut.start)
        and may_break(gallery, cut.end) {
      height(gallery, cut) <= found.most
    }
  } by {
    if cut.start <= found.run.start and found.run.end <= cut.end <= gallery.pictures.size {
      fewer_pictures_are_no_shorter(gallery, cut, found.run)
    }
  }

  spec lowered = with_least_height(gallery, found.index, found.most)
  claim height(lowered, found.run) == found.most

  prove total_aspect(lowered, found.run) == total_aspect(gallery, found.run)
}

// Whether this picture asks for more than its run's height, and no picture before it does.
pub spec fn is_first_shortfall(gallery: Gallery, found: Shortfall) -> Bool {
  is_run(gallery, found.run)
    and found.run.has(found.index)
    and found.most == height(gallery, found.run)
    and (gallery.pictures[found.index].least_height else 0) > found.most
    and are_content_before(gallery, found.index)
}

pub spec fn are_content_before(gallery: Gallery, stop: Int) -> Bool {
  every run: Row {
    if is_run(gallery, run) {
      every index in run.start..min(run.end, stop) {
        (gallery.pictures[index].least_height else 0) <= height(gallery, run)
      }
    }
  }
}
