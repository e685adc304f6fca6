import ../examples { Example }
import ./greedy { greedy_route }
import ./helpers { Shoot, Sketch, drawn_gallery, either_way, gallery_of, with_least_heights }
import ./layout
import ./model { best_rows, plain_row }
import ./progress { cut_short }
import ./row { Row, score }
import ./search { best_route }

fn squares(count: Int) -> Gallery { gallery_of(List.filled(count, (1, 1))) }

test "every row that ends at a picture is tried, and then the best is kept" {
  replay = Replay(squares(4))
  expect replay.steps.size == (1 + 2 + 3 + 4) + 4
  frames = replay.steps.filter(step => step.end == 4).map(step => replay.frame(step))
  expect frames.map(frame => frame.route.total) == [40_000, 5000, 40_000, 1089, 1089]
  expect frames.map(frame => frame.leader?.total else -1) == [40_000, 5000, 5000, 1089, 1089]
  expect frames.map(frame => frame.tried.size) == [1, 2, 3, 4, 4]
}

test "nothing is tried in the middle of a pair, and the earlier route stays in view" {
  var gallery = squares(4)
  gallery.pictures[1].pin = :together
  replay = Replay(gallery)
  expect replay.steps.filter(step => step.end == 2) == [Step { end: 2 }]
  expect replay.frame(Step { end: 2 }).route.end() == 1
  expect replay.steps[replay.position_of(Step { end: 2, attempt: 1 })] == Step { end: 2 }
  expect replay.position_of(Step { end: 5 }) == replay.steps.size
}

test "the steps end at the result, and each can be drawn both ways" (sketch: Sketch) {
  gallery = sketch.gallery(10)
  replay = Replay(gallery)
  greedy = greedy_route(gallery) else return
  for position, step in replay.steps {
    expect replay.position_of(step) == position
    frame = replay.frame(step)
    stop = frame.route.end()
    beside = cut_short(gallery, greedy, stop)
    expect layout.of(gallery, frame.route).tiles.size == stop
    expect beside.layout(gallery).tiles.size == stop

    // The kept route is no worse even than ending the unfinished row here.
    ended = beside.finished.total + (beside.unfinished.map(row => score(gallery, row)) else 0)
    if step.attempt is none { expect frame.route.total <= ended }
  }

  if replay.steps.last() is some(last) { expect replay.frame(last).route == best_route(gallery) }
}

test "the steps try each row that the model allows, and keep the first with the lowest total" (
  shoot: Shoot,
  seed: Int,
) {
  gallery = either_way(drawn_gallery(shoot, seed, 14), seed)
  replay = Replay(gallery)
  var lowest: List<Int?> = [0], expected = List<Step>()
  for end in 1..=gallery.pictures.size {
    var leader: Attempt? = none, count = 0
    for start in reverse 0..end {
      before = lowest[start] else continue
      plain = plain_row(gallery, start, end) else continue
      attempt = Attempt { row: Row { start, end }, score: plain.score, total: before + plain.score }
      if attempt.total < (leader?.total else Int.max_value()) { leader = attempt }
      step = Step { end, attempt: count }
      frame = replay.frame(step)
      expect frame.trying == attempt and frame.leader == leader and frame.tried.size == count + 1
      expect frame.route.rows.last() == attempt.row and frame.route.total == attempt.total
      expected.push(step)
      count += 1
    }

    choice = replay.frame(Step { end })
    expect choice.leader == leader
    if leader is some(kept) {
      expect choice.route.rows.last() == kept.row and choice.route.total == kept.total
    }

    expected.push(Step { end })
    lowest.push(leader?.total)
  }

  expect replay.steps == expected
}

test "at no step is a picture drawn under its least height, on either side" (
  shoot: Shoot,
  seed: Int,
) {
  gallery = with_least_heights(drawn_gallery(shoot, seed, 12), seed)
  replay = Replay(gallery)
  greedy = greedy_route(gallery) else return
  for step in replay.steps {
    route = replay.frame(step).route
    beside = cut_short(gallery, greedy, route.end())
    for drawn in [layout.of(gallery, route), beside.layout(gallery)] {
      for index, tile in drawn.tiles {
        expect tile.height >= (gallery.pictures[index].least_height else 1)
      }
    }
  }
}

fn played(gallery: Gallery) -> List<Step> {
  replay = Replay(gallery)
  var shown = List<Step>(), position = 0
  while replay.steps.get(position) is some(step) {
    shown.push(step)
    position = replay.played_after(gallery, position)
  }

  shown
}

test "Play shows 295 of the road trip's 860 steps" {
  gallery = Example.road_trip.gallery()
  expect played(gallery).size == 295 and Replay(gallery).steps.size == 860
}

test "Play goes on past a short row whose score only equals the lowest total" {
  // At the last picture, the first row that's tried is 100 px tall, and is all of its route's
  // total.
  expect played(gallery_of([(3, 1), (6, 1)])).count(step => step.end == 2) == 3
}

test "Play shows each row up to the first that's hopeless, and never skips one that leads" (
  shoot: Shoot,
  seed: Int,
) {
  gallery = either_way(drawn_gallery(shoot, seed, 20), seed)
  replay = Replay(gallery)
  var expected = List<Step>()
  for end in 1..=gallery.pictures.size {
    var lowest = Int.max_value(), is_over = false
    for number, attempt in replay.tried[end] {
      if is_over {
        expect attempt.total > lowest
        continue
      }

      expected.push(Step { end, attempt: number })
      plain = plain_row(gallery, attempt.row.start, end) else panic("it was tried")
      lowest = min(lowest, attempt.total)
      is_over = plain.height < gallery.row_height and plain.score > lowest
    }

    expected.push(Step { end })
  }

  expect played(gallery) == expected
}

test "a row counts against a least height just if it would be tried without any" (
  shoot: Shoot,
  seed: Int,
) {
  plain = drawn_gallery(shoot, seed, 14)
  gallery = with_least_heights(plain, seed)
  if best_rows(gallery) is none { return }
  replay = Replay(gallery)
  for end, tried in Replay(plain).tried {
    lost = tried.count(attempt => plain_row(gallery, attempt.row.start, end) is none)
    expect replay.ruled_out(gallery, end)
      == RuledOut { by_pin_or_room: end - tried.size, by_least_height: lost }
  }
}
