// The search as a list of steps, to walk through in either direction.
import ./gallery { Gallery }
import ./route { Route }
import ./row {
  Row, Stop, fits, further_off_stretches_more, height, honors_pins, is_tall_enough, score,
}
import ./runs { fewer_pictures_are_no_shorter }
import ./search { Attempt, attempts, best_routes, winner }

// At each picture the search tries its rows one by one. Then, with no `attempt`, it keeps the best.
pub data Step { end: Stop, attempt: Int? = none }

// `routes` and `tried` have an item for each stop.
pub data Replay { routes: List<Route?>, tried: List<List<Attempt>>, steps: List<Step> }

pub fn Replay.new(gallery: Gallery) -> Replay {
  claim never panics
  claim terminates

  // What's replayed is the search that gave the result.
  claim result.routes == best_routes(gallery) and result.tried.size == gallery.pictures.size + 1
  claim every end, rows in result.tried { rows == attempts(gallery, result.routes, end) }

  routes = best_routes(gallery)
  tried = List.filled_by(routes.size, end => attempts(gallery, routes, end))
  var steps = List<Step>()
  for end in 1..routes.size {
    for attempt in 0..tried[end].size { steps.push(Step { end, attempt }) }
    steps.push(Step { end })
  }

  Replay { routes, tried, steps }
}

// Where this step comes. If an edit has removed it, that's the next one, or else the end.
pub fn Replay.position_of(self, wanted: Step) -> Int {
  @steps.partition_point(step => order(step) < order(wanted))
}

fn order(step: Step) -> (Int, Int) { (step.end, step.attempt else Int.max_value()) }

// The best route to the latest stop that has one, up to and including this.
pub fn Replay.latest_route(self, stop: Int) -> Route {
  for found in reverse @routes[..stop + 1] {
    if found is some(route) { return route }
  }

  panic("the empty route reaches the first stop")
}

// How many of the rows that end at a stop aren't tried. A row counts against a least height only if
// nothing else rules it out.
pub data RuledOut { by_pin_or_room: Int, by_least_height: Int }

pub fn Replay.ruled_out(self, gallery: Gallery, end: Stop) -> RuledOut {
  require end <= gallery.pictures.size

  var by_least_height = 0
  for start in 0..end {
    cut = Row { start, end }
    if start > 0 and gallery.pictures[start - 1].pin == :together { continue }
    if honors_pins(gallery, cut) and fits(gallery, cut) and not is_tall_enough(gallery, cut) {
      by_least_height += 1
    }
  }

  untried = end - @tried[end].size
  RuledOut { by_pin_or_room: untried - by_least_height, by_least_height }
}

// What the search knows at one step. `route` is the one that it's looking at.
pub data Frame { end: Stop, tried: List<Attempt>, trying: Attempt?, leader: Attempt?, route: Route }

pub fn Replay.frame(self, step: Step) -> Frame {
  all = @tried[step.end]
  number = step.attempt else return Frame {
    end: step.end,
    tried: all,
    trying: none,
    leader: winner(all),
    route: @latest_route(step.end),
  }

  (tried, trying) = (all[..number + 1], all[number])
  Frame { end: step.end, tried, trying, leader: winner(tried), route: trying.route(@routes) }
}

// The position that Play goes on to. It passes over the rest of a picture's rows once none can win.
pub fn Replay.played_after(self, gallery: Gallery, position: Int) -> Int {
  step = @steps.get(position) else return position
  Frame { trying, leader, .. } = @frame(step)
  if trying is some(attempt) and leader is some(lowest) and is_hopeless(gallery, attempt, lowest) {
    @position_of(Step { end: step.end })
  } else {
    position + 1
  }
}

// A longer row would be shorter still, so its score alone would be more than the leader's total.
fn is_hopeless(gallery: Gallery, attempt: Attempt, leader: Attempt) -> Bool {
  spec end = attempt.row.end
  claim every start in 0..attempt.row.start {
    if result and attempt.score == score(gallery, attempt.row) {
      score(gallery, Row { start, end }) > leader.total
    }
  } by {
    spec longer = Row { start, end }
    if result {
      fewer_pictures_are_no_shorter(gallery, longer, attempt.row)
      further_off_stretches_more(
        height(gallery, attempt.row),
        height(gallery, longer),
        gallery.row_height,
      )
    }
  }

  height(gallery, attempt.row) < gallery.row_height and attempt.score > leader.total
}
