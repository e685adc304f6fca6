// What the page says about each step, and about the result.
import ./rules/gallery { Gallery }
import ./rules/rating { rate }
import ./rules/replay { Frame, Replay }
import ./rules/route { Route }
import ./rules/row { score }
import ./rules/search { Attempt }
import ./words

pub data Caption { headline: Text, detail: Text }

pub fn of_step(gallery: Gallery, replay: Replay, frame: Frame) -> Caption {
  leader = frame.leader else return Caption {
    headline: "No row can end at picture {frame.end}.",
    detail: "It's kept together with the next one.",
  }

  match frame.trying {
    some(attempt) => of_attempt(gallery, attempt, leader)
    none => of_choice(frame.route, earlier: replay.latest_route(frame.end - 1))
  }
}

fn of_attempt(gallery: Gallery, attempt: Attempt, leader: Attempt) -> Caption {
  rating = rate(gallery, attempt.row)
  working = match rating.fit {
    :tall(percent) | :short(percent) | :held_open(percent) =>
      "{percent}² = {attempt.score.with_commas()}"
    :right | :left_open => "0"
  }

  before = (attempt.total - attempt.score).with_commas()
  sum = if attempt.row.start == 0 {
    "With no rows before it, that's the total"
  } else {
    "With {before} for the best route to picture {attempt.row.start}, that makes "
      + attempt.total.with_commas()
  }

  outcome = if attempt == leader {
    "the lowest yet"
  } else {
    "no better than {leader.total.with_commas()}"
  }

  Caption {
    headline: "Try {words.pictures(attempt.row)} as a row.",
    detail: "At {rating.height} px it's {words.fit(rating.fit)}, and scores {working}. "
      + "{sum}: {outcome}.",
  }
}

fn of_choice(route: Route, earlier: Route = Route {}) -> Caption {
  last = route.rows[route.rows.size - 1]
  var detail = "The best route to picture {last.end} scores {route.total.with_commas()}."

  // The last row grows with most pictures, so only a change above it is news.
  if route.parts_from(earlier) is some(number) and number + 1 < route.rows.size {
    (was, now) = (words.span(earlier.rows[number]), words.span(route.rows[number]))
    detail += " The choice reaches back to row {number + 1}, which was {was} and is now {now}."
  }

  Caption { headline: "Keep the route that ends with {words.pictures(last)}.", detail }
}

pub fn of_result(gallery: Gallery, best: Route, greedy: Route) -> Caption {
  number = best.parts_from(greedy) else return Caption {
    headline: "Both ways agree.",
    detail: "Here, filling as you go happens to find the best breaks.",
  }

  if best.total == greedy.total {
    return Caption {
      headline: "It's a tie.",
      detail: "The two ways part at row {number + 1}, and end with the same total.",
    }
  }

  (taken, chosen) = (greedy.rows[number], best.rows[number])
  worst = greedy.worst_row_outside(best, gallery) else panic("they part at some row")
  where_worst = if worst.end == greedy.end() {
    "its last row"
  } else {
    "its row of {words.pictures(worst)}"
  }

  Caption {
    headline: "The two ways part at row {number + 1}.",
    detail: "Fill as you go takes {words.span(taken)} for a score of "
      + "{score(gallery, taken).with_commas()}, and {where_worst} ends up "
      + "{words.fit(rate(gallery, worst).fit)}. The best route takes {words.span(chosen)} for "
      + "{score(gallery, chosen).with_commas()}, and saves "
      + "{(greedy.total - best.total).with_commas()} in all.",
  }
}
