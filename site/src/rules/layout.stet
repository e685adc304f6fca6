// A route together with its tiles, which is what the page draws.
import ./gallery { Gallery }
import ./greedy { greedy_route }
import ./meaning {
  are_its_widths, is_acceptable, is_its_share, row_height, search_follows_the_rules, sum_of_scores,
}
import ./obstacle { obstacle }
import ./route { Route, is_layout, is_route, total_score, wins_tie }
import ./row { Row, Stop }
import ./runs { runs_are_allowed, runs_are_allowed_in_a_layout }
import ./search { attempts, best_route, best_routes }
import ./tiles { Tile, are_placed, is_drawn, nothing_is_too_short, place }
import ./widths { widths_of }

pub data Layout { route: Route = Route {}, tiles: List<Tile> = [] }

// The page's result, with all of its rules in one place.
pub fn best(gallery: Gallery) -> Layout? {
  claim never panics
  claim terminates
  claim if result is some(layout) { shows_all(gallery, layout) }
  claim if result is some(layout) { nothing_is_too_short(gallery, layout.tiles) }

  // There's a result whenever the pins and least heights can be honored, and no layout that honors
  // them scores lower.
  claim every other: List<Row> {
    if is_layout(gallery, other, gallery.pictures.size) {
      result is some(layout) and layout.route.total <= total_score(gallery, other)
    }
  }

  // The same holds by the rules as they're written, which share no code with the search.
  claim if result is some(layout) { is_rightly_scored(gallery, layout) }
  claim every other: List<Row> {
    if is_acceptable(gallery, other) {
      result is some(layout) and layout.route.total <= sum_of_scores(gallery, other)
    }
  } by {
    search_follows_the_rules(gallery, other)
  }

  // Of layouts that tie, it's the one with the shortest last row, and so on up.
  claim every other: List<Row> {
    if is_acceptable(gallery, other) and result?.route.total == sum_of_scores(gallery, other) {
      result is some(layout) and wins_tie(layout.route.rows, other)
    }
  }

  // There's a result just when each run fits in a row of its own, and is tall enough there.
  claim (result is not none) == runs_are_allowed(gallery)

  found = try best_route(gallery)
  proof runs_are_allowed_in_a_layout(gallery, found.rows)
  proof search_follows_the_rules(gallery, found.rows)
  of(gallery, found)
}

pub fn greedy(gallery: Gallery) -> Layout? {
  claim never panics
  claim terminates
  claim if result is some(layout) { shows_all(gallery, layout) }
  claim if result is some(layout) { nothing_is_too_short(gallery, layout.tiles) }
  claim if result is some(layout) { is_rightly_scored(gallery, layout) }
  claim (result is not none) == runs_are_allowed(gallery)

  found = try greedy_route(gallery)
  proof runs_are_allowed_in_a_layout(gallery, found.rows)
  proof search_follows_the_rules(gallery, found.rows)
  of(gallery, found)
}

// The pixels that are left over in a row are spread out, and never heaped on one picture.
pub proof fn widths_are_fair(gallery: Gallery, layout: Layout) {
  require shows_all(gallery, layout)
  claim every cut in layout.route.rows {
    every index in cut.start..cut.end {
      is_its_share(gallery, cut, gallery.pictures[index], layout.tiles[index].width)
    }
  } by {
    prove meaning.are_fair(gallery, cut, widths_of(gallery, cut))
  }
}

// In either finished layout, and in any route on the way, each row has the widths that the written
// rules give it.
pub proof fn widths_follow_the_rules(gallery: Gallery, layout: Layout) {
  require shows_its_route(gallery, layout)
  claim every cut in layout.route.rows {
    are_its_widths(gallery, cut, layout.tiles[cut.start..cut.end].map(tile => tile.width))
  } by {
    prove layout.tiles[cut.start..cut.end].map(tile => tile.width) == widths_of(gallery, cut)
  }
}

// A route that's only being tried is drawn by the same rules, so no picture is too short or
// cropped.
pub proof fn tried_routes_are_well_drawn(gallery: Gallery, end: Stop) {
  require end <= gallery.pictures.size

  spec routes = best_routes(gallery)
  claim every attempt in attempts(gallery, routes, end) {
    tiles = of(gallery, attempt.route(routes)).tiles
    tiles.size == end and are_placed(gallery, tiles) and nothing_is_too_short(gallery, tiles)
  }

  claim every attempt in attempts(gallery, routes, end) {
    shows_its_route(gallery, of(gallery, attempt.route(routes)))
  }
}

// The page shows both layouts, or else says why it can't. It's never left with neither.
pub proof fn there_are_two_layouts_or_a_reason(gallery: Gallery) {
  claim (best(gallery) is none) == (greedy(gallery) is none)
  claim (best(gallery) is none) == (obstacle(gallery) is not none)
}

// Only least heights, and pictures that she keeps together, can leave her with no result.
pub proof fn a_plain_gallery_has_a_layout(gallery: Gallery) {
  require every picture in gallery.pictures {
    picture.pin != :together and picture.least_height is none
  }

  claim best(gallery) is not none
}

// Whether every picture has a tile that keeps the rules, in the row that was scored for it.
pub spec fn shows_all(gallery: Gallery, layout: Layout) -> Bool {
  layout.tiles.size == gallery.pictures.size and shows_its_route(gallery, layout)
}

// The same, for just the pictures that the route has got to.
pub spec fn shows_its_route(gallery: Gallery, layout: Layout) -> Bool {
  is_route(gallery, layout.route, layout.tiles.size)
    and are_placed(gallery, layout.tiles)
    and every number, row in layout.route.rows { is_drawn(gallery, row, number, layout.tiles) }
}

// Whether the rules accept the rows, and give them the heights that they have and that total.
pub spec fn is_rightly_scored(gallery: Gallery, layout: Layout) -> Bool {
  is_acceptable(gallery, layout.route.rows)
    and layout.route.total == sum_of_scores(gallery, layout.route.rows)
    and layout.tiles.size == gallery.pictures.size
    and every cut in layout.route.rows {
      every index in cut.start..cut.end { layout.tiles[index].height == row_height(gallery, cut) }
    }
}

// The route may stop short of the last picture.
pub inline fn of(gallery: Gallery, route: Route) -> Layout {
  Layout { route, tiles: place(gallery, route.rows) }
}

pub fn Layout.height(self) -> Int { @tiles.last()?.bottom() else 0 }
