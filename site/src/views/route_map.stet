// The filmstrip's routes: an arc for each row, and the best total at each stop.
import ../album
import ../rules/replay { Step }
import ../rules/row { Row }
import ../stepper
import ../words

pub view SearchArcs() {
  live kept = stepper.replay.routes[..stepper.decided + 1].filter_map(route => route?.rows.last())
  live trying = stepper.frame?.trying?.row

  <svg
    class="above"
    viewBox={view_box(album.gallery.pictures.size)}
    preserveAspectRatio="none"
    aria-hidden="true"
  >
    for row in @kept key row { <path class="kept" d={arc(row)}/> }
    for row in stepper.route.rows key row {
      <path class={if row == @trying { "trying" } else { "chosen" }} d={arc(row)}/>
    }
  </svg>
}

pub view GreedyArcs() {
  <svg
    class="below"
    viewBox={view_box(album.gallery.pictures.size)}
    preserveAspectRatio="none"
    aria-hidden="true"
  >
    for row in stepper.greedy.finished.rows key row { <path class="greedy" d={arc(row)}/> }
    if stepper.greedy.unfinished is some(row) { <path class="greedy unfinished" d={arc(row)}/> }
  </svg>
}

// Each picture is 100 units wide.
fn view_box(count: Int) -> Text { "0 -50 {count * 100} 50" }

// A longer row has a higher arc.
fn arc(row: Row) -> Text {
  (left, right) = (row.start * 100, row.end * 100)
  lift = min(10 + (row.end - row.start) * 12, 64)
  "M{left} 0 C{left + 15} -{lift} {right - 15} -{lift} {right} 0"
}

pub view Stops() {
  <div class="stops">
    <span class="stop start on-route">"0"</span>
    for end in 1..stepper.replay.routes.size {
      <button
        class="plain stop"
        class.on-route={stepper.route.rows.any(row => row.end == end)}
        class.open={end > stepper.decided}
        aria-current={stepper.frame?.end == end}
        aria-label="Go to the choice at picture {end}"
        data-tip="The lowest total if picture {end} ends a row"
        on.click={stepper.go_to_step(Step { end })}
      >
        match stepper.replay.routes[end] {
          _ if end > stepper.decided => "?"
          some(route) => "{words.short_score(route.total)}"
          none => "–"
        }
      </button>
    }
  </div>
}
