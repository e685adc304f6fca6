// The rows that have been tried at one picture, and how their totals compare.
import browser
import fields
import extra/data_table
import ../album
import ../rules/replay { Frame, Step }
import ../rules/row { height }
import ../rules/search { Attempt }
import ../stepper
import ../words

data Line {
  number: Int,
  pictures: Text,
  height: Int,
  before: Int,
  score: Int,
  total: Int,
  // The favorite's height on this route, if the route has reached it.
  favorite: Int?,
  is_leader: Bool,
  is_on_trial: Bool,
}

Line is fields.Fields

pub view Attempts(frame: Frame) {
  live lines = List.filled_by(frame.tried.size, number => {
    attempt = frame.tried[number]
    Line {
      number,
      pictures: words.span(attempt.row),
      height: height(album.gallery, attempt.row),
      before: attempt.total - attempt.score,
      score: attempt.score,
      total: attempt.total,
      favorite: favorite_height(attempt),
      is_leader: attempt == frame.leader,
      is_on_trial: attempt == frame.trying,
    }
  })

  live has_favorite = album.favorite is some(index) and index < frame.end
  live columns = [
    data_table.column("pictures", "Row", sortable: false),
    figure("height", "Height"),
    figure("score", "Score"),
    figure("before", "+ Before"),
    figure("total", "= Total"),
    data_table.Column { ..figure("favorite", "★ px"), hidden: not @has_favorite },
  ]

  live table = data_table.table(@lines, line => line.pictures, @columns, is_paged: false)
  live ruled_out = stepper.replay.ruled_out(album.gallery, frame.end)
  live followed = frame.tried.find_where(attempt => attempt == (frame.trying else frame.leader))

  task follow_the_search {
    restart on @lines

    await next_draw()
    center_line(@followed else return, @lines.size)
  }

  <hgroup>
    <h2>"Rows that end at {words.name(album.gallery, frame.end - 1)}"</h2>
    <p>"The one with the lowest total is kept"</p>
  </hgroup>
  <data_table.Table
    id="attempts"
    class="figures"
    table={@table}
    label="Rows tried"
    empty="There are none."
    cards={false}
  >
    view cell(line, field) {
      match field {
        "pictures" => <button
          class="link row-link"
          class.leader={line.is_leader}
          class.on-trial={line.is_on_trial}
          aria-label="Try {line.pictures}"
          on.click={stepper.go_to_step(Step { end: frame.end, attempt: line.number })}
        >
          {line.pictures}
        </button>
        "height" => "{line.height}"
        "score" => "{words.short_score(line.score)}"
        "before" => "{words.short_score(line.before)}"
        "favorite" => if line.favorite is some(pixels) { "{pixels}" }
        else => <b>{words.short_score(line.total)}</b>
      }
    }
  </data_table.Table>
  <Untried count={@ruled_out.by_pin_or_room} cause="a pin, or by lack of room"/>
  <Untried count={@ruled_out.by_least_height} cause="a least height"/>
}

view Untried(count: Int, cause: Str) {
  if count > 0 {
    <p class="muted">"{count.with_noun("row is", "rows are")} ruled out by {cause}."</p>
  }
}

// The line may not be drawn yet, so this goes by its share of the table. Window's own ways to reach
// a row would scroll the page as well.
fn center_line(number: Int, count: Int) {
  box = document.get_element_by_id("attempts") else return
  Window.scroll("attempts", 0, box.scroll_height * (number + 1) / count - box.client_height / 2)
}

fn favorite_height(attempt: Attempt) -> Int? {
  height(album.gallery, try attempt.route(stepper.replay.routes).row_of(try album.favorite))
}

fn figure(field: Str, label: Str) -> data_table.Column {
  data_table.column(field, label, sortable: false, numeric: true)
}
