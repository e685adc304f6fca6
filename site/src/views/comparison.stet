// The best route beside fill-as-you-go.
import ../album
import ../rules/ending { ending_at }
import ../rules/layout { Layout }
import ../rules/row { Stop }
import ../stepper
import ./proof_sheet { ProofSheet }

// `best` and `greedy` are the finished layouts. During the search, each is drawn as far as it has
// got.
pub view Comparison(best: Layout, greedy: Layout) {
  live room = max(best.height(), greedy.height())
  live trying = stepper.frame?.trying?.row
  live reach = stepper.route.end()
  live is_done = stepper.frame is none
  live tallest = max(@room, max(stepper.search_layout.height(), stepper.greedy_layout.height()))

  <section id="best" class="panel" class.trying={@trying is not none}>
    <Heading
      title={if @trying is none { "Best route" } else { "Trying a route" }}
      note={if @is_done { "Weighs every row" } else { note_at(@reach) }}
      total={stepper.route.total}
      label="total score"
    />
    <ProofSheet
      gallery={album.gallery}
      layout={stepper.search_layout}
      room={@room}
      tallest={@tallest}
      trying={@trying}
    />
  </section>
  <section id="greedy" class="panel">
    <Heading
      title="Fill as you go"
      note={
        if @is_done {
          "Never looks back"
        } else {
          "{@reach.with_noun("picture", "pictures")} so far"
        }
      }
      total={stepper.greedy.finished.total}
      label={if stepper.greedy.unfinished is none { "total score" } else { "finished rows only" }}
    />
    <ProofSheet
      gallery={album.gallery}
      layout={stepper.greedy_layout}
      room={@room}
      tallest={@tallest}
      unfinished={stepper.greedy.unfinished}
    />
  </section>
}

fn note_at(stop: Stop) -> Text {
  match ending_at(album.gallery, stop) {
    :no_rows => "No rows yet"
    :as_if_last => "If picture {stop} were the last"
    :at_break => "With a break after picture {stop}"
    :every_picture => "With every picture"
  }
}

view Heading(title: Str, note: Str, total: Int, label: Str) {
  <header>
    <hgroup><h2>{title}</h2><p>{note}</p></hgroup>
    <p class="total"><b>{total.with_commas()}</b><small>{label}</small></p>
  </header>
}
