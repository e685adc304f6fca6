// Says why the gallery has no layout.
import ../album
import ../rules/least
import ../rules/obstacle { Shortfall, obstacle }
import ../rules/row { Row }
import ../words

pub view NoLayout() {
  reason = obstacle(album.gallery) else return

  <div id="no-layout" class="panel empty" role="alert">
    match reason {
      :overfull(run) => <Overfull run={run}/>
      :out_of_reach(shortfall) => <OutOfReach shortfall={shortfall}/>
    }
  </div>
}

view Overfull(run: Row) {
  <h2>"Pictures {words.span(run)} won't fit in one row"</h2>
  <p>
    "They're kept together, and the page is too narrow. Unlink a pair, widen the page or shrink the gap."
  </p>
}

view OutOfReach(shortfall: Shortfall) {
  Shortfall { index, run, most } = shortfall
  names = List.filled_by(run.end - run.start, i => words.name(album.gallery, run.start + i))
  others = names[..index - run.start] + names[index - run.start + 1..]

  <h2>"{words.name(album.gallery, index)} can't reach its least height"</h2>
  <p>
    if others.is_empty() { "Even in a row to itself" } else { "Kept with {words.list(others)}" }
    ", the most it can get is {most} px."
  </p>

  // With a key it's a new button for the next picture, so a double click doesn't lower that one
  // too.
  <button
    key={index}
    class="primary"
    on.click={album.replace(least.with_least_height(album.gallery, index, most))}
  >
    "Lower it to {most} px"
  </button>
}
