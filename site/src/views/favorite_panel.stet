// Explains the favorite's size, and offers pins that would make it larger.
import ../album
import ../rules/favorite { Offer, Sighting, Turn }
import ../rules/layout { Layout }
import ../rules/least
import ../rules/pins
import ../rules/rating { rate }
import ../rules/replay { Step }
import ../stepper
import ../words
import ./least_field { LeastField }

pub view FavoritePanel(index: Int, best: Layout, greedy: Layout) {
  live name = words.name(album.gallery, index)
  live tile = best.tiles[index]
  live row = best.route.rows[@tile.row]
  live sightings = favorite.history(album.gallery, stepper.replay.routes, index)

  <hgroup>
    <h2>"★ Why is {@name} this size?"</h2>
    <p>"Click any picture to ask about it"</p>
  </hgroup>
  <p id="size">
    "It's "<b>"{@tile.width} × {@tile.height} px"</b>
    ", in a row that's {words.fit(rate(album.gallery, @row).fit)}. "
    "Filling as you go makes it {greedy.tiles[index].width} × {greedy.tiles[index].height}."
  </p>
  <LeastHeight index={index}/>
  <History sightings={@sightings}/>
  if favorite.last_turn(album.gallery, @sightings) is some(turn) {
    <Reason turn={turn} total={best.route.total}/>
  } else {
    <p id="reason">
      "Its row was chosen at picture {@row.end}, and nothing has changed it since. "
      <StepBack stop={@row.end}/>
    </p>
  }
  <Offers index={index} height={@tile.height} total={best.route.total}/>
}

view LeastHeight(index: Int) {
  live cost = least.cost(album.gallery, index)

  <div class="least">
    <label>
      "Least height"
      <LeastField picture={album.gallery.pictures[index]} placeholder="none"/>
    </label>
    <span class="muted">"px"</span>
    <span id="least-cost" role="status">
      match @cost {
        some(0) => "It costs nothing."
        some(extra) => "It adds {extra.with_commas()} to the total."
        none => {}
      }
    </span>
  </div>
}

view Reason(turn: Turn, total: Int) {
  live extra = turn.cost - total

  <p id="reason">
    "Just before picture {turn.after.stop} it was {turn.before.height} px tall, in the row "
    <span class="span">{words.span(turn.before.row)}</span>
    ". Keeping that row would "
    if @extra == 0 { "only tie. " } else { "add {@extra.with_commas()} to the total. " }
    <StepBack stop={turn.after.stop}/>
  </p>
}

view StepBack(stop: Int) {
  <button class="link" on.click={stepper.go_to_step(Step { end: stop })}>
    "Step back to that choice"
  </button>
}

view History(sightings: List<Sighting>) {
  live final_row = sightings.last()?.row

  <figure>
    <div class="bars">
      for sighting in sightings key sighting.stop {
        label = "{sighting.height} px tall at picture {sighting.stop}"
        <button
          class="plain"
          class.final={sighting.row == @final_row}
          style.--percent={sighting.height * 100 / album.gallery.row_height}
          aria-label={label}
          data-tip={label}
          on.click={stepper.go_to_step(Step { end: sighting.stop })}
        >
          <span>"{sighting.stop}"</span>
        </button>
      }
    </div>
    <figcaption>
      "Its height as each picture arrives, against {album.gallery.row_height} px"
    </figcaption>
  </figure>
}

view Offers(index: Int, height: Int, total: Int) {
  live offers = favorite.offers(album.gallery, index, height)

  <h3>"To make it larger"</h3>
  <ul id="offers" tabindex="-1">
    for offer in @offers[..min(@offers.size, 3)] key (offer.index, offer.pin) {
      <li>
        <button on.click={album.replace(pins.with_pin(album.gallery, offer.index, offer.pin))}>
          <span class="action">{words.pin(album.gallery, offer.index, offer.pin)}</span>
          " "<b>"{offer.height} px"</b>
          " "<small>{price(offer, total)}</small>
          if words.replaced_pin(album.gallery, offer.index, offer.pin) is some(warning) {
            " "<span class="replaces">{warning}</span>
          }
        </button>
      </li>
    }
  </ul>
  if @offers.is_empty() { <p class="muted">"No single pin near it would do that."</p> }
}

fn price(offer: Offer, total: Int) -> Text {
  sign = if offer.total < total { "−" } else { "+" }
  "score {sign}{words.short_score((offer.total - total).abs())}"
}
