// The pictures in one line, with the pins between them. Each row of a route is an arc over them.
import browser
import icons { Icon }
import ../album
import ../rules/gallery { Picture, Pin }
import ../rules/pins
import ../stepper
import ../words
import ./proof_sheet { Thumbnail }
import ./route_map { SearchArcs, GreedyArcs, Stops }

// The least width of a picture's cell, which is what it has whenever the strip scrolls.
const cell_width = 76

// The room at each end of the strip. A total overhangs its picture's cell by less than this.
const margin = 32

pub view Filmstrip() {
  live count = album.gallery.pictures.size
  live reached = stepper.frame?.end else @count

  task follow_the_search {
    run while stepper.frame is not none
    restart on stepper.step

    loop {
      await next_draw()
      scroll_to_picture(@reached)

      // A phone's window changes height as the page scrolls, which shouldn't move the strip.
      width = Window.size().0
      while Window.size().0 == width { await Window.wait_for(["resize"]) }
    }
  }

  <section class="panel" aria-label="Routes and pins">
    <div id="filmstrip" class="scroller">
      <div
        class="strip"
        style.--count={@count}
        style.--cell="{cell_width}px"
        style.--margin="{margin}px"
      >
        <SearchArcs/>
        <Stops/>
        <ol class="pictures">
          for index, picture in album.gallery.pictures {
            <li>
              <PictureButton index={index} picture={picture} is_waiting={index >= @reached}/>
              if index + 1 < @count { <Pins index={index}/> }
            </li>
          }
        </ol>
        <GreedyArcs/>
      </div>
    </div>
    <Legend/>
  </section>
}

// Shows the picture with this number, and its total, a cell from the right edge if there's room.
fn scroll_to_picture(number: Int) {
  box = document.get_element_by_id("filmstrip") else return
  most = margin + (number - 1) * cell_width
  least = min(most + cell_width + margin - box.client_width, most)

  // The strip glides, so a picture that's out of sight is first brought in at once.
  in_sight = box.scroll_left.clamp(F64(least), F64(most))
  if in_sight != box.scroll_left { box.scroll_to(left: in_sight, behavior: :instant) }
  box.scroll_to(left: min(least + cell_width, most))
}

view PictureButton(index: Int, picture: Picture, is_waiting: Bool) {
  live name = words.name(album.gallery, index)

  <button
    class="plain picture-button"
    class.waiting={is_waiting}
    aria-label="Make {@name} the favorite"
    aria-pressed={album.gallery.favorite == picture.id}
    data-tip="{@name}, {picture.shape.label()}{words.least_height(picture)}{sizes(index)}"
    on.click={album.choose_favorite(picture.id)}
  >
    <span class="window">
      <Thumbnail picture={picture}/>
      if picture.least_height is some(pixels) { <span class="at-least">"≥ {pixels}"</span> }
    </span>
    <span class="caption"><b>"{index + 1}"</b>" {picture.name}"</span>
  </button>
}

// The keyboard doesn't stop at the tiles, so their sizes are given here too.
fn sizes(index: Int) -> Text {
  found = stepper.search_layout.tiles.get(index) else return ""
  filled = stepper.greedy_layout.tiles.get(index) else return ""
  ". It's {found.width} × {found.height} px, or {filled.width} × {filled.height} filling as you go."
}

view Pins(index: Int) {
  <div class="pins">
    <PinButton index={index} pin={:apart}>
      <Icon name={icons.scissors}/>
    </PinButton>
    <PinButton index={index} pin={:together}>
      <Icon name={icons.link}/>
    </PinButton>
  </div>
}

view PinButton(index: Int, pin: Pin, children: view()) {
  live label = words.pin(album.gallery, index, pin)
  live is_set = album.gallery.pictures.get(index)?.pin == pin

  <button
    class="plain"
    aria-label={@label}
    data-tip={@label}
    aria-pressed={@is_set}
    on.click={album.replace(pins.with_pin(album.gallery, index, if @is_set { :free } else { pin }))}
  >
    children()
  </button>
}

view Legend() {
  live pin_count = pins.count(album.gallery)

  <div class="legend">
    <span class="key chosen">"Best route"</span>
    <span class="key kept">"Kept at other pictures"</span>
    <span class="key greedy">"Fill as you go"</span>
    <span class="end"><Icon name={icons.scissors}/>"forces a break"</span>
    <span><Icon name={icons.link}/>"keeps a pair together"</span>
    if album.has_least_heights {
      <span><span class="at-least">"≥"</span>"a least height"</span>
    }
    if @pin_count > 0 {
      <button class="link" on.click={album.replace(pins.without_pins(album.gallery))}>
        "Clear {@pin_count.with_noun("pin", "pins")}"
      </button>
    }
  </div>
}
