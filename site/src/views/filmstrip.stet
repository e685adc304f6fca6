// The pictures in one line, with the pins between them. Each row of a route is an arc over them.
import icons { Icon }
import ../album
import ../rules/gallery { Pin }
import ../rules/pins
import ../rules/row { Row }
import ../words
import ./proof_sheet { Thumbnail }

pub view Filmstrip() {
  live count = album.gallery.pictures.size

  <section class="panel" aria-label="Routes and pins">
    <div id="filmstrip" class="scroller">
      <div class="strip" style.--count={@count}>
        <svg
          class="above"
          viewBox="0 -50 {@count * 100} 50"
          preserveAspectRatio="none"
          aria-hidden="true"
        >
          for row in (album.best?.route.rows else []) key row {
            <path class="chosen" d={arc(row)}/>
          }
        </svg>
        <ol class="frames">
          for index, picture in album.gallery.pictures {
            <li>
              <div class="frame">
                <span class="window"><Thumbnail picture={picture}/></span>
                <span class="caption"><b>"{index + 1}"</b>" {picture.name}"</span>
              </div>
              if index + 1 < @count { <Pins index={index}/> }
            </li>
          }
        </ol>
        <svg
          class="below"
          viewBox="0 -50 {@count * 100} 50"
          preserveAspectRatio="none"
          aria-hidden="true"
        >
          for row in (album.simple?.route.rows else []) key row {
            <path class="simple" d={arc(row)}/>
          }
        </svg>
      </div>
    </div>
    <Legend/>
  </section>
}

// Each picture is 100 units wide, and a longer row has a higher arc.
fn arc(row: Row) -> Text {
  (left, right) = (row.start * 100, row.end * 100)
  lift = min(10 + (row.end - row.start) * 12, 64)
  "M{left} 0 C{left + 15} -{lift} {right - 15} -{lift} {right} 0"
}

view Pins(index: Int) {
  live name = words.name(album.gallery, index)
  live next = words.name(album.gallery, index + 1)

  <div class="pins">
    <PinButton index={index} pin={:apart} label="Break after {@name}">
      <Icon name={icons.scissors}/>
    </PinButton>
    <PinButton index={index} pin={:together} label="Keep {@name} with {@next}">
      <Icon name={icons.link}/>
    </PinButton>
  </div>
}

view PinButton(index: Int, pin: Pin, label: Str, children: view()) {
  live is_set = album.gallery.pictures.get(index)?.pin == pin

  <button
    class="plain"
    aria-label={label}
    data-tip={label}
    aria-pressed={@is_set}
    on.click={album.replace(pins.with_pin(album.gallery, index, if @is_set { :free } else { pin }))}
  >
    children()
  </button>
}

view Legend() {
  live pin_count = pins.count(album.gallery)

  <div class="legend">
    <span class="key chosen">"Best route"</span>
    <span class="key simple">"Fill as you go"</span>
    <span class="end"><Icon name={icons.scissors}/>"forces a break"</span>
    <span><Icon name={icons.link}/>"keeps a pair together"</span>
    if @pin_count > 0 {
      <button class="link" on.click={album.replace(pins.without_pins(album.gallery))}>
        "Clear {@pin_count.with_noun("pin", "pins")}"
      </button>
    }
  </div>
}
