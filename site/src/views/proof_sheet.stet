// A layout drawn to scale, with each row's height and score in the margin.
import icons { Icon }
import ../album
import ../rules/gallery { Gallery, Picture, Pin }
import ../rules/layout { Layout }
import ../rules/rating { Rating, rate }
import ../rules/row { Row }
import ../rules/tiles { Tile }
import ../words

// Successive ids are far apart on the color wheel, and a picture keeps its color wherever it goes.
pub fn hue(picture: Picture) -> Int { (picture.id.floor_mod(360) * 137 + 110) % 360 }

// `room` is the height to leave for the drawing, and `tallest` the height that has to fit in it,
// both in the gallery's pixels. Sheets that are given the same two have one scale. `trying` is
// outlined. `unfinished` is a row after the layout's route, which has tiles but no figures yet.
pub view ProofSheet(
  gallery: Gallery,
  layout: Layout,
  room: Int,
  tallest: Int,
  trying: Row? = none,
  unfinished: Row? = none,
) {
  // A long gallery is drawn at down to half size, so that more of it is in sight at once.
  live usual_span = (room * 3 / 4).clamp(gallery.width, gallery.width * 2)

  // A step that's taller than the room is drawn smaller, so that the page doesn't jump about.
  live span = @usual_span * tallest / room
  live filling = unfinished.map(row => layout.tiles[row.start])

  <div class="stage">
    <div class="sheet" style.--span={@span} style.--width={gallery.width} style.--room={tallest}>
      <div class="paper"></div>
      if @filling is some(first) {
        <div class="unfinished" style.--y={first.y} style.--h={first.height}></div>
      }
      for index, tile in layout.tiles key gallery.pictures[index].id {
        <Print gallery={gallery} index={index} tile={tile}/>
      }
      for index, tile in layout.tiles key index {
        <PinMark pin={gallery.pictures[index].pin} tile={tile}/>
      }
      for number, row in layout.route.rows key number {
        <Margin rating={rate(gallery, row)} top={layout.tiles[row.start].y}/>
      }
      if @filling is some(first) {
        <div class="margin filling" style.--y={first.y} style.--h={first.height}>"filling"</div>
      }
      if trying is some(row) {
        first = layout.tiles[row.start]
        <div class="outline" style.--y={first.y} style.--h={first.height}>
          <div class="preferred" style.--h={gallery.row_height}></div>
        </div>
      }
    </div>
  </div>
}

// The keyboard reaches each picture in the filmstrip, so it needn't stop here too.
view Print(gallery: Gallery, index: Int, tile: Tile) {
  live picture = gallery.pictures[index]

  <button
    class="plain tile print"
    class.favorite={gallery.favorite == @picture.id}
    class.has-least={@picture.least_height is not none}
    tabindex="-1"
    data-tip="{words.name(gallery, index)}, {tile.width} × {tile.height} px{words.least_height(@picture)}"
    on.click={album.choose_favorite(@picture.id)}
    style.--hue={hue(@picture)}
    style.--x={tile.x}
    style.--y={tile.y}
    style.--w={tile.width}
    style.--h={tile.height}
  >
    <b>"{index + 1}"</b>
    if not @picture.name.is_blank() { " "<span>{@picture.name}</span> }
  </button>
}

view PinMark(pin: Pin, tile: Tile) {
  if pin == :free { return }

  <span
    class="pin"
    class.apart={pin == :apart}
    style.--x={tile.right()}
    style.--y={tile.y + tile.height / 2}
  >
    <Icon name={if pin == :apart { icons.scissors } else { icons.link }}/>
  </span>
}

view Margin(rating: Rating, top: Int) {
  <div
    class="margin"
    class.awkward={rating.score >= 2500}
    style.--y={top}
    style.--h={rating.height}
  >
    <span>"{rating.height} px"</span>
    " "
    <b>{rating.score.with_commas()}</b>
  </div>
}

// A picture at its own proportions, as large as fits in --thumbnail-width and --thumbnail-height.
pub view Thumbnail(picture: Picture) {
  <span
    class="thumbnail print"
    style.--hue={hue(picture)}
    style.--ratio={F64(picture.shape.width) / F64(picture.shape.height)}
  ></span>
}
