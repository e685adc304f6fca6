// The field for a picture's least height.
import widgets/toasts
import ../album
import ../rules/gallery { Picture }
import ../rules/least { read_least_height, with_least_height }
import ./controls { TextField }

pub view LeastField(picture: Picture, ...input) {
  <TextField
    key={picture.id}
    inputmode="numeric"
    autocomplete="off"
    entered={picture.least_height.map(pixels => "{pixels}") else ""}
    on.enter={set(picture.id, value)}
    ...
  />
}

fn set(id: Int, text: Str) {
  index = album.gallery.index_of(id) else return
  pixels = read_least_height(text) catch _ {
    toasts.show("A least height is a whole number from 1 to 8000 px, or blank.", kind: :warning)
    return
  }

  album.replace(with_least_height(album.gallery, index, pixels))
}
