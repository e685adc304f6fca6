// Changes to a gallery's list of pictures.
import ./entry { Entry }
import ./gallery { Gallery, Picture, Pin, max_pictures }

// Returns none if they wouldn't all fit.
pub fn with_entries(gallery: Gallery, entries: [Entry]) -> Gallery? {
  if gallery.pictures.size + entries.size > max_pictures { return none }
  first_id = (gallery.pictures.map(picture => picture.id).max() else -1) + 1
  var pictures = gallery.pictures
  for i, entry in entries {
    pictures.push(Picture { id: first_id + i, name: entry.name, shape: entry.shape })
  }

  rearranged(gallery, pictures)
}

pub fn without(gallery: Gallery, id: Int) -> Gallery {
  rearranged(gallery, gallery.pictures.filter(picture => picture.id != id))
}

// A pin is about two neighbors. It goes when they're parted, and doesn't pass to another pair.
pub fn rearranged(gallery: Gallery, take pictures: List<Picture>) -> Gallery {
  for index in 0..pictures.size {
    pictures[index].pin = match pictures.get(index + 1) {
      some(next) => pin_between(gallery, pictures[index].id, next.id)
      none => :free
    }
  }

  has_favorite = pictures.any(picture => picture.id == gallery.favorite)
  Gallery { ..gallery, pictures, favorite: if has_favorite { gallery.favorite } else { none } }
}

// Two pictures that have swapped places are still neighbors.
fn pin_between(gallery: Gallery, one_id: Int, other_id: Int) -> Pin {
  one = gallery.index_of(one_id) else return :free
  other = gallery.index_of(other_id) else return :free
  if (one - other).abs() == 1 { gallery.pictures[min(one, other)].pin } else { :free }
}
