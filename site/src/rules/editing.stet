// Changes to a gallery's list of pictures.
import ./entry { Entry }
import ./gallery { Gallery, Picture, max_pictures }

// Returns none if they wouldn't all fit.
pub fn with_entries(gallery: Gallery, entries: [Entry]) -> Gallery? {
  if gallery.pictures.size + entries.size > max_pictures { return none }
  first_id = (gallery.pictures.map(picture => picture.id).max() else -1) + 1
  var pictures = gallery.pictures
  for i, entry in entries {
    pictures.push(Picture { id: first_id + i, name: entry.name, shape: entry.shape })
  }

  rearranged(gallery, pictures)
}

pub fn without(gallery: Gallery, id: Int) -> Gallery {
  rearranged(gallery, gallery.pictures.filter(picture => picture.id != id))
}

// A pin is about two neighbors. It goes when they're parted, and doesn't pass to another pair.
pub fn rearranged(gallery: Gallery, take pictures: List<Picture>) -> Gallery {
  for index in 0..pictures.size {
    next = pictures.get(index + 1)?.id
    if next is none or next != id_after(gallery, pictures[index].id) { pictures[index].pin = :free }
  }

  has_favorite = pictures.any(picture => picture.id == gallery.favorite)
  Gallery { ..gallery, pictures, favorite: if has_favorite { gallery.favorite } else { none } }
}

fn id_after(gallery: Gallery, id: Int) -> Int? {
  gallery.pictures.get((try gallery.index_of(id)) + 1)?.id
}
