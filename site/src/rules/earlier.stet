// Which galleries are set aside when they're replaced, and how long they're kept.
import ./editing { renumbered }
import ./gallery { Gallery }

const max_earlier = 5

// Pins, settings and the favorite don't make an example hers.
pub fn is_her_own(gallery: Gallery, examples: [Gallery]) -> Bool {
  not gallery.pictures.is_empty()
    and not examples.any(example => have_same_pictures(example, gallery))
}

fn have_same_pictures(one: Gallery, other: Gallery) -> Bool {
  one.pictures.size == other.pictures.size and every i, picture in one.pictures {
    picture.name == other.pictures[i].name and picture.shape == other.pictures[i].shape
  }
}

// Whether they're the same in all that she decides. Ids only tell how a gallery was put together.
pub fn are_alike(one: Gallery, other: Gallery) -> Bool {
  claim result
    == (have_same_pictures(one, other)
      and (every i, picture in one.pictures { picture.pin == other.pictures[i].pin })
      and favorite_place(one) == favorite_place(other)
      and one == Gallery { ..other, pictures: one.pictures, favorite: one.favorite })

  renumbered(one) == renumbered(other)
}

spec fn favorite_place(gallery: Gallery) -> Size? {
  gallery.pictures.find_where(picture => picture.id == gallery.favorite)
}

// The list, newest first, once this gallery has been set aside.
pub fn with_newest(listed: [Gallery], newest: Gallery) -> List<Gallery> {
  claim never panics
  claim 1 <= result.size <= 5 and result[0] == newest
  claim every i in 1..result.size { listed.has(result[i]) and not are_alike(result[i], newest) }

  var galleries = listed.filter(other => not are_alike(other, newest))
  galleries.truncate(max_earlier - 1)
  galleries.insert(0, newest)
  galleries
}
