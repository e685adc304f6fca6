// Which galleries are set aside when they're replaced, and how long they're kept.
import ./editing { renumbered }
import ./gallery { Gallery }
import ./shape { Shape }

part proofs/earlier

const max_earlier = 5

// Pins, least heights, settings and the favorite don't make an example hers.
pub fn is_her_own(gallery: Gallery, examples: [Gallery]) -> Bool {
  claim result
    == (gallery.pictures.size > 0
      and every example in examples { names_and_shapes(example) != names_and_shapes(gallery) })

  not gallery.pictures.is_empty()
    and not examples.any(example => have_same_pictures(example, gallery))
}

spec fn names_and_shapes(gallery: Gallery) -> [(Text, Shape)] {
  gallery.pictures.map(picture => (picture.name, picture.shape))
}

fn have_same_pictures(one: Gallery, other: Gallery) -> Bool {
  one.pictures.size == other.pictures.size and every i, picture in one.pictures {
    picture.name == other.pictures[i].name and picture.shape == other.pictures[i].shape
  }
}

// Whether they're the same in all that she decides. Ids only tell how a gallery was put together.
fn are_alike(one: Gallery, other: Gallery) -> Bool {
  claim result
    == (have_same_pictures(one, other)
      and (every i, picture in one.pictures {
        picture.pin == other.pictures[i].pin
          and picture.least_height == other.pictures[i].least_height
      })
      and favorite_place(one) == favorite_place(other)
      and one == Gallery { ..other, pictures: one.pictures, favorite: one.favorite })

  renumbered(one) == renumbered(other)
}

spec fn favorite_place(gallery: Gallery) -> Size? {
  gallery.pictures.find_where(picture => picture.id == gallery.favorite)
}

// The list, newest first, once this gallery has been set aside.
pub fn with_newest(listed: [Gallery], newest: Gallery) -> List<Gallery> {
  claim never panics
  claim 1 <= result.size <= 5 and result[0] == newest
  claim every i in 1..result.size { listed.has(result[i]) and not are_alike(result[i], newest) }
  claim if has_no_repeats(listed) { has_no_repeats(result) }

  // The others keep their order, and as many stay as there's room for.
  spec rest = listed.filter(other => not are_alike(other, newest))
  claim result[1..] == rest[..min(rest.size, 4)]

  // Only the fifth can be pushed off. The others move down by one place at most.
  claim every i, other in listed {
    if i < 4 and not are_alike(other, newest) {
      any j in 1..min(i + 2, result.size) { result[j] == other }
    }
  }

  var galleries = listed.filter(other => not are_alike(other, newest))
  galleries.truncate(max_earlier - 1)
  galleries.insert(0, newest)
  galleries
}

spec fn has_no_repeats(listed: [Gallery]) -> Bool {
  every later in 0..listed.size {
    every sooner in 0..later { not are_alike(listed[sooner], listed[later]) }
  }
}

// Her gallery stays listed, exactly as it was, however often any four others are set aside.
pub proof fn outlasts_four_others(
  listed: [Gallery],
  hers: Gallery,
  since: [Gallery],
  others: [Gallery],
) {
  require has_no_repeats(listed) and others.size <= 4
  require every later in since { is_among(later, others) and not are_alike(later, hers) }
  claim after_all(listed, hers, since).has(hers)

  only_others_get_above(listed, hers, since, others)
}

spec fn is_among(gallery: Gallery, others: [Gallery]) -> Bool {
  any other in others { are_alike(gallery, other) }
}

// The list once hers has been set aside, and then each of those since.
spec fn after_all(listed: [Gallery], hers: Gallery, since: [Gallery]) -> [Gallery] {
  last = since.last() else return with_newest(listed, hers)
  with_newest(after_all(listed, hers, since[..since.size - 1]), last)
}
