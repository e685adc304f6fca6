// Changes to a gallery's list of pictures.
import ./entry { Entry }
import ./gallery { Gallery, Picture, Pin, max_pictures }

// Returns none if they wouldn't all fit.
pub fn with_entries(gallery: Gallery, entries: [Entry]) -> Gallery? {
  claim never panics

  spec count = gallery.pictures.size
  claim (result is none) == (count + entries.size > max_pictures)
  claim if result is some(after) {
    after.pictures.size == count + entries.size
      and are_same_but_for_pins(after.pictures[..count], gallery.pictures)
      and every i, entry in entries {
        after.pictures[count + i].name == entry.name
          and after.pictures[count + i].shape == entry.shape
          and after.pictures[count + i].least_height is none
      }
  }

  claim if result is some(after) { keeps_the_rest(gallery, after) }
  claim if result is some(after) and have_own_ids(gallery.pictures) {
    have_own_ids(after.pictures) and pins_follow(gallery.pictures, after.pictures)
  }

  if gallery.pictures.size + entries.size > max_pictures { return none }
  var pictures = gallery.pictures
  for entry in entries {
    pictures.push(Picture { id: unused_id(pictures), name: entry.name, shape: entry.shape })
  }

  rearranged(gallery, pictures)
}

// It's the lowest, since a saved gallery may already have the highest that there is.
fn unused_id(pictures: [Picture]) -> Int {
  claim every picture in pictures { picture.id != result }

  taken = pictures.map(picture => picture.id).sorted()
  var id = 0
  for at, next in taken {
    invariant 0 <= id <= at and every earlier in 0..at { taken[earlier] != id }

    if next == id { id += 1 }
  }

  id
}

// A saved gallery may have been edited by hand. If any of its ids repeat, they're all given afresh.
pub fn with_own_ids(gallery: Gallery) -> Gallery {
  claim never panics
  claim have_own_ids(result.pictures)
  claim if have_own_ids(gallery.pictures) { result == gallery }
  claim result == Gallery { ..gallery, pictures: result.pictures, favorite: result.favorite }
  claim result.pictures.size == gallery.pictures.size and every i, picture in result.pictures {
    picture == Picture { ..gallery.pictures[i], id: picture.id }
  }

  if have_own_ids(gallery.pictures) { gallery } else { renumbered(gallery) }
}

// The same gallery, with each picture's place as its id.
pub fn renumbered(gallery: Gallery) -> Gallery {
  pictures = List.filled_by(gallery.pictures.size, id => Picture { ..gallery.pictures[id], id })
  favorite = if gallery.favorite is some(id) { gallery.index_of(id) } else { none }
  Gallery { ..gallery, pictures, favorite }
}

pub fn without(gallery: Gallery, id: Int) -> Gallery {
  claim are_same_but_for_pins(result.pictures, gallery.pictures.filter(picture => picture.id != id))
  claim keeps_the_rest(gallery, result)
  claim if have_own_ids(gallery.pictures) {
    have_own_ids(result.pictures) and pins_follow(gallery.pictures, result.pictures)
  }

  rearranged(gallery, gallery.pictures.filter(picture => picture.id != id))
}

// A pin is about two neighbors. It goes when they're parted, and doesn't pass to another pair.
pub fn rearranged(gallery: Gallery, take pictures: List<Picture>) -> Gallery {
  claim are_same_but_for_pins(result.pictures, old pictures)
  claim if have_own_ids(old pictures) { have_own_ids(result.pictures) }
  claim if have_own_ids(gallery.pictures) { pins_follow(gallery.pictures, result.pictures) }
  claim keeps_the_rest(gallery, result)

  for index in 0..pictures.size {
    invariant if have_own_ids(gallery.pictures) {
      every done in 0..index { pin_follows(gallery.pictures, pictures, done) }
    }

    pictures[index].pin = match pictures.get(index + 1) {
      some(next) => pin_between(gallery, pictures[index].id, next.id)
      none => :free
    }
  }

  has_favorite = pictures.any(picture => picture.id == gallery.favorite)
  Gallery { ..gallery, pictures, favorite: if has_favorite { gallery.favorite } else { none } }
}

// Two pictures that have swapped places are still neighbors.
fn pin_between(gallery: Gallery, one_id: Int, other_id: Int) -> Pin {
  one = gallery.index_of(one_id) else return :free
  other = gallery.index_of(other_id) else return :free
  if (one - other).abs() == 1 { gallery.pictures[min(one, other)].pin } else { :free }
}

// Pins and the favorite follow a picture by its id, so no two may share one.
pub fn have_own_ids(pictures: [Picture]) -> Bool {
  every later in 0..pictures.size {
    every earlier in 0..later { pictures[earlier].id != pictures[later].id }
  }
}

// Whether the page's settings are as they were, and so is the favorite unless it has been removed.
pub spec fn keeps_the_rest(before: Gallery, after: Gallery) -> Bool {
  is_there = any picture in after.pictures { picture.id == before.favorite }
  after == Gallery {
    ..before,
    pictures: after.pictures,
    favorite: if is_there { before.favorite } else { none },
  }
}

pub spec fn are_same_but_for_pins(these: [Picture], those: [Picture]) -> Bool {
  these.size == those.size
    and every i, picture in these { picture == Picture { ..those[i], pin: picture.pin } }
}

pub spec fn pins_follow(before: [Picture], after: [Picture]) -> Bool {
  every index in 0..after.size { pin_follows(before, after, index) }
}

// Whether this picture and the next have the pin that they had, if they were neighbors before, and
// none otherwise.
pub spec fn pin_follows(before: [Picture], after: [Picture], index: Int) -> Bool {
  require 0 <= index < after.size

  (every was in 0..before.size {
    if is_same_pair(before, was, after, index) { after[index].pin == before[was].pin }
  })
    and (after[index].pin == :free
      or any was in 0..before.size { is_same_pair(before, was, after, index) })
}

// Whether the same two pictures stand at both places, in either order.
pub spec fn is_same_pair(before: [Picture], was: Int, after: [Picture], now: Int) -> Bool {
  0 <= was < before.size - 1
    and 0 <= now < after.size - 1
    and ((before[was].id == after[now].id and before[was + 1].id == after[now + 1].id)
      or (before[was].id == after[now + 1].id and before[was + 1].id == after[now].id))
}
