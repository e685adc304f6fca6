import ./helpers { gallery_of }
import ./shape { Shape }

fn pinned() -> Gallery {
  var gallery = Gallery { ..gallery_of(List.filled(4, (1, 1))), favorite: 1 }
  gallery.pictures[0].pin = :together
  gallery.pictures[2].pin = :apart
  gallery
}

test "a pin goes with either of its pictures, and the others stay" {
  expect without(pinned(), 1).pictures.map(it => it.pin) == [:free, :apart, :free]
  expect without(pinned(), 3).pictures.map(it => it.pin) == [:together, :free, :free]
}

test "a pair that's moved together keeps its pin" {
  [a, b, c, d] = pinned().pictures else panic("there are four")
  expect rearranged(pinned(), [d, a, b, c]).pictures.map(it => it.pin)
    == [:free, :together, :free, :free]
}

test "a pair that's swapped is still a pair, and keeps its pin" {
  [a, b, c, d] = pinned().pictures else panic("there are four")
  expect rearranged(pinned(), [b, a, d, c]).pictures.map(it => it.pin)
    == [:together, :free, :apart, :free]
}

test "a favorite that's removed isn't the favorite any more" {
  expect without(pinned(), 1).favorite is none
  expect without(pinned(), 0).favorite == 1
}

test "pictures are added at the end with new ids, up to the limit" {
  entry = Entry { shape: Shape { width: 3, height: 2 } }
  added = with_entries(without(pinned(), 0), [entry, entry])
  expect added?.pictures.map(it => it.id) == [1, 2, 3, 4, 5]
  expect with_entries(pinned(), List.filled(96, entry)) is not none
  expect with_entries(pinned(), List.filled(97, entry)) is none
}
