import ./helpers { gallery_of }
import ./pins { with_pin }
import ./shape { Shape }

fn pinned() -> Gallery {
  var gallery = Gallery { ..gallery_of(List.filled(4, (1, 1))), favorite: 1 }
  gallery.pictures[0].pin = :together
  gallery.pictures[2].pin = :apart
  gallery
}

test "a pin goes with either of its pictures, and the others stay" {
  expect without(pinned(), 1).pictures.map(it => it.pin) == [:free, :apart, :free]
  expect without(pinned(), 3).pictures.map(it => it.pin) == [:together, :free, :free]
}

test "a pair that's moved together keeps its pin" {
  [a, b, c, d] = pinned().pictures else panic("there are four")
  expect rearranged(pinned(), [d, a, b, c]).pictures.map(it => it.pin)
    == [:free, :together, :free, :free]
}

test "a pair that's swapped is still a pair, and keeps its pin" {
  [a, b, c, d] = pinned().pictures else panic("there are four")
  expect rearranged(pinned(), [b, a, d, c]).pictures.map(it => it.pin)
    == [:together, :free, :apart, :free]
}

test "a favorite that's removed isn't the favorite any more" {
  expect without(pinned(), 1).favorite is none
  expect without(pinned(), 0).favorite == 1
}

test "pictures are added at the end with new ids, up to the limit" {
  entry = Entry { shape: Shape { width: 3, height: 2 } }
  added = with_entries(without(pinned(), 0), [entry, entry])
  expect added?.pictures.map(it => it.id) == [1, 2, 3, 0, 4]
  expect with_entries(pinned(), List.filled(96, entry)) is not none
  expect with_entries(pinned(), List.filled(97, entry)) is none
}

test "when ids that repeat are given afresh, the favorite is still the same picture" {
  var gallery = Gallery { ..pinned(), favorite: 9 }
  for index, id in [7, 7, 9, 2] { gallery.pictures[index].id = id }
  expect with_own_ids(gallery) == Gallery { ..pinned(), favorite: 2 }
}

type Edit = add | remove(u8) | move(from: u8, to: u8) | pin(u8, Pin)

// The model knows pictures by names that are never used again, which isn't so of their ids.
test "through any run of edits, a pin lasts just as long as its pictures are neighbors" (
  edits: List<Edit>,
) {
  var gallery = Gallery {}, pinned_pairs = Map<List<Text>, Pin>()
  for number, change in List.filled(4, Edit.add) + edits {
    count = gallery.pictures.size
    match change {
      :add => {
        entry = Entry { name: "{number}", shape: Shape { width: 1, height: 1 } }
        gallery = with_entries(gallery, [entry]) else continue
      }
      :remove(at) if count > 0 => gallery = without(gallery, gallery.pictures[Int(at) % count].id)
      :move(from, to) if count > 0 => {
        var pictures = gallery.pictures
        moved = pictures.remove(Int(from) % count)
        pictures.insert(Int(to) % count, moved)
        gallery = rearranged(gallery, pictures)
      }
      :pin(at, kind) if count > 1 => {
        index = Int(at) % (count - 1)
        gallery = with_pin(gallery, index, kind)
        pinned_pairs[pairs(gallery)[index]] = kind
      }
      else => continue
    }

    neighbors = pairs(gallery)
    pinned_pairs.retain((pair, _) => neighbors.has(pair))
    expect gallery.pictures.map(it => it.pin)
      == neighbors.map(pair => pinned_pairs.get(pair) else :free)
  }
}

// The names of each picture and the next, in no order. The last picture's is by itself.
fn pairs(gallery: Gallery) -> List<List<Text>> {
  names = gallery.pictures.map(it => it.name)
  List.filled_by(names.size, i => names[i..min(i + 2, names.size)].sorted())
}
