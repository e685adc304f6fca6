import ./gallery { Picture }
import ./helpers { gallery_of }
import ./shape { Shape }

fn pair() -> Gallery { Gallery { ..gallery_of([(3, 2), (2, 3)]), favorite: 1 } }

table Difference | makes_it_hers: Bool {
  name           | true
  shape          | true
  order          | true
  count          | true
  pin            | false
  least_height   | false
  favorite       | false
  width          | false
  row_height     | false
  gap            | false
  last_row       | false
}

fn pair_with(difference: Difference) -> Gallery {
  var gallery = pair()
  match difference {
    :name => gallery.pictures[1].name = "Otter"
    :shape => gallery.pictures[1].shape = Shape { width: 4000, height: 6000 }
    :order => gallery.pictures.swap(0, 1)
    :count => gallery.pictures.truncate(1)
    :pin => gallery.pictures[0].pin = :apart
    :least_height => gallery.pictures[0].least_height = 200
    :favorite => gallery.favorite = 0
    :width => gallery.width = 601
    :row_height => gallery.row_height = 201
    :gap => gallery.gap = 1
    :last_row => gallery.fills_last_row = false
  }

  gallery
}

test "an example becomes hers only by a change to its pictures" (difference: Difference) {
  examples = [gallery_of([(1, 1)]), pair()]
  expect is_her_own(pair_with(difference), examples) == difference.makes_it_hers
  expect not is_her_own(Gallery {}, examples)
}

test "a gallery that differs in any respect is listed beside the other" (difference: Difference) {
  expect with_newest([pair()], pair_with(difference)) == [pair_with(difference), pair()]
}

test "the same gallery, put together in another order, isn't listed twice" {
  pictures = pair().pictures.map(picture => Picture { ..picture, id: 1 - picture.id })
  twin = Gallery { ..pair(), pictures, favorite: 0 }
  expect with_newest([pair_with(:gap), pair()], twin) == [twin, pair_with(:gap)]
}

test "the list is the last five different galleries, newest first" (set_aside: List<Difference>) {
  var listed = List<Gallery>(), expected = List<Difference>()
  for difference in set_aside { listed = with_newest(listed, pair_with(difference)) }
  for difference in reverse set_aside {
    if expected.size < 5 and not expected.has(difference) { expected.push(difference) }
  }

  expect listed == expected.map(pair_with)
}
