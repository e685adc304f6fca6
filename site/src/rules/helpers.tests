import random
import ./gallery { Gallery, Gap, LeastHeight, PageWidth, Picture, Pin, RowHeight }
import ./shape { Shape }

// A gallery of these proportions, with no gaps, on a page 600 wide whose rows should be 200 tall.
pub fn gallery_of(shapes: [(Int, Int)]) -> Gallery {
  var pictures = List<Picture>()
  for id, (width, height) in shapes {
    pictures.push(Picture { id, name: "", shape: Shape { width, height } })
  }

  Gallery { pictures, width: 600, row_height: 200, gap: 0 }
}

pub type Few = Int where 1 <= it <= 16

// What a generated gallery is made from. Its sides are small, so its aspects are exact.
pub data Sketch {
  pictures: List<(Few, Few, Pin)>,
  width: PageWidth,
  row_height: RowHeight,
  gap: Gap,
  fills_last_row: Bool,
}

pub fn Sketch.gallery(self, at_most: Size) -> Gallery {
  var pictures = List<Picture>()
  for id, (width, height, pin) in @pictures[..min(@pictures.size, at_most)] {
    pictures.push(Picture { id, name: "", shape: Shape { width, height }, pin })
  }

  Gallery {
    pictures,
    width: @width,
    row_height: @row_height,
    gap: @gap,
    fills_last_row: @fills_last_row,
  }
}

// With `:few_shapes` routes often tie, and with `:cramped` many rows don't fit.
pub type Shoot = cameras | any_sides | few_shapes | cramped

const camera_sizes: List<(Int, Int)> = [
  (4032, 3025), (4032, 3024), (6016, 4016), (4080, 3072), (4624, 3472), (7952, 5304), (2556, 1179),
  (1920, 1080), (3001, 2999), (13_632, 2988),
]

// A Sketch tends to have few pictures, many pins and an extreme page. This is more like real work.
pub fn drawn_gallery(shoot: Shoot, seed: Int, at_most: Int) -> Gallery {
  var rng = random.new(seed), pictures = List<Picture>()
  pin_chance = if shoot == :cramped { 0.5 } else { 0.15 * rng.float() }
  for id in 0..at_most - rng.below(at_most / 2) {
    pin: Pin = if not rng.chance(pin_chance) {
      :free
    } else if rng.chance(0.7) {
      :together
    } else {
      :apart
    }

    pictures.push(Picture { id, name: "", shape: drawn_shape(shoot, edit rng), pin })
  }

  (width, row_height, gap) = match shoot {
    :cameras => (320 + rng.below(2240), 80 + rng.below(320), rng.below(20))
    :any_sides => (200 + rng.below(7801), 40 + rng.below(1961), rng.below(101))
    :few_shapes => (500 + 100 * rng.below(3), 200, 0)
    :cramped => (200 + rng.below(100), 40 + rng.below(60), 20 + rng.below(81))
  }

  Gallery { pictures, width, row_height, gap, fills_last_row: rng.chance(0.5) }
}

// Gives some pictures a least height. Most are near the preferred height, and some are within a
// pixel of what a row with that picture would have, or of the most that it can get.
pub fn with_least_heights(gallery: Gallery, seed: Int) -> Gallery {
  var rng = random.new(seed), demanding = gallery
  count = gallery.pictures.size
  for _ in 0..min(count, 1 + rng.below(4)) {
    index = if rng.chance(0.3) { count - 1 } else { rng.below(count) }
    mates = gallery.pictures[max(index - rng.below(3), 0)..min(index + 1 + rng.below(3), count)]
    span = mates.sum(it => F64(it.shape.width) / F64(it.shape.height))
    filling = F64(gallery.width - gallery.gap * (mates.size - 1)) / span
    wanted = if rng.chance(0.5) {
      filling.round().to_int_clamped(0, 8001) + rng.below(3) - 1
    } else {
      gallery.row_height * (70 + rng.below(80)) / 100
    }

    demanding.pictures[index].least_height = LeastHeight.of(wanted)
  }

  demanding
}

// A test that calls this runs twice: on the gallery as it is, and with some least heights.
pub fn either_way(gallery: Gallery, seed: Int) -> Gallery {
  if each(false, true) { with_least_heights(gallery, seed) } else { gallery }
}

fn drawn_shape(shoot: Shoot, edit rng: random.Rng) -> Shape {
  (long, short) = match shoot {
    :few_shapes => return Shape { width: 1 + rng.below(3), height: 1 }
    :cameras => camera_sizes[rng.below(camera_sizes.size)]
    :any_sides | :cramped => {
      side = 1 + rng.below(100_000)
      (side, side - rng.below(side - side.ceil_div(20) + 1))
    }
  }

  if rng.chance(0.3) {
    Shape { width: short, height: long }
  } else {
    Shape { width: long, height: short }
  }
}
