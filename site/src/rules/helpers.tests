import ./gallery { Gallery, Gap, PageWidth, Picture, Pin, RowHeight }
import ./shape { Shape }

// A gallery of these proportions, with no gaps, on a page 600 wide whose rows should be 200 tall.
pub fn gallery_of(shapes: [(Int, Int)]) -> Gallery {
  var pictures = List<Picture>()
  for id, (width, height) in shapes {
    pictures.push(Picture { id, name: "", shape: Shape { width, height } })
  }

  Gallery { pictures, width: 600, row_height: 200, gap: 0 }
}

pub type Few = Int where 1 <= it <= 16

// What a generated gallery is made from. Its sides are small, so its aspects are exact.
pub data Sketch {
  pictures: List<(Few, Few, Pin)>,
  width: PageWidth,
  row_height: RowHeight,
  gap: Gap,
  fills_last_row: Bool,
}

pub fn Sketch.gallery(self, at_most: Size) -> Gallery {
  var pictures = List<Picture>()
  for id, (width, height, pin) in @pictures[..min(@pictures.size, at_most)] {
    pictures.push(Picture { id, name: "", shape: Shape { width, height }, pin })
  }

  Gallery {
    pictures,
    width: @width,
    row_height: @row_height,
    gap: @gap,
    fills_last_row: @fills_last_row,
  }
}
