import ./gallery { Gallery, Gap, PageWidth, Picture, Pin, RowHeight }
import ./shape { Shape }

// A gallery of these proportions, with no gaps, on a page 600 wide whose rows should be 200 tall.
pub fn gallery_of(shapes: [(Int, Int)]) -> Gallery {
  var pictures = List<Picture>()
  for id, (width, height) in shapes {
    pictures.push(Picture { id, name: "", shape: Shape { width, height } })
  }

  Gallery { pictures, width: 600, row_height: 200, gap: 0 }
}
