// The result as a list of every picture's size.
import csv
import fields
import ./gallery { Gallery }
import ./layout { Layout }
import ./tiles { Tile }

// Its number and its row count from 1, as they do on the page.
pub data PictureSize {
  number: Int,
  name: Text,
  proportions: Text,
  row: Int,
  width: Int,
  height: Int,
  least_height: Int?,
  left: Int,
  top: Int,
}

pub PictureSize is fields.Fields

pub fn list(gallery: Gallery, layout: Layout) -> List<PictureSize> {
  claim result.size == layout.tiles.size
  claim every index, size in result {
    size.number == index + 1
      and size.name == gallery.pictures[index].name
      and size.least_height == gallery.pictures[index].least_height
      and layout.tiles[index] == Tile {
        row: size.row - 1,
        x: size.left,
        y: size.top,
        width: size.width,
        height: size.height,
      }
  }

  List.filled_by(layout.tiles.size, index => {
    (picture, tile) = (gallery.pictures[index], layout.tiles[index])
    PictureSize {
      number: index + 1,
      name: picture.name,
      proportions: picture.shape.label(),
      row: tile.row + 1,
      width: tile.width,
      height: tile.height,
      least_height: picture.least_height,
      left: tile.x,
      top: tile.y,
    }
  })
}

// The proportions are left out, since a spreadsheet would read 3:2 as a time of day.
pub fn as_csv(sizes: [PictureSize]) -> Text {
  var out = csv.Writer.for_people(',')
  out.write_row(["Picture", "Name", "Row", "Width", "Height", "Left", "Top"])
  for size in sizes {
    figures = [size.row, size.width, size.height, size.left, size.top].map(figure => "{figure}")
    out.write_row(["{size.number}", size.name] + figures)
  }

  out.take_text()
}
