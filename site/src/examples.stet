// Galleries to start from.
import ./rules/gallery { Gallery, Picture }
import ./rules/shape { Shape }

// Its last picture changes the first row, and so makes the puffin small.
pub fn coast() -> Gallery {
  pictures = named([
    ("Stairs", 4, 5), ("Bay", 5, 2), ("Puffin", 3, 2), ("Shell", 1, 1), ("Boats", 4, 3),
    ("Keeper", 4, 5), ("Dunes", 3, 2), ("Nets", 3, 2), ("Gulls", 3, 2), ("Pier", 16, 9),
    ("Cliffs", 5, 2), ("Seals", 3, 2), ("Mast", 2, 3), ("Tower", 2, 3), ("Dusk", 3, 2),
  ])

  Gallery { pictures, favorite: 2 }
}

fn named(entries: [(Str, Int, Int)]) -> List<Picture> {
  var pictures = List<Picture>()
  for id, (name, width, height) in entries {
    pictures.push(Picture { id, name, shape: Shape { width, height } })
  }

  pictures
}
