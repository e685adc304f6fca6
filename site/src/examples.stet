// Galleries to start from.
import ./rules/entry { read_entries }
import ./rules/gallery { Gallery, Picture }

pub table Example | title: Str {
  coast           | "A day on the coast"
  squares         | "Seven squares, the smallest case"
  wedding         | "A wedding, with pins"
  phone           | "Panoramas on a phone"
  road_trip       | "Forty from a road trip"
}

pub fn Example.gallery(self) -> Gallery {
  match self {
    :coast => coast()
    :squares => Gallery { pictures: pictures("1:1 ".repeat(7)), width: 616, favorite: 0 }
    :wedding => wedding()
    :phone => phone()
    :road_trip => road_trip()
  }
}

// Its last picture changes the first row, and so makes the puffin small.
fn coast() -> Gallery {
  list = """
    Stairs 4:5, Bay 5:2, Puffin 3:2, Shell 1:1, Boats 4:3, Keeper 4:5, Dunes 3:2, Nets 3:2,
    Gulls 3:2, Pier 16:9, Cliffs 5:2, Seals 3:2, Mast 2:3, Tower 2:3, Dusk 3:2
    """

  Gallery { pictures: pictures(list), favorite: 2 }
}

// The couple's portraits stay side by side, and the party starts a new row.
fn wedding() -> Gallery {
  list = """
    Chapel 3:2, Dress 2:3, Rings 1:1, Guests 16:9, Ada 2:3, Sam 2:3, Vows 3:2, Kiss 4:5,
    Confetti 3:2, Tables 2:1, Toast 3:2, Cake 4:5, Band 3:2, Dance 2:3, Lights 16:9, Taxi 3:2,
    Moon 4:3
    """

  var gallery = Gallery { pictures: pictures(list), favorite: 7 }
  gallery.pictures[4].pin = :together
  gallery.pictures[8].pin = :apart
  gallery
}

fn phone() -> Gallery {
  list = """
    Ridge 3:1, Cairn 2:3, Tarn 3:2, Falls 9:16, Valley 4:1, Hut 1:1, Scree 4:3, Ibex 3:2,
    Summit 3:1, Boots 3:4
    """

  Gallery { pictures: pictures(list), width: 390, row_height: 130, gap: 4, favorite: 7 }
}

fn road_trip() -> Gallery {
  list = """
    3:2 3:2 2:3 16:9 3:2 1:1 4:5 3:2 3:1 3:2 2:3 2:3 4:3 3:2 16:9 3:2 4:5 3:2 3:2 1:1
    2:1 2:3 3:2 3:2 4:3 9:16 3:2 16:9 3:2 2:3 3:2 5:2 4:5 3:2 3:2 1:1 3:2 2:3 16:9 3:2
    """

  Gallery { pictures: pictures(list), width: 1400, row_height: 190, gap: 6, favorite: 4 }
}

fn pictures(list: Str) -> List<Picture> {
  entries = read_entries(list) catch error { panic("{error.message()}") }
  List.filled_by(entries.size, id => Picture {
    id,
    name: entries[id].name,
    shape: entries[id].shape,
  })
}

// What's proved of editing holds from any gallery whose pictures have their own ids.
test "no two pictures of an example share an id" {
  for example in Example.all {
    ids = example.gallery().pictures.map(picture => picture.id)
    expect Set.of(ids).size == ids.size
  }
}
