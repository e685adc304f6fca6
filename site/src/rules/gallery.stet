// All that the photographer decides: her pictures, her page and her pins.
import json { Json }
import ./shape { Shape }

pub const max_pictures = 100

pub type PageWidth = Int where 200 <= it <= 8000
pub type RowHeight = Int where 40 <= it <= 2000
pub type Gap = Int where 0 <= it <= 100
pub type LeastHeight = Int where 1 <= it <= 8000

// What she asks for between a picture and the next. Each place has one pin, so no two can disagree.
pub type Pin = free | apart | together

pub data Picture {
  key id: Int,
  name: Text,
  shape: Shape,
  pin: Pin = :free,
  // It's never drawn shorter than this.
  least_height: LeastHeight? = none,
}

pub data Gallery {
  pictures: List<Picture> = [],
  width: PageWidth = 1000,
  row_height: RowHeight = 200,
  gap: Gap = 8,
  // If this is false, a last row that would have to stretch stays at its resting height.
  fills_last_row: Bool = true,
  // The id of the picture whose size the page explains.
  favorite: Int? = none,
} where pictures.size <= max_pictures

pub Pin is Json
pub Picture is Json
pub Gallery is Json

pub fn Picture.is_content_with(self, height: Int) -> Bool {
  least = @least_height else return true
  height >= least
}

pub fn Gallery.index_of(self, id: Int) -> Int? {
  Int(try @pictures.find_where(picture => picture.id == id))
}

// A gallery of just the first pictures, with the same settings and pins.
pub fn first_pictures(gallery: Gallery, count: Size) -> Gallery {
  require count <= gallery.pictures.size

  Gallery { ..gallery, pictures: gallery.pictures[..count] }
}
