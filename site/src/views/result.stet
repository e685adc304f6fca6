// Every picture's size in the best layout.
import browser
import icons { Icon }
import extra/data_table
import ../album
import ../rules/layout { Layout }
import ../rules/sizes { PictureSize }
import ../words
import ./proof_sheet { Thumbnail }

pub view Result(best: Layout) {
  live listed = sizes.list(album.gallery, best)
  live named =
    @listed.map(size => PictureSize { ..size, name: words.name(album.gallery, size.number - 1) })

  live columns = [
    data_table.column("number", "No."),
    data_table.column("name", "Name"),
    figure("width", "Width"),
    figure("height", "Height"),
    data_table.Column { ..figure("least_height", "At least"), hidden: not album.has_least_heights },
    data_table.column("proportions", "Proportions", sortable: false, numeric: true),
    figure("row", "Row"),
    figure("left", "Left"),
    figure("top", "Top"),
  ]

  live table = data_table.table(@named, size => "{size.number}", @columns, is_paged: false)

  <section class="panel">
    <header>
      <hgroup>
        <h2>"Every picture's size"</h2>
        <p id="extent">
          "In pixels, on the best route. The whole gallery is {album.gallery.width} × {best.height()}."
        </p>
      </hgroup>
      <button on.click={Files.download(File([sizes.as_csv(@listed)], "picture-sizes.csv"))}>
        <Icon name={icons.download}/>"Download CSV"
      </button>
    </header>
    <data_table.Table id="sizes" class="figures" table={@table} label="Sizes" cards={false}>
      view cell(size, field) {
        if field == "number" and album.gallery.pictures.get(size.number - 1) is some(picture) {
          <span class="picture"><span>"{size.number}"</span><Thumbnail picture={picture}/></span>
        } else {
          "{@table.cell_text(size, field)}"
        }
      }
    </data_table.Table>
  </section>
}

fn figure(field: Str, label: Str) -> data_table.Column {
  data_table.column(field, label, numeric: true)
}
