// Where new pictures come in, by typing or from files.
import browser
import icons { Icon }
import uploads
import widgets/toasts
import ../album
import ../rules/editing
import ../rules/entry { Entry, read_entries }
import ../rules/gallery { max_pictures }
import ../rules/proportions { shape_of }
import ./controls { DraftField }

pub view AddPictures() {
  var typed = ""
  var problem = ""

  fn submit() {
    entries = read_entries(@typed) catch error {
      @problem = error.message()
      return
    }

    if append(entries) { @typed = "" }
  }

  <form class="adding" on.submit={submit()}>
    <DraftField
      id="new-pictures"
      class="draft"
      aria-label="New pictures' proportions"
      aria-invalid={not @problem.is_empty()}
      aria-describedby="entry-problem"
      autocomplete="off"
      placeholder="Proportions: 3:2, Heron 2:3, 16:9"
      draft={edit @typed}
      on.revise={@problem = ""}
    />
    <button disabled={@typed.is_blank()}><Icon name={icons.plus}/>"Add"</button>
    <uploads.FileButton class="ghost" accept="image/*" on.files={add_files(value)}>
      <Icon name={icons.images}/>"From files"
    </uploads.FileButton>
    <p id="entry-problem" class="danger" role="alert">{@problem}</p>
  </form>
}

// Only each file's name and proportions are kept.
pub action add_files(files: List<File>) {
  queue if running

  var entries = List<Entry>()
  for file in files {
    if await measure(file) is some(entry) { entries.push(entry) }
  }

  _ = append(entries)
}

fn measure(file: File) -> Entry? {
  name = Files.name(file)
  bitmap = await window.create_image_bitmap(file) catch _ {
    toasts.show("“{name}” couldn't be read as a picture.", kind: :warning)
    return none
  }

  (width, height) = (bitmap.width, bitmap.height)
  bitmap.close()
  shape = shape_of(width, height, name) catch error {
    toasts.show(error.message(), kind: :warning)
    return none
  }

  Entry { name: name.cut_last('.').0, shape }
}

fn append(entries: [Entry]) -> Bool {
  next = editing.with_entries(album.gallery, entries) else {
    free = max_pictures - album.gallery.pictures.size
    toasts.show(
      "A gallery holds {max_pictures} pictures. There's room for {free} more.",
      kind: :warning,
    )
    return false
  }

  album.replace(next)
}
