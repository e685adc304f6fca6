// A drawer in which to rename, reshape, reorder and remove pictures, and set their least heights.
import icons { Icon }
import extra/sortable { Sortable }
import widgets/dialog
import widgets/toasts
import ../album
import ../commands
import ../rules/editing
import ../rules/gallery { Picture }
import ../rules/proportions { read_shape }
import ../words
import ./controls { TextField }
import ./least_field { LeastField }
import ./proof_sheet { Thumbnail }

pub view PictureList() {
  var is_open = false

  // A field only reports what was typed when the focus leaves it, and not when it's removed.
  action close() {
    skip if running

    Window.focus("done")
    await next_draw()
    @is_open = false
  }

  <button class="ghost" on.click={@is_open = true}><Icon name={icons.list}/>"Edit list"</button>
  if @is_open {
    <dialog.Sheet
      side={:right}
      aria-label="Your pictures"
      on.close={close()}
      // A key doesn't leave a dialog, so the page doesn't hear it.
      on.keydown={commands.undo_or_redo(event)}
    >
      <div class="drawer">
        <header>
          <h2>{album.gallery.pictures.size.with_noun("picture", "pictures")}</h2>
          <button
            disabled={album.gallery.pictures.is_empty()}
            on.click={album.start_from(album.emptied)}
          >
            "Remove all"
          </button>
          <button id="done" class="primary" autofocus on.click={close()}>"Done"</button>
        </header>
        <Sortable
          items={album.gallery.pictures}
          id={picture => picture.id}
          name={picture => title(picture)}
          label="Pictures"
          by_handle_only
          on.move={move_picture(value)}
        >
          view row(picture) { <Fields picture={picture}/> }
        </Sortable>
      </div>
    </dialog.Sheet>
  }
}

view Fields(picture: Picture) {
  <div class="fields">
    <Thumbnail picture={picture}/>
    <TextField
      aria-label="Name of {title(picture)}"
      placeholder={title(picture)}
      entered={picture.name}
      on.enter={change_picture(picture.id, (edit it) => it.name = value.trim())}
    />
    <TextField
      aria-label="Proportions of {title(picture)}"
      entered={picture.shape.label()}
      on.enter={reshape(picture.id, value)}
    />
    <LeastField
      picture={picture}
      aria-label="Least height of {title(picture)}"
      placeholder="Least height"
    />
    <button
      class="ghost icon"
      aria-label="Remove {title(picture)}"
      on.click={album.replace(editing.without(album.gallery, picture.id))}
    >
      <Icon name={icons.x}/>
    </button>
  </div>
}

fn title(picture: Picture) -> Text {
  album.gallery.index_of(picture.id).map(index => words.name(album.gallery, index)) else ""
}

fn reshape(id: Int, text: Str) {
  shape = read_shape(text) catch error {
    toasts.show(error.message(), kind: :warning)
    return
  }

  change_picture(id, (edit picture) => picture.shape = shape)
}

fn change_picture(id: Int, make_change: fn(edit Picture)) {
  index = album.gallery.index_of(id) else return
  album.change((edit gallery) => make_change(edit gallery.pictures[index]))
}

fn move_picture(move: sortable.Move<Int>) {
  var pictures = copy album.gallery.pictures
  move.apply(edit pictures, picture => picture.id)
  album.replace(editing.rearranged(album.gallery, pictures))
}
